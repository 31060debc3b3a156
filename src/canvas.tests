import ./plain_canvas

fn Band.color_at(self, x: Int, y: Int) -> [u8] { @lines[y - @top][first_pixel + 3 * x..][..3] }

fn Band.lit_row(self, y: Int, left: Int, count: Size) -> Text {
  List<Text>.filled_by(count, x => if @color_at(left + x, y)[0] > 0 { "#" } else { "." }).join("")
}

fn Band.draw(edit self, x: F64, y: F64, radius: F64, color: Rgb, strength: F64) {
  center = Point { x, y }
  @add_spot(Estimate.of(center), Glow(radius, color, strength), () => Spot {
    center,
    radius,
    color,
    strength,
  })
}

test "a spot is brightest at its center, and light adds up" {
  var band = Band()
  band.draw(2.5, 2.5, 2.0, [200, 100, 0], 1.0)
  expect band.color_at(2, 2) == [200, 100, 0] and band.color_at(3, 2) == [50, 25, 0]
  expect band.lit_row(2, 0, 5) == ".###."
  band.draw(2.5, 2.5, 2.0, [200, 100, 0], 1.0)
  expect band.color_at(2, 2) == [255, 200, 0]
}

test "what's drawn past an edge doesn't wrap around" {
  var band = Band()
  band.draw(1023.99, 0.0, 2.0, [255, 255, 255], 1.0)
  band.draw(0.0, 5.0, 2.0, [255, 255, 255], 1.0)
  expect [0, 1, 2, 3, 4].map(y => band.lit_row(y, 1019, 5))
    == ["...##", "....#", ".....", ".....", "....."]
  expect [0, 1, 2, 3, 4].map(y => band.lit_row(y, 0, 5))
    == [".....", ".....", ".....", "#....", "##..."]
}

test "text is drawn in capitals" {
  var band = Band()
  band.add_text(Lettering { left: 1, top: 0, scale: 1, color: [255, 255, 255], text: "Lt" })
  expect band.lit_row(0, 0, 13) == ".#.....#####."
  expect band.lit_row(6, 0, 13) == ".#####...#..."
}

test "text that runs off the edge is cut there" {
  var band = Band()
  text = "T".repeat(30)
  band.add_text(Lettering { left: 1015, top: 0, scale: 1, color: [255, 255, 255], text })
  expect band.lit_row(0, 1014, 10) == ".#####.###" and band.lit_row(1, 0, 10) == ".........."
}

const characters = "ABCDEFGHIJKLMNOPQRSTUVWXYZ0123456789-_.:() "

test "the font has each character that a name, a date or a number can have" {
  expect characters.bytes.all(character => font[character] is not none)
}

// The plain canvas is two bands square, and this is the lower band.
fn Band.check_against(self, plain: plain_canvas.Canvas) {
  for y in band_height..2 * band_height {
    for x in 0..2 * band_height { expect @color_at(x, y) == plain.color_at(x, y) }
  }
}

data DrawnSpot { x: u32, y: u32, radius: u16, color: Rgb, strength: u16 }
type DrawnSpots = List<DrawnSpot> where it.size <= 8

test "any spots have the plain canvas's pixels" (spots: DrawnSpots) {
  var band = Band { ..Band(), top: band_height }
  var plain = plain_canvas.Canvas(2 * band_height, _ => [0, 0, 0])
  for spot in spots {
    (x, y) = (F64(Int(spot.x) % 64_000_000) / 1e6, 28.0 + F64(Int(spot.y) % 40_000_000) / 1e6)
    (radius, strength) =
      (1.5 * 48.0.pow(F64(spot.radius) / 65_535.0), F64(spot.strength) / 15_000.0)
    band.draw(x, y, radius, spot.color, strength)
    plain.add_spot(plain_canvas.Point { x, y }, radius, spot.color, strength)
  }

  band.check_against(plain)
}

test "each character has the plain canvas's pixels, at each scale" {
  scale = each(1..=4)
  for pair in characters.bytes.chunks(2) {
    var band = Band { ..Band(), top: band_height }
    var plain = plain_canvas.Canvas(2 * band_height, _ => [0, 0, 0])
    (top, color, text) = (band_height - 1, [u8(200), 100, 3], pair.utf8_lossy())
    for left in [3, 4] {
      band.add_text(Lettering { left, top, scale, color, text })
      plain.add_text(left, top, scale, color, text)
    }

    band.check_against(plain)
  }
}
