fn black(side: Size) -> Canvas { Canvas(side, _ => [0, 0, 0]) }

fn Canvas.lit_row(self, y: Int) -> Text {
  List<Text>.filled_by(@side, x => if @color_at(x, y)[0] > 0 { "#" } else { "." }).join("")
}

test "a spot is brightest at its center, and light adds up" {
  var canvas = black(5)
  canvas.add_spot(Point { x: 2.5, y: 2.5 }, 2.0, [200, 100, 0], 1.0)
  expect canvas.color_at(2, 2) == [200, 100, 0] and canvas.color_at(3, 2) == [50, 25, 0]
  expect canvas.lit_row(2) == ".###."
  canvas.add_spot(Point { x: 2.5, y: 2.5 }, 2.0, [200, 100, 0], 1.0)
  expect canvas.color_at(2, 2) == [255, 200, 0]
}

test "what's drawn past an edge doesn't wrap around" {
  var canvas = black(5)
  canvas.add_spot(Point { x: 5.0, y: 0.0 }, 2.0, [255, 255, 255], 1.0)
  canvas.add_spot(Point { x: -9.0, y: 9.0 }, 2.0, [255, 255, 255], 1.0)
  expect [0, 1, 2].map(y => canvas.lit_row(y)) == ["...##", "....#", "....."]
}

test "text is drawn in capitals" {
  var canvas = black(13)
  canvas.add_text(1, 0, 1, [255, 255, 255], "Lt")
  expect canvas.lit_row(0) == ".#.....#####."
  expect canvas.lit_row(6) == ".#####...#..."
}

test "the font has each character that a name, a date or a number can have" {
  expect "ABCDEFGHIJKLMNOPQRSTUVWXYZ0123456789-_.:() ".bytes.all(character => font.has(character))
}
