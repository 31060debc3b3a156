// The plain way to draw, a pixel at a time on a whole picture. The fast one has to match it.
import ./plain_png

pub type Rgb = [u8; 3]

// In pixels from the top left corner. The middle of the first pixel is at 0.5, 0.5.
pub data Point { x: F64, y: F64 }

pub type Canvas { side: Size, pixels: List<u8> } where pixels.size == 3 * side * side

// `color_at` gives the color of each pixel's middle.
pub fn Canvas.new(side: Size, color_at: fn(Point) -> Rgb) -> Canvas {
  var pixels = List<u8>()
  for y in 0..side {
    for x in 0..side { pixels.extend(color_at(middle(x, y))) }
  }

  Canvas { side, pixels }
}

fn middle(x: Int, y: Int) -> Point { Point { x: F64(x) + 0.5, y: F64(y) + 0.5 } }

pub fn Point.distance_to(self, other: Point) -> F64 {
  ((@x - other.x).powi(2) + (@y - other.y).powi(2)).sqrt()
}

pub fn Canvas.color_at(self, x: Int, y: Int) -> Rgb {
  at = 3 * (y * @side + x)
  [@pixels[at], @pixels[at + 1], @pixels[at + 2]]
}

// Light that falls off the canvas is lost, and a channel that's full stays full.
fn Canvas.add_light(edit self, x: Int, y: Int, color: Rgb, strength: F64) {
  if not (0 <= x < @side and 0 <= y < @side) { return }
  for channel, level in color {
    edit value = @pixels[3 * (y * @side + x) + channel]
    value = u8((F64(value) + F64(level) * strength).to_int_clamped(0, 255))
  }
}

// Adds a round spot, which fades from `strength` at its center to nothing at `radius`.
pub fn Canvas.add_spot(edit self, center: Point, radius: F64, color: Rgb, strength: F64) {
  for y in @pixel_at(center.y - radius)..=@pixel_at(center.y + radius) {
    for x in @pixel_at(center.x - radius)..=@pixel_at(center.x + radius) {
      inside = 1.0 - middle(x, y).distance_to(center) / radius
      if inside > 0.0 { @add_light(x, y, color, strength * inside * inside) }
    }
  }
}

fn Canvas.pixel_at(self, coordinate: F64) -> Int { coordinate.to_int_clamped(0, @side) }

// font.txt has bands of eight lines: the characters, and then seven rows of their dots.
const font_sheet: Str = embed "font.txt"
pub const glyph_width = 6
pub const glyph_height = 7
const font = read_font(font_sheet)

// Returns the column and row of each dot of each character.
fn read_font(sheet: Str) -> Map<u8, List<(Int, Int)>> {
  var glyphs = Map<u8, List<(Int, Int)>>()
  glyphs[' '] = []
  for band in sheet.lines().chunks(1 + glyph_height) {
    for row, dots in band[1..] {
      for at, dot in dots.bytes {
        column = at % glyph_width
        if dot == '#' {
          glyphs.get_or_insert(band[0][at - column], []).push((column, row))
        }
      }
    }
  }

  glyphs
}

// Writes in capitals, with each dot `scale` pixels wide. `left` and `top` place the first letter.
pub fn Canvas.add_text(edit self, left: Int, top: Int, scale: Int, color: Rgb, text: Str) {
  for index, character in text.upper_ascii().bytes {
    dots = font.get(character) else panic("the font has all that names, dates and numbers use")
    for (column, row) in dots {
      for y in row * scale..(row + 1) * scale {
        for x in column * scale..(column + 1) * scale {
          @add_light(left + index * glyph_width * scale + x, top + y, color, 1.0)
        }
      }
    }
  }
}

pub fn Canvas.png(self) -> List<u8> { plain_png.encode(@side, @side, @pixels) }
