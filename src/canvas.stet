// A band of a picture's rows, which light is added to, as it is on a dome. A picture is painted a
// band at a time, so that its pixels stay in the processor's cache.
import masks
import ./scanline { Line, first_pixel, line_size, width }

pub type Rgb = [u8; 3]

// In pixels from the top left corner. The middle of the first pixel is at 0.5, 0.5.
pub data Point { x: F64, y: F64 }

pub fn middle(x: Int, y: Int) -> Point { Point { x: F64(x) + 0.5, y: F64(y) + 0.5 } }

pub fn Point.distance_to(self, other: Point) -> F64 {
  ((@x - other.x).powi(2) + (@y - other.y).powi(2)).sqrt()
}

pub const band_height = 32

// Spots are drawn in square tiles. A tile may spill into a line's margin, or into the spare lines.
const tile = 4

pub data Band { top: Int, lines: List<Line> } where lines.size == band_height + tile - 1

pub fn Band.new() -> Band {
  Band { top: 0, lines: List.filled(band_height + tile - 1, [0; line_size]) }
}

// It's round, and fades from `strength` at its center to nothing at `radius`.
pub data Spot { center: Point, radius: F64, color: Rgb, strength: F64 }

// This is the rule for a spot's light. A channel that's full stays full.
fn Band.add_exact_tile(edit self, left: Int, top: Int, spot: Spot) {
  for y in top..top + tile {
    for x in left..left + tile {
      inside = 1.0 - middle(x, y).distance_to(spot.center) / spot.radius
      if inside <= 0.0 { continue }
      for channel, level in spot.color {
        edit value = @lines[y - @top][first_pixel + 3 * x + channel]
        light = F64(level) * (spot.strength * inside * inside)
        value = u8((F64(value) + light).to_int_clamped(0, 255))
      }
    }
  }
}

// A place that's within 3e-7 of a spot's center each way. It's in fine units from the middle of the
// picture, which reach to its edges.
pub data Estimate { x: i32, y: i32 }

const fine_bits = 22
pub const fine_pixel = 1 << fine_bits

pub fn Estimate.of(point: Point) -> Estimate {
  Estimate { x: fine(point.x - F64(width / 2)), y: fine(point.y - F64(width / 2)) }
}

fn fine(pixels: F64) -> i32 {
  i32((pixels * F64(fine_pixel)).to_int() else panic("a spot is in the picture"))
}

// What it takes to estimate a spot's light, which is in 65,536ths of a level.
pub data Glow {
  peaks: [F32; 3],
  inverse_radius: F32,
  reach: i32,  // Beyond this, the light is less than one level. Both of these are in fine units.
  tolerance: u16,  // The most by which an estimate can be out.
}

pub fn Glow.new(radius: F64, color: Rgb, strength: F64) -> Glow {
  brightest = F64(max(color[0], max(color[1], color[2]))) * strength

  // In roundings of an F32, the arithmetic adds up to 6.25, and the center's error to 14.3 /
  // radius.
  error = brightest * (8.0 + 16.0 / radius) / F64(1 << 24)
  unit = strength * 65_536.0
  Glow {
    peaks: [F32(unit * F64(color[0])), F32(unit * F64(color[1])), F32(unit * F64(color[2]))],
    inverse_radius: F32(1.0 / (radius * F64(fine_pixel))),
    reach: fine(radius * max(1.0 - 0.999 / brightest.sqrt(), 0.0) + 1e-5),
    tolerance: u16((error * 65_536.0).ceil().to_int() else panic("a spot's light is finite")),
  }
}

// Returns the first and last rows, or columns, that can get light from a spot at this coordinate.
pub inline fn Glow.extent(self, center: i32) -> (Int, Int) {
  from_first_middle = Int(center) + (width - 1) * fine_pixel / 2
  (((from_first_middle - @reach) >> fine_bits) + 1, (from_first_middle + @reach) >> fine_bits)
}

// Adds the part of a spot that's in this band. Light is rounded down to whole levels, so an
// estimate of it is as good as the rule, unless it's very near to one. Only then is `exact` called.
pub inline fn Band.add_spot(edit self, center: Estimate, glow: Glow, exact: fn() -> Spot) {
  (first_column, last_column) = glow.extent(center.x)
  (first_row, last_row) = glow.extent(center.y)
  var left = max(first_column, 0)
  while left <= min(last_column, width - 1) {
    var top = max(first_row, @top)
    while top <= min(last_row, @top + band_height - 1) {
      (light, is_sure) = glow.estimate_tile(offset(left, center.x), offset(top, center.y))
      if is_sure { @add_tile(left, top, light) } else { @add_exact_tile(left, top, exact()) }
      top += tile
    }

    left += tile
  }
}

// The rest of a tile is then in range too.
type Offset = i32 where it < (512 - tile) * fine_pixel

// Returns how far a pixel's middle is from a center, in fine units.
inline fn offset(pixel: Int, center: i32) -> Offset {
  i32((2 * pixel + 1 - width) * (fine_pixel / 2) - center)
}

// Returns each pixel's red, green and blue light, from the low byte up, and whether it's all sure.
inline fn Glow.estimate_tile(self, left: Offset, top: Offset) -> ([u32; tile * tile], Bool) {
  var light = [u32(0); tile * tile], nearest = [u32(0); tile * tile]
  for pixel in 0..tile * tile {
    x = F32(left + i32(pixel % tile * fine_pixel))
    y = F32(top + i32(pixel / tile * fine_pixel))
    inside = 1.0 - (x * x + y * y).sqrt() * @inverse_radius
    share = if inside > 0.0 { inside * inside } else { 0.0 }
    (red, green, blue) = (@least(share, 0), @least(share, 1), @least(share, 2))
    light[pixel] = (red >> 16) | ((green >> 8) & 0xff00) | (blue & 0xff_0000)
    nearest[pixel] = max(red & 0xffff, max(green & 0xffff, blue & 0xffff))
  }

  doubtful = u32(0xffff - 2 * Int(@tolerance))
  (light, masks.bitmask_x16(pixel => nearest[pixel] >= doubtful) == 0)
}

// Returns the least that a channel's light can be.
inline fn Glow.least(self, share: F32, channel: Size) -> u32 {
  u32((share * @peaks[channel] - F32(@tolerance)).to_int_clamped(0, 255 << 16))
}

inline fn Band.add_tile(edit self, left: Int, top: Int, light: [u32; tile * tile]) {
  var bytes = [u8(0); 64]
  for at in 0..64 { bytes[at] = u8.wrap(light[at / 4] >> (8 * (at % 4))) }
  edit lines = @lines[top - @top..top - @top + tile]
  for row in 0..tile {
    edit pixels = lines[row][first_pixel + 3 * left..first_pixel + 3 * left + 16]
    var sums = [u8(0); 16]
    for at in 0..16 { sums[at] = pixels[at] }

    // The last four bytes get a pixel's unused one, which is 0.
    for at in 0..16 {
      sums[at] =
        sums[at].saturating_add(bytes[16 * row + if at < 12 { at / 3 * 4 + at % 3 } else { 3 }])
    }

    for at in 0..16 { pixels[at] = sums[at] }
  }
}

// font.txt has bands of eight lines: the characters, and then seven rows of their dots.
const font_sheet: Str = embed "font.txt"
pub const glyph_width = 6
pub const glyph_height = 7
const font = read_font(font_sheet)

// Each row has a bit for each dot, with the leftmost lowest.
type Glyph = [u8; glyph_height]

// Returns the glyph of each ASCII character that has one.
fn read_font(sheet: Str) -> List<Glyph?> {
  var glyphs = List<Glyph?>.filled(128, none)
  glyphs[' '] = [0; glyph_height]
  for band in sheet.lines().chunks(1 + glyph_height) {
    for start in 0..band[0].size by glyph_width {
      var glyph: Glyph = [0; glyph_height]
      for row, dots in band[1..] {
        for column in 0..glyph_width - 1 { glyph[row] |= u8(dots[start + column] == '#') << column }
      }

      glyphs[band[0][start]] = glyph
    }
  }

  glyphs
}

// A glyph's row has to fit in a vector.
type Scale = Int where 1 <= it <= 4

// It's written in capitals, with each dot `scale` pixels wide. `left` and `top` place its first
// letter.
pub data Lettering { left: Size, top: Int, scale: Scale, color: Rgb, text: Text }

pub fn Lettering.bottom(self) -> Int { @top + @scale * glyph_height }

const dot_bits = [dot_bits_at(1), dot_bits_at(2), dot_bits_at(3), dot_bits_at(4)]

// Returns the bit of the dot that each byte of a glyph's row is in.
fn dot_bits_at(scale: Scale) -> [u8; 64] {
  var bits = [u8(0); 64]
  for at in 0..3 * scale * (glyph_width - 1) { bits[at] = u8(1 << (at / (3 * scale))) }
  bits
}

// Adds the part of some lettering that's in this band.
pub simd fn Band.add_text(edit self, lettering: Lettering) {
  var color = [u8(0); 64], bits = dot_bits[lettering.scale - 1]
  for at in 0..64 { color[at] = lettering.color[at % 3] }
  for index, character in lettering.text.bytes {
    glyph =
      font[character.upper_ascii()] else panic("the font has all that names, dates and numbers use")
    left = lettering.left + index * glyph_width * lettering.scale
    if left >= width { return }
    for row, dots in glyph {
      var light = [u8(0); 64]
      for at in 0..64 {
        light[at] = if bits[at] & dots != 0 { color[at] } else { 0 }
      }

      top = lettering.top + row * lettering.scale - @top
      for y in max(top, 0)..min(top + lettering.scale, band_height) {
        edit pixels = @lines[y][first_pixel + 3 * left..first_pixel + 3 * left + 64]
        for at in 0..64 { pixels[at] = pixels[at].saturating_add(light[at]) }
      }
    }
  }
}
