import codec
import random
import cursor/low_bits
import ./plain_png { adler32, encode, zlib }

// Reads back what `zlib` writes, with the table of lengths that RFC 1951 gives.
fn inflate(stream: [u8]) -> List<u8> {
  bases = [11, 13, 15, 17, 19, 23, 27, 31, 35, 43, 51, 59, 67, 83, 99, 115, 131, 163, 195, 227]
  var bits = low_bits.reader(stream[2..]), bytes = List<u8>()
  expect bits.unsigned(3) == 0b011
  loop {
    var code = 0
    for _ in 0..7 { code = 2 * code + bits.unsigned(1) }
    if code == 0 { return bytes }
    var symbol = 256 + code
    if code > 23 {
      code = 2 * code + bits.unsigned(1)
      symbol = if code < 192 { code - 48 } else { code + 88 }
      if code >= 200 { symbol = 2 * code + bits.unsigned(1) - 256 }
    }

    if symbol < 256 {
      bytes.push(u8(symbol))
      continue
    }

    length = if symbol < 265 {
      symbol - 254
    } else {
      bases[symbol - 265] + bits.unsigned((symbol - 261) / 4)
    }

    expect bits.unsigned(5) == 0b01000
    for _ in 0..length { bytes.push(bytes[bytes.size - 3]) }
  }
}

test "any bytes read back" (bytes: List<u8>) { expect inflate(zlib(bytes)) == bytes }

test "runs of every length, and of every byte, read back" {
  for length in 0..600 {
    bytes = List.filled(length, u8.wrap(length))
    expect inflate(zlib(bytes)) == bytes
  }
}

expect adler32("Wikipedia") == 0x11e6_0398

test "a file has a header, its pixels and an end" {
  file = encode(2, 1, [255, 0, 0, 255, 0, 0])
  expect codec.hex(file[..33])
    == "89504e470d0a1a0a0000000d49484452000000020000000108020000007b40e8dd"
  expect inflate(file[41..]) == [0, 255, 0, 0, 255, 0, 0]
  expect codec.hex(file.last_items(12)) == "0000000049454e44ae426082"
}

const row_bytes = pixel_bytes * width

fn check_against_plain(pixels: [u8], backdrop: [u8]) {
  height = pixels.size / row_bytes
  var encoder = Encoder(), line = [u8(0xee); scanline.line_size]
  for _ in 0..2 {  // The second file is written over the first.
    encoder.begin(u32(height))
    for y in 0..height {
      line[first_pixel..pixels_end].copy_from(pixels.chunk(y, row_bytes))
      encoder.add_line(edit line, Baseline(backdrop.chunk(y, row_bytes)))
    }

    encoder.finish()
    expect encoder.contents() == encode(width, height, pixels)
  }
}

// Changes some stretches of bytes, often at the ends of a row, to noise, to one color, or in only
// one channel. Few values are used, so that short runs come up by chance.
fn scribble(edit pixels: [u8], edit rng: random.Rng) {
  levels = [u8(0), 1, 143, 144, 255]
  for _ in 0..rng.below(1 << rng.below(9)) {
    near_edge = row_bytes * rng.below(4) + rng.below(12) - 8
    start =
      (if rng.below(4) == 0 { near_edge } else { rng.below(pixels.size) }).floor_mod(pixels.size)
    end = min(start + 1 + rng.below(1 << rng.below(11)), pixels.size)
    (kind, level) = (rng.below(3), levels[rng.below(5)])
    for at in start..end by (if kind == 2 { pixel_bytes } else { 1 }) {
      pixels[at] = if kind == 0 { levels[rng.below(5)] } else { level }
    }
  }
}

test "any picture over any backdrop has the plain encoder's bytes" (seed: u32) {
  var rng = random.new(seed), backdrop = List.filled(3 * row_bytes, u8(0))
  scribble(edit backdrop, edit rng)
  var pixels = copy backdrop
  scribble(edit pixels, edit rng)
  check_against_plain(pixels, backdrop)
}

test "a run of many rows, the widest codes and the most edges have the plain encoder's bytes" {
  black = List.filled(40 * row_bytes, u8(0))
  check_against_plain(black, black)
  widest = List.filled_by(2 * row_bytes, at => u8(255 - at % 2))
  check_against_plain(widest, black)
  check_against_plain(widest, widest)
  check_against_plain(List.filled_by(row_bytes, at => u8(at / 3 % 2)), black)
  check_against_plain(List.filled_by(row_bytes, at => u8(1 - at / 3 % 2)), black)
}
