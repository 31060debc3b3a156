// The plain way to write a PNG file, a byte at a time. The fast one has to write the same bytes.
import crc
import cursor/low_bits { Writer }

// Takes the rows from the top, with a red, a green and a blue byte for each pixel.
pub fn encode(width: Size, height: Size, pixels: [u8]) -> List<u8> {
  require width > 0, height > 0, pixels.size == 3 * width * height

  var header = List<u8>()
  header.put_be32(u32(width))
  header.put_be32(u32(height))
  header.extend([8, 2, 0, 0, 0])  // 8 bits for each of red, green and blue, and no interlacing.

  var rows = List<u8>()
  for row in pixels.chunks(3 * width) {
    rows.push(0)  // The row isn't filtered.
    rows.extend(row)
  }

  var file: List<u8> = [0x89, 'P', 'N', 'G', '\r', '\n', 0x1a, '\n']
  add_chunk(edit file, "IHDR", header)
  add_chunk(edit file, "IDAT", zlib(rows))
  add_chunk(edit file, "IEND", [])
  file
}

fn add_chunk(edit file: List<u8>, kind: Str, body: [u8]) {
  file.put_be32(u32(body.size))
  file.extend(kind)
  file.extend(body)
  file.put_be32(crc.crc32(crc.crc32(0, kind), body))
}

const pixel_bytes = 3
const shortest_run = 3
const longest_run = 257  // DEFLATE allows one more, but as a special case.
const end_of_block = 256

pub fn zlib(bytes: [u8]) -> List<u8> {
  var bits = Writer.append_to([0x78, 0x01]), at = 0
  bits.put(0b011, 3)  // This is the last block, and it has the fixed codes.
  while at < bytes.size {
    run = run_at(bytes, at)
    if run >= shortest_run {
      put_run(edit bits, run)
      at += run
    } else {
      put_symbol(edit bits, bytes[at])
      at += 1
    }
  }

  put_symbol(edit bits, end_of_block)
  var stream = bits.finish()
  stream.put_be32(adler32(bytes))
  stream
}

// Counts the bytes from here that are the same as in the pixel before.
fn run_at(bytes: [u8], at: Size) -> Int {
  if at < pixel_bytes { return 0 }
  limit = min(at + longest_run, bytes.size)
  var end = at
  while end < limit and bytes[end] == bytes[end - pixel_bytes] { end += 1 }
  end - at
}

// A length's symbol holds its top three bits, and the rest follow it.
fn put_run(edit bits: Writer, length: Int) {
  excess = length - shortest_run
  extra_bits = max(u32(excess).bit_width() - 3, 0)
  put_symbol(edit bits, 257 + 4 * extra_bits + (excess >> extra_bits))
  bits.put(excess % (1 << extra_bits), extra_bits)
  put_code(edit bits, pixel_bytes - 1, 5)  // The distance.
}

fn put_symbol(edit bits: Writer, symbol: Int) {
  (code, width) = match symbol {
    0..=143 => (0b0011_0000 + symbol, 8)
    144..=255 => (0b1_1001_0000 + symbol - 144, 9)
    256..=279 => (symbol - 256, 7)
    else => (0b1100_0000 + symbol - 280, 8)
  }

  put_code(edit bits, code, width)
}

// Unlike everything else in the stream, a code goes highest bit first.
fn put_code(edit bits: Writer, code: Int, width: Int) {
  bits.put(u16(code).reverse_bits() >> (16 - width), width)
}

pub fn adler32(bytes: [u8]) -> u32 {
  var sum = 1, sum_of_sums = 0
  for block in bytes.chunks(1 << 16) {
    for byte in block {
      sum += byte
      sum_of_sums += sum
    }

    sum %= 65_521
    sum_of_sums %= 65_521
  }

  u32((sum_of_sums << 16) + sum)
}
