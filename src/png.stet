// Writes a PNG file, a row at a time from the top.
import crc
import cpu/simd512
import ./buffer { Buffer }
import ./deflate { Packer, lanes, pixel_bytes }
import ./scanline {
  Baseline, Line, Progress, Tokens, filter_at, first_pixel, pixels_end, row_size, width,
}

pub type Encoder {
  file: Buffer = Buffer {},
  packer: Packer = Packer(),
  tokens: Tokens = [0; row_size + 4 * lanes],  // Those that are yet to be packed.
  progress: Progress = Progress { count: 0, done: 0 },
  last_pixel: [u8; pixel_bytes]? = none,
  sum: Int = 0,  // These are the two halves of an Adler-32 checksum.
  sum_of_sums: Int = 0,
}

pub fn Encoder.new() -> Encoder { Encoder {} }

const header_size = 33
const adler_modulus = 65_521

// Starts a file, in the memory of the last one.
pub fn Encoder.begin(edit self, height: u32) {
  @file.size = 0
  @file.reserve(Int(height) * row_size)
  @file.extend([0x89, 'P', 'N', 'G', '\r', '\n', 0x1a, '\n'])

  // There are 8 bits for each of red, green and blue, and no interlacing.
  add_chunk(edit @file, concat(["IHDR", u32(width).be_bytes(), height.be_bytes(), [8, 2, 0, 0, 0]]))
  @file.extend(concat(["size", "IDAT", [0x78, 0x01]]))  // The size is filled in at the end.
  @tokens[0] = deflate.start_of_block
  @progress = Progress { count: 1, done: filter_at }
  (@last_pixel, @sum, @sum_of_sums) = (none, 1, 0)
}

// Only changes the line's margin.
pub fn Encoder.add_line(edit self, edit line: Line, baseline: Baseline) {
  line[filter_at] = 0
  if @last_pixel is some(pixel) {
    line[filter_at - pixel_bytes..filter_at].copy_from(pixel)
  } else {
    // The first three bytes have nothing to repeat.
    for byte in line[filter_at..][..pixel_bytes] { @progress.add_byte(edit @tokens, byte) }
  }

  @progress = @progress.after_line(edit @tokens, line, baseline)
  @progress.add_longest_runs(edit @tokens, pixels_end)
  @progress.done -= row_size
  @last_pixel = [line[pixels_end - 3], line[pixels_end - 2], line[pixels_end - 1]]

  packed = @progress.count.round_down(lanes)
  @packer.add(edit @file, @tokens[..packed])
  @tokens.copy_items(packed, 0, lanes)
  @progress.count -= packed

  (sum, weighted) = sums_of(line[first_pixel..pixels_end])
  @sum_of_sums = (@sum_of_sums + row_size * @sum + weighted) % adler_modulus
  @sum = (@sum + sum) % adler_modulus
}

pub fn Encoder.finish(edit self) {
  require @last_pixel is not none

  // Only the last pixel is left of the line that the last run ends in.
  last_pixel = @last_pixel else panic("a picture has a row")
  @progress.done += pixel_bytes - filter_at
  @progress.add_repeats(edit @tokens, last_pixel, pixel_bytes)
  @tokens[@progress.count] = deflate.end_of_block
  @packer.finish(edit @file, @tokens[..@progress.count + 1])
  @file.extend(u32((@sum_of_sums << 16) + @sum).be_bytes())

  @file.bytes.store_be32(header_size, u32(@file.size - header_size - 8))
  @file.extend(crc.crc32(0, @file.contents()[header_size + 4..]).be_bytes())
  add_chunk(edit @file, "IEND")
}

pub fn Encoder.contents(self) -> [u8] { @file.contents() }

// `chunk` has its kind, and then its body.
fn add_chunk(edit file: Buffer, chunk: [u8]) {
  file.extend(concat([u32(chunk.size - 4).be_bytes(), chunk, crc.crc32(0, chunk).be_bytes()]))
}

// Returns the sum of a row's bytes, and the sum with each weighted by its distance from the end.
simd fn sums_of(bytes: [u8]) -> (Int, Int) {
  require bytes.size == pixel_bytes * width

  simd512.enable()
  var sums = [i32(0); 16], earlier = [i32(0); 16], weighted = [i32(0); 16]
  for block in 0..pixel_bytes * width / 64 {
    var row = [u8(0); 64]
    for at in 0..64 { row[at] = bytes[64 * block + at] }
    for lane in 0..16 {
      earlier[lane] = earlier[lane] + sums[lane]
      sums[lane] = sums[lane] + dot(row, ones, lane)
      weighted[lane] = weighted[lane] + dot(row, countdown, lane)
    }
  }

  var sum = 0, total = 0
  for lane in 0..16 {
    sum += sums[lane]
    total += 64 * Int(earlier[lane]) + weighted[lane]
  }

  (sum, total)
}

const ones = [i8(1); 64]
const countdown = count_down()

fn count_down() -> [i8; 64] {
  var weights = [i8(0); 64]
  for at in 0..64 { weights[at] = i8(64 - at) }
  weights
}

inline fn dot(bytes: [u8; 64], weights: [i8; 64], lane: Size) -> i32 {
  require lane < 16

  i32(bytes[4 * lane]) * i32(weights[4 * lane])
    + i32(bytes[4 * lane + 1]) * i32(weights[4 * lane + 1])
    + i32(bytes[4 * lane + 2]) * i32(weights[4 * lane + 2])
    + i32(bytes[4 * lane + 3]) * i32(weights[4 * lane + 3])
}
