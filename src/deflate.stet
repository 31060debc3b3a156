// Writes DEFLATE's fixed codes (RFC 1951, section 3.2.6), for bytes and for runs that repeat the
// pixel before.
//
// Codes are first listed as *tokens*, which are all of one size, and so are cheap to copy. Then
// they're packed into bits, a vector at a time.
import cpu/simd512
import ./buffer { Buffer }

pub const pixel_bytes = 3
pub const shortest_run = 3
pub const longest_run = 257  // DEFLATE allows one more, but as a special case.

// A token has from 3 to 10 bits of the stream in its low 12, and their number in its top 4. A run
// takes two tokens.
pub type Token = u16

pub const lanes = 32

fn token(bits: Int, width: Int) -> Token { u16((width << 12) | bits) }

// Unlike everything else in the stream, a code goes highest bit first.
fn reversed(code: Int, width: Int) -> Int { Int(u16(code).reverse_bits() >> (16 - width)) }

// The only block is the last one, and has the fixed codes.
pub const start_of_block = token(0b011, 3)
pub const end_of_block = token(0, 7)

// Bytes up to 143 have 8-bit codes from 48, and the rest have 9-bit codes from 400.
pub inline fn byte_token(byte: u8) -> Token {
  mirrored = u16((if byte < 144 { byte + 48 } else { byte }).reverse_bits())
  if byte < 144 { (8 << 12) | mirrored } else { (9 << 12) | (2 * mirrored + 1) }
}

// A length's symbol holds its top three bits. The rest follow it, and then the distance.
fn tokens_of_run(length: Int) -> [Token; 2] {
  excess = length - shortest_run
  extra_width = max(u32(excess).bit_width() - 3, 0)
  symbol = 257 + 4 * extra_width + (excess >> extra_width)
  (code, width) = if symbol < 280 { (symbol - 256, 7) } else { (0b1100_0000 + symbol - 280, 8) }
  rest = (excess % (1 << extra_width)) | (reversed(pixel_bytes - 1, 5) << extra_width)
  [token(reversed(code, width), width), token(rest, extra_width + 5)]
}

pub const run_tokens = tokens_of_runs()

fn tokens_of_runs() -> [[Token; 2]; longest_run + 1] {
  var runs = [[Token(0); 2]; longest_run + 1]
  for length in shortest_run..=longest_run { runs[length] = tokens_of_run(length) }
  runs
}

// The bits of a stream that don't yet fill a byte.
pub type Packer { pending: u64 = 0, count: OddBits = 0 }

type OddBits = u64 where it < 8

pub fn Packer.new() -> Packer { Packer {} }

// Takes whole vectors of tokens.
pub fn Packer.add(edit self, edit out: Buffer, tokens: [Token]) {
  require tokens.size % lanes == 0

  out.make_room(2 * tokens.size)
  out.size += @pack(edit out.bytes[out.size..], tokens)
}

// Takes any number of tokens, and ends the stream at a whole byte.
pub fn Packer.finish(edit self, edit out: Buffer, tokens: [Token]) {
  var pending = @pending, count = Int(@count)
  for each in tokens {
    pending |= u64(each & 0xfff) << count
    count += each >> 12
    while count >= 8 {
      out.extend([u8.wrap(pending)])
      (pending, count) = (pending >> 8, count - 8)
    }
  }

  if count > 0 { out.extend([u8(pending)]) }
  self = Packer {}
}

// Joins the tokens in fours, and stores each four as a word that begins with the odd bits of the
// one before. Returns how many bytes are complete.
simd fn Packer.pack(edit self, edit out: [u8], tokens: [Token]) -> Size {
  simd512.enable()
  var at: Size = 0, count: OddBits = @count, odd_bits = [@pending; 8]
  for first in 0..tokens.size / lanes {
    (fours, widths) = join_in_fours(tokens[lanes * first..][..lanes])
    before = totals_before(widths)

    // Wider places are slower to read back from the vector.
    var words = [u64(0); 8], places = [u32(0); 8], left_over = [u64(0); 8]
    for lane in 0..8 {
      start = count + before[lane]
      words[lane] = fours[lane] << (start & 7)

      // They have at most 47 bits.
      left_over[lane] = words[lane] >> (((start & 7) + widths[lane]) & 56)
      places[lane] = u32(start >> 3)
    }

    for lane in 0..8 {
      words[lane] |= if lane == 0 { odd_bits[7] } else { left_over[lane - 1] }
    }

    edit window = out[at..][..64]
    for lane in 0..8 { window.store_le64(Int(places[lane]), words[lane]) }
    odd_bits = left_over
    end = count + before[7] + widths[7]
    at += Int(end >> 3)
    count = end & 7
  }

  (@pending, @count) = (odd_bits[7], count)
  at
}

// These ranges follow from a token's layout, and spare the vectors their guards.
type PairBits = u32 where it < 1 << 27
type PairWidth = u32 where it <= 30
type FourBits = u64 where it < 1 << 57
type FourWidth = u64 where it <= 60

// Returns the bits of each four tokens, and their number.
inline fn join_in_fours(tokens: [Token]) -> ([FourBits; 8], [FourWidth; 8]) {
  require tokens.size == lanes

  var pairs: [PairBits; 16] = [0; 16], pair_widths: [PairWidth; 16] = [0; 16]
  for lane in 0..16 {
    (first, second) = (u32(tokens[2 * lane]), u32(tokens[2 * lane + 1]))
    pairs[lane] = (first & 0xfff) | ((second & 0xfff) << (first >> 12))
    pair_widths[lane] = (first >> 12) + (second >> 12)
  }

  var fours: [FourBits; 8] = [0; 8], widths: [FourWidth; 8] = [0; 8]
  for lane in 0..8 {
    first_width = u64(pair_widths[2 * lane])
    fours[lane] = u64(pairs[2 * lane]) | (u64(pairs[2 * lane + 1]) << first_width)
    widths[lane] = first_width + u64(pair_widths[2 * lane + 1])
  }

  (fours, widths)
}

type TotalOfTwo = u64 where it <= 2 * 60
type TotalOfFour = u64 where it <= 4 * 60
type TotalOfEight = u64 where it <= 8 * 60

// Returns the total of the widths before each one.
inline fn totals_before(widths: [FourWidth; 8]) -> [TotalOfEight; 8] {
  var ones: [FourWidth; 8] = [0; 8], twos: [TotalOfTwo; 8] = [0; 8]
  var fours: [TotalOfFour; 8] = [0; 8], totals: [TotalOfEight; 8] = [0; 8]
  for lane in 0..8 {
    ones[lane] = if lane < 1 { 0 } else { widths[lane - 1] }
  }

  for lane in 0..8 {
    twos[lane] = ones[lane] + (if lane < 1 { 0 } else { ones[lane - 1] })
  }

  for lane in 0..8 {
    fours[lane] = twos[lane] + (if lane < 2 { 0 } else { twos[lane - 2] })
  }

  for lane in 0..8 {
    totals[lane] = fours[lane] + (if lane < 4 { 0 } else { fours[lane - 4] })
  }

  totals
}
