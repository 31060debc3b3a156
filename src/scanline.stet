// Turns a row of a picture into tokens. A night sky is mostly runs of one color, so the only
// compression is to say that a pixel repeats.
//
// A *break* is a byte that differs from the one in the pixel before, and always has a token of its
// own. So the tokens from one break to another depend only on the bytes between them. Where a row
// is the same as a baseline that was encoded beforehand, they're copied from there.
import masks
import cpu/simd512
import ./deflate { Token, byte_token, lanes, longest_run, pixel_bytes, run_tokens, shortest_run }

pub const width = 1024

// A line has a margin, a red, a green and a blue byte for each pixel, and another margin. The four
// bytes before the pixels are those that come before them in the file: the last pixel of the row
// above, and a 0, which says that this row isn't filtered. The rest of the margins is ignored.
pub const first_pixel = 64
pub const filter_at = first_pixel - 1
pub const pixels_end = first_pixel + pixel_bytes * width
pub const line_size = pixels_end + 64
pub const row_size = pixels_end - filter_at

pub type Line = [u8; line_size]

// There's room for a row, for what's left from the rows before, and for a vector to spill.
pub type Tokens = [Token; row_size + 4 * lanes]

// `count` tokens have been listed, for the bytes before `done`. The bytes from there to the next
// break all repeat. If they began in an earlier row, `done` is before this one's start.
pub data Progress { count: Int, done: Int }

const line_words = line_size / 64

// A row whose tokens are listed beforehand, as if the pixel before it were black.
pub type Baseline {
  pub readonly line: Line,
  break_masks: [u64; line_words],
  breaks_before: [u16; line_words],  // How many come before each mask.
  breaks: List<Break>,
  tokens: List<Token>,
}

// Where a break is in the line, and where it is among the tokens.
data Break { at: u16, token: u16 }

pub fn Baseline.new(pixels: [u8]) -> Baseline {
  require pixels.size == pixel_bytes * width

  var line: Line = [0; line_size], tokens: Tokens = [0; row_size + 4 * lanes]
  line[first_pixel..pixels_end].copy_from(pixels)
  var break_masks = [u64(0); line_words], breaks_before = [u16(0); line_words]
  var breaks = List<Break>(), progress = Progress { count: 0, done: first_pixel }
  for word in first_pixel / 64..pixels_end / 64 {
    var mask = u64(breaks_at(line, 64 * word)) | (u64(breaks_at(line, 64 * word + 32)) << 32)
    break_masks[word] = mask
    while mask != 0 {
      at = 64 * word + masks.first_set_bit(mask)
      progress.add_break(edit tokens, line, at)
      breaks.push(Break { at: u16(at), token: u16(progress.count - 1) })
      mask = masks.clear_first_set_bit(mask)
    }

    breaks_before[word + 1] = u16(breaks.size)
  }

  breaks.shrink_to_fit()
  Baseline {
    line,
    break_masks,
    breaks_before,
    breaks,
    tokens: copy tokens[..progress.count + lanes],
  }
}

// The baselines are too large to stay in the cache from one picture to the next.
inline fn Baseline.prefetch(self) {
  for index in 0..line_words by 8 { @break_masks.prefetch(index) }
  for index in 0..line_words by 32 { @breaks_before.prefetch(index) }
  for index in 0..@breaks.size by 16 { @breaks.prefetch(index) }
  for index in 0..@tokens.size by 32 { @tokens.prefetch(index) }
}

inline fn Baseline.count_breaks(self, before: Int) -> Int {
  below = (u64(1) << (before & 63)) - 1
  Int(@breaks_before[before >> 6]) + (@break_masks[before >> 6] & below).count_ones()
}

// Returns a bit for each of 32 bytes that's a break.
inline fn breaks_at(line: Line, at: Int) -> u32 {
  (bytes, earlier) = (line[at..at + 32], line[at - pixel_bytes..at - pixel_bytes + 32])
  masks.bitmask_x32(lane => bytes[lane] != earlier[lane])
}

pub inline fn Progress.add_byte(edit self, edit tokens: Tokens, byte: u8) {
  tokens[@count] = byte_token(byte)
  @count += 1
  @done += 1
}

// Adds as many of the longest runs as there are before `end`.
pub inline fn Progress.add_longest_runs(edit self, edit tokens: Tokens, end: Int) {
  while end - @done > longest_run {
    tokens[@count..@count + 2].copy_from(run_tokens[longest_run])
    @count += 2
    @done += longest_run
  }
}

// Adds the bytes before `end`, which all repeat, unless the last one or two are too few for a run.
inline fn Progress.add_runs(edit self, edit tokens: Tokens, end: Int) {
  // The test looks redundant, but it saves setting up the unrolled loop.
  if end - @done > longest_run { @add_longest_runs(edit tokens, end) }
  length = end - @done
  tokens[@count..@count + 2].copy_from(run_tokens[length])
  is_run = Int(length >= shortest_run)
  @count += 2 * is_run
  @done += length & -is_run
}

// Adds the bytes before `end`, which all repeat.
pub inline fn Progress.add_repeats(edit self, edit tokens: Tokens, line: [u8], end: Int) {
  @add_runs(edit tokens, end)
  if @done < end {
    @add_byte(edit tokens, line[@done])
    if @done < end { @add_byte(edit tokens, line[@done]) }
  }
}

inline fn Progress.add_break(edit self, edit tokens: Tokens, line: Line, at: Int) {
  @add_repeats(edit tokens, line, at)
  @add_byte(edit tokens, line[at])
}

// Goes to the last break in a part of a line that, like the pixel before it, is the baseline's.
inline fn Progress.add_unchanged(
  edit self,
  edit tokens: Tokens,
  line: Line,
  baseline: Baseline,
  start: Int,
  end: Int,
) {
  (from, to) = (baseline.count_breaks(start), baseline.count_breaks(end))
  if from >= to { return }
  (first, last) = (baseline.breaks[from], baseline.breaks[to - 1])
  @add_repeats(edit tokens, line, first.at)
  var source = Int(first.token), place = @count
  loop {
    tokens[place..place + lanes].copy_from(baseline.tokens[source..source + lanes])
    source += lanes
    place += lanes
    if source > last.token { break }
  }

  @count += Int(last.token) + 1 - first.token
  @done = Int(last.at) + 1
}

// Goes to the last break in any part of a line.
inline fn Progress.add_changed(edit self, edit tokens: Tokens, line: Line, start: Int, end: Int) {
  var at = start
  while at < end {
    breaks = u64(breaks_at(line, at)) & ((u64(1) << min(end - at, 30)) - 1)
    if breaks == 0 {
      at += 30
      continue
    }

    // Every byte from this break to the next run has a token.
    skipped = breaks.trailing_zeros()
    @add_runs(edit tokens, at + skipped)
    ahead = breaks >> skipped
    at += skipped + (~(ahead | (ahead >> 1) | (ahead >> 2))).trailing_zeros()
    bytes = line[@done..@done + lanes]
    edit listed = tokens[@count..@count + lanes]
    for lane in 0..lanes { listed[lane] = byte_token(bytes[lane]) }
    @count += at - @done
    @done = at
  }
}

// Goes to the last break in a line. Any baseline gives the same tokens, but it's faster the fewer
// of the line's pixels differ from it.
pub simd fn Progress.after_line(
  self,
  edit tokens: Tokens,
  line: Line,
  baseline: Baseline,
) -> Progress {
  simd512.enable()
  var progress = self, at = max(@done, filter_at)
  if at == filter_at and line.load_le32(filter_at - pixel_bytes) != 0 {
    at += pixel_bytes
    for byte in filter_at..at {
      if line[byte] != line[byte - pixel_bytes] { progress.add_break(edit tokens, line, byte) }
    }
  }

  baseline.prefetch()

  // A pixel past the end stops the search.
  var changes = [u8(0); width / 8 + 8], pixel = 0
  for part in 0..width / 16 {
    changes.store_le16(2 * part, changed_pixels(line, baseline.line, 16 * part))
  }

  changes[width / 8] = 1
  while at < pixels_end {
    var ahead = changes.load_le64(pixel >> 3) >> (pixel & 7)
    while ahead == 0 {
      pixel = (pixel & ~7) + 64
      ahead = changes.load_le64(pixel >> 3)
    }

    pixel += ahead.trailing_zeros()
    start = max(first_pixel + pixel_bytes * pixel, at)
    progress.add_unchanged(edit tokens, line, baseline, at, start)

    // A change reaches the pixel after it, whose breaks it may make or remove.
    pixel += (~(changes.load_le64(pixel >> 3) >> (pixel & 7))).trailing_zeros()
    at = min(first_pixel + pixel_bytes * (pixel + 1), pixels_end)
    progress.add_changed(edit tokens, line, start, at)
  }

  progress
}

// Returns a bit for each of 16 pixels that differs.
inline fn changed_pixels(line: Line, other: Line, first: Size) -> u16 {
  start = first_pixel + pixel_bytes * first
  var differences = [u8(0); 64], spread = [u8(0); 64], pixels = [u32(0); 16]
  for at in 0..64 { differences[at] = line[start + at] ^ other[start + at] }
  for at in 0..64 {
    spread[at] = differences[at / 4 * pixel_bytes + min(at % 4, 2)]
  }

  for pixel in 0..16 { pixels[pixel] = spread.load_le32(4 * pixel) }
  masks.bitmask_x16(pixel => pixels[pixel] != 0)
}
