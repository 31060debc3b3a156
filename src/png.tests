import codec

// Reads back what `zlib` writes, with the table of lengths that RFC 1951 gives.
fn inflate(stream: [u8]) -> List<u8> {
  bases = [11, 13, 15, 17, 19, 23, 27, 31, 35, 43, 51, 59, 67, 83, 99, 115, 131, 163, 195, 227]
  var bits = low_bits.reader(stream[2..]), bytes = List<u8>()
  expect bits.unsigned(3) == 0b011
  loop {
    var code = 0
    for _ in 0..7 { code = 2 * code + bits.unsigned(1) }
    if code == 0 { return bytes }
    var symbol = 256 + code
    if code > 23 {
      code = 2 * code + bits.unsigned(1)
      symbol = if code < 192 { code - 48 } else { code + 88 }
      if code >= 200 { symbol = 2 * code + bits.unsigned(1) - 256 }
    }

    if symbol < 256 {
      bytes.push(u8(symbol))
      continue
    }

    length = if symbol < 265 {
      symbol - 254
    } else {
      bases[symbol - 265] + bits.unsigned((symbol - 261) / 4)
    }

    expect bits.unsigned(5) == 0b01000
    for _ in 0..length { bytes.push(bytes[bytes.size - 3]) }
  }
}

test "any bytes read back" (bytes: List<u8>) { expect inflate(zlib(bytes)) == bytes }

test "runs of every length, and of every byte, read back" {
  for length in 0..600 {
    bytes = List.filled(length, u8.wrap(length))
    expect inflate(zlib(bytes)) == bytes
  }
}

expect adler32("Wikipedia") == 0x11e6_0398

test "a file has a header, its pixels and an end" {
  file = encode(2, 1, [255, 0, 0, 255, 0, 0])
  expect codec.hex(file[..33])
    == "89504e470d0a1a0a0000000d49484452000000020000000108020000007b40e8dd"
  expect inflate(file[41..]) == [0, 255, 0, 0, 255, 0, 0]
  expect codec.hex(file.last_items(12)) == "0000000049454e44ae426082"
}
