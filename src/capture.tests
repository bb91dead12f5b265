fn parsed(
  tracks: TrackCount,
  bytes: [u8],
  is_end: Bool = true,
  format: Format = :text,
) -> (List<u32>, Int) {
  var converted: List<u8> = [9, 9, 9, 9]
  used = parse(format, tracks, bytes, is_end, edit converted)
  (codes_in(format, tracks, bytes[..used], converted).list(), used)
}

test "lines end with LF, CR LF or the end of the file" {
  expect parsed(3, "001\n110\r\n100") == ([1, 6, 4], 12)
  expect parsed(32, "1".repeat(32)) == ([0xffff_ffff], 32)
  expect parsed(3, "") == ([], 0)
}

test "a line that may go on is left for later" {
  expect parsed(3, "001\n" + each("1", "110", "110\r"), is_end: false) == ([1], 4)
}

test "parsing stops at a damaged line" {
  expect parsed(3, "001\n" + each("", "11", "1100", "120", "+10", " 10", "110 ") + "\n001\n")
    == ([1], 4)
}

test "raw words are little-endian, and part of one is left for later" {
  bytes: List<u8> = [1, 2, 3, 4, 0xff]
  expect parsed(8, bytes, format: :u8) == ([1, 2, 3, 4, 0xff], 5)
  expect parsed(8, bytes, format: :u16) == ([0x0201, 0x0403], 4)
  expect parsed(8, bytes, format: :u32) == ([0x0403_0201], 4)
  expect parsed(8, bytes[..3], format: :u32) == ([], 0)
}

test "digits are read as the library reads them" (
  code: u32,
  tracks: TrackCount,
  place: u8,
  byte: u8,
) {
  var digits = copy code.to_radix(2, 32).bytes[..tracks]
  expect parse_tracks(digits).map(number => Int(number)) == digits.parse_digits(2)
  digits[Int(place) % tracks] = byte
  expect parse_tracks(digits).map(number => Int(number)) == digits.parse_digits(2)
}
