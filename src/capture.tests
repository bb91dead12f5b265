import random

fn parsed(
  tracks: TrackCount,
  bytes: [u8],
  is_end: Bool = true,
  format: Format = :text,
) -> (List<u32>, Int) {
  var converted: List<u8> = [9, 9, 9, 9]
  used = parse(format, tracks, bytes, is_end, edit converted)
  (codes_in(format, tracks, bytes[..used], converted).list(), used)
}

test "lines end with LF, CR LF or the end of the file" {
  expect parsed(3, "001\n110\r\n100") == ([1, 6, 4], 12)
  expect parsed(32, "1".repeat(32)) == ([0xffff_ffff], 32)
  expect parsed(3, "") == ([], 0)
}

test "a line that may go on is left for later" {
  expect parsed(3, "001\n" + each("1", "110", "110\r"), is_end: false) == ([1], 4)
}

test "parsing stops at a damaged line" {
  expect parsed(3, "001\n" + each("", "11", "1100", "120", "+10", " 10", "110 ") + "\n001\n")
    == ([1], 4)
}

test "raw words are little-endian, and part of one is left for later" {
  bytes: List<u8> = [1, 2, 3, 4, 0xff]
  expect parsed(8, bytes, format: :u8) == ([1, 2, 3, 4, 0xff], 5)
  expect parsed(8, bytes, format: :u16) == ([0x0201, 0x0403], 4)
  expect parsed(8, bytes, format: :u32) == ([0x0403_0201], 4)
  expect parsed(8, bytes[..3], format: :u32) == ([], 0)
}

test "digits are read as the library reads them" (
  code: u32,
  tracks: TrackCount,
  place: u8,
  byte: u8,
) {
  var digits = copy code.to_radix(2, 32).bytes[..tracks]
  expect parse_tracks(digits).map(number => Int(number)) == digits.parse_digits(2)
  digits[Int(place) % tracks] = byte
  expect parse_tracks(digits).map(number => Int(number)) == digits.parse_digits(2)
}

// The plain version of `parse` for text, which calls none of its code.
fn plain_lines(tracks: TrackCount, bytes: [u8], is_end: Bool) -> (List<u32>, Int) {
  var codes = List<u32>(), used = 0
  for line in bytes.split_inclusive('\n') {
    ended = line.strip_suffix("\r\n") else line.strip_suffix("\n")
    if ended is none and not is_end { break }
    digits = ended else line
    if digits.size != tracks { break }
    codes.push(u32(digits.parse_digits(2) else break))
    used += line.size
  }

  (codes, used)
}

// Lines with one ending, which changes now and then if `is_mixed`.
fn random_lines(edit rng: random.Rng, tracks: TrackCount, count: Int, is_mixed: Bool) -> List<u8> {
  var bytes = List<u8>(), has_cr = rng.below(2) == 0
  for _ in 0..count {
    if is_mixed and rng.below(40) == 0 { has_cr = not has_cr }
    bytes.extend(rng.below(1 << tracks).to_radix(2, tracks))
    bytes.extend(if has_cr { "\r\n" } else { "\n" })
  }

  bytes
}

test "long texts are read as the plain version reads them" (
  seed: u32,
  tracks: TrackCount,
  is_end: Bool,
) {
  var rng = random.new(seed)
  var bytes = random_lines(edit rng, tracks, 1 + rng.below(200), rng.below(2) == 0)
  bytes.truncate(bytes.size - rng.below(3))
  expect parsed(tracks, bytes, is_end) == plain_lines(tracks, bytes, is_end)
  bytes[rng.below(bytes.size)] = u8(rng.below(256))
  expect parsed(tracks, bytes, is_end) == plain_lines(tracks, bytes, is_end)
}

test "one wrong bit is noticed anywhere in a group's first two lines or its last" {
  tracks = each(2, 12, 14, 15, 16, 30, 31)
  var bytes = copy ("1".repeat(tracks) + each("\n", "\r\n")).repeat(60).bytes
  line_size = bytes.size / 60
  for line in [1, 2, group_lines] {
    for at in line * line_size..(line + 1) * line_size {
      for bit in 0..8 {
        bytes[at] ^= u8(1) << bit
        expect parsed(tracks, bytes) == plain_lines(tracks, bytes, true)
        bytes[at] ^= u8(1) << bit
      }
    }
  }
}

test "damage just after a group doesn't leak into its codes" {
  var bytes = copy "000\n".repeat(60).bytes
  bytes[4 * (1 + group_lines) + each(0..12)] = 0xff
  expect parsed(3, bytes) == plain_lines(3, bytes, true)
}

test "the vectors read ordinary lines themselves" {
  (tracks, ending) = (each(2, 12, 14, 15, 30), each("\n", "\r\n"))
  var out = [u8(0); 400]
  expect parse_groups(
    tracks,
    tracks + ending.size,
    ("0".repeat(tracks) + ending).repeat(80),
    edit out,
  ) == 2 * group_lines
}

test "a byte-order mark is known once it's whole, or at its first wrong byte" {
  mark = "\u{feff}".bytes
  expect mark_size(:text, mark[..each(0..3)]) is none
  expect mark_size(:text, "\u{feff}" + each("", "0")) == 3
  expect mark_size(:text, mark[..each(0..3)] + "0") == 0
  expect mark_size(each(:u8, :u16, :u32), mark[..each(0..4)]) == 0
}
