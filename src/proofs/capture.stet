// Why the parser's words are the codes that the bytes hold.
part of capture

// Whether these codes take up the first `size` bytes, so that the rest follow from there.
spec fn has_parsed(
  format: Format,
  tracks: TrackCount,
  bytes: [u8],
  is_end: Bool,
  codes: [u32],
  size: Int,
) -> Bool {
  if not (0 <= size <= bytes.size) { return false }
  rest = samples.leading(format, tracks, bytes[size..], is_end)
  samples.leading(format, tracks, bytes, is_end)
    == Samples { codes: codes + rest.codes, size: size + rest.size }
}

proof fn one_more_sample(
  format: Format,
  tracks: TrackCount,
  bytes: [u8],
  is_end: Bool,
  codes: [u32],
  at: Int,
  size: Int,
) {
  require has_parsed(format, tracks, bytes, is_end, codes, at)
  require samples.first_size(format, tracks, bytes[at..], is_end) == size

  spec code = samples.first_code(format, tracks, bytes[at..])
  claim has_parsed(format, tracks, bytes, is_end, codes + [code], at + size)
}

proof fn raw_words(format: Format, tracks: TrackCount, bytes: [u8], is_end: Bool, codes: [u32]) {
  spec width = samples.code_size(format, tracks)

  require format is not :text, codes.size * width <= bytes.size
  require every at, code in codes {
    code == samples.first_code(format, tracks, bytes[at * width..])
  }

  claim has_parsed(format, tracks, bytes, is_end, codes, codes.size * width)

  spec last = codes.size - 1
  if last >= 0 { raw_words(format, tracks, bytes, is_end, codes[..last]) }
}

// Whether a line of `line_size` bytes starts at `at`, and has this code.
spec fn is_line(tracks: TrackCount, line_size: Int, bytes: [u8], at: Int, code: u32) -> Bool {
  0 <= at
    and tracks < line_size <= min(tracks + 2, bytes.size - at)
    and samples.is_binary(bytes[at..at + tracks])
    and (line_size == tracks + 1 or bytes[at + tracks] == '\r')
    and bytes[at + line_size - 1] == '\n'
    and code == samples.binary_value(bytes[at..at + tracks])
}

// Whether the first `count` words are the codes of as many lines.
spec fn has_lines(tracks: TrackCount, line_size: Int, bytes: [u8], out: [u8], count: Int) -> Bool {
  codes = Words { bytes: out, is_wide: has_wide_lines(tracks) }
  0 <= count <= codes.size() and count * line_size <= bytes.size and every line in 0..count {
    is_line(tracks, line_size, bytes, line * line_size, codes.at(line))
  }
}

proof fn more_lines(
  tracks: TrackCount,
  bytes: [u8],
  is_end: Bool,
  codes: [u32],
  at: Int,
  line_size: Int,
  more: [u32],
) {
  require has_parsed(:text, tracks, bytes, is_end, codes, at)
  require every line, code in more {
    is_line(tracks, line_size, bytes[at..], line * line_size, code)
  }

  claim has_parsed(:text, tracks, bytes, is_end, codes + more, at + more.size * line_size)

  spec last = more.size - 1
  if last >= 0 {
    more_lines(tracks, bytes, is_end, codes, at, line_size, more[..last])
  }
}

proof fn bits_of_digits(digits: [u8]) {
  claim every bit in 0..32 {
    has_bit32(samples.binary_value(digits), bit)
      == (bit < digits.size and digits[digits.size - 1 - bit] == '1')
  }

  if digits.last() is some(last) { bits_of_digits(digits[..digits.size - 1]) }
}

proof fn few_digits(digits: [u8]) {
  claim digits.size > 16 or samples.binary_value(digits) <= 0xffff
}

spec fn holds_codes(bytes: [u8], is_wide: Bool, codes: [u32]) -> Bool {
  all = Words { bytes, is_wide }
  codes.size <= all.size() and every at, code in codes { all.at(at) == code }
}

// Whether `seen` shows any byte that isn't a digit, and if there's none, `code` is their value.
spec fn has_digits(digits: [u8], seen: u64, code: u32) -> Bool {
  (seen & 0xfefe_fefe_fefe_fefe == 0) == samples.is_binary(digits)
    and (not samples.is_binary(digits) or code == samples.binary_value(digits))
}

proof fn one_more_digit(digits: [u8], digit: u8, seen: u64, code: u32) {
  require has_digits(digits, seen, code)
  claim has_digits(digits + [digit], seen | (digit ^ '0'), (code <<% 1) | (digit & 1))
}

proof fn eight_more_digits(digits: [u8], at: Int, seen: u64, code: u32) {
  require 0 <= at, at + 8 <= digits.size, has_digits(digits[..at], seen, code)

  spec bits = digits.load_le64(at) ^ 0x3030_3030_3030_3030
  claim has_digits(
    digits[..at + 8],
    seen | bits,
    (code <<% 8) | u32((bits *% 0x8040_2010_0804_0201) >> 56),
  )

  spec word = digits.load_le64(at)
  prove every k in 0..8 { digits[at + k] == byte_of(word, k) }
  gathers_eight_digits(word, seen, code)
  prove every k in 0..8 {
    samples.binary_value(digits[..at + k + 1])
      == shifted_in(samples.binary_value(digits[..at + k]), word, k)
  }
}

spec fn byte_of(word: u64, k: Int) -> u8 {
  require 0 <= k < 8

  u8.wrap(word >> (8 * k))
}

spec fn shifted_in(code: u32, word: u64, k: Int) -> u32 {
  require 0 <= k < 8

  (code <<% 1) | if byte_of(word, k) == '1' { 1 } else { 0 }
}

proof fn gathers_eight_digits(word: u64, seen: u64, code: u32) {
  spec bits = word ^ 0x3030_3030_3030_3030
  spec is_binary = every k in 0..8 { byte_of(word, k) is '0' | '1' }
  spec four =
    shifted_in(shifted_in(shifted_in(shifted_in(code, word, 0), word, 1), word, 2), word, 3)
  spec eight =
    shifted_in(shifted_in(shifted_in(shifted_in(four, word, 4), word, 5), word, 6), word, 7)
  claim ((seen | bits) & 0xfefe_fefe_fefe_fefe == 0)
    == (seen & 0xfefe_fefe_fefe_fefe == 0 and is_binary) by bits
  claim if is_binary {
    (code <<% 8) | u32((bits *% 0x8040_2010_0804_0201) >> 56) == eight
  }

  spec low_bits = word & 0x0101_0101_0101_0101
  prove if is_binary { bits == low_bits } by bits
  prove u32(((word & 0x0101_0101_0101_0101) *% 0x8040_2010_0804_0201) >> 56)
    == gathered(word) by bits
  prove if is_binary { (code <<% 8) | gathered(word) == eight } by bits
}

// Each byte's low bit, with the first one highest.
spec fn gathered(word: u64) -> u32 {
  var number: u64 = 0
  for k in 0..8 { number |= ((word >> (8 * k)) & 1) <<% (7 - k) }
  u32.wrap(number)
}

// The three rows that `parse_groups_in` works out, or their first lanes.
spec fn are_lanes(
  tracks: TrackCount,
  line_size: Int,
  slot: Int,
  pattern: [u8],
  fixed: [u8],
  one: [u8],
) -> Bool {
  (slot == 16 or slot == 32)
    and pattern.size == fixed.size == one.size
    and every k in 0..pattern.size {
      column = if k < slot { k } else { k - slot }
      pattern[k]
          == (if column < tracks { '0' } else if column == line_size - 1 { '\n' } else { '\r' })
        and fixed[k]
          == (if column < tracks { 0xfe } else if column < line_size { 0xff } else { 0x80 })
        and one[k] == (if slot - 1 - column < tracks { '1' } else { 0xff })
    }
}

spec fn is_clean(wrong: [u8; 32], fixed: [u8; 32]) -> Bool {
  every k in 0..32 { wrong[k] & fixed[k] == 0 }
}

spec fn matches(row: [u8; 32], pattern: [u8; 32], fixed: [u8; 32]) -> Bool {
  every k in 0..32 { (row[k] ^ pattern[k]) & fixed[k] == 0 }
}

spec fn is_row(slot: Int, group: [u8], from: Int, line_size: Int, row: [u8; 32]) -> Bool {
  every k in 0..32 {
    group.get(if k < slot { from + k } else { from + line_size + k - slot }) == row[k]
  }
}

spec fn are_ones(slot: Int, row: [u8; 32], one: [u8; 32], ones: u32) -> Bool {
  (slot == 16 or slot == 32) and every k in 0..32 {
    has_bit32(ones, k) == (row[if k < slot { slot - 1 - k } else { 47 - k }] == one[k])
  }
}

// Whether a word has the code of the line at `from`, and if they're narrow, of the next one too.
spec fn word_has_lines(
  tracks: TrackCount,
  line_size: Int,
  group: [u8],
  from: Int,
  word: u32,
) -> Bool {
  if has_wide_lines(tracks) { return is_line(tracks, line_size, group, from, word) }
  is_line(tracks, line_size, group, from, word & 0xffff)
    and is_line(tracks, line_size, group, from + line_size, word >> 16)
}

proof fn row_has_lines(
  tracks: TrackCount,
  line_size: Int,
  slot: Int,
  pattern: [u8; 32],
  fixed: [u8; 32],
  one: [u8; 32],
  group: [u8],
  from: Int,
  row: [u8; 32],
  ones: u32,
) {
  require are_lanes(tracks, line_size, slot, pattern, fixed, one),
    has_wide_lines(tracks) == (slot == 32)
  require tracks < line_size <= min(tracks + 2, slot), 0 <= from
  require from + slot <= group.size, slot == 32 or from + line_size + slot <= group.size
  require is_row(slot, group, from, line_size, row),
    matches(row, pattern, fixed),
    are_ones(slot, row, one, ones)
  claim word_has_lines(tracks, line_size, group, from, ones >> (slot - tracks))

  spec word = ones >> (slot - tracks)
  prove every k in 0..32 {
    column = if k < slot { k } else { k - slot }
    row[k] < 0x80
      and (column >= tracks or row[k] is '0' | '1')
      and (column < tracks or column >= line_size or row[k] == pattern[k])
  } by {
    matching_byte(row[k], pattern[k], fixed[k])
  }

  if slot == 32 {
    prove every k in 0..32 { group[from + k] == row[k] }
  } else {
    prove every k in 0..16 {
      group[from + k] == row[k] and group[from + line_size + k] == row[16 + k]
    }

    line_from_bits(tracks, line_size, group, from, word & 0xffff)
    line_from_bits(tracks, line_size, group, from + line_size, word >> 16)
  }
}

proof fn matching_byte(byte: u8, pattern: u8, fixed: u8) {
  claim if (byte ^ pattern) & fixed == 0 {
    (fixed != 0xfe or pattern != '0' or byte is '0' | '1')
      and (fixed != 0xff or byte == pattern)
      and (fixed != 0x80 or pattern >= 0x80 or byte < 0x80)
  } by bits
}

proof fn line_from_bits(tracks: TrackCount, line_size: Int, bytes: [u8], at: Int, code: u32) {
  require 0 <= at, tracks < line_size <= min(tracks + 2, bytes.size - at)
  require every k in 0..tracks { bytes[at + k] is '0' | '1' }
  require line_size == tracks + 1 or bytes[at + tracks] == '\r', bytes[at + line_size - 1] == '\n'
  require every bit in 0..32 {
    has_bit32(code, bit) == (bit < tracks and bytes[at + tracks - 1 - bit] == '1')
  }

  claim is_line(tracks, line_size, bytes, at, code)

  bits_of_digits(bytes[at..at + tracks])
}

proof fn groups_join(
  tracks: TrackCount,
  line_size: Int,
  bytes: [u8],
  before: [u8],
  out: [u8],
  lines: Int,
  group_size: Int,
) {
  spec width = if has_wide_lines(tracks) { 4 } else { 2 }
  spec at = lines * line_size
  spec stored = lines * width

  require has_lines(tracks, line_size, bytes, before, lines),
    0 < line_size,
    0 <= group_size,
    at + group_size <= bytes.size
  require before.size == out.size,
    stored + group_lines * width <= out.size,
    out[..stored] == before[..stored]
  require has_lines(
    tracks,
    line_size,
    bytes[at..at + group_size],
    out[stored..stored + group_lines * width],
    group_lines,
  )

  claim has_lines(tracks, line_size, bytes, out, lines + group_lines)

  spec is_wide = has_wide_lines(tracks)
  spec all = Words { bytes: out, is_wide }
  spec group = bytes[at..at + group_size]
  prove every line in lines..lines + group_lines {
    is_line(tracks, line_size, bytes, line * line_size, all.at(line))
  } by {
    spec code = Words { bytes: out[stored..stored + group_lines * width], is_wide }.at(line - lines)
    spec start = (line - lines) * line_size
    prove code == all.at(line), is_line(tracks, line_size, group, start, code)
  }
}
