// Reads the codes in a capture file.
part proofs/capture

import masks
import ./gray { TrackCount }
import ./samples { Samples }
import ./words { Words }

must not panic

// Text has a line for each sample, with a 0 or a 1 for each track, coarsest first. The others are
// raw little-endian words, with the finest track in bit 0.
pub table Format | max_tracks: TrackCount {
  text           | 32
  u8             | 8
  u16            | 16
  u32            | 32
}

// A line of 32 tracks, with CR LF.
pub const max_sample_bytes = 34

// Windows programs may start a text file with this.
const byte_order_mark: [u8; 3] = [0xef, 0xbb, 0xbf]

// How many bytes a byte-order mark takes up, in a file that starts with these. It's none if they're
// too few to tell.
pub fn mark_size(format: Format, bytes: [u8]) -> Size? {
  if format is not :text { return 0 }
  if bytes.starts_with(byte_order_mark) { return byte_order_mark.size }
  if byte_order_mark.starts_with(bytes) { none } else { 0 }
}

pub fn usual_sample_bytes(format: Format, tracks: TrackCount) -> Size {
  if format is :text { tracks + 1 } else { format.max_tracks / 8 }
}

// How many bytes there are before the next line starts. It looks no further than a valid line could
// reach, so if it finds no ending, what comes before is either damaged or the end of the file.
pub fn rest_of_line(bytes: [u8]) -> Size {
  claim result <= bytes.size

  reach = bytes.first_items(max_sample_bytes)
  if reach.find('\n') is some(at) { at + 1 } else { reach.size }
}

// Returns how many bytes the samples at the start of `bytes` take. It stops at one that's damaged
// or unfinished. `is_end` says that the file has no more bytes. Pass those bytes and `converted` to
// `codes_in` for the samples' codes.
pub fn parse(
  format: Format,
  tracks: TrackCount,
  bytes: [u8],
  is_end: Bool,
  edit converted: List<u8>,
) -> Size {
  claim result <= bytes.size
  claim samples.leading(format, tracks, bytes, is_end)
    == Samples { codes: codes_in(format, tracks, bytes[..result], converted).codes(), size: result }

  used = match format {
    :text => parse_lines(tracks, bytes, is_end, edit converted)
    :u8 => widen(bytes, edit converted)
    :u16 => bytes.size - bytes.size % 2
    :u32 => bytes.size - bytes.size % 4
  }

  proof if format is not :text {
    raw_words(
      format,
      tracks,
      bytes,
      is_end,
      codes_in(format, tracks, bytes[..used], converted).codes(),
    )
  }

  used
}

pub fn codes_in(format: Format, tracks: TrackCount, parsed: [u8], converted: [u8]) -> Words {
  match format {
    :text => Words { bytes: converted, is_wide: has_wide_lines(tracks) }
    :u8 => Words { bytes: converted, is_wide: false }
    :u16 => Words { bytes: parsed, is_wide: false }
    :u32 => Words { bytes: parsed, is_wide: true }
  }
}

// Whether these bytes aren't yet a whole sample, with its line ending, but more could make one.
pub fn is_unfinished(format: Format, tracks: TrackCount, bytes: [u8]) -> Bool {
  if format is not :text { return bytes.size < usual_sample_bytes(format, tracks) }
  (bytes.size <= tracks or (bytes.size == tracks + 1 and bytes[tracks] == '\r'))
    and parse_tracks(bytes.first_items(tracks)) is not none
}

pub type Damage = unfinished | bad_line

// What's wrong with the bytes that `parse` left, though it had all that there is of that sample.
pub fn damage_in(format: Format, tracks: TrackCount, rest: [u8]) -> Damage? {
  claim if format is :text or rest.size < samples.code_size(format, tracks) {
    result == samples.damage(format, tracks, rest)
  }

  if rest.is_empty() { return none }
  if is_unfinished(format, tracks, rest) { :unfinished } else { :bad_line }
}

simd fn widen(bytes: [u8], edit converted: List<u8>) -> Size {
  claim result == bytes.size and converted.size == 2 * bytes.size
  claim every at, byte in bytes { converted.load_le16(2 * at) == byte }

  converted.truncate(2 * bytes.size)
  converted.grow_to(2 * bytes.size, 0)
  for at, byte in bytes { converted.store_le16(2 * at, byte) }
  bytes.size
}

// A shorter line fits in 16 bytes with its ending, so that a vector holds two.
fn has_wide_lines(tracks: TrackCount) -> Bool { tracks > 14 }

// Reads groups of lines with vectors, and one line at a time wherever those give up.
fn parse_lines(tracks: TrackCount, bytes: [u8], is_end: Bool, edit converted: List<u8>) -> Size {
  spec is_wide = has_wide_lines(tracks)
  claim result <= bytes.size
  claim samples.leading(:text, tracks, bytes, is_end)
    == Samples { codes: Words { bytes: converted, is_wide }.codes(), size: result }

  width = if has_wide_lines(tracks) { 4 } else { 2 }
  converted.grow_to((bytes.size / (tracks + 1) + 1) * width, 0)
  var at: Size = 0, stored: Size = 0, singly = 1
  spec var codes: List<u32> = []
  while at + tracks <= bytes.size and stored + width <= converted.size {
    // The words so far are the codes of the lines so far.
    invariant has_parsed(:text, tracks, bytes, is_end, codes, at)
    invariant stored == codes.size * width and holds_codes(converted, is_wide, codes)

    // There's room for every line, since only the last can be without an ending.
    invariant converted.size >= (bytes.size / (tracks + 1) + 1) * width
    invariant at == bytes.size or codes.size * (tracks + 1) <= at

    code = parse_tracks(bytes[at..at + tracks]) else break
    line_size = tracks + (line_ending_size(bytes[at + tracks..], is_end) else break)
    if width == 4 {
      converted.store_le32(stored, code)
    } else {
      converted.store_le16(stored, u16.wrap(code))
    }

    proof one_more_sample(:text, tracks, bytes, is_end, codes, at, line_size)
    spec codes = codes + [code]
    prove is_wide or code <= 0xffff by { few_digits(bytes[at..at + tracks]) }
    at += line_size
    stored += width
    singly -= 1
    if singly == 0 {
      // The next lines most likely end as this one did.
      lines = parse_groups(tracks, line_size, bytes[at..], edit converted[stored..])
      spec more = Words { bytes: converted[stored..], is_wide }.codes()[..lines]
      proof more_lines(tracks, bytes, is_end, codes, at, line_size, more)
      spec codes = codes + more
      at += lines * line_size
      stored += lines * width
      singly = group_lines
    }
  }

  prove samples.first_size(:text, tracks, bytes[at..], is_end) is none
  converted.truncate(stored)
  at
}

const group_lines = 32

// Reads whole groups of lines that are all `line_size` bytes, and returns how many lines it read.
simd fn parse_groups(tracks: TrackCount, line_size: Size, bytes: [u8], edit out: [u8]) -> Size {
  require tracks <= line_size <= tracks + 2
  claim has_lines(tracks, line_size, bytes, out, result) and (result == 0 or line_size > tracks)

  if line_size == tracks or line_size > 32 { return 0 }
  if has_wide_lines(tracks) {
    parse_groups_in<32>(tracks, line_size, bytes, edit out)
  } else {
    parse_groups_in<16>(tracks, line_size, bytes, edit out)
  }
}

// Each line gets a slot of this many of a vector's 32 lanes, and so that many bits of its mask.
inline fn parse_groups_in<slot>(
  tracks: TrackCount,
  line_size: Size,
  bytes: [u8],
  edit out: [u8],
) -> Size {
  require tracks < line_size <= slot
  proved require line_size <= tracks + 2, has_wide_lines(tracks) == (slot == 32)
  claim has_lines(tracks, line_size, bytes, out, result)

  // What each lane should hold, which of its bits matter, and what a reversed lane holds if it's a
  // track that's set. Past its line a slot need only be ASCII, which keeps it from matching `one`.
  var pattern = [u8(0); 32], fixed = [u8(0); 32], one = [u8(0); 32]
  for k in 0..32 {
    column = k % slot
    pattern[k] = if column < tracks { '0' } else if column == line_size - 1 { '\n' } else { '\r' }
    fixed[k] = if column < tracks { 0xfe } else if column < line_size { 0xff } else { 0x80 }
    one[k] = if slot - 1 - column < tracks { '1' } else { 0xff }
  }

  lines_per_row = 32 / slot
  spare_bits = slot - tracks
  (group_bytes, group_out) = (group_lines * line_size, group_lines * slot / 8)
  var lines: Size = 0, at: Size = 0, stored: Size = 0
  while at + group_bytes + slot <= bytes.size and stored + group_out <= out.size {
    invariant at == lines * line_size and stored == lines * slot / 8
    invariant has_lines(tracks, line_size, bytes, out, lines)

    spec before = out
    group = bytes[at..at + group_bytes + slot]
    edit codes = out[stored..stored + group_out]
    var wrong = [u8(0); 32]
    for index in 0..group_lines / lines_per_row {
      // The words are stored before the group is checked, so they only count if it passes.
      invariant if is_clean(wrong, fixed) {
        has_lines(tracks, line_size, group, codes, index * lines_per_row)
      }

      from = index * lines_per_row * line_size
      row = load_row<slot>(group, from, line_size)
      note_wrong_bits(row, pattern, proof_only(fixed), edit wrong)
      ones = find_ones<slot>(row, one)
      codes.store_le32(4 * index, ones >> spare_bits)
      proof if is_clean(wrong, fixed) {
        row_has_lines(tracks, line_size, slot, pattern, fixed, one, group, from, row, ones)
      }
    }

    if masks.bitmask_x32(k => wrong[k] & fixed[k] == 0) != 0xffff_ffff { break }
    prove is_clean(wrong, fixed)
    proof groups_join(tracks, line_size, bytes, before, out, lines, group.size)
    lines += group_lines
    at += group_bytes
    stored += group_out
  }

  lines
}

// The line at `from`, and if two slots fit, the one after it.
inline fn load_row<slot>(group: [u8], from: Size, line_size: Size) -> [u8; 32] {
  require from + slot <= group.size, slot == 32 or from + line_size + slot <= group.size
  claim is_row(slot, group, from, line_size, result)

  var row = [u8(0); 32]
  for k in 0..slot { row[k] = group[from + k] }
  for k in slot..32 { row[k] = group[from + line_size + k - slot] }
  row
}

inline fn note_wrong_bits(
  row: [u8; 32],
  pattern: [u8; 32],
  fixed: ProofOnly<[u8; 32]>,
  edit wrong: [u8; 32],
) {
  claim if is_clean(wrong, fixed) { is_clean(old wrong, fixed) and matches(row, pattern, fixed) }

  for k in 0..32 { wrong[k] |= row[k] ^ pattern[k] }
}

// A bit for each track that's set, with each slot's first track highest.
inline fn find_ones<slot>(row: [u8; 32], one: [u8; 32]) -> u32 {
  claim are_ones(slot, row, one, result)

  var reversed = [u8(0); 32]
  for k in 0..32 { reversed[k] = row[k ^ (slot - 1)] }
  masks.bitmask_x32(k => reversed[k] == one[k])
}

// Reads binary digits, eight at a time while there are that many.
fn parse_tracks(digits: [u8]) -> u32? {
  require digits.size <= 32
  claim result == if samples.is_binary(digits) { some(samples.binary_value(digits)) } else { none }

  var code: u32 = 0, seen: u64 = 0, at: Size = 0
  while at + 8 <= digits.size {
    proof eight_more_digits(digits, at, seen, code)
    bits = digits.load_le64(at) ^ 0x3030_3030_3030_3030
    seen |= bits

    // The product gathers each byte's low bit in the top byte, with the first one highest.
    code = (code <<% 8) | u32((bits *% 0x8040_2010_0804_0201) >> 56)
    at += 8
  }

  for _done, digit in digits[at..] {
    proof one_more_digit(digits[..at + _done], digit, seen, code)
    seen |= digit ^ '0'
    code = (code <<% 1) | (digit & 1)
  }

  if seen & 0xfefe_fefe_fefe_fefe == 0 { code } else { none }
}

// The last line needs no ending.
fn line_ending_size(rest: [u8], is_end: Bool) -> Size? {
  match rest {
    ['\n', ..] => 1
    ['\r', '\n', ..] => 2
    [] if is_end => 0
    else => none
  }
}
