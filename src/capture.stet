// Reads the codes in a capture file.
import masks
import ./gray { TrackCount }
import ./words { Words }

must not panic

// Text has a line for each sample, with a 0 or a 1 for each track, coarsest first. The others are
// raw little-endian words, with the finest track in bit 0.
pub table Format | max_tracks: TrackCount {
  text           | 32
  u8             | 8
  u16            | 16
  u32            | 32
}

// A line of 32 tracks, with CR LF.
pub const max_sample_bytes = 34

pub fn usual_sample_bytes(format: Format, tracks: TrackCount) -> Size {
  if format is :text { tracks + 1 } else { format.max_tracks / 8 }
}

// How many bytes there are before the next line starts. It looks no further than a valid line could
// reach, so if it finds no ending, what comes before is either damaged or the end of the file.
pub fn rest_of_line(bytes: [u8]) -> Size {
  claim result <= bytes.size

  reach = bytes.first_items(max_sample_bytes)
  if reach.find('\n') is some(at) { at + 1 } else { reach.size }
}

// Returns how many bytes the samples at the start of `bytes` take. It stops at one that's damaged
// or incomplete. `is_end` says that the file has no more bytes. Pass those bytes and `converted` to
// `codes_in` for the samples' codes.
pub fn parse(
  format: Format,
  tracks: TrackCount,
  bytes: [u8],
  is_end: Bool,
  edit converted: List<u8>,
) -> Size {
  claim result <= bytes.size

  match format {
    :text => parse_lines(tracks, bytes, is_end, edit converted)
    :u8 => widen(bytes, edit converted)
    :u16 => bytes.size - bytes.size % 2
    :u32 => bytes.size - bytes.size % 4
  }
}

pub fn codes_in(format: Format, tracks: TrackCount, parsed: [u8], converted: [u8]) -> Words {
  match format {
    :text => Words { bytes: converted, is_wide: has_wide_lines(tracks) }
    :u8 => Words { bytes: converted, is_wide: false }
    :u16 => Words { bytes: parsed, is_wide: false }
    :u32 => Words { bytes: parsed, is_wide: true }
  }
}

// Says what's wrong with a sample that `parse` stopped at, though it had all that there is of it.
pub fn describe_damage(format: Format, tracks: TrackCount, sample: Int) -> Text {
  if format is :text {
    "line {sample} should have {tracks} digits, each 0 or 1"
  } else {
    "the file ends partway through sample {sample}"
  }
}

simd fn widen(bytes: [u8], edit converted: List<u8>) -> Size {
  claim result == bytes.size

  converted.truncate(2 * bytes.size)
  converted.grow_to(2 * bytes.size, 0)
  for at, byte in bytes { converted.store_le16(2 * at, byte) }
  bytes.size
}

// A shorter line fits in 16 bytes with its ending, so that a vector holds two.
fn has_wide_lines(tracks: TrackCount) -> Bool { tracks > 14 }

// Reads groups of lines with vectors, and one line at a time wherever those give up.
fn parse_lines(tracks: TrackCount, bytes: [u8], is_end: Bool, edit converted: List<u8>) -> Size {
  claim result <= bytes.size

  width = if has_wide_lines(tracks) { 4 } else { 2 }
  converted.grow_to((bytes.size / (tracks + 1) + 1) * width, 0)
  var at: Size = 0, stored: Size = 0, singly = 1
  while at + tracks <= bytes.size and stored + width <= converted.size {
    code = parse_tracks(bytes[at..at + tracks]) else break
    line_size = tracks + (line_ending_size(bytes[at + tracks..], is_end) else break)
    if width == 4 {
      converted.store_le32(stored, code)
    } else {
      converted.store_le16(stored, u16.wrap(code))
    }

    at += line_size
    stored += width
    singly -= 1
    if singly == 0 {
      // The next lines most likely end as this one did.
      lines = parse_groups(tracks, line_size, bytes[at..], edit converted[stored..])
      at += lines * line_size
      stored += lines * width
      singly = group_lines
    }
  }

  converted.truncate(stored)
  at
}

const group_lines = 32

// Reads whole groups of lines that are all `line_size` bytes, and returns how many lines it read.
simd fn parse_groups(tracks: TrackCount, line_size: Size, bytes: [u8], edit out: [u8]) -> Size {
  require tracks <= line_size <= tracks + 2

  if line_size == tracks or line_size > 32 { return 0 }
  if has_wide_lines(tracks) {
    parse_groups_in<32>(tracks, line_size, bytes, edit out)
  } else {
    parse_groups_in<16>(tracks, line_size, bytes, edit out)
  }
}

// Each line gets a slot of this many of a vector's 32 lanes, and so that many bits of its mask.
inline fn parse_groups_in<slot>(
  tracks: TrackCount,
  line_size: Size,
  bytes: [u8],
  edit out: [u8],
) -> Size {
  require tracks < line_size <= slot

  // What each lane should hold, which of its bits matter, and what a reversed lane holds if it's a
  // track that's set. Past its line a slot need only be ASCII, which keeps it from matching `one`.
  var pattern = [u8(0); 32], fixed = [u8(0); 32], one = [u8(0); 32]
  for k in 0..32 {
    column = k % slot
    pattern[k] = if column < tracks { '0' } else if column == line_size - 1 { '\n' } else { '\r' }
    fixed[k] = if column < tracks { 0xfe } else if column < line_size { 0xff } else { 0x80 }
    one[k] = if slot - 1 - column < tracks { '1' } else { 0xff }
  }

  lines_per_row = 32 / slot
  spare_bits = slot - tracks
  (group_bytes, group_out) = (group_lines * line_size, group_lines * slot / 8)
  var lines: Size = 0, at: Size = 0, stored: Size = 0
  while at + group_bytes + slot <= bytes.size and stored + group_out <= out.size {
    group = bytes[at..at + group_bytes + slot]
    edit codes = out[stored..stored + group_out]
    var wrong = [u8(0); 32]
    for index in 0..group_lines / lines_per_row {
      from = index * lines_per_row * line_size
      var row = [u8(0); 32], reversed = [u8(0); 32]
      for k in 0..slot { row[k] = group[from + k] }
      for k in slot..32 { row[k] = group[from + line_size + k - slot] }
      for k in 0..32 { wrong[k] |= row[k] ^ pattern[k] }
      for k in 0..32 { reversed[k] = row[k ^ (slot - 1)] }
      ones = masks.bitmask_x32(k => reversed[k] == one[k])
      codes.store_le32(4 * index, ones >> spare_bits)
    }

    if masks.bitmask_x32(k => wrong[k] & fixed[k] == 0) != 0xffff_ffff { break }
    lines += group_lines
    at += group_bytes
    stored += group_out
  }

  lines
}

// Reads binary digits, eight at a time while there are that many.
fn parse_tracks(digits: [u8]) -> u32? {
  require digits.size <= 32

  var code: u32 = 0, seen: u64 = 0, at: Size = 0
  while at + 8 <= digits.size {
    bits = digits.load_le64(at) ^ 0x3030_3030_3030_3030
    seen |= bits

    // The product gathers each byte's low bit in the top byte, with the first one highest.
    code = (code <<% 8) | u32((bits *% 0x8040_2010_0804_0201) >> 56)
    at += 8
  }

  for digit in digits[at..] {
    seen |= digit ^ '0'
    code = (code <<% 1) | (digit & 1)
  }

  if seen & 0xfefe_fefe_fefe_fefe == 0 { code } else { none }
}

// The last line needs no ending.
fn line_ending_size(rest: [u8], is_end: Bool) -> Size? {
  match rest {
    ['\n', ..] => 1
    ['\r', '\n', ..] => 2
    [] if is_end => 0
    else => none
  }
}
