// Reads the codes in a capture file.
import ./gray { TrackCount }

must not panic

// Text has a line for each sample, with a 0 or a 1 for each track, coarsest first. The others are
// raw little-endian words, with the finest track in bit 0.
pub table Format | max_tracks: TrackCount {
  text           | 32
  u8             | 8
  u16            | 16
  u32            | 32
}

// A line of 32 tracks, with CR LF.
pub const max_sample_bytes = 34

// Replaces `codes` with the samples at the start of `bytes`, and returns how many bytes they took.
// It stops at one that's damaged or incomplete. `is_end` says that the file has no more bytes.
pub fn parse(
  format: Format,
  tracks: TrackCount,
  bytes: [u8],
  is_end: Bool,
  edit codes: List<u32>,
) -> Size {
  claim result <= bytes.size

  match format {
    :text => parse_lines(tracks, bytes, is_end, edit codes)
    :u8 => parse_words(bytes.size, edit codes, at => bytes[at])
    :u16 => 2 * parse_words(bytes.size / 2, edit codes, at => bytes.load_le16(2 * at))
    :u32 => 4 * parse_words(bytes.size / 4, edit codes, at => bytes.load_le32(4 * at))
  }
}

// Says what's wrong with a sample that `parse` stopped at, though it had all that there is of it.
pub fn describe_damage(format: Format, tracks: TrackCount, sample: Int) -> Text {
  if format is :text {
    "line {sample} should have {tracks} digits, each 0 or 1"
  } else {
    "the file ends partway through sample {sample}"
  }
}

// Returns `count`.
inline fn parse_words(count: Size, edit codes: List<u32>, word: fn(Int) -> u32) -> Size {
  codes.truncate(count)
  codes.grow_to(count, 0)
  for at in 0..count { codes[at] = word(at) }
  count
}

fn parse_lines(tracks: TrackCount, bytes: [u8], is_end: Bool, edit codes: List<u32>) -> Size {
  claim result <= bytes.size

  codes.clear()
  var at: Size = 0
  while at + tracks <= bytes.size {
    code = parse_tracks(bytes[at..at + tracks]) else break
    ending = line_ending_size(bytes[at + tracks..], is_end) else break
    codes.push(code)
    at += tracks + ending
  }

  at
}

// Reads binary digits, eight at a time while there are that many.
fn parse_tracks(digits: [u8]) -> u32? {
  require digits.size <= 32

  var code: u32 = 0, seen: u64 = 0, at: Size = 0
  while at + 8 <= digits.size {
    bits = digits.load_le64(at) ^ 0x3030_3030_3030_3030
    seen |= bits

    // The product gathers each byte's low bit in the top byte, with the first one highest.
    code = (code <<% 8) | u32((bits *% 0x8040_2010_0804_0201) >> 56)
    at += 8
  }

  for digit in digits[at..] {
    seen |= digit ^ '0'
    code = (code <<% 1) | (digit & 1)
  }

  if seen & 0xfefe_fefe_fefe_fefe == 0 { code } else { none }
}

// The last line needs no ending.
fn line_ending_size(rest: [u8], is_end: Bool) -> Size? {
  match rest {
    ['\n', ..] => 1
    ['\r', '\n', ..] => 2
    [] if is_end => 0
    else => none
  }
}
