// Reads the codes in a capture file.
import ./gray { TrackCount }
import ./words { Words }

must not panic

// Text has a line for each sample, with a 0 or a 1 for each track, coarsest first. The others are
// raw little-endian words, with the finest track in bit 0.
pub table Format | max_tracks: TrackCount {
  text           | 32
  u8             | 8
  u16            | 16
  u32            | 32
}

// A line of 32 tracks, with CR LF.
pub const max_sample_bytes = 34

// Returns how many bytes the samples at the start of `bytes` take. It stops at one that's damaged
// or incomplete. `is_end` says that the file has no more bytes. Pass those bytes and `converted` to
// `codes_in` for the samples' codes.
pub fn parse(
  format: Format,
  tracks: TrackCount,
  bytes: [u8],
  is_end: Bool,
  edit converted: List<u8>,
) -> Size {
  claim result <= bytes.size

  match format {
    :text => parse_lines(tracks, bytes, is_end, edit converted)
    :u8 => widen(bytes, edit converted)
    :u16 => bytes.size - bytes.size % 2
    :u32 => bytes.size - bytes.size % 4
  }
}

pub fn codes_in(format: Format, tracks: TrackCount, parsed: [u8], converted: [u8]) -> Words {
  match format {
    :text => Words { bytes: converted, is_wide: has_wide_lines(tracks) }
    :u8 => Words { bytes: converted, is_wide: false }
    :u16 => Words { bytes: parsed, is_wide: false }
    :u32 => Words { bytes: parsed, is_wide: true }
  }
}

// Says what's wrong with a sample that `parse` stopped at, though it had all that there is of it.
pub fn describe_damage(format: Format, tracks: TrackCount, sample: Int) -> Text {
  if format is :text {
    "line {sample} should have {tracks} digits, each 0 or 1"
  } else {
    "the file ends partway through sample {sample}"
  }
}

simd fn widen(bytes: [u8], edit converted: List<u8>) -> Size {
  claim result == bytes.size

  converted.truncate(2 * bytes.size)
  converted.grow_to(2 * bytes.size, 0)
  for at, byte in bytes { converted.store_le16(2 * at, byte) }
  bytes.size
}

fn has_wide_lines(tracks: TrackCount) -> Bool { tracks > 16 }

fn parse_lines(tracks: TrackCount, bytes: [u8], is_end: Bool, edit converted: List<u8>) -> Size {
  claim result <= bytes.size

  converted.clear()
  var at: Size = 0
  while at + tracks <= bytes.size {
    code = parse_tracks(bytes[at..at + tracks]) else break
    ending = line_ending_size(bytes[at + tracks..], is_end) else break
    words.push(code, has_wide_lines(tracks), edit converted)
    at += tracks + ending
  }

  at
}

// Reads binary digits, eight at a time while there are that many.
fn parse_tracks(digits: [u8]) -> u32? {
  require digits.size <= 32

  var code: u32 = 0, seen: u64 = 0, at: Size = 0
  while at + 8 <= digits.size {
    bits = digits.load_le64(at) ^ 0x3030_3030_3030_3030
    seen |= bits

    // The product gathers each byte's low bit in the top byte, with the first one highest.
    code = (code <<% 8) | u32((bits *% 0x8040_2010_0804_0201) >> 56)
    at += 8
  }

  for digit in digits[at..] {
    seen |= digit ^ '0'
    code = (code <<% 1) | (digit & 1)
  }

  if seen & 0xfefe_fefe_fefe_fefe == 0 { code } else { none }
}

// The last line needs no ending.
fn line_ending_size(rest: [u8], is_end: Bool) -> Size? {
  match rest {
    ['\n', ..] => 1
    ['\r', '\n', ..] => 2
    [] if is_end => 0
    else => none
  }
}
