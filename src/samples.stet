// The samples that a capture's bytes hold, as README.md describes them. Only claims use this, so
// it's never built.
part proofs/samples

import ./capture { Damage, Format }
import ./gray { TrackCount }

// The codes of some samples, and how many bytes they take up.
pub spec data Samples { codes: List<u32>, size: Int }

// Those of a whole file. The size counts any byte-order mark, so it's less than the file's just
// when that's damaged.
pub spec fn in_file(format: Format, tracks: TrackCount, contents: [u8]) -> Samples {
  start = mark_size(format, contents)
  all = leading(format, tracks, contents[start..], true)
  Samples { codes: all.codes, size: start + all.size }
}

pub spec fn damage_in_file(format: Format, tracks: TrackCount, contents: [u8]) -> Damage? {
  damage(format, tracks, contents[in_file(format, tracks, contents).size..])
}

// What's wrong with the bytes that follow the last sample. They can't be just a line's digits,
// since that would be a sample too.
pub spec fn damage(format: Format, tracks: TrackCount, rest: [u8]) -> Damage? {
  if rest.is_empty() { return none }
  if format is not :text { return :unfinished }
  lacks_digits = rest.size <= tracks and is_binary(rest)
  lacks_line_feed = rest.size == tracks + 1 and is_binary(rest[..tracks]) and rest[tracks] == '\r'
  if lacks_digits or lacks_line_feed { :unfinished } else { :bad_line }
}

// A clean log that's cut at any byte, other than in a byte-order mark, has no bad line.
pub proof fn a_cut_makes_no_bad_line(format: Format, tracks: TrackCount, log: [u8], size: Int) {
  require damage_in_file(format, tracks, log) is none, mark_size(format, log) <= size <= log.size
  claim damage_in_file(format, tracks, log[..size]) is not :bad_line

  spec start = mark_size(format, log)
  cut_samples_are_unfinished(format, tracks, log[start..], size - start)
}

proof fn cut_samples_are_unfinished(format: Format, tracks: TrackCount, bytes: [u8], size: Int) {
  require leading(format, tracks, bytes, true).size == bytes.size, 0 <= size <= bytes.size
  decreases size

  spec whole = leading(format, tracks, bytes[..size], true).size
  claim damage(format, tracks, bytes[whole..size]) is not :bad_line

  if first_size(format, tracks, bytes, true) is some(first) and first <= size {
    cut_samples_are_unfinished(format, tracks, bytes[first..], size - first)
  }
}

pub spec fn mark_size(format: Format, contents: [u8]) -> Int {
  has_mark =
    contents.size >= 3 and contents[0] == 0xef and contents[1] == 0xbb and contents[2] == 0xbf
  if format is :text and has_mark { 3 } else { 0 }
}

// The samples up to the first that's damaged or unfinished. `is_end` says that no bytes follow.
pub spec fn leading(format: Format, tracks: TrackCount, bytes: [u8], is_end: Bool) -> Samples {
  decreases bytes.size
  claim 0 <= result.size <= bytes.size

  size = first_size(format, tracks, bytes, is_end) else return Samples { codes: [], size: 0 }
  rest = leading(format, tracks, bytes[size..], is_end)
  Samples { codes: [first_code(format, tracks, bytes)] + rest.codes, size: size + rest.size }
}

// How many bytes the first sample takes, if it's whole.
pub spec fn first_size(format: Format, tracks: TrackCount, bytes: [u8], is_end: Bool) -> Int? {
  size = code_size(format, tracks)
  if bytes.size < size { return none }
  if format is not :text { return size }
  if not is_binary(bytes[..size]) { return none }
  if bytes.get(size) == '\n' { return size + 1 }
  if bytes.get(size) == '\r' and bytes.get(size + 1) == '\n' { return size + 2 }
  if is_end and bytes.size == size { size } else { none }
}

pub spec fn code_size(format: Format, tracks: TrackCount) -> Int {
  match format {
    :text => tracks
    :u8 => 1
    :u16 => 2
    :u32 => 4
  }
}

pub spec fn first_code(format: Format, tracks: TrackCount, bytes: [u8]) -> u32 {
  require code_size(format, tracks) <= bytes.size

  match format {
    :text => binary_value(bytes[..tracks])
    :u8 => bytes[0]
    :u16 => bytes.load_le16(0)
    :u32 => bytes.load_le32(0)
  }
}

pub spec fn is_binary(digits: [u8]) -> Bool {
  every digit in digits { digit is '0' | '1' }
}

// The coarsest track comes first.
pub spec fn binary_value(digits: [u8]) -> u32 {
  last = digits.last() else return 0
  (binary_value(digits[..digits.size - 1]) <<% 1) | if last == '1' { 1 } else { 0 }
}
