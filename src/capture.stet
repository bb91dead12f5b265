// Reads the codes in a capture file. Each line has a 0 or a 1 for each track, coarsest first.
import ./gray { TrackCount }

must not panic

// A line of 32 tracks, with CR LF.
pub const max_sample_bytes = 34

// Replaces `codes` with the samples at the start of `bytes`, and returns how many bytes they took.
// It stops at one that's damaged or incomplete. `is_end` says that the file has no more bytes.
pub fn parse(tracks: TrackCount, bytes: [u8], is_end: Bool, edit codes: List<u32>) -> Size {
  claim result <= bytes.size

  codes.clear()
  var at: Size = 0
  while at + tracks <= bytes.size {
    invariant at <= bytes.size and codes.size <= at

    code = parse_tracks(bytes[at..at + tracks]) else break
    ending = line_ending_size(bytes[at + tracks..], is_end) else break
    codes.push(code)
    at += tracks + ending
  }

  at
}

fn parse_tracks(digits: [u8]) -> u32? { u32.of(try digits.parse_digits(2)) }

// The last line needs no ending.
fn line_ending_size(rest: [u8], is_end: Bool) -> Size? {
  match rest {
    ['\n', ..] => 1
    ['\r', '\n', ..] => 2
    [] if is_end => 0
    else => none
  }
}
