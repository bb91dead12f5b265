// Finds the few samples that need the state machine, by comparing each code with the one before it.
// That takes no state, so blocks can be scanned in any order.
//
// The two neighbors of a Gray code differ from it in the lowest bit, and in the bit above its
// lowest 1. The step into another turn is neither, and nor is any jump.
import masks
import ./gray { Encoder }
import ./words { Words }

// Replaces `suspects` with the places, in order, of the codes that may not be a small move within
// the turn. The first is never listed.
pub fn find_suspects(encoder: Encoder, codes: Words, edit suspects: List<Size>) {
  require codes.is_wide or encoder.tracks <= 16
  claim misses_nothing(encoder, codes, suspects)

  suspects.clear()
  edge = Edge(encoder, if codes.is_wide { 32 } else { 16 })
  done = if codes.is_wide {
    scan_wide(edge, codes.bytes, edit suspects)
  } else {
    scan_narrow(edge, codes.bytes, edit suspects)
  }

  for at in done + 1..codes.size() {
    invariant is_scanned(edge, codes, suspects, at)

    if is_suspect(edge, codes.at(at - 1), codes.at(at)) { suspects.push(at) }
  }

  prove every at in 1..codes.size() {
    suspects.has(at) or is_small_move(encoder, codes.at(at - 1), codes.at(at))
  } by {
    any_other_is_small(encoder, codes.is_wide, codes.at(at - 1), codes.at(at))
  }
}

// Whether the suspects are in order, and every code that's left out is a small move.
pub spec fn misses_nothing(encoder: Encoder, codes: Words, suspects: [Size]) -> Bool {
  rises_below(suspects, codes.size()) and every at in 1..codes.size() {
    suspects.has(at) or is_small_move(encoder, codes.at(at - 1), codes.at(at))
  }
}

// Whether the code is on the disc and within a count of the last, in the same turn. After a code
// that isn't on the disc, the state machine is running anyway, so any code will do.
pub spec fn is_small_move(encoder: Encoder, last: u32, code: u32) -> Bool {
  from = encoder.angle_of(last) else return true
  encoder.angle_of(code) is some(to) and -1 <= to - from <= 1
}

spec fn rises_below(places: [Size], end: Int) -> Bool {
  every j in 0..places.size {
    0 < places[j] < end and every i in 0..j { places[i] < places[j] }
  }
}

// Whether the codes before `end` have been tested.
spec fn is_scanned(edge: Edge, codes: Words, suspects: [Size], end: Int) -> Bool {
  rises_below(suspects, min(end, codes.size())) and every at in 1..min(end, codes.size()) {
    if is_suspect(edge, codes.at(at - 1), codes.at(at)) { suspects.has(at) }
  }
}

// A small move can only leave the disc by the codes just past its two ends. They mirror each other,
// so both are `past_end` once their top track is set.
data Edge { top_track: u32, past_end: u32 }

fn Edge.new(encoder: Encoder, word_bits: Int) -> Edge {
  number = encoder.resolution + encoder.excess

  // If the disc uses every word there's no way off it, and no code is 0 with its top track set.
  past_end = if number == 1 << word_bits { 0 } else { gray.to_gray(u32(number)) }
  Edge { top_track: u32(1) << (encoder.tracks - 1), past_end }
}

inline fn is_suspect(edge: Edge, last: u32, code: u32) -> Bool {
  changed = last ^ code
  lowest = last & (0 -% last)
  ((changed > 1) & (changed != lowest +% lowest)) | ((code | edge.top_track) == edge.past_end)
}

// The same in 16 bits, of which a vector holds twice as many.
inline fn is_narrow_suspect(top_track: u16, past_end: u16, last: u16, code: u16) -> Bool {
  claim result == is_suspect(Edge { top_track, past_end }, last, code) by bits

  changed = last ^ code
  lowest = last & (0 -% last)
  ((changed > 1) & (changed != lowest +% lowest)) | ((code | top_track) == past_end)
}

proof fn any_other_is_small(encoder: Encoder, is_wide: Bool, last: u32, code: u32) {
  require is_wide or (encoder.tracks <= 16 and code <= 0xffff)

  spec edge = Edge(encoder, if is_wide { 32 } else { 16 })
  claim is_suspect(edge, last, code) or is_small_move(encoder, last, code)

  neighbors_are_a_count_apart(last, code)
  ends_mirror(encoder.tracks, gray.from_gray(code))
  narrow_codes_stay_narrow(code)
}

proof fn neighbors_are_a_count_apart(last: u32, code: u32) {
  spec lowest = last & (0 -% last)
  claim if last ^ code <= 1 or last ^ code == lowest +% lowest {
    -1 <= gray.from_gray(code) - gray.from_gray(last) <= 1
  } by bits
}

proof fn ends_mirror(tracks: gray.TrackCount, number: u32) {
  spec top_track = u32(1) << (tracks - 1)
  claim if top_track <= number < 1 << tracks {
    gray.to_gray(number) | top_track == gray.to_gray(number)
  } by bits

  claim if number < top_track {
    gray.to_gray(number) | top_track == gray.to_gray(u32((1 << tracks) - 1 - number))
  } by bits
}

proof fn narrow_codes_stay_narrow(code: u32) {
  claim (code <= 0xffff) == (gray.from_gray(code) <= 0xffff) by bits
}

simd fn scan_wide(edge: Edge, bytes: [u8], edit suspects: List<Size>) -> Size {
  proved require suspects.is_empty()
  claim is_scanned(edge, Words { bytes, is_wide: true }, suspects, result + 1)

  scan_groups<4>(edge, bytes, edit suspects)
}

simd fn scan_narrow(edge: Edge, bytes: [u8], edit suspects: List<Size>) -> Size {
  require edge.top_track <= 0xffff, edge.past_end <= 0xffff
  proved require suspects.is_empty()
  claim is_scanned(edge, Words { bytes, is_wide: false }, suspects, result + 1)

  scan_groups<2>(edge, bytes, edit suspects)
}

// Tests 64 words of `width` bytes at a time, and returns the place of the last that it tested.
inline fn scan_groups<width>(edge: Edge, bytes: [u8], edit suspects: List<Size>) -> Size {
  proved require suspects.is_empty(), width == 4 or edge.top_track | edge.past_end <= 0xffff
  spec all = Words { bytes, is_wide: width == 4 }
  claim is_scanned(edge, all, suspects, result + 1)

  group_bytes = 64 * width
  (all_lasts, all_codes) = (bytes, bytes[min(width, bytes.size)..])
  var at: Size = 0
  while at + group_bytes <= all_codes.size {
    invariant at % width == 0 and is_scanned(edge, all, suspects, at / width + 1)

    (lasts, codes) = (all_lasts[at..at + group_bytes], all_codes[at..at + group_bytes])
    var found = masks.bitmask_x64(k => is_suspect_at<width>(edge, lasts, codes, k))
    spec first = at / width + 1
    spec var from = 0
    while found != 0 {
      invariant 0 <= from <= 64 and is_scanned(edge, all, suspects, first + from)
      invariant every k in 0..64 {
        has_bit(found, k)
          == (k >= from and is_suspect(edge, all.at(first + k - 1), all.at(first + k)))
      }

      suspects.push(at / width + 1 + masks.first_set_bit(found))
      spec from = masks.first_set_bit(found) + 1
      found = masks.clear_first_set_bit(found)
    }

    at += group_bytes
  }

  at / width
}

inline fn is_suspect_at<width>(edge: Edge, lasts: [u8], codes: [u8], k: Size) -> Bool {
  if width == 4 {
    return is_suspect(edge, lasts.load_le32(4 * k), codes.load_le32(4 * k))
  }

  (top_track, past_end) = (u16.wrap(edge.top_track), u16.wrap(edge.past_end))
  is_narrow_suspect(top_track, past_end, lasts.load_le16(2 * k), codes.load_le16(2 * k))
}
