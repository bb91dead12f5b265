// Finds the few samples that need the state machine, by comparing each code with the one before it.
// That takes no state, so blocks can be scanned in any order.
//
// The two neighbors of a Gray code differ from it in the lowest bit, and in the bit above its
// lowest 1. The step into another turn is neither, and nor is any jump.
import masks
import ./gray { Encoder }
import ./words { Words }

// Replaces `suspects` with the places, in order, of the codes that may not be a small move within
// the turn. Any other code is one, if the code before it is on the disc. The first is never listed.
pub fn find_suspects(encoder: Encoder, codes: Words, edit suspects: List<Size>) {
  require codes.is_wide or encoder.tracks <= 16

  suspects.clear()
  edge = Edge(encoder, if codes.is_wide { 32 } else { 16 })
  done = if codes.is_wide {
    scan_wide(edge, codes.bytes, edit suspects)
  } else {
    scan_narrow(edge, codes.bytes, edit suspects)
  }

  for at in done + 1..codes.size() {
    if is_suspect(edge, codes.at(at - 1), codes.at(at)) { suspects.push(at) }
  }
}

// A small move can only leave the disc by the codes just past its two ends. They mirror each other,
// so both are `past_end` once their top track is set.
data Edge { top_track: u32, past_end: u32 }

fn Edge.new(encoder: Encoder, word_bits: Int) -> Edge {
  number = encoder.resolution + encoder.excess

  // If the disc uses every word there's no way off it, and no code is 0 with its top track set.
  past_end = if number == 1 << word_bits { 0 } else { gray.to_gray(u32(number)) }
  Edge { top_track: u32(1) << (encoder.tracks - 1), past_end }
}

inline fn is_suspect(edge: Edge, last: u32, code: u32) -> Bool {
  changed = last ^ code
  lowest = last & (0 -% last)
  ((changed > 1) & (changed != lowest +% lowest)) | ((code | edge.top_track) == edge.past_end)
}

// The same in 16 bits, of which a vector holds twice as many.
inline fn is_narrow_suspect(top_track: u16, past_end: u16, last: u16, code: u16) -> Bool {
  changed = last ^ code
  lowest = last & (0 -% last)
  ((changed > 1) & (changed != lowest +% lowest)) | ((code | top_track) == past_end)
}

simd fn scan_wide(edge: Edge, bytes: [u8], edit suspects: List<Size>) -> Size {
  scan_groups<4>(bytes, edit suspects, (lasts, codes, at) => {
    is_suspect(edge, lasts.load_le32(at), codes.load_le32(at))
  })
}

simd fn scan_narrow(edge: Edge, bytes: [u8], edit suspects: List<Size>) -> Size {
  (top_track, past_end) = (u16(edge.top_track), u16(edge.past_end))
  scan_groups<2>(bytes, edit suspects, (lasts, codes, at) => {
    is_narrow_suspect(top_track, past_end, lasts.load_le16(at), codes.load_le16(at))
  })
}

// Tests 64 words of `width` bytes at a time, and returns the place of the last that it tested.
inline fn scan_groups<width>(
  bytes: [u8],
  edit suspects: List<Size>,
  is_suspect_at: fn([u8], [u8], Size) -> Bool,
) -> Size {
  group_bytes = 64 * width
  (all_lasts, all_codes) = (bytes, bytes[min(width, bytes.size)..])
  var at: Size = 0
  while at + group_bytes <= all_codes.size {
    (lasts, codes) = (all_lasts[at..at + group_bytes], all_codes[at..at + group_bytes])
    var found = masks.bitmask_x64(k => is_suspect_at(lasts, codes, width * k))
    while found != 0 {
      suspects.push(at / width + 1 + masks.first_set_bit(found))
      found = masks.clear_first_set_bit(found)
    }

    at += group_bytes
  }

  at / width
}
