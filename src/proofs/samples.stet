// Why a file's samples don't depend on where its blocks end.
part of samples

// Whether these are the codes before `at`, and the file's other samples follow from there.
pub spec fn has_read(
  format: Format,
  tracks: TrackCount,
  contents: [u8],
  codes: [u32],
  at: Int,
) -> Bool {
  if not (0 <= at <= contents.size) { return false }
  rest = leading(format, tracks, contents[at..], true)
  in_file(format, tracks, contents) == Samples { codes: codes + rest.codes, size: at + rest.size }
}

// The samples in some bytes are the first of those in any that start with them.
proof fn samples_go_on(format: Format, tracks: TrackCount, bytes: [u8], size: Int, is_end: Bool) {
  require 0 <= size <= bytes.size, not is_end or size == bytes.size

  spec first = leading(format, tracks, bytes[..size], is_end)
  spec rest = leading(format, tracks, bytes[first.size..], true)

  decreases size

  claim leading(format, tracks, bytes, true)
    == Samples { codes: first.codes + rest.codes, size: first.size + rest.size }

  if first_size(format, tracks, bytes[..size], is_end) is some(taken) {
    samples_go_on(format, tracks, bytes[taken..], size - taken, is_end)
  }
}

pub proof fn one_more_block(
  format: Format,
  tracks: TrackCount,
  contents: [u8],
  codes: [u32],
  at: Int,
  bytes: [u8],
  is_end: Bool,
) {
  require has_read(format, tracks, contents, codes, at), at + bytes.size <= contents.size
  require bytes == contents[at..at + bytes.size], not is_end or at + bytes.size == contents.size

  spec block = leading(format, tracks, bytes, is_end)
  claim has_read(format, tracks, contents, codes + block.codes, at + block.size)

  // If no sample was found, and later bytes can't make one, there are no more.
  claim if block.size == 0 and (is_end or damage(format, tracks, bytes) is :bad_line) {
    in_file(format, tracks, contents) == Samples { codes, size: at }
      and damage_in_file(format, tracks, contents) == damage(format, tracks, bytes)
  }

  samples_go_on(format, tracks, contents[at..], bytes.size, is_end)
}

// Samples end where a word or a line does.
pub proof fn samples_end_whole(format: Format, tracks: TrackCount, bytes: [u8], is_end: Bool) {
  spec size = leading(format, tracks, bytes, is_end).size

  decreases bytes.size

  claim first_size(format, tracks, bytes[size..], is_end) is none
  claim match format {
    :text => size == 0 or is_end or bytes[size - 1] == '\n'
    :u8 => true
    :u16 => size % 2 == 0
    :u32 => size % 4 == 0
  }

  if first_size(format, tracks, bytes, is_end) is some(taken) {
    samples_end_whole(format, tracks, bytes[taken..], is_end)
  }
}
