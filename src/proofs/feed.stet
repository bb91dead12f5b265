// Why a file's samples don't depend on where its blocks end.
part of feed

// Whether these are the codes before `at`, and the file's other samples follow from there.
spec fn has_read(
  format: Format,
  tracks: TrackCount,
  contents: [u8],
  codes: [u32],
  at: Int,
) -> Bool {
  if not (0 <= at <= contents.size) { return false }
  rest = samples.leading(format, tracks, contents[at..], true)
  samples.in_file(format, tracks, contents)
    == Samples { codes: codes + rest.codes, size: at + rest.size }
}

// The samples in some bytes are the first of those in any that start with them.
proof fn samples_go_on(format: Format, tracks: TrackCount, bytes: [u8], size: Int, is_end: Bool) {
  require 0 <= size <= bytes.size, not is_end or size == bytes.size

  spec first = samples.leading(format, tracks, bytes[..size], is_end)
  spec rest = samples.leading(format, tracks, bytes[first.size..], true)

  decreases size

  claim samples.leading(format, tracks, bytes, true)
    == Samples { codes: first.codes + rest.codes, size: first.size + rest.size }

  if samples.first_size(format, tracks, bytes[..size], is_end) is some(taken) {
    prove bytes[..size][..samples.code_size(format, tracks)]
      == bytes[..samples.code_size(format, tracks)]
    prove samples.first_size(format, tracks, bytes, true) == taken
    prove samples.first_code(format, tracks, bytes)
      == samples.first_code(format, tracks, bytes[..size])
    samples_go_on(format, tracks, bytes[taken..], size - taken, is_end)
    prove bytes[taken..][..size - taken] == bytes[..size][taken..]
    prove bytes[taken..][first.size - taken..] == bytes[first.size..]
  }
}

proof fn one_more_block(
  format: Format,
  tracks: TrackCount,
  contents: [u8],
  codes: [u32],
  at: Int,
  bytes: [u8],
  is_end: Bool,
) {
  require has_read(format, tracks, contents, codes, at), at + bytes.size <= contents.size
  require bytes == contents[at..at + bytes.size], not is_end or at + bytes.size == contents.size

  spec block = samples.leading(format, tracks, bytes, is_end)
  claim has_read(format, tracks, contents, codes + block.codes, at + block.size)

  // If there was room for a sample and none was found, there are no more.
  claim if block.size == 0 and (is_end or bytes.size >= capture.max_sample_bytes) {
    samples.in_file(format, tracks, contents) == Samples { codes, size: at }
  }

  prove contents[at..][..bytes.size] == bytes
  samples_go_on(format, tracks, contents[at..], bytes.size, is_end)
  prove contents[at..][block.size..] == contents[at + block.size..]
  if block.size == 0 and (is_end or bytes.size >= capture.max_sample_bytes) {
    prove samples.first_size(format, tracks, contents[at..], true) is none
  }
}
