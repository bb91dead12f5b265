// Why a file's samples don't depend on where its blocks end.
part of feed

// Whether these are the codes before `at`, and the file's other samples follow from there.
spec fn has_read(
  format: Format,
  tracks: TrackCount,
  contents: [u8],
  codes: [u32],
  at: Int,
) -> Bool {
  if not (0 <= at <= contents.size) { return false }
  rest = samples.leading(format, tracks, contents[at..], true)
  samples.in_file(format, tracks, contents)
    == Samples { codes: codes + rest.codes, size: at + rest.size }
}

// The samples in some bytes are the first of those in any that start with them.
proof fn samples_go_on(format: Format, tracks: TrackCount, bytes: [u8], size: Int, is_end: Bool) {
  require 0 <= size <= bytes.size, not is_end or size == bytes.size

  spec first = samples.leading(format, tracks, bytes[..size], is_end)
  spec rest = samples.leading(format, tracks, bytes[first.size..], true)

  decreases size

  claim samples.leading(format, tracks, bytes, true)
    == Samples { codes: first.codes + rest.codes, size: first.size + rest.size }

  if samples.first_size(format, tracks, bytes[..size], is_end) is some(taken) {
    samples_go_on(format, tracks, bytes[taken..], size - taken, is_end)
  }
}

proof fn one_more_block(
  format: Format,
  tracks: TrackCount,
  contents: [u8],
  codes: [u32],
  at: Int,
  bytes: [u8],
  is_end: Bool,
) {
  require has_read(format, tracks, contents, codes, at), at + bytes.size <= contents.size
  require bytes == contents[at..at + bytes.size], not is_end or at + bytes.size == contents.size

  spec block = samples.leading(format, tracks, bytes, is_end)
  claim has_read(format, tracks, contents, codes + block.codes, at + block.size)

  // If no sample was found, and later bytes can't make one, there are no more.
  claim if block.size == 0 and (is_end or samples.damage(format, tracks, bytes) is :bad_line) {
    samples.in_file(format, tracks, contents) == Samples { codes, size: at }
      and samples.damage_in_file(format, tracks, contents) == samples.damage(format, tracks, bytes)
  }

  samples_go_on(format, tracks, contents[at..], bytes.size, is_end)
}

// Samples end where a word or a line does.
proof fn samples_end_whole(format: Format, tracks: TrackCount, bytes: [u8], is_end: Bool) {
  spec size = samples.leading(format, tracks, bytes, is_end).size

  decreases bytes.size

  claim samples.first_size(format, tracks, bytes[size..], is_end) is none
  claim match format {
    :text => size == 0 or is_end or bytes[size - 1] == '\n'
    :u8 => true
    :u16 => size % 2 == 0
    :u32 => size % 4 == 0
  }

  if samples.first_size(format, tracks, bytes, is_end) is some(taken) {
    samples_end_whole(format, tracks, bytes[taken..], is_end)
  }
}

proof fn block_follows(plan: Plan, tracks: TrackCount, contents: [u8], number: Int) {
  spec from = block_start(plan, contents, number)
  spec codes = codes_of_blocks(plan, tracks, contents, number)

  require plan.block_bytes >= 4, number >= 0
  require has_read(plan.format, tracks, contents, codes, from)

  claim has_read(
    plan.format,
    tracks,
    contents,
    codes_of_blocks(plan, tracks, contents, number + 1),
    from + block_samples(plan, tracks, contents, number).size,
  )

  claim from + bytes_of_block(plan, contents, number).size
    == block_start(plan, contents, number + 1)

  one_more_block(
    plan.format,
    tracks,
    contents,
    codes,
    from,
    bytes_of_block(plan, contents, number),
    is_last_block(plan, contents, number),
  )
}

spec fn starts_a_line(format: Format, contents: [u8], at: Int) -> Bool {
  format is not :text
    or at <= byte_order_mark.size
    or at >= contents.size
    or contents[at - 1] == '\n'
}

proof fn whole_blocks_join(plan: Plan, tracks: TrackCount, contents: [u8], count: Int) {
  require plan.block_bytes >= 4, count >= 0
  require every number in 0..count { not is_damaged_block(plan, tracks, contents, number) }
  decreases count
  claim starts_a_line(plan.format, contents, block_start(plan, contents, count))
  claim has_read(
    plan.format,
    tracks,
    contents,
    codes_of_blocks(plan, tracks, contents, count),
    block_start(plan, contents, count),
  )

  if count > 0 {
    whole_blocks_join(plan, tracks, contents, count - 1)
    block_follows(plan, tracks, contents, count - 1)
    samples_end_whole(
      plan.format,
      tracks,
      bytes_of_block(plan, contents, count - 1),
      is_last_block(plan, contents, count - 1),
    )
  }
}

// What looks like damage in a block really is, since no sample lies across a block's end.
proof fn nothing_follows_the_final_block(
  plan: Plan,
  tracks: TrackCount,
  contents: [u8],
  number: Int,
) {
  require plan.block_bytes >= 4, plan.block_bytes % 4 == 0, number >= 0
  require is_final_block(plan, tracks, contents, number)
  require starts_a_line(plan.format, contents, block_start(plan, contents, number))

  spec at = block_start(plan, contents, number) + block_samples(plan, tracks, contents, number).size
  claim at <= contents.size
    and samples.first_size(plan.format, tracks, contents[at..], true) is none

  spec (from, to) = (block_start(plan, contents, number), block_start(plan, contents, number + 1))
  spec bytes = bytes_of_block(plan, contents, number)
  samples_end_whole(plan.format, tracks, bytes, to == contents.size)
}

// A block that isn't the last can't end partway through a good line, so its damage is a bad line.
proof fn final_block_shows_the_damage(plan: Plan, tracks: TrackCount, contents: [u8], number: Int) {
  require plan.block_bytes >= 4, plan.block_bytes % 4 == 0, number >= 0
  require is_final_block(plan, tracks, contents, number)
  require starts_a_line(plan.format, contents, block_start(plan, contents, number))

  spec at = block_start(plan, contents, number) + block_samples(plan, tracks, contents, number).size
  claim at <= contents.size
    and block_damage(plan, tracks, contents, number)
      == samples.damage(plan.format, tracks, contents[at..])

  spec (from, to) = (block_start(plan, contents, number), block_start(plan, contents, number + 1))
  spec bytes = bytes_of_block(plan, contents, number)
  samples_end_whole(plan.format, tracks, bytes, to == contents.size)

  // What's left of such a block has a line feed, or is longer than any line.
  prove if plan.format is :text and to < contents.size {
    contents[to - 1] == '\n' or to - at >= capture.max_sample_bytes
  }
}
