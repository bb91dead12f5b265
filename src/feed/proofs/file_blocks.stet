// Why a file's blocks hold its samples, each of them once.
part of file_blocks

proof fn block_follows(plan: Plan, tracks: TrackCount, contents: [u8], number: Int) {
  spec from = block_start(plan, contents, number)
  spec codes = codes_of_blocks(plan, tracks, contents, number)

  require plan.block_bytes >= 4, number >= 0
  require has_read(plan.format, tracks, contents, codes, from)

  claim has_read(
    plan.format,
    tracks,
    contents,
    codes_of_blocks(plan, tracks, contents, number + 1),
    from + block_samples(plan, tracks, contents, number).size,
  )

  claim from + bytes_of_block(plan, contents, number).size
    == block_start(plan, contents, number + 1)

  one_more_block(
    plan.format,
    tracks,
    contents,
    codes,
    from,
    bytes_of_block(plan, contents, number),
    is_last_block(plan, contents, number),
  )
}

spec fn starts_a_line(format: Format, contents: [u8], at: Int) -> Bool {
  format is not :text
    or at <= samples.mark_size(format, contents)
    or at >= contents.size
    or contents[at - 1] == '\n'
}

proof fn whole_blocks_join(plan: Plan, tracks: TrackCount, contents: [u8], count: Int) {
  require plan.block_bytes >= 4, count >= 0
  require every number in 0..count { not is_damaged_block(plan, tracks, contents, number) }
  decreases count
  claim starts_a_line(plan.format, contents, block_start(plan, contents, count))
  claim has_read(
    plan.format,
    tracks,
    contents,
    codes_of_blocks(plan, tracks, contents, count),
    block_start(plan, contents, count),
  )

  if count > 0 {
    whole_blocks_join(plan, tracks, contents, count - 1)
    block_follows(plan, tracks, contents, count - 1)
    samples_end_whole(
      plan.format,
      tracks,
      bytes_of_block(plan, contents, count - 1),
      is_last_block(plan, contents, count - 1),
    )
  }
}

// What looks like damage in a block really is, since no sample lies across a block's end.
proof fn nothing_follows_the_final_block(
  plan: Plan,
  tracks: TrackCount,
  contents: [u8],
  number: Int,
) {
  require plan.block_bytes >= 4, plan.block_bytes % 4 == 0, number >= 0
  require is_final_block(plan, tracks, contents, number)
  require starts_a_line(plan.format, contents, block_start(plan, contents, number))

  spec at = block_start(plan, contents, number) + block_samples(plan, tracks, contents, number).size
  claim at <= contents.size
    and samples.first_size(plan.format, tracks, contents[at..], true) is none

  spec (from, to) = (block_start(plan, contents, number), block_start(plan, contents, number + 1))
  spec bytes = bytes_of_block(plan, contents, number)
  samples_end_whole(plan.format, tracks, bytes, to == contents.size)
}

// A block that isn't the last can't end partway through a good line, so its damage is a bad line.
proof fn final_block_shows_the_damage(plan: Plan, tracks: TrackCount, contents: [u8], number: Int) {
  require plan.block_bytes >= 4, plan.block_bytes % 4 == 0, number >= 0
  require is_final_block(plan, tracks, contents, number)
  require starts_a_line(plan.format, contents, block_start(plan, contents, number))

  spec at = block_start(plan, contents, number) + block_samples(plan, tracks, contents, number).size
  claim at <= contents.size
    and block_damage(plan, tracks, contents, number)
      == samples.damage(plan.format, tracks, contents[at..])

  spec (from, to) = (block_start(plan, contents, number), block_start(plan, contents, number + 1))
  spec bytes = bytes_of_block(plan, contents, number)
  samples_end_whole(plan.format, tracks, bytes, to == contents.size)

  // What's left of such a block has a line feed, or is longer than any line.
  prove if plan.format is :text and to < contents.size {
    contents[to - 1] == '\n' or to - at >= capture.max_sample_bytes
  }
}
