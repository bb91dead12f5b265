// What each block of a file holds. Only claims use this, so it's never built.
part proofs/file_blocks

import ../capture { Damage, Format }
import ../gray { TrackCount }
import ../samples { Samples, has_read, one_more_block, samples_end_whole }
import ./plan { Plan }

pub spec fn block_offset(plan: Plan, number: Int) -> Int {
  if number <= plan.long_blocks { return number * plan.long_block_bytes }
  plan.long_blocks * plan.long_block_bytes + (number - plan.long_blocks) * plan.block_bytes
}

// Where a block starts in the file. In text, that's moved on to the start of a line.
pub spec fn block_start(plan: Plan, contents: [u8], number: Int) -> Int {
  claim 0 <= result <= contents.size

  if number <= 0 { return samples.mark_size(plan.format, contents) }
  at = min(block_offset(plan, number), contents.size)
  if plan.format is not :text { return at }
  reach = contents[at..min(at + capture.max_sample_bytes, contents.size)]
  at + if reach.find_where(byte => byte == '\n') is some(end) { end + 1 } else { reach.size }
}

pub spec fn bytes_of_block(plan: Plan, contents: [u8], number: Int) -> [u8] {
  from = block_start(plan, contents, number)
  contents[from..max(from, block_start(plan, contents, number + 1))]
}

pub spec fn is_last_block(plan: Plan, contents: [u8], number: Int) -> Bool {
  block_start(plan, contents, number + 1) == contents.size
}

pub spec fn block_samples(plan: Plan, tracks: TrackCount, contents: [u8], number: Int) -> Samples {
  bytes = bytes_of_block(plan, contents, number)
  samples.leading(plan.format, tracks, bytes, is_last_block(plan, contents, number))
}

pub spec fn is_damaged_block(plan: Plan, tracks: TrackCount, contents: [u8], number: Int) -> Bool {
  block_samples(plan, tracks, contents, number).size < bytes_of_block(plan, contents, number).size
}

pub spec fn block_damage(plan: Plan, tracks: TrackCount, contents: [u8], number: Int) -> Damage? {
  used = block_samples(plan, tracks, contents, number).size
  samples.damage(plan.format, tracks, bytes_of_block(plan, contents, number)[used..])
}

pub spec fn is_final_block(plan: Plan, tracks: TrackCount, contents: [u8], number: Int) -> Bool {
  is_last_block(plan, contents, number) or is_damaged_block(plan, tracks, contents, number)
}

pub spec fn codes_of_blocks(plan: Plan, tracks: TrackCount, contents: [u8], count: Int) -> [u32] {
  if count <= 0 { return [] }
  codes_of_blocks(plan, tracks, contents, count - 1)
    + block_samples(plan, tracks, contents, count - 1).codes
}

// Whatever their size, the blocks up to the final one have the file's codes, each of them once.
pub proof fn blocks_cover_the_file(plan: Plan, tracks: TrackCount, contents: [u8], final: Int) {
  require plan.block_bytes > 0, plan.block_bytes % 4 == 0
  require final >= 0, is_final_block(plan, tracks, contents, final)
  require every number in 0..final { not is_final_block(plan, tracks, contents, number) }

  spec all = samples.in_file(plan.format, tracks, contents)
  claim codes_of_blocks(plan, tracks, contents, final + 1) == all.codes
  claim block_damage(plan, tracks, contents, final)
    == samples.damage_in_file(plan.format, tracks, contents)

  whole_blocks_join(plan, tracks, contents, final)
  nothing_follows_the_final_block(plan, tracks, contents, final)
  block_follows(plan, tracks, contents, final)
  final_block_shows_the_damage(plan, tracks, contents, final)
}
