// Gaps as README.md defines them, by counting samples in a row. The program counts none, and goes
// by a dropout's `place`. These theorems show that it comes to the same.
part of machine

// How many dropouts and strays in a row end these fixes, which is the next sample's gap.
pub spec fn gap_after(fixes: [Fix]) -> Int {
  last = fixes.last() else return 0
  if last.verdict is :dropout(_) | :stray { gap_after(fixes[..fixes.size - 1]) + 1 } else { 0 }
}

// How many dropouts in a row end these fixes.
pub spec fn dropouts_ending(fixes: [Fix]) -> Int {
  claim result >= 0

  last = fixes.last() else return 0
  if last.verdict is :dropout(_) { dropouts_ending(fixes[..fixes.size - 1]) + 1 } else { 0 }
}

// This serves the rules of bridging, which go by a sample's gap. The last fix says all that matters
// of the gap so far, so `step` needs no more than that.
pub proof fn gaps_are_counted(
  encoder: Encoder,
  bridge: Bridge,
  before: Fix,
  codes: [u32],
  next: u32,
  fixes: [Fix],
) {
  require bridge > 0,
    before.verdict is :accepted,
    is_run(encoder, bridge, before, codes, next, fixes)

  spec last = (fixes.last() else before).verdict

  decreases fixes.size

  claim last.dropouts() == dropouts_ending(fixes)
  claim if last is :stray {
    gap_after(fixes) > bridge
  } else {
    gap_after(fixes) == last.dropouts() and gap_after(fixes) <= bridge
  }

  spec size = fixes.size - 1
  if size >= 0 {
    gaps_are_counted(encoder, bridge, before, codes[..size], codes[size], fixes[..size])
  }
}

// This serves the rule that the summary's longest gap is the most dropouts in a row among the
// stretch's own samples. `tally.longest_gap_in` takes the smaller of a dropout's place and the
// stretch's samples so far, and with `gaps_are_counted`, this shows that it's that many in a row.
pub proof fn gaps_are_cut(fixes: [Fix], from: Int) {
  require 0 <= from <= fixes.size
  decreases fixes.size
  claim dropouts_ending(fixes[from..]) == min(dropouts_ending(fixes), fixes.size - from)

  if from < fixes.size { gaps_are_cut(fixes[..fixes.size - 1], from) }
}
