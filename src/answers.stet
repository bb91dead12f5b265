// How the answers of two sessions compare, when both have decoded the same capture.
part of session

// The answers depend neither on the decoder nor on where the blocks ended. So the batch decoder
// gives the state machine's position after every sample.
pub proof fn answers_are_the_same(capture: [u32], one: Session, other: Session) {
  require one.encoder == other.encoder,
    one.keeps_going == other.keeps_going,
    one.bridge == other.bridge,
    one.stretch == other.stretch
  require one.is_done_with(capture), other.is_done_with(capture)
  claim one.fixes == other.fixes and one.tally == other.tally
  claim every show: Show { one.rows(show) == other.rows(show) }

  if one.fixes.size <= other.fixes.size {
    fixes_agree(one.encoder, one.bridge, capture, one.fixes, other.fixes)
  } else {
    fixes_agree(one.encoder, one.bridge, capture, other.fixes, one.fixes)
  }

  prove one.fixes.size == other.fixes.size
  prove one.codes[..one.fixes.size] == other.codes[..other.fixes.size]
}

// The rows of the samples from `from` to `to`, one by one. Its own stretch has no part in this.
pub spec fn Session.rows_between(self, show: Show, from: Int, to: Int) -> [u8] {
  require from >= 1, to <= @fixes.size
  decreases to

  if to < from { return [] }
  at = to - 1
  @rows_between(show, from, at)
    + layout.row(@encoder, show, to, @codes[at], machine.turn_after(@fixes[..at]), @fixes[at])
}

// A stretch has the rows of just its own samples, each as a run over the whole capture has it.
pub proof fn stretch_is_cut_from_the_whole(
  capture: [u32],
  show: Show,
  cut: Session,
  whole: Session,
) {
  require cut.encoder == whole.encoder,
    cut.keeps_going == whole.keeps_going,
    cut.bridge == whole.bridge
  require cut.is_done_with(capture), whole.is_done_with(capture), whole.stretch == Stretch {}

  spec last = min(cut.stretch.end, whole.fixes.size)
  claim cut.fixes == whole.fixes[..last]
  claim cut.rows(show) == whole.rows_between(show, cut.stretch.start, last)

  if cut.fixes.size <= whole.fixes.size {
    fixes_agree(cut.encoder, cut.bridge, capture, cut.fixes, whole.fixes)
  } else {
    fixes_agree(cut.encoder, cut.bridge, capture, whole.fixes, cut.fixes)
  }

  prove cut.fixes.size == last
  prove cut.codes[..last] == whole.codes[..last]
  rows_one_by_one(whole, show, cut.stretch.start, last)
}
