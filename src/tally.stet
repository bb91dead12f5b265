// What a run has counted so far, for the summary and for the warning of a guess.
import ./event_list { Event }
import ./machine { Bridge, Fix, turn_after }
import ./stretch { SampleNumber }

// The counts are of the stretch's samples, unless a field says otherwise.
pub data Tally {
  skipped: Int = 0,  // How many samples before the stretch have been decoded.
  samples: Int = 0,
  boundaries: Int = 0,
  glitches: Int = 0,
  dropouts: Int = 0,
  catchups: Int = 0,
  longest_gap: Bridge = 0,  // The most dropouts in a row.
  // The sample at which the track was first lost, even before the stretch.
  first_loss: Int? = none,
}

pub fn Tally.decoded(self) -> Int { @skipped + @samples }

// Where the track was lost, if any of the stretch's turn counts is a guess. Turns count from the
// start of the capture, so a loss before the stretch makes guesses of them all.
pub fn Tally.first_guess(self) -> Int? {
  if @samples > 0 { @first_loss } else { none }
}

// Whether these are the counts for a capture that has these fixes.
pub spec fn Tally.counts(self, stretch_start: SampleNumber, fixes: [Fix]) -> Bool {
  @samples == in_stretch(stretch_start, fixes).size
    and @skipped == fixes.size - @samples
    and @counts_events(stretch_start, fixes)
}

pub spec fn in_stretch(stretch_start: SampleNumber, fixes: [Fix]) -> [Fix] {
  fixes[min(stretch_start - 1, fixes.size)..]
}

pub spec fn Tally.counts_events(self, stretch_start: SampleNumber, fixes: [Fix]) -> Bool {
  @boundaries == boundaries_in(stretch_start, fixes)
    and @glitches == in_stretch(stretch_start, fixes).count(fix => fix.verdict is :glitch)
    and @dropouts == in_stretch(stretch_start, fixes).count(fix => fix.verdict is :dropout(_))
    and @catchups == in_stretch(stretch_start, fixes).count(fix => fix.verdict is :catchup)
    and @longest_gap == longest_gap_in(stretch_start, fixes)
    and match fixes.find_where(fix => fix.verdict is :stray | :slip) {
      some(at) => @first_loss is some(sample) and sample == at + 1
      none => @first_loss is none
    }
}

pub spec fn boundaries_in(stretch_start: SampleNumber, fixes: [Fix]) -> Int {
  if fixes.size < stretch_start { return 0 }
  (earlier, last) = (fixes[..fixes.size - 1], fixes[fixes.size - 1])
  boundaries_in(stretch_start, earlier) + if last.turn != turn_after(earlier) { 1 } else { 0 }
}

pub spec fn longest_gap_in(stretch_start: SampleNumber, fixes: [Fix]) -> Int {
  if fixes.size < stretch_start { return 0 }
  (earlier, last) = (fixes[..fixes.size - 1], fixes[fixes.size - 1])
  gap = min(Int(last.verdict.dropouts()), in_stretch(stretch_start, fixes).size)
  max(longest_gap_in(stretch_start, earlier), gap)
}

// Counts `size` more samples from their events. It has counted the `earlier` fixes, and the events
// stand for `fixes`.
pub fn Tally.add(
  edit self,
  stretch_start: SampleNumber,
  events: [Event],
  first_turn: Int,
  size: Size,
  earlier: ProofOnly<List<Fix>>,
  fixes: ProofOnly<List<Fix>>,
) {
  proved require @counts(stretch_start, earlier), first_turn == turn_after(earlier)
  proved require size == fixes.size, event_list.lists_events(events, first_turn, fixes)
  claim @counts(stretch_start, earlier + fixes)

  decoded = @decoded()
  var turn = first_turn
  spec var from = 0
  for index, event in events {
    invariant from == if index == 0 { 0 } else { events[index - 1].at + 1 }
    invariant turn == turn_after(earlier + fixes[..from])

    // Every sample up to the latest event is counted.
    invariant from <= size and @counts_events(stretch_start, earlier + fixes[..from])

    proof quiet_fixes_count_for_nothing(
      self,
      stretch_start,
      earlier + fixes[..from],
      fixes[from..event.at],
    )
    @count_event(
      stretch_start,
      decoded + event.at + 1,
      turn,
      event.fix,
      proof_only(earlier + fixes[..event.at]),
    )
    turn = event.fix.turn
    spec from = event.at + 1
  }

  proof quiet_fixes_count_for_nothing(self, stretch_start, earlier + fixes[..from], fixes[from..])
  @skipped = min(decoded + size, stretch_start - 1)
  @samples = decoded + size - @skipped
}

// Counts a sample's boundary and fault, but not the sample itself.
inline fn Tally.count_event(
  edit self,
  stretch_start: SampleNumber,
  sample: Int,
  last_turn: Int,
  fix: Fix,
  earlier: ProofOnly<List<Fix>>,
) {
  proved require @counts_events(stretch_start, earlier),
    sample == earlier.size + 1,
    last_turn == turn_after(earlier)
  claim @counts_events(stretch_start, earlier + [fix])

  if fix.verdict.loses_track() and @first_loss is none { @first_loss = sample }
  if sample < stretch_start { return }

  if fix.turn != last_turn { @boundaries += 1 }
  match fix.verdict {
    :accepted | :stray | :slip => {}
    :glitch => @glitches += 1
    :catchup => @catchups += 1
    :dropout(place) => {
      @dropouts += 1

      // The gap may have begun before the stretch.
      @longest_gap = max(@longest_gap, min(place, sample - stretch_start + 1))
    }
  }
}

proof fn quiet_fixes_count_for_nothing(
  tally: Tally,
  stretch_start: SampleNumber,
  earlier: [Fix],
  quiet: [Fix],
) {
  require tally.counts_events(stretch_start, earlier)
  require every fix in quiet { fix.verdict is :accepted and fix.turn == turn_after(earlier) }
  claim tally.counts_events(stretch_start, earlier + quiet)
    and turn_after(earlier + quiet) == turn_after(earlier)

  if quiet.last() is some(last) {
    quiet_fixes_count_for_nothing(tally, stretch_start, earlier, quiet[..quiet.size - 1])
  }
}
