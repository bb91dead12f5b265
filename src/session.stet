// Decodes a capture as it arrives, in blocks of any size, so that memory doesn't grow with it.
//
// A block goes through `Block.scan`, `Session.decode` and `Block.write_rows`. Nearly all the work
// is in the first and the last, and only the middle one has to take the blocks in order.
part proofs/session

import ./batch
import ./capture { Damage }
import ./event_list { Event }
import ./gray { Encoder }
import ./layout
import ./machine { Bridge, Fix }
import ./report { Report, Show }
import ./scan
import ./stretch { Stretch }
import ./tally { Tally }
import ./words { Words }

// Why no more of a capture is decoded. The end is the capture's or the stretch's. Samples are
// numbered from 1.
pub type Stop = end | bad_first_code | lost_track(sample: Int) | damage(sample: Int, Damage)

// The two give the same answers.
pub type Decoder = batch | per_sample

// The latest code waits here until the one after it arrives.
data Waiting { before: Fix, code: u32 }

pub type Session {
  pub readonly encoder: Encoder,
  pub readonly decoder: Decoder,
  pub readonly keeps_going: Bool,  // Whether to carry on after losing track.
  pub readonly bridge: Bridge,
  pub readonly stretch: Stretch,
  waiting: Waiting? = none,
  pub readonly tally: Tally = Tally {},
  pub readonly stop: Stop? = none,

  // Only proofs see these: every code that it has taken, and the fix of each that it has decoded.
  pub readonly codes: ProofOnly<List<u32>> = proof_only([]),
  pub readonly fixes: ProofOnly<List<Fix>> = proof_only([]),
}
  // Whichever the decoder, and wherever the blocks ended, the fixes are the state machine's.
  claim is_decoded(@encoder, @bridge, @codes, @fixes)
  claim @tally.counts(@stretch.start, @fixes)

  // A guessed turn count is only reported on request.
  claim @keeps_going or keeps_track(@fixes)

  // The warning goes by the tally, which misses no guess and makes none up.
  claim (@tally.first_guess() is not none) == @has_guess()

  // It stops as soon as it gets to the end of the stretch.
  claim @fixes.size < @stretch.end
    or (@fixes.size == @stretch.end and @stop is :end | :damage(_, _))

  // Damage only matters up to that end, or just after a jump there.
  claim if @stop is :damage(_, _) { @codes.size <= @stretch.end and not @has_accepted_last() }

  // It's never more than a sample behind, unless it has stopped for the reason that it gives.
  claim match @stop {
    none => is_waiting(@encoder, @codes, @fixes, @waiting)
    some(:end) => @fixes.size == @codes.size or @fixes.size == @stretch.end
    some(:bad_first_code) => @codes.size > 0 and @encoder.angle_of(@codes[0]) is none
    some(:lost_track(sample)) => sample == @fixes.size + 1
      and not @keeps_going
      and next_loses_track(@encoder, @bridge, @codes, @fixes)
    some(:damage(sample, _)) => sample == @codes.size + 1
      and (@fixes.size == @codes.size
        or (@fixes.size + 1 == @codes.size
          and not @keeps_going
          and next_loses_track(@encoder, @bridge, @codes, @fixes)))
  }

// Whether these are the state machine's fixes for the first samples of a whole capture.
pub spec fn is_decoded(encoder: Encoder, bridge: Bridge, codes: [u32], fixes: [Fix]) -> Bool {
  if fixes.is_empty() { return true }
  fixes.size <= codes.size
    and machine.start(encoder, codes[0]) is some(first)
    and machine.is_run(encoder, bridge, first, codes[..fixes.size], codes.get(fixes.size), fixes)
}

pub spec fn keeps_track(fixes: [Fix]) -> Bool {
  every fix in fixes { fix.verdict is :accepted | :glitch | :catchup | :dropout(_) }
}

// Whether any of the stretch's turn counts is a guess. A slip or a stray before the stretch counts
// too, once that has a sample to rest on it.
pub spec fn Session.has_guess(self) -> Bool {
  @fixes.size >= @stretch.start and not keeps_track(@fixes)
}

spec fn state_after(encoder: Encoder, codes: [u32], fixes: [Fix]) -> Fix? {
  if fixes.last() is some(last) { last } else { machine.start(encoder, try codes.first()) }
}

spec fn is_waiting(encoder: Encoder, codes: [u32], fixes: [Fix], waiting: Waiting?) -> Bool {
  latest = waiting else return codes.is_empty()
  fixes.size + 1 == codes.size
    and latest.code == codes[fixes.size]
    and state_after(encoder, codes, fixes) == latest.before
    and latest.before.angle < encoder.resolution
}

// Whether the state machine loses track at the first sample that has no fix.
spec fn next_loses_track(encoder: Encoder, bridge: Bridge, codes: [u32], fixes: [Fix]) -> Bool {
  at = fixes.size
  at < codes.size
    and state_after(encoder, codes, fixes) is some(last)
    and last.angle < encoder.resolution
    and machine.step(encoder, bridge, last, codes[at], codes.get(at + 1)).verdict is :stray | :slip
}

// The rows of the stretch's samples so far.
pub spec fn Session.rows(self, show: Show) -> [u8] {
  layout.rows(@encoder, show, @stretch.start, 1, 0, @codes[..@fixes.size], @fixes)
}

// Whether it has stopped, and either had the whole capture or didn't need the rest.
pub spec fn Session.is_done_with(self, capture: [u32]) -> Bool {
  @stop is not none and (@codes == capture or (@codes.is_prefix_of(capture) and @stopped_early()))
}

// The damage that it stopped at, if any.
pub spec fn Session.damage(self) -> Damage? {
  if @stop is :damage(_, kind) { kind } else { none }
}

pub spec fn Session.stopped_early(self) -> Bool {
  @stop is :bad_first_code
    or (@stop is :lost_track(_) and @fixes.size + 1 < @codes.size)
    or (@stop is :end and @fixes.size < @codes.size)
}

// Whether it has decoded the stretch's last sample, and that wasn't a jump. Only a jump depends on
// the sample after it.
pub spec fn Session.has_accepted_last(self) -> Bool {
  @fixes.size == @stretch.end and @fixes[@fixes.size - 1].verdict is :accepted
}

// The answers depend neither on the decoder nor on where the blocks ended. So the batch decoder
// gives the state machine's position after every sample.
pub proof fn answers_are_the_same(capture: [u32], one: Session, other: Session) {
  require one.encoder == other.encoder,
    one.keeps_going == other.keeps_going,
    one.bridge == other.bridge,
    one.stretch == other.stretch
  require one.is_done_with(capture), other.is_done_with(capture)
  claim one.fixes == other.fixes and one.tally == other.tally
  claim every show: Show { one.rows(show) == other.rows(show) }

  if one.fixes.size <= other.fixes.size {
    fixes_agree(one.encoder, one.bridge, capture, one.fixes, other.fixes)
  } else {
    fixes_agree(one.encoder, one.bridge, capture, other.fixes, one.fixes)
  }

  prove one.fixes.size == other.fixes.size
  prove one.codes[..one.fixes.size] == other.codes[..other.fixes.size]
}

// The rows of the samples from `from` to `to`, one by one. Its own stretch has no part in this.
pub spec fn Session.rows_between(self, show: Show, from: Int, to: Int) -> [u8] {
  require from >= 1, to <= @fixes.size
  decreases to

  if to < from { return [] }
  at = to - 1
  @rows_between(show, from, at)
    + layout.row(@encoder, show, to, @codes[at], machine.turn_after(@fixes[..at]), @fixes[at])
}

// A stretch has the rows of just its own samples, each as a run over the whole capture has it.
pub proof fn stretch_is_cut_from_the_whole(
  capture: [u32],
  show: Show,
  cut: Session,
  whole: Session,
) {
  require cut.encoder == whole.encoder,
    cut.keeps_going == whole.keeps_going,
    cut.bridge == whole.bridge
  require cut.is_done_with(capture), whole.is_done_with(capture), whole.stretch == Stretch {}

  spec last = min(cut.stretch.end, whole.fixes.size)
  claim cut.fixes == whole.fixes[..last]
  claim cut.rows(show) == whole.rows_between(show, cut.stretch.start, last)

  if cut.fixes.size <= whole.fixes.size {
    fixes_agree(cut.encoder, cut.bridge, capture, cut.fixes, whole.fixes)
  } else {
    fixes_agree(cut.encoder, cut.bridge, capture, whole.fixes, cut.fixes)
  }

  prove cut.fixes.size == last
  prove cut.codes[..last] == whole.codes[..last]
  rows_one_by_one(whole, show, cut.stretch.start, last)
}

// What's known about one block. It's used again for the next, to save allocating.
pub type Block {
  pub readonly encoder: Encoder,
  pub readonly decoder: Decoder,
  suspects: List<Size> = [],
  first_sample: Int = 1,
  stretch_start: Int = 1,  // Where the stretch starts, which may be in another block.
  first_turn: Int = 0,     // The turn of the sample before the first.
  size: Size = 0,          // How many of its samples are decoded.
  events: List<Event> = [],
  fixes: List<Fix> = [],                       // Only the per-sample decoder fills these.
  run: ProofOnly<List<Fix>> = proof_only([]),  // The fixes that the events stand for.
  report: Report,
}
  claim @report.encoder == @encoder

pub spec fn Block.show(self) -> Show { @report.show }

// Whether it has all that it takes to write the rows of these codes.
pub spec fn Block.is_decoded(self, codes: Words) -> Bool {
  @run.size == @size <= codes.size()
    and event_list.lists_events(@events, @first_turn, @run)
    and (@decoder is :batch or @run.is_prefix_of(@fixes))
    and every at, fix in @run {
      fix.angle < @encoder.resolution
        and (fix.verdict is not :accepted or fix.angle == batch.angle_of(@encoder, codes.at(at)))
    }
}

// The rows of its first `count` samples.
pub spec fn Block.rows_until(self, codes: Words, count: Int) -> [u8] {
  require 0 <= count <= min(@run.size, codes.size())

  layout.rows(
    @encoder,
    @report.show,
    @stretch_start,
    @first_sample,
    @first_turn,
    codes.codes()[..count],
    @run[..count],
  )
}

// The rows that it will have after `write_rows`.
pub spec fn Block.rows_to_be(self, codes: Words) -> [u8] {
  require @is_decoded(codes)

  @report.rows() + @rows_until(codes, @size)
}

pub fn Session.new(
  encoder: Encoder,
  decoder: Decoder,
  keeps_going: Bool,
  bridge: Bridge = 0,
  stretch: Stretch = Stretch {},
) -> Session {
  claim result.codes.is_empty() and result.stop is none
  claim result.encoder == encoder and result.keeps_going == keeps_going
  claim result.decoder == decoder and result.bridge == bridge and result.stretch == stretch

  Session { encoder, decoder, keeps_going, bridge, stretch }
}

// It can take more samples than `expected_samples`.
pub fn Block.new(session: Session, show: Show, expected_samples: Size = 0) -> Block {
  claim result.encoder == session.encoder and result.show() == show
  claim result.decoder == session.decoder

  var report = Report(session.encoder, show)
  report.reserve(expected_samples)
  Block { encoder: session.encoder, decoder: session.decoder, report }
}

// Whether it's the earlier session after one more block. Only a stopped one ignores any codes.
pub spec fn Session.took(self, codes: Words, earlier: Session) -> Bool {
  if earlier.stop is not none { return self == earlier }
  @codes == earlier.codes + codes.codes() and (@stop is none or @stopped_early())
}

// Takes a block through all three stages.
pub fn Session.add(edit self, codes: Words, edit block: Block) {
  require block.encoder == @encoder
  claim @took(codes, old self) and block.show() == (old block).show()
  claim @rows(block.show()) == (old self).rows(block.show()) + block.rows()

  block.scan(codes)
  @decode(codes, edit block)
  block.write_rows(codes)
}

pub fn Block.scan(edit self, codes: Words) {
  claim @is_scanned(codes) and @show() == (old self).show()

  if @decoder is :batch { scan.find_suspects(@encoder, codes, edit @suspects) }
}

pub spec fn Block.is_scanned(self, codes: Words) -> Bool {
  @decoder is :per_sample or scan.misses_nothing(@encoder, codes, @suspects)
}

// Decodes the code that was waiting, and all of these but the last, unless it has to stop first.
pub fn Session.decode(edit self, codes: Words, edit block: Block) {
  require block.encoder == @encoder
  proved require block.is_scanned(codes)
  claim @took(codes, old self) and block.show() == (old block).show() and block.is_decoded(codes)
  claim @rows(block.show()) == (old self).rows(block.show()) + block.rows_to_be(codes)

  block.clear()
  if @stop is not none or codes.size() == 0 { return }
  @advance(codes.at(0), edit block.report)
  if @stop is none {
    @decode_rest(codes, edit block)
  } else {
    prove (@codes + codes.codes()[1..])[..@fixes.size] == @codes[..@fixes.size]
    @codes = proof_only(@codes + codes.codes()[1..])
  }
}

// Leaves the last sample's row in the block. `damage` is what follows that sample, if any.
pub fn Session.finish(edit self, damage: Damage?, edit block: Block) {
  require block.encoder == @encoder
  claim @stop is not none and @codes == old @codes and block.show() == (old block).show()
  claim @rows(block.show()) == (old self).rows(block.show()) + block.rows()
  claim if old @stop is not none {
    self == old self
  } else {
    @damage() == if @has_accepted_last() { none } else { damage }
  }

  block.clear()
  if @stop is not none { return }
  next_sample = @tally.decoded() + Int(@waiting is not none) + 1
  needs_next = not @is_last_accepted()
  @advance(none, edit block.report)

  // Damage is reported ahead of a jump just before it, which might have been a mere glitch.
  if damage is some(kind) and needs_next { @stop = :damage(next_sample, kind) }
}

// Whether the code that's waiting ends the stretch, and will be accepted whatever follows it.
fn Session.is_last_accepted(self) -> Bool {
  proved require @stop is none

  @tally.decoded() + 1 == @stretch.end
    and @waiting is some(waiting)
    and machine.step(@encoder, @bridge, waiting.before, waiting.code, none).verdict is :accepted
}

// Decodes any code that was waiting, and has `next` wait in its place. That's none at the end.
fn Session.advance(edit self, next: u32?, edit report: Report) {
  proved require @stop is none, report.encoder == @encoder, report.rows().is_empty()
  claim @rows(report.show) == (old self).rows(report.show) + report.rows()
  claim if next is some(code) {
    @codes == old @codes + [code] and (@stop is none or @stopped_early())
  } else {
    @codes == old @codes and @stop is :end | :lost_track(_)
  }

  spec (codes, fixes) = (@codes, @fixes)
  @codes = proof_only(codes + if next is some(code) { [code] } else { [] })
  prove @codes[..fixes.size] == codes[..fixes.size]
  var before: Fix? = none
  if @waiting is some(waiting) {
    fix = machine.step(@encoder, @bridge, waiting.before, waiting.code, next)
    sample = @tally.decoded() + 1
    if reportable_count([Event { at: 0, fix }], @keeps_going) == 0 {
      @stop = :lost_track(sample)
      return
    }

    proof one_more_sample(@encoder, @bridge, codes, fixes, next, fix)
    @tally.add(
      @stretch.start,
      [Event { at: 0, fix }],
      waiting.before.turn,
      1,
      @fixes,
      proof_only([fix]),
    )
    @fixes = proof_only(fixes + [fix])
    if sample >= @stretch.start { report.add(sample, waiting.code, waiting.before.turn, fix) }
    before = fix

    // The report has the one new row, unless that's before the stretch.
    proof one_more_row(@encoder, report.show, @stretch.start, codes, fixes, fix)
    prove @rows(report.show) == (old self).rows(report.show) + report.rows()
  }

  if next is some(code) and @tally.decoded() < @stretch.end {
    if (before else machine.start(@encoder, code)) is some(state) {
      @waiting = Waiting { before: state, code }
    } else {
      @stop = :bad_first_code
    }
  } else {
    @stop = :end
  }
}

// Decodes a block whose first code is the one that's waiting.
fn Session.decode_rest(edit self, codes: Words, edit block: Block) {
  proved require @stop is none, codes.size() > 0, @codes.last() == codes.at(0)
  proved require block.encoder == @encoder, block.events.is_empty(), block.is_scanned(codes)
  claim @codes == old @codes + codes.codes()[1..] and (@stop is none or @stopped_early())
  claim block.report == old block.report and block.is_decoded(codes)
  claim @rows(block.show()) == (old self).rows(block.show()) + block.rows_until(codes, block.size)

  waiting = @waiting else panic("a code is waiting")
  before = waiting.before
  after = block.find_events(@bridge, before, codes)
  @waiting = Waiting { before: after, code: codes.at(codes.size() - 1) }

  (block.first_sample, block.first_turn) = (@tally.decoded() + 1, before.turn)
  (block.stretch_start, block.size) = (@stretch.start, codes.size() - 1)
  left = @stretch.end - @tally.decoded()
  if left <= block.size {
    proof shorter_run(@encoder, @bridge, before, codes.codes(), block.run, left)
    block.truncate(left)
    @stop = :end
  }

  count = reportable_count(block.events, @keeps_going)
  if block.events.get(count) is some(loss) {
    block.size = loss.at
    @stop = :lost_track(block.first_sample + loss.at)
    proof shorter_run(@encoder, @bridge, before, codes.codes(), block.run, loss.at)
    proof fewer_events(block.events, before.turn, block.run, count)
    block.run = proof_only(block.run[..loss.at])
  }

  block.events.truncate(count)
  proof more_samples(@encoder, @bridge, @codes, @fixes, codes.codes(), block.run)
  proof if not @keeps_going { losses_are_events(block.events, before.turn, block.run) }
  proof more_rows(@encoder, block.show(), @stretch.start, @codes, @fixes, codes.codes(), block.run)
  proof batch.accepted_angles_are_by_table(
    @encoder,
    @bridge,
    before,
    codes.codes()[..block.size],
    codes.at(block.size),
    block.run,
  )
  @tally.add(@stretch.start, block.events, before.turn, block.size, @fixes, block.run)
  (@codes, @fixes) = (proof_only(@codes + codes.codes()[1..]), proof_only(@fixes + block.run))
}

// How many of the events come before the run has to stop.
fn reportable_count(events: [Event], keeps_going: Bool) -> Size {
  claim result <= events.size

  // A guessed turn count is only printed on request, and nothing else stops the run.
  claim keeps_going or every event in events[..result] {
    event.fix.verdict is :accepted | :glitch | :catchup | :dropout(_)
  }

  claim if result < events.size {
    not keeps_going and events[result].fix.verdict is :stray | :slip
  }

  if keeps_going { return events.size }
  events.find_where(event => event.fix.verdict.loses_track()) else events.size
}

fn Block.clear(edit self) {
  @size = 0
  @run = proof_only([])
  @events.clear()
  @report.clear()
}

// Keeps just its first `size` samples.
fn Block.truncate(edit self, size: Size) {
  proved require size <= @run.size, event_list.lists_events(@events, @first_turn, @run)
  claim @run == (old @run)[..size] and event_list.lists_events(@events, @first_turn, @run)

  @size = size
  @run = proof_only(@run[..size])
  @events.truncate(@events.find_where(event => event.at >= size) else @events.size)
}

// Decodes all but the last of the codes, and returns the last fix.
fn Block.find_events(edit self, bridge: Bridge, before: Fix, codes: Words) -> Fix {
  proved require @events.is_empty(), @is_scanned(codes)
  proved require codes.size() > 0, before.angle < @encoder.resolution
  spec all = codes.codes()
  claim machine.is_run(@encoder, bridge, before, all[..all.size - 1], all[all.size - 1], @run)
  claim event_list.lists_events(@events, before.turn, @run)
  claim @decoder is :batch or @run.is_prefix_of(@fixes)
  claim result == (@run.last() else before) and result.angle < @encoder.resolution

  // No answer shows which decoder ran, so only this keeps `--per-sample` a real check.
  claim if old @decoder is :batch { machine.decode never called } else { batch.decode never called }

  if @decoder is :batch {
    return batch.decode(@encoder, bridge, before, codes, @suspects, edit @events, edit @run)
  }

  count = codes.size() - 1
  @fixes.grow_to(count, before)
  edit fixes = @fixes[..count]
  after = machine.decode(
    @encoder,
    bridge,
    before,
    codes.slice(0, count).list(),
    codes.at(count),
    edit fixes,
  )
  @run = proof_only(fixes)
  var turn = before.turn
  for at, fix in fixes {
    invariant turn == (fixes[..at].last()?.turn else before.turn)

    if fix.is_event(turn) { @events.push(Event { at, fix }) }
    turn = fix.turn
  }

  after
}

pub fn Block.write_rows(edit self, codes: Words) {
  proved require @is_decoded(codes)
  claim @rows() == (old self).rows_to_be(codes) and @show() == (old self).show()

  var from: Size = 0, turn = @first_turn
  for index in 0..@events.size {
    invariant @is_decoded(codes) and @show() == (old self).show()
    invariant from == if index == 0 { 0 } else { @events[index - 1].at + 1 }
    invariant turn == if index == 0 { @first_turn } else { @events[index - 1].fix.turn }
    invariant from <= @size and turn == (@run[..from].last()?.turn else @first_turn)
    invariant @rows() == (old self).rows() + (old self).rows_until(codes, from)

    event = @events[index]
    @write_quiet_rows(codes, from, event.at, turn)
    prove codes.codes()[..event.at + 1][..event.at] == codes.codes()[..event.at]
    prove @run[..event.at + 1][..event.at] == @run[..event.at]
    sample = @first_sample + event.at
    if sample >= @stretch_start { @report.add(sample, codes.at(event.at), turn, event.fix) }
    (from, turn) = (event.at + 1, event.fix.turn)
  }

  @write_quiet_rows(codes, from, @size, turn)
}

fn Block.write_quiet_rows(edit self, codes: Words, from: Size, to: Size, turn: Int) {
  proved require @is_decoded(codes), from <= to <= @size
  proved require turn == (@run[..from].last()?.turn else @first_turn)
  proved require every at in from..to { @run[at].verdict is :accepted and @run[at].turn == turn }
  spec added = (old self).rows_until(codes, to)[(old self).rows_until(codes, from).size..]
  claim (old self).rows_until(codes, from).is_prefix_of((old self).rows_until(codes, to))
  claim @rows() == (old self).rows() + added and @show() == (old self).show()

  if @first_sample + to <= @stretch_start { return }
  start = max(from, @stretch_start - @first_sample)
  spec angles = @run[start..to].map(fix => Int(fix.angle))
  proof {
    layout.rows_split(
      @encoder,
      @show(),
      @stretch_start,
      @first_sample,
      @first_turn,
      codes.codes()[..to],
      @run[..to],
      start,
    )
    layout.rows_of_quiet_fixes(
      @encoder,
      @show(),
      @stretch_start,
      @first_sample + start,
      turn,
      codes.codes()[..to][start..],
      @run[..to][start..],
      angles,
    )
    prove batch.angles_of(@encoder, codes.slice(start, to)) == angles
  }

  match @decoder {
    :batch => @report.add_quiet(@first_sample + start, turn, codes.slice(start, to))
    :per_sample => @report.add_quiet_fixes(@first_sample + start, @fixes[start..to])
  }
}

pub fn Block.rows(self) -> [u8] { @report.rows() }
