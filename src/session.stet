// Decodes a capture as it arrives, in blocks of any size, so that memory doesn't grow with it.
//
// A block goes through `Block.scan`, `Session.decode` and `Block.write_rows`. Nearly all the work
// is in the first and the last, and only the middle one has to take the blocks in order.
part answers, proofs/session

import ./batch
import ./block { Block, Decoder }
import ./capture { Damage }
import ./event_list { Event }
import ./gray { Encoder }
import ./layout
import ./machine { Bridge, Fix, keeps_track }
import ./report { Show }
import ./stretch { Stretch }
import ./tally { Tally }
import ./words { Words }

// Why no more of a capture is decoded. The end is the capture's or the stretch's. Samples are
// numbered from 1.
pub type Stop = end | bad_first_code | lost_track(sample: Int) | damage(sample: Int, Damage)

// The latest code waits here until the one after it arrives.
data Waiting { before: Fix, code: u32 }

pub type Session {
  pub readonly encoder: Encoder,
  pub readonly decoder: Decoder,
  pub readonly keeps_going: Bool,  // Whether to carry on after losing track.
  pub readonly bridge: Bridge,
  pub readonly stretch: Stretch,
  waiting: Waiting? = none,
  pub readonly tally: Tally = Tally {},
  pub readonly stop: Stop? = none,

  // Only proofs see these: every code that it has taken, and the fix of each that it has decoded.
  pub readonly codes: ProofOnly<List<u32>> = proof_only([]),
  pub readonly fixes: ProofOnly<List<Fix>> = proof_only([]),
}
  // Whichever the decoder, and wherever the blocks ended, the fixes are the state machine's.
  claim is_decoded(@encoder, @bridge, @codes, @fixes)
  claim @tally.counts(@stretch.start, @fixes)

  // A guessed turn count is only reported on request.
  claim @keeps_going or keeps_track(@fixes)

  // The warning goes by the tally, which misses no guess and makes none up.
  claim (@tally.first_guess() is not none) == @has_guess()

  // It stops as soon as it gets to the end of the stretch.
  claim @fixes.size < @stretch.end
    or (@fixes.size == @stretch.end and @stop is :end | :damage(_, _))

  // Damage only matters up to that end, or just after a jump there.
  claim if @stop is :damage(_, _) { @codes.size <= @stretch.end and not @has_accepted_last() }

  // It's never more than a sample behind, unless it has stopped for the reason that it gives.
  claim match @stop {
    none => is_waiting(@encoder, @codes, @fixes, @waiting)
    some(:end) => @fixes.size == @codes.size or @fixes.size == @stretch.end
    some(:bad_first_code) => @codes.size > 0 and @encoder.angle_of(@codes[0]) is none
    some(:lost_track(sample)) => sample == @fixes.size + 1
      and not @keeps_going
      and next_loses_track(@encoder, @bridge, @codes, @fixes)
    some(:damage(sample, _)) => sample == @codes.size + 1
      and (@fixes.size == @codes.size
        or (@fixes.size + 1 == @codes.size
          and not @keeps_going
          and next_loses_track(@encoder, @bridge, @codes, @fixes)))
  }

pub fn Session.new(
  encoder: Encoder,
  decoder: Decoder,
  keeps_going: Bool,
  bridge: Bridge = 0,
  stretch: Stretch = Stretch {},
) -> Session {
  claim result.codes.is_empty() and result.stop is none
  claim result.encoder == encoder and result.keeps_going == keeps_going
  claim result.decoder == decoder and result.bridge == bridge and result.stretch == stretch

  Session { encoder, decoder, keeps_going, bridge, stretch }
}

// Makes a block for this session to decode into. It can take more than `expected_samples`.
pub fn Session.new_block(self, show: Show, expected_samples: Size = 0) -> Block {
  claim result.encoder == @encoder and result.decoder == @decoder and result.show() == show

  Block(@encoder, @decoder, show, expected_samples)
}

// Takes a block through all three stages.
pub fn Session.add(edit self, codes: Words, edit block: Block) {
  require block.encoder == @encoder
  claim @took(codes, old self) and block.show() == (old block).show()
  claim @rows(block.show()) == (old self).rows(block.show()) + block.rows()

  block.scan(codes)
  @decode(codes, edit block)
  block.write_rows(codes)
}

// Decodes the code that was waiting, and all of these but the last, unless it has to stop first.
pub fn Session.decode(edit self, codes: Words, edit block: Block) {
  require block.encoder == @encoder
  proved require block.is_scanned(codes)
  claim @took(codes, old self) and block.show() == (old block).show() and block.is_decoded(codes)
  claim @rows(block.show()) == (old self).rows(block.show()) + block.rows_to_be(codes)

  block.clear()
  if @stop is not none or codes.size() == 0 { return }
  @advance(codes.at(0), edit block)
  if @stop is none {
    @decode_rest(codes, edit block)
  } else {
    prove (@codes + codes.codes()[1..])[..@fixes.size] == @codes[..@fixes.size]
    @codes = proof_only(@codes + codes.codes()[1..])
  }
}

// Leaves the last sample's row in the block. `damage` is what follows that sample, if any.
pub fn Session.finish(edit self, damage: Damage?, edit block: Block) {
  require block.encoder == @encoder
  claim @stop is not none and @codes == old @codes and block.show() == (old block).show()
  claim @rows(block.show()) == (old self).rows(block.show()) + block.rows()
  claim if old @stop is not none {
    self == old self
  } else {
    @damage() == if @has_accepted_last() { none } else { damage }
  }

  block.clear()
  if @stop is not none { return }
  next_sample = @tally.decoded() + Int(@waiting is not none) + 1
  needs_next = not @is_last_accepted()
  @advance(none, edit block)

  // Damage is reported ahead of a jump just before it, which might have been a mere glitch.
  if damage is some(kind) and needs_next { @stop = :damage(next_sample, kind) }
}

// Whether the code that's waiting ends the stretch, and will be accepted whatever follows it.
fn Session.is_last_accepted(self) -> Bool {
  proved require @stop is none

  @tally.decoded() + 1 == @stretch.end
    and @waiting is some(waiting)
    and machine.step(@encoder, @bridge, waiting.before, waiting.code, none).verdict is :accepted
}

// Decodes any code that was waiting, and has `next` wait in its place. That's none at the end.
fn Session.advance(edit self, next: u32?, edit block: Block) {
  proved require @stop is none, block.encoder == @encoder, block.rows().is_empty()
  claim @rows(block.show()) == (old self).rows(block.show()) + block.rows()
  claim if next is some(code) {
    @codes == old @codes + [code] and (@stop is none or @stopped_early())
  } else {
    @codes == old @codes and @stop is :end | :lost_track(_)
  }

  spec (codes, fixes) = (@codes, @fixes)
  @codes = proof_only(codes + if next is some(code) { [code] } else { [] })
  prove @codes[..fixes.size] == codes[..fixes.size]
  var before: Fix? = none
  if @waiting is some(waiting) {
    fix = machine.step(@encoder, @bridge, waiting.before, waiting.code, next)
    sample = @tally.decoded() + 1
    if not @keeps_going and fix.verdict.loses_track() {
      @stop = :lost_track(sample)
      return
    }

    proof one_more_sample(@encoder, @bridge, codes, fixes, next, fix)
    @tally.add(
      @stretch.start,
      [Event { at: 0, fix }],
      waiting.before.turn,
      1,
      @fixes,
      proof_only([fix]),
    )
    @fixes = proof_only(fixes + [fix])
    if sample >= @stretch.start {
      block.add_row(sample, waiting.code, waiting.before.turn, fix)
    }

    before = fix

    // The block has the one new row, unless that's before the stretch.
    proof one_more_row(@encoder, block.show(), @stretch.start, codes, fixes, fix)
    prove @rows(block.show()) == (old self).rows(block.show()) + block.rows()
  }

  if next is some(code) and @tally.decoded() < @stretch.end {
    if (before else machine.start(@encoder, code)) is some(state) {
      @waiting = Waiting { before: state, code }
    } else {
      @stop = :bad_first_code
    }
  } else {
    @stop = :end
  }
}

// Decodes a block whose first code is the one that's waiting.
fn Session.decode_rest(edit self, codes: Words, edit block: Block) {
  proved require @stop is none, codes.size() > 0, @codes.last() == codes.at(0)
  proved require block.encoder == @encoder, block.events.is_empty(), block.is_scanned(codes)
  claim @codes == old @codes + codes.codes()[1..] and (@stop is none or @stopped_early())
  claim block.report == old block.report and block.is_decoded(codes)
  claim @rows(block.show()) == (old self).rows(block.show()) + block.rows_until(codes, block.size)

  waiting = @waiting else panic("a code is waiting")
  before = waiting.before
  first_sample = @tally.decoded() + 1
  after = block.decode(@bridge, before, codes, first_sample, @stretch.start)
  @waiting = Waiting { before: after, code: codes.at(codes.size() - 1) }

  left = @stretch.end - @tally.decoded()
  if left <= block.size {
    proof shorter_run(@encoder, @bridge, before, codes.codes(), block.run, left)
    block.truncate(left)
    @stop = :end
  }

  if not @keeps_going and block.first_loss() is some(at) {
    proof shorter_run(@encoder, @bridge, before, codes.codes(), block.run, at)
    block.truncate(at)
    @stop = :lost_track(first_sample + at)
  }

  proof more_samples(@encoder, @bridge, @codes, @fixes, codes.codes(), block.run)
  proof more_rows(@encoder, block.show(), @stretch.start, @codes, @fixes, codes.codes(), block.run)
  proof batch.accepted_angles_are_by_table(
    @encoder,
    @bridge,
    before,
    codes.codes()[..block.size],
    codes.at(block.size),
    block.run,
  )
  @tally.add(@stretch.start, block.events, before.turn, block.size, @fixes, block.run)
  (@codes, @fixes) = (proof_only(@codes + codes.codes()[1..]), proof_only(@fixes + block.run))
}

// The rest of this file defines the terms that the claims use.

// Whether it's the earlier session after one more block. Only a stopped one ignores any codes.
pub spec fn Session.took(self, codes: Words, earlier: Session) -> Bool {
  if earlier.stop is not none { return self == earlier }
  @codes == earlier.codes + codes.codes() and (@stop is none or @stopped_early())
}

// Whether these are the state machine's fixes for the first samples of a whole capture.
pub spec fn is_decoded(encoder: Encoder, bridge: Bridge, codes: [u32], fixes: [Fix]) -> Bool {
  if fixes.is_empty() { return true }
  fixes.size <= codes.size
    and machine.start(encoder, codes[0]) is some(first)
    and machine.is_run(encoder, bridge, first, codes[..fixes.size], codes.get(fixes.size), fixes)
}

// Whether any of the stretch's turn counts is a guess. A slip or a stray before the stretch counts
// too, once that has a sample to rest on it.
pub spec fn Session.has_guess(self) -> Bool {
  @fixes.size >= @stretch.start and not keeps_track(@fixes)
}

spec fn state_after(encoder: Encoder, codes: [u32], fixes: [Fix]) -> Fix? {
  if fixes.last() is some(last) { last } else { machine.start(encoder, try codes.first()) }
}

spec fn is_waiting(encoder: Encoder, codes: [u32], fixes: [Fix], waiting: Waiting?) -> Bool {
  latest = waiting else return codes.is_empty()
  fixes.size + 1 == codes.size
    and latest.code == codes[fixes.size]
    and state_after(encoder, codes, fixes) == latest.before
    and latest.before.angle < encoder.resolution
}

// Whether the state machine loses track at the first sample that has no fix.
spec fn next_loses_track(encoder: Encoder, bridge: Bridge, codes: [u32], fixes: [Fix]) -> Bool {
  at = fixes.size
  at < codes.size
    and state_after(encoder, codes, fixes) is some(last)
    and last.angle < encoder.resolution
    and machine.step(encoder, bridge, last, codes[at], codes.get(at + 1)).verdict is :stray | :slip
}

// The rows of the stretch's samples so far.
pub spec fn Session.rows(self, show: Show) -> [u8] {
  layout.rows(@encoder, show, @stretch.start, 1, 0, @codes[..@fixes.size], @fixes)
}

// Whether it has stopped, and either had the whole capture or didn't need the rest.
pub spec fn Session.is_done_with(self, capture: [u32]) -> Bool {
  @stop is not none and (@codes == capture or (@codes.is_prefix_of(capture) and @stopped_early()))
}

// The damage that it stopped at, if any.
pub spec fn Session.damage(self) -> Damage? {
  if @stop is :damage(_, kind) { kind } else { none }
}

pub spec fn Session.stopped_early(self) -> Bool {
  @stop is :bad_first_code
    or (@stop is :lost_track(_) and @fixes.size + 1 < @codes.size)
    or (@stop is :end and @fixes.size < @codes.size)
}

// Whether it has decoded the stretch's last sample, and that wasn't a jump. Only a jump depends on
// the sample after it.
pub spec fn Session.has_accepted_last(self) -> Bool {
  @fixes.size == @stretch.end and @fixes[@fixes.size - 1].verdict is :accepted
}
