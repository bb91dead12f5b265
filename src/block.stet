// One block of a capture, on its way from codes to rows. It's scanned, decoded, cut short if the
// run stops in it, and written out. src/session.stet carries the state from each block to the next.
import ./batch
import ./event_list { Event, lists_events }
import ./gray { Encoder }
import ./layout
import ./machine { Bridge, Fix, keeps_track }
import ./report { Report, Show }
import ./scan
import ./words { Words }

// The two give the same answers.
pub type Decoder = batch | per_sample

// It's used again for the next block, to save allocating.
pub type Block {
  pub readonly encoder: Encoder,
  pub readonly decoder: Decoder,
  suspects: List<Size> = [],
  pub readonly first_sample: Int = 1,   // The number of its first sample.
  pub readonly first_turn: Int = 0,     // The turn of the sample before that.
  pub readonly stretch_start: Int = 1,  // This sample may be in another block.
  pub readonly size: Size = 0,          // How many of its samples are decoded.
  pub readonly events: List<Event> = [],
  fixes: List<Fix> = [],  // Only the per-sample decoder fills these.

  // The fixes that the events stand for.
  pub readonly run: ProofOnly<List<Fix>> = proof_only([]),
  pub readonly report: Report,
}
  claim @report.encoder == @encoder

// It can take more samples than `expected_samples`.
pub fn Block.new(encoder: Encoder, decoder: Decoder, show: Show, expected_samples: Size) -> Block {
  claim result.encoder == encoder and result.decoder == decoder and result.show() == show

  var report = Report(encoder, show)
  report.reserve(expected_samples)
  Block { encoder, decoder, report }
}

pub fn Block.rows(self) -> [u8] { @report.rows() }

pub fn Block.scan(edit self, codes: Words) {
  claim @is_scanned(codes) and @show() == (old self).show()

  if @decoder is :batch { scan.find_suspects(@encoder, codes, edit @suspects) }
}

// Forgets its samples and its rows, but not its scan.
pub fn Block.clear(edit self) {
  @size = 0
  @run = proof_only([])
  @events.clear()
  @report.clear()
}

// Adds the row of the sample that was left waiting by the block before, if it's shown.
pub fn Block.add_row(edit self, sample: Int, code: u32, last_turn: Int, fix: Fix) {
  @report.add(sample, code, last_turn, fix)
}

// Decodes all but the last of the codes, and returns the last fix.
pub fn Block.decode(
  edit self,
  bridge: Bridge,
  before: Fix,
  codes: Words,
  first_sample: Int,
  stretch_start: Int,
) -> Fix {
  proved require @events.is_empty(), @is_scanned(codes)
  proved require codes.size() > 0, before.angle < @encoder.resolution
  spec all = codes.codes()
  claim machine.is_run(@encoder, bridge, before, all[..all.size - 1], all[all.size - 1], @run)
  claim lists_events(@events, before.turn, @run)
  claim @decoder is :batch or @run.is_prefix_of(@fixes)
  claim @first_sample == first_sample and @first_turn == before.turn
  claim @stretch_start == stretch_start and @size == all.size - 1
  claim result == (@run.last() else before) and result.angle < @encoder.resolution

  // No answer shows which decoder ran, so only this keeps `--per-sample` a real check.
  claim if old @decoder is :batch { machine.decode never called } else { batch.decode never called }

  count = codes.size() - 1
  (@first_sample, @first_turn) = (first_sample, before.turn)
  (@stretch_start, @size) = (stretch_start, count)
  if @decoder is :batch {
    return batch.decode(@encoder, bridge, before, codes, @suspects, edit @events, edit @run)
  }

  @fixes.grow_to(count, before)
  edit fixes = @fixes[..count]
  after = machine.decode(
    @encoder,
    bridge,
    before,
    codes.slice(0, count).list(),
    codes.at(count),
    edit fixes,
  )
  @run = proof_only(fixes)
  var turn = before.turn
  for at, fix in fixes {
    invariant turn == (fixes[..at].last()?.turn else before.turn)

    if fix.is_event(turn) { @events.push(Event { at, fix }) }
    turn = fix.turn
  }

  after
}

// The place in the block of its first slip or stray.
pub fn Block.first_loss(self) -> Size? {
  proved require lists_events(@events, @first_turn, @run)
  claim match result {
    some(at) => at < @run.size and @run[at].verdict is :stray | :slip and keeps_track(@run[..at])
    none => keeps_track(@run)
  }

  count = @events.find_where(event => event.fix.verdict.loses_track()) else @events.size

  // Only an event can lose the track.
  prove every index in 0..count { keeps_track(@run[..@events[index].at + 1]) }
  @events.get(count)?.at
}

// Keeps just its first `size` samples.
pub fn Block.truncate(edit self, size: Size) {
  proved require size <= @run.size, lists_events(@events, @first_turn, @run)
  claim @run == (old @run)[..size] and lists_events(@events, @first_turn, @run)

  @size = size
  @run = proof_only(@run[..size])
  @events.truncate(@events.find_where(event => event.at >= size) else @events.size)
}

pub fn Block.write_rows(edit self, codes: Words) {
  proved require @is_decoded(codes)
  claim @rows() == (old self).rows_to_be(codes) and @show() == (old self).show()

  var from: Size = 0, turn = @first_turn
  for index in 0..@events.size {
    invariant @is_decoded(codes) and @show() == (old self).show()
    invariant from == if index == 0 { 0 } else { @events[index - 1].at + 1 }
    invariant turn == if index == 0 { @first_turn } else { @events[index - 1].fix.turn }
    invariant from <= @size and turn == (@run[..from].last()?.turn else @first_turn)
    invariant @rows() == (old self).rows() + (old self).rows_until(codes, from)

    event = @events[index]
    @write_quiet_rows(codes, from, event.at, turn)
    prove codes.codes()[..event.at + 1][..event.at] == codes.codes()[..event.at]
    prove @run[..event.at + 1][..event.at] == @run[..event.at]
    sample = @first_sample + event.at
    if sample >= @stretch_start { @report.add(sample, codes.at(event.at), turn, event.fix) }
    (from, turn) = (event.at + 1, event.fix.turn)
  }

  @write_quiet_rows(codes, from, @size, turn)
}

fn Block.write_quiet_rows(edit self, codes: Words, from: Size, to: Size, turn: Int) {
  proved require @is_decoded(codes), from <= to <= @size
  proved require turn == (@run[..from].last()?.turn else @first_turn)
  proved require every at in from..to { @run[at].verdict is :accepted and @run[at].turn == turn }
  spec added = (old self).rows_until(codes, to)[(old self).rows_until(codes, from).size..]
  claim (old self).rows_until(codes, from).is_prefix_of((old self).rows_until(codes, to))
  claim @rows() == (old self).rows() + added and @show() == (old self).show()

  if @first_sample + to <= @stretch_start { return }
  start = max(from, @stretch_start - @first_sample)
  spec angles = @run[start..to].map(fix => Int(fix.angle))
  proof {
    layout.rows_split(
      @encoder,
      @show(),
      @stretch_start,
      @first_sample,
      @first_turn,
      codes.codes()[..to],
      @run[..to],
      start,
    )
    layout.rows_of_quiet_fixes(
      @encoder,
      @show(),
      @stretch_start,
      @first_sample + start,
      turn,
      codes.codes()[..to][start..],
      @run[..to][start..],
      angles,
    )
    prove batch.angles_of(@encoder, codes.slice(start, to)) == angles
  }

  match @decoder {
    :batch => @report.add_quiet(@first_sample + start, turn, codes.slice(start, to))
    :per_sample => @report.add_quiet_fixes(@first_sample + start, @fixes[start..to])
  }
}

// The rest of this file defines the terms that the claims use.

pub spec fn Block.show(self) -> Show { @report.show }

pub spec fn Block.is_scanned(self, codes: Words) -> Bool {
  @decoder is :per_sample or scan.misses_nothing(@encoder, codes, @suspects)
}

// Whether it has all that it takes to write the rows of these codes.
pub spec fn Block.is_decoded(self, codes: Words) -> Bool {
  @run.size == @size <= codes.size()
    and lists_events(@events, @first_turn, @run)
    and (@decoder is :batch or @run.is_prefix_of(@fixes))
    and every at, fix in @run {
      fix.angle < @encoder.resolution
        and (fix.verdict is not :accepted or fix.angle == batch.angle_of(@encoder, codes.at(at)))
    }
}

// The rows of its first `count` samples.
pub spec fn Block.rows_until(self, codes: Words, count: Int) -> [u8] {
  require 0 <= count <= min(@run.size, codes.size())

  layout.rows(
    @encoder,
    @report.show,
    @stretch_start,
    @first_sample,
    @first_turn,
    codes.codes()[..count],
    @run[..count],
  )
}

// The rows that it will have after `write_rows`.
pub spec fn Block.rows_to_be(self, codes: Words) -> [u8] {
  require @is_decoded(codes)

  @report.rows() + @rows_until(codes, @size)
}
