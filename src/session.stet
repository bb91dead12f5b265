// Decodes a capture as it arrives, in blocks of any size, so that memory doesn't grow with it.
//
// A block goes through `Block.scan`, `Session.decode` and `Block.write_rows`. Nearly all the work
// is in the first and the last, and only the middle one has to take the blocks in order.
import ./batch
import ./gray { Encoder }
import ./machine { Event, Fix }
import ./report { Report, Show, Tally }
import ./scan
import ./words { Words }

// Why no more of a capture is decoded. Samples are numbered from 1.
pub type Stop = end | bad_first_code | lost_track(sample: Int) | damage(sample: Int)

// The two give the same answers.
pub type Decoder = batch | per_sample

// The latest code waits here until the one after it arrives.
data Waiting { before: Fix, code: u32 }

pub type Session {
  pub readonly encoder: Encoder,
  pub readonly decoder: Decoder,
  keeps_going: Bool,  // Whether to carry on after losing track.
  waiting: Waiting? = none,
  pub readonly tally: Tally = Tally {},
  pub readonly stop: Stop? = none,
}
  claim if @waiting is some(waiting) { waiting.before.angle < @encoder.resolution }

// What's known about one block. It's used again for the next, to save allocating.
pub type Block {
  encoder: Encoder,
  decoder: Decoder,
  suspects: List<Size> = [],
  first_sample: Int = 1,
  first_turn: Int = 0,  // The turn of the sample before the first.
  size: Size = 0,       // How many of its samples are reported.
  events: List<Event> = [],
  fixes: List<Fix> = [],  // Only the per-sample decoder fills these.
  run: ProofOnly<List<Fix>> = proof_only([]),
  report: Report,
}

pub fn Session.new(encoder: Encoder, decoder: Decoder, keeps_going: Bool) -> Session {
  Session { encoder, decoder, keeps_going }
}

// It can take more samples than `expected_samples`.
pub fn Block.new(session: Session, show: Show, expected_samples: Size = 0) -> Block {
  var report = Report(session.encoder, show)
  report.reserve(expected_samples)
  Block { encoder: session.encoder, decoder: session.decoder, report }
}

// Takes a block through all three stages.
pub fn Session.add(edit self, codes: Words, edit block: Block) {
  block.scan(codes)
  @decode(codes, edit block)
  block.write_rows(codes)
}

pub fn Block.scan(edit self, codes: Words) {
  claim @is_scanned(codes)

  if @decoder is :batch { scan.find_suspects(@encoder, codes, edit @suspects) }
}

pub spec fn Block.is_scanned(self, codes: Words) -> Bool {
  @decoder is :per_sample or scan.misses_nothing(@encoder, codes, @suspects)
}

// Decodes the code that was waiting, and all of these but the last, unless it has to stop first.
pub fn Session.decode(edit self, codes: Words, edit block: Block) {
  require block.encoder == @encoder
  proved require block.is_scanned(codes)

  block.clear()
  if @stop is not none or codes.size() == 0 { return }
  before = @state_before(codes.at(0), edit block) else return
  after = block.find_events(before, codes)
  @waiting = Waiting { before: after, code: codes.at(codes.size() - 1) }

  (block.first_sample, block.first_turn) = (@tally.samples + 1, before.turn)
  block.size = codes.size() - 1
  count = reportable_count(block.events, @keeps_going)
  if block.events.get(count) is some(loss) {
    block.size = loss.at
    @stop = :lost_track(block.first_sample + loss.at)
  }

  block.events.truncate(count)
  var turn = before.turn
  for event in block.events {
    @tally.count_event(block.first_sample + event.at, turn, event.fix)
    turn = event.fix.turn
  }

  @tally.samples += block.size
}

// Leaves the last sample's row in the block. `is_damaged` says that the capture didn't end there.
pub fn Session.finish(edit self, is_damaged: Bool, edit block: Block) {
  block.clear()
  if @stop is not none { return }
  next_sample = @tally.samples + Int(@waiting is not none) + 1
  @stop = :end
  if @waiting.take() is some(waiting) { _ = @decode_waiting(waiting, none, edit block) }

  // Damage is reported ahead of a jump just before it, which might have been a mere glitch.
  if is_damaged { @stop = :damage(next_sample) }
}

// The state before a block that starts with this code, or none if the session stops there.
fn Session.state_before(edit self, code: u32, edit block: Block) -> Fix? {
  if @waiting is some(waiting) { return @decode_waiting(waiting, code, edit block) }
  start = machine.start(@encoder, code)
  if start is none { @stop = :bad_first_code }
  start
}

fn Session.decode_waiting(edit self, waiting: Waiting, next: u32?, edit block: Block) -> Fix? {
  proved require waiting.before.angle < @encoder.resolution

  fix = machine.step(@encoder, waiting.before, waiting.code, next)
  sample = @tally.samples + 1
  if reportable_count([Event { at: 0, fix }], @keeps_going) == 0 {
    @stop = :lost_track(sample)
    return none
  }

  @tally.samples = sample
  @tally.count_event(sample, waiting.before.turn, fix)
  block.report.add(sample, waiting.code, waiting.before.turn, fix)
  fix
}

// How many of the events come before the run has to stop.
fn reportable_count(events: [Event], keeps_going: Bool) -> Size {
  claim result <= events.size

  // A guessed turn count is only printed on request, and nothing else stops the run.
  claim keeps_going or every event in events[..result] { event.fix.verdict is :accepted | :glitch }
  claim if result < events.size {
    not keeps_going and events[result].fix.verdict is :stray | :slip
  }

  if keeps_going { return events.size }
  events.find_where(event => event.fix.verdict.loses_track()) else events.size
}

fn Block.clear(edit self) {
  @size = 0
  @events.clear()
  @report.clear()
}

// Decodes all but the last of the codes, and returns the last fix.
fn Block.find_events(edit self, before: Fix, codes: Words) -> Fix {
  proved require @events.is_empty(), @is_scanned(codes)
  claim result.angle < @encoder.resolution

  if @decoder is :batch {
    return batch.decode(@encoder, before, codes, @suspects, edit @events, edit @run)
  }

  count = codes.size() - 1
  @fixes.grow_to(count, before)
  edit fixes = @fixes[..count]
  after =
    machine.decode(@encoder, before, codes.slice(0, count).list(), codes.at(count), edit fixes)
  var turn = before.turn
  for at, fix in fixes {
    if fix.is_event(turn) { @events.push(Event { at, fix }) }
    turn = fix.turn
  }

  after
}

pub fn Block.write_rows(edit self, codes: Words) {
  var from: Size = 0, turn = @first_turn
  for index in 0..@events.size {
    event = @events[index]
    @write_quiet_rows(codes, from, event.at, turn)
    @report.add(@first_sample + event.at, codes.at(event.at), turn, event.fix)
    (from, turn) = (event.at + 1, event.fix.turn)
  }

  @write_quiet_rows(codes, from, @size, turn)
}

fn Block.write_quiet_rows(edit self, codes: Words, from: Size, to: Size, turn: Int) {
  match @decoder {
    :batch => @report.add_quiet(@first_sample + from, turn, codes.slice(from, to))
    :per_sample => @report.add_quiet_fixes(@first_sample + from, @fixes[from..to])
  }
}

pub fn Block.rows(self) -> [u8] { @report.rows() }
