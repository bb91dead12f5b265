// The fast path, which converts codes by table. Nearly every sample is a small move within a turn,
// so it passes over runs of those, and only the rest go to the state machine.
import ./event_list { Event }
import ./gray { Encoder }
import ./machine { Bridge, Fix }
import ./scan
import ./words { Words }

const half_count = 1 << 16

// Gray conversion distributes over xor, so each half of a code can be looked up by itself. The
// tables are large, but a shaft lingers among neighboring codes, so the part in use stays cached.
type Tables { low: [u32; half_count], high: [u32; half_count] }
  claim every half in 0..half_count {
    @low[half] == gray.from_gray(u32(half)) and @high[half] == gray.from_gray(u32(half) << 16)
  }

fn Tables.new() -> Tables {
  var low = [u32(0); half_count], high = [u32(0); half_count]
  for half in 0..half_count {
    low[half] = gray.from_gray(u32(half))
    high[half] = gray.from_gray(u32(half) << 16)
  }

  Tables { low, high }
}

const tables = Tables()

inline fn Tables.look_up(self, code: u32) -> u32 {
  claim result == gray.from_gray(code)

  // Converting the halves separately gives the same number.
  prove gray.from_gray(code & 0xffff) ^ gray.from_gray((code >> 16) << 16)
    == gray.from_gray(code) by bits
  @low[code & 0xffff] ^ @high[code >> 16]
}

// What `gray.from_gray` gives, by table.
pub inline fn number_of(code: u32) -> u32 {
  claim result == gray.from_gray(code)

  if code < half_count { tables.low[code] } else { tables.look_up(code) }
}

// The angle that a code shows. It's outside the turn if the disc has no such code.
pub inline fn angle_of(encoder: Encoder, code: u32) -> Int { Int(number_of(code)) - encoder.excess }

pub spec fn angles_of(encoder: Encoder, codes: Words) -> [Int] {
  claim result.size == codes.size()
  claim every at in 0..codes.size() { result[at] == angle_of(encoder, codes.at(at)) }

  range_list(0, codes.size()).map(at => angle_of(encoder, codes.at(at)))
}

// Decodes all but the last of the codes, which is only looked ahead to. It lists their events, and
// returns the last one's fix. `suspects` is what `scan.find_suspects` found in the codes.
//
// It never stores the fix of each sample, so only proofs see `fixes`. The events stand for them.
pub fn decode(
  encoder: Encoder,
  bridge: Bridge,
  before: Fix,
  codes: Words,
  suspects: [Size],
  edit events: List<Event>,
  edit fixes: ProofOnly<List<Fix>>,
) -> Fix {
  require codes.size() > 0, before.angle < encoder.resolution
  proved require events.is_empty(), scan.misses_nothing(encoder, codes, suspects)
  spec all = codes.codes()

  // It has the state machine's fix after every sample.
  claim machine.is_run(encoder, bridge, before, all[..all.size - 1], all[all.size - 1], fixes)
  claim event_list.lists_events(events, before.turn, fixes)
  claim result == (fixes.last() else before) and result.angle < encoder.resolution

  // It always gets to the end, short of 2^63 turns.
  claim terminates
  claim never panics except [machine.move_to]

  // The events leave out only the angles of accepted samples, which the tables give.
  claim every at, fix in fixes {
    if fix.verdict is :accepted { fix.angle == angle_of(encoder, codes.at(at)) }
  }

  count = codes.size() - 1
  var state = before, at: Size = 0, passed: Size = 0
  fixes = proof_only([])
  while at < count {
    // The two decoders agree after every sample so far.
    invariant at <= count and machine.is_run(encoder, bridge, before, all[..at], all[at], fixes)

    // The events stand for those fixes.
    invariant event_list.lists_events(events, before.turn, fixes)
    invariant state == (fixes.last() else before) and state.angle < encoder.resolution
    invariant passed <= suspects.size and every suspect in suspects[..passed] { suspect < at }

    fix = step(encoder, bridge, state, codes.at(at), codes.at(at + 1))
    proof machine.runs_join(encoder, bridge, before, all[..at], fixes, [all[at]], all[at + 1], [
      fix,
    ])
    if fix.is_event(state.turn) { events.push(Event { at, fix }) }
    fixes = proof_only(fixes + [fix])
    state = fix
    at += 1

    // Once a sample is accepted, so is each one up to the next suspect, in the same turn.
    if state.verdict is :accepted {
      while passed < suspects.size and suspects[passed] < at { passed += 1 }
      end = suspects.get(passed) else count
      spec quiet = quiet_fixes(encoder, state.turn, all[at..end])
      prove every i in at..end { scan.is_small_move(encoder, all[i - 1], all[i]) }
      proof small_moves_are_quiet(encoder, bridge, state, all[at..end], all[end])
      proof machine.runs_join(
        encoder,
        bridge,
        before,
        all[..at],
        fixes,
        all[at..end],
        all[end],
        quiet,
      )
      fixes = proof_only(fixes + quiet)
      at = end
      angle = angle_of(encoder, codes.at(at - 1))
      state.angle = u32(angle)
    }
  }

  proof accepted_angles_are_by_table(encoder, bridge, before, all[..count], all[count], fixes)
  state
}

spec fn quiet_fixes(encoder: Encoder, turn: Int, codes: [u32]) -> [Fix] {
  codes.map(code => Fix { turn, angle: encoder.angle_of(code) else 0, verdict: :accepted })
}

proof fn small_moves_are_quiet(
  encoder: Encoder,
  bridge: Bridge,
  before: Fix,
  codes: [u32],
  next: u32,
) {
  require before.angle < encoder.resolution,
    every at in 0..codes.size {
      last = if at == 0 { encoder.code_at(before.angle) } else { codes[at - 1] }
      scan.is_small_move(encoder, last, codes[at])
    }

  claim every code in codes { encoder.angle_of(code) is not none }
  claim machine.is_run(
    encoder,
    bridge,
    before,
    codes,
    next,
    quiet_fixes(encoder, before.turn, codes),
  )

  gray.every_angle_reads_back(encoder, before.angle)

  // Each is on the disc because the one before it is.
  prove every at in 0..codes.size { encoder.angle_of(codes[at]) is not none }
}

pub proof fn accepted_angles_are_by_table(
  encoder: Encoder,
  bridge: Bridge,
  before: Fix,
  codes: [u32],
  next: u32?,
  fixes: [Fix],
) {
  require machine.is_run(encoder, bridge, before, codes, next, fixes)
  claim every at, fix in fixes {
    if fix.verdict is :accepted { fix.angle == angle_of(encoder, codes[at]) }
  } by {
    gray.every_angle_reads_back(encoder, fix.angle)
  }
}

inline fn step(encoder: Encoder, bridge: Bridge, last: Fix, code: u32, next: u32) -> Fix {
  require last.angle < encoder.resolution
  claim result == machine.step(encoder, bridge, last, code, next)

  angle = angle_of(encoder, code)
  if 0 <= angle < encoder.resolution and -1 <= angle - last.angle <= 1 {
    Fix { turn: last.turn, angle: u32(angle), verdict: :accepted }
  } else {
    machine.step(encoder, bridge, last, code, next)
  }
}
