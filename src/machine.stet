// The per-sample state machine, which defines what decoding means. Its state is the last sample's
// Fix. It looks one sample ahead, since only the next one shows whether a jump was a glitch.
part gaps, shaft, proofs/machine

import ./gray { Encoder, Resolution }

// How many bad samples in a row to ride through. With 0, no jump is a dropout or a catchup.
pub type Bridge = Int where 0 <= it <= (1 << 32) / 16

// A sample has the first of these that fits. A dropout has its place in its gap, counting from 1.
pub type Verdict =
  | accepted  // It's within one count of the position.
  | glitch  // It alone jumped, and the next one came straight back. The position is held.
  | catchup  // It's within the shaft's reach, and the next one stayed there. The position follows.
  | dropout(place: Bridge)  // It's in a gap that may yet be bridged. The position is held.
  | stray  // Any other jump that the next sample doesn't confirm. The position is held.
  | slip  // It jumped, and the next one stayed there. The position follows, by the shorter way.

// Where the shaft is after a sample, and what was made of that sample.
pub data Fix { turn: Int, angle: u32, verdict: Verdict }

pub fn Fix.position(self, resolution: Resolution) -> i128 {
  claim result == @turn * resolution + @angle

  i128(@turn) * resolution + @angle
}

pub fn Fix.is_event(self, last_turn: Int) -> Bool {
  @turn != last_turn or @verdict is not :accepted
}

// Whether the turn count can only be guessed from here on.
pub fn Verdict.loses_track(self) -> Bool { self is :stray | :slip }

// How many dropouts in a row end with this sample.
pub fn Verdict.dropouts(self) -> Bridge {
  if self is :dropout(place) { place } else { 0 }
}

// The state before the first sample, whose code is taken on trust.
pub fn start(encoder: Encoder, first_code: u32) -> Fix? {
  claim if result is some(fix) {
    fix.turn == 0 and fix.angle < encoder.resolution and encoder.code_at(fix.angle) == first_code
  }

  claim (result is none) == (encoder.angle_of(first_code) is none)

  Fix { turn: 0, angle: try encoder.angle_of(first_code), verdict: :accepted }
}

// Decodes one sample. `next` is the code after it, or none at the end of the capture. It's inline
// because a Fix is too large to pass in registers.
pub inline fn step(encoder: Encoder, bridge: Bridge, last: Fix, code: u32, next: u32?) -> Fix {
  proved require last.angle < encoder.resolution
  spec moved = result.position(encoder.resolution) - last.position(encoder.resolution)

  claim result.angle < encoder.resolution

  // An accepted sample moves the position by one count at most, to the angle that it shows.
  claim (result.verdict is :accepted) == shows_within_one(encoder, last.angle, code)
  claim if result.verdict is :accepted {
    -1 <= moved <= 1 and encoder.code_at(result.angle) == code
  }

  // A glitch is a single reading that jumps and comes straight back.
  claim (result.verdict is :glitch)
    == (last.verdict is :accepted
      and not shows_within_one(encoder, last.angle, code)
      and next is some(next_code)
      and shows_within_one(encoder, last.angle, next_code))

  // Any other jump may be bridged, unless it follows a stray. `gaps_are_counted` shows that this is
  // the same as asking for a gap of at most `bridge` dropouts and strays.
  spec gap = last.verdict.dropouts()
  spec may_bridge =
    result.verdict is not :accepted | :glitch and bridge > 0 and last.verdict is not :stray

  // A catchup is at most gap + 3 counts away, by either way around, and the next sample stays with
  // it.
  claim (result.verdict is :catchup)
    == (may_bridge
      and encoder.angle_of(code) is some(angle)
      and not (gap + 3 < (Int(angle) - last.angle).abs() < encoder.resolution - gap - 3)
      and next is some(next_code)
      and shows_within_one(encoder, angle, next_code))
  claim if result.verdict is :catchup { moved.abs() <= gap + 3 }

  // Failing that, it's a dropout if the gap has room for it, and a sample follows.
  claim (result.verdict is :dropout(_))
    == (may_bridge and result.verdict is not :catchup and gap < bridge and next is not none)
  claim if result.verdict is :dropout(place) { place == gap + 1 }

  // A rejected sample leaves the position exactly as it was.
  claim if result.verdict is :glitch | :dropout(_) | :stray {
    result.turn == last.turn and result.angle == last.angle
  }

  // A slip is a jump that isn't bridged, and that the next sample stays with and doesn't come back
  // from. That leaves the strays as every other jump.
  claim (result.verdict is :slip)
    == (not shows_within_one(encoder, last.angle, code)
      and result.verdict is not :catchup | :dropout(_)
      and next is some(next_code)
      and not shows_within_one(encoder, last.angle, next_code)
      and encoder.angle_of(code) is some(angle)
      and shows_within_one(encoder, angle, next_code))

  // A slip or a catchup goes the shorter way to the angle that it shows, and only if the next
  // sample agrees.
  claim if result.verdict is :slip | :catchup {
    2 * moved.abs() <= encoder.resolution
      and encoder.code_at(result.angle) == code
      and next is some(next_code)
      and shows_within_one(encoder, result.angle, next_code)
  }

  // A slip of exactly half a turn stays in the same turn.
  claim if 2 * moved.abs() == encoder.resolution { result.turn == last.turn }

  // The claims speak of codes and `advance` of angles, for both this sample and the next.
  proof near_is_within_one(encoder, last.angle, code)
  proof near_is_within_one(encoder, last.angle, next else code)

  next_reading = if next is some(next_code) { encoder.angle_of(next_code) } else { none }
  advance(encoder.resolution, bridge, last, encoder.angle_of(code), next_reading, next is none)
}

// Whether the disc shows this code at the angle, or one count to either side of it.
pub spec fn shows_within_one(encoder: Encoder, angle: u32, code: u32) -> Bool {
  require angle < encoder.resolution

  ahead = if angle == encoder.resolution - 1 { 0 } else { angle + 1 }
  behind = if angle == 0 { encoder.resolution - 1 } else { angle - 1 }
  code == encoder.code_at(angle)
    or code == encoder.code_at(u32(ahead))
    or code == encoder.code_at(u32(behind))
}

// Like `step`, for codes that are already angles. A reading is none if there's no such angle.
inline fn advance(
  resolution: Resolution,
  bridge: Bridge,
  last: Fix,
  reading: u32?,
  next_reading: u32?,
  is_last: Bool,
) -> Fix {
  if reading is some(angle) and is_near(resolution, last.angle, angle) {
    return move_to(resolution, last, angle, :accepted)
  }

  comes_back = is_near(resolution, last.angle, next_reading)
  if comes_back and last.verdict is :accepted { return Fix { ..last, verdict: :glitch } }

  // A stray shows that the gap has outlasted the bridge, so only dropouts need counting.
  if bridge > 0 and last.verdict is not :stray {
    gap = last.verdict.dropouts()
    if reading is some(angle)
        and is_within(resolution, gap + 3, last.angle, angle)
        and is_near(resolution, angle, next_reading) {
      return move_to(resolution, last, angle, :catchup)
    }

    if gap < bridge and not is_last { return Fix { ..last, verdict: :dropout(gap + 1) } }
  }

  if not comes_back and reading is some(angle) and is_near(resolution, angle, next_reading) {
    return move_to(resolution, last, angle, :slip)
  }

  Fix { ..last, verdict: :stray }
}

fn is_near(resolution: Resolution, angle: u32, reading: u32?) -> Bool {
  other = reading else return false
  distance = (Int(other) - Int(angle)).abs()
  distance <= 1 or distance == resolution - 1
}

// Whether the angles are at most this many counts apart, by the shorter way.
fn is_within(resolution: Resolution, counts: Int, angle: u32, other: u32) -> Bool {
  distance = (Int(other) - Int(angle)).abs()
  min(distance, resolution - distance) <= counts
}

proof fn near_is_within_one(encoder: Encoder, angle: u32, code: u32) {
  require angle < encoder.resolution
  claim is_near(encoder.resolution, angle, encoder.angle_of(code))
    == shows_within_one(encoder, angle, code)

  // Each of the three codes reads back as its own angle.
  gray.every_angle_reads_back(encoder, angle)
  gray.every_angle_reads_back(encoder, if angle == encoder.resolution - 1 { 0 } else { angle + 1 })

  // The angle behind 0 is the last one.
  gray.every_angle_reads_back(
    encoder,
    if angle == 0 { u32(encoder.resolution - 1) } else { angle - 1 },
  )
}

// Goes the shorter way around, which may cross into another turn.
fn move_to(resolution: Resolution, last: Fix, angle: u32, verdict: Verdict) -> Fix {
  change = Int(angle) - Int(last.angle)
  crossing = if 2 * change < -resolution { 1 } else if 2 * change > resolution { -1 } else { 0 }
  Fix { turn: last.turn + crossing, angle, verdict }
}

// The code that follows `codes[at]`, where `next` is the one that follows them all.
pub fn code_after(codes: [u32], at: Size, next: u32?) -> u32? {
  if at + 1 < codes.size { codes[at + 1] } else { next }
}

// Decodes a block of a capture into `fixes`, and returns the state for the next block. `next` is
// that block's first code, or none if there's no more.
pub fn decode(
  encoder: Encoder,
  bridge: Bridge,
  before: Fix,
  codes: [u32],
  next: u32?,
  edit fixes: [Fix],
) -> Fix {
  require fixes.size == codes.size, before.angle < encoder.resolution

  claim is_run(encoder, bridge, before, codes, next, fixes)
  claim result == (fixes.last() else before) and result.angle < encoder.resolution

  var state = before
  for at, code in codes {
    invariant is_run(encoder, bridge, before, codes[..at], codes.get(at) else next, fixes[..at])
    invariant state == (fixes[..at].last() else before) and state.angle < encoder.resolution

    state = step(encoder, bridge, state, code, code_after(codes, at, next))
    fixes[at] = state
  }

  state
}

// Whether each sample's fix is one step on from the fix before it.
pub spec fn is_run(
  encoder: Encoder,
  bridge: Bridge,
  before: Fix,
  codes: [u32],
  next: u32?,
  fixes: [Fix],
) -> Bool {
  fixes.size == codes.size and every at in 0..codes.size {
    last = if at == 0 { before } else { fixes[at - 1] }
    following = if at + 1 < codes.size { some(codes[at + 1]) } else { next }
    last.angle < encoder.resolution
      and step(encoder, bridge, last, codes[at], following) returns _
      and fixes[at] == step(encoder, bridge, last, codes[at], following)
  }
}

// A capture starts in turn 0.
pub spec fn turn_after(fixes: [Fix]) -> Int { fixes.last()?.turn else 0 }

pub spec fn keeps_track(fixes: [Fix]) -> Bool {
  every fix in fixes { fix.verdict is :accepted | :glitch | :catchup | :dropout(_) }
}
