// The fast path, which converts codes by table. Nearly every sample is a small move within a turn,
// so it passes over runs of those, and only the rest go to the state machine.
import ./gray { Encoder }
import ./machine { Event, Fix }
import ./scan
import ./words { Words }

const half_count = 1 << 16

// Gray conversion distributes over xor, so each half of a code can be looked up by itself. The
// tables are large, but a shaft lingers among neighboring codes, so the part in use stays cached.
type Tables { low: [u32; half_count], high: [u32; half_count] }
  claim every half in 0..half_count {
    @low[half] == gray.from_gray(u32(half)) and @high[half] == gray.from_gray(u32(half) << 16)
  }

fn Tables.new() -> Tables {
  var low = [u32(0); half_count], high = [u32(0); half_count]
  for half in 0..half_count {
    low[half] = gray.from_gray(u32(half))
    high[half] = gray.from_gray(u32(half) << 16)
  }

  Tables { low, high }
}

const tables = Tables()

inline fn Tables.look_up(self, code: u32) -> u32 {
  claim result == gray.from_gray(code)

  // Converting the halves separately gives the same number.
  prove gray.from_gray(code & 0xffff) ^ gray.from_gray((code >> 16) << 16)
    == gray.from_gray(code) by bits
  @low[code & 0xffff] ^ @high[code >> 16]
}

// What `gray.from_gray` gives, by table.
pub inline fn number_of(code: u32) -> u32 {
  claim result == gray.from_gray(code)

  if code < half_count { tables.low[code] } else { tables.look_up(code) }
}

// The angle that a code shows. It's outside the turn if the disc has no such code.
pub inline fn angle_of(encoder: Encoder, code: u32) -> Int { Int(number_of(code)) - encoder.excess }

// Decodes all but the last of the codes, which is only looked ahead to. It appends their events,
// and returns the last one's fix. `suspects` is what `scan.find_suspects` found in the codes.
pub fn decode(
  encoder: Encoder,
  before: Fix,
  codes: Words,
  suspects: [Size],
  edit events: List<Event>,
) -> Fix {
  require codes.size() > 0, before.angle < encoder.resolution
  claim result.angle < encoder.resolution

  count = codes.size() - 1
  var state = before, at: Size = 0, passed: Size = 0
  while at < count {
    fix = step(encoder, state, codes.at(at), codes.at(at + 1))
    if fix.is_event(state.turn) { events.push(Event { at, fix }) }
    state = fix
    at += 1

    // Once a sample is accepted, so is each one up to the next suspect, in the same turn.
    if state.verdict is :accepted {
      while passed < suspects.size and suspects[passed] < at { passed += 1 }
      at = suspects.get(passed) else count
      angle = angle_of(encoder, codes.at(at - 1))
      if not (0 <= angle < encoder.resolution) { panic("only a suspect leaves the disc") }
      state.angle = u32(angle)
    }
  }

  state
}

inline fn step(encoder: Encoder, last: Fix, code: u32, next: u32) -> Fix {
  require last.angle < encoder.resolution
  claim result == machine.step(encoder, last, code, next)

  angle = angle_of(encoder, code)
  if 0 <= angle < encoder.resolution and -1 <= angle - last.angle <= 1 {
    Fix { turn: last.turn, angle: u32(angle), verdict: :accepted }
  } else {
    machine.step(encoder, last, code, next)
  }
}

// The whole batch path, with the fix that it reports for each sample written out, as
// `machine.decode` does. The command has no use for those, so this is just to compare the two.
pub fn decode_each(
  encoder: Encoder,
  before: Fix,
  codes: [u32],
  next: u32?,
  edit fixes: [Fix],
  prefers_narrow: Bool,
) -> Fix {
  require fixes.size == codes.size, before.angle < encoder.resolution
  tested claim same as machine.decode

  all = if next is some(code) { codes.list() + [code] } else { codes.list() }
  if all.is_empty() { return before }
  is_wide = not prefers_narrow or encoder.tracks > 16 or all.any(code => code > 0xffff)
  bytes = words.pack(all, is_wide)
  packed = Words { bytes, is_wide }

  var suspects = List<Size>(), events = List<Event>()
  scan.find_suspects(encoder, packed, edit suspects)
  after = decode(encoder, before, packed, suspects, edit events)

  var turn = before.turn, passed: Size = 0
  for at in 0..all.size - 1 {
    if events.get(passed) is some(event) and event.at == at {
      (fixes[at], turn) = (event.fix, event.fix.turn)
      passed += 1
    } else {
      fixes[at] = Fix { turn, angle: u32(angle_of(encoder, codes[at])), verdict: :accepted }
    }
  }

  if next is not none { return after }
  fixes[codes.size - 1] = machine.step(encoder, after, codes[codes.size - 1], none)
  fixes[codes.size - 1]
}
