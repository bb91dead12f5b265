// The fast path, which converts codes by table. Nearly every sample is a small move within a turn,
// and only the rest go to the state machine.
import ./gray { Encoder }
import ./machine { Fix }

const half_count = 1 << 16

// Gray conversion distributes over xor, so each half of a code can be looked up by itself. The
// tables are large, but a shaft lingers among neighboring codes, so the part in use stays cached.
type Tables { low: [u32; half_count], high: [u32; half_count] }
  claim every half in 0..half_count {
    @low[half] == gray.from_gray(u32(half)) and @high[half] == gray.from_gray(u32(half) << 16)
  }

fn Tables.new() -> Tables {
  var low = [u32(0); half_count], high = [u32(0); half_count]
  for half in 0..half_count {
    low[half] = gray.from_gray(u32(half))
    high[half] = gray.from_gray(u32(half) << 16)
  }

  Tables { low, high }
}

const tables = Tables()

inline fn Tables.look_up(self, code: u32) -> u32 {
  claim result == gray.from_gray(code)

  // Converting the halves separately gives the same number.
  prove gray.from_gray(code & 0xffff) ^ gray.from_gray((code >> 16) << 16)
    == gray.from_gray(code) by bits
  @low[code & 0xffff] ^ @high[code >> 16]
}

// Does just what `machine.decode` does.
pub fn decode(encoder: Encoder, before: Fix, codes: [u32], next: u32?, edit fixes: [Fix]) -> Fix {
  require fixes.size == codes.size, before.angle < encoder.resolution
  claim same as machine.decode

  var state = before
  for at, code in codes {
    // The two decoders agree after every sample.
    invariant state == machine.decode.after(at).state and fixes == machine.decode.after(at).fixes
    invariant state.angle < encoder.resolution

    angle = Int(tables.look_up(code)) - encoder.excess
    if 0 <= angle < encoder.resolution and -1 <= angle - state.angle <= 1 {
      state = Fix { turn: state.turn, angle: u32(angle), verdict: :accepted }
    } else {
      state = machine.step(encoder, state, code, machine.code_after(codes, at, next))
    }

    fixes[at] = state
  }

  state
}
