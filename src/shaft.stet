// What decoding promises about the real shaft, stated without the state machine's own rules.
part of machine

// A clean capture decodes to where the shaft really was, however many turns it makes. `shaft` is
// its true place at each sample, and it starts from `before`.
pub proof fn clean_capture_is_exact(
  encoder: Encoder,
  bridge: Bridge,
  before: Fix,
  shaft: [Fix],
  codes: [u32],
  next: u32?,
  fixes: [Fix],
) {
  require shaft.size == codes.size, is_run(encoder, bridge, before, codes, next, fixes)
  require every at in 0..shaft.size {
    is_clean_sample(encoder, if at == 0 { before } else { shaft[at - 1] }, shaft[at], codes[at])
  }

  claim every at in 0..shaft.size { fixes[at] == shaft[at] }

  prove every at in 0..shaft.size { fixes[at] == shaft[at] } by {
    clean_step_is_exact(
      encoder,
      bridge,
      if at == 0 { before } else { shaft[at - 1] },
      shaft[at],
      codes[at],
      if at + 1 < codes.size { some(codes[at + 1]) } else { next },
    )
  }
}

// Whether the shaft moved by one count at most, and the code shows where it got to.
pub spec fn is_clean_sample(encoder: Encoder, from: Fix, to: Fix, code: u32) -> Bool {
  moved = (to.turn - from.turn) * encoder.resolution + Int(to.angle) - Int(from.angle)
  from.angle < encoder.resolution
    and to.angle < encoder.resolution
    and to.verdict is :accepted
    and -1 <= moved <= 1
    and code == encoder.code_at(to.angle)
}

proof fn clean_step_is_exact(
  encoder: Encoder,
  bridge: Bridge,
  from: Fix,
  to: Fix,
  code: u32,
  next: u32?,
) {
  require is_clean_sample(encoder, from, to, code)
  claim step(encoder, bridge, from, code, next) == to

  gray.every_angle_reads_back(encoder, to.angle)
}

// One bad reading, whatever it is, never costs a turn unnoticed: two true readings later, either
// the position is the shaft's again or the track has been lost. That can't hold of a disc of 4
// counts, where misreading the 1 in 0, 1, 2 as a 3 looks just like turning backward.
pub proof fn one_misreading_is_harmless(
  encoder: Encoder,
  bridge: Bridge,
  shaft: [Fix; 4],
  misreading: u32,
  next: u32?,
) {
  require encoder.resolution > 4, 16 * bridge <= encoder.resolution
  require every fix in shaft { fix.angle < encoder.resolution }
  require every at in 1..4 {
    is_clean_sample(encoder, shaft[at - 1], shaft[at], encoder.code_at(shaft[at].angle))
  }

  spec first = step(encoder, bridge, shaft[0], misreading, encoder.code_at(shaft[2].angle))
  spec second =
    step(encoder, bridge, first, encoder.code_at(shaft[2].angle), encoder.code_at(shaft[3].angle))
  spec third = step(encoder, bridge, second, encoder.code_at(shaft[3].angle), next)
  claim third == shaft[3]
    or first.verdict.loses_track()
    or second.verdict.loses_track()
    or third.verdict.loses_track()

  gray.every_angle_reads_back(encoder, shaft[2].angle)
  gray.every_angle_reads_back(encoder, shaft[3].angle)

  // The misreading can't take the position far, so a true angle puts it in the right turn.
  prove first.verdict.loses_track() or counts_between(encoder, shaft[0], first).abs() <= 3
  prove first.verdict.loses_track() or second.verdict.loses_track() or third.verdict is :accepted
  same_angle_nearby(encoder, third, shaft[3])
}

// In any run, a dropout leaves the position as it was, and a catchup moves it by bridge + 3 at
// most.
pub proof fn bridging_moves_little(
  encoder: Encoder,
  bridge: Bridge,
  before: Fix,
  codes: [u32],
  next: u32?,
  fixes: [Fix],
) {
  require before.verdict is :accepted, is_run(encoder, bridge, before, codes, next, fixes)
  claim every at, fix in fixes {
    last = if at == 0 { before } else { fixes[at - 1] }
    moved = fix.position(encoder.resolution) - last.position(encoder.resolution)
    match fix.verdict {
      :dropout(_) => moved == 0
      :catchup => moved.abs() <= bridge + 3
      else => true
    }
  }

  // No gap that's still open is longer than the bridge.
  prove every fix in fixes { fix.verdict.dropouts() <= bridge }
}

// Bridging never costs a turn unnoticed. The shaft was at `before` when that was accepted, and
// `shaft` is its true place at each sample since. The first `wrong` codes may be anything, and the
// bridge + 1 after them are true.
pub proof fn bridging_is_harmless(
  encoder: Encoder,
  bridge: Bridge,
  before: Fix,
  shaft: [Fix],
  wrong: Int,
  codes: [u32],
  next: u32?,
  fixes: [Fix],
) {
  require 0 < 16 * bridge <= encoder.resolution, 0 <= wrong <= bridge
  require shaft.size == codes.size, codes.size == wrong + bridge + 1
  require before.verdict is :accepted, is_run(encoder, bridge, before, codes, next, fixes)
  require every at, place in shaft {
    place.angle < encoder.resolution
      and is_clean_sample(
        encoder,
        if at == 0 { before } else { shaft[at - 1] },
        place,
        if at < wrong { encoder.code_at(place.angle) } else { codes[at] },
      )
  }

  spec end = codes.size - 1
  claim is_same_place(fixes[end], shaft[end]) or any fix in fixes { fix.verdict.loses_track() }

  if every fix in fixes { not fix.verdict.loses_track() } {
    // Neither the shaft nor the position has time to get far. A catchup can only spend the counts
    // that its dropouts saved up, and 3 more.
    prove every at in 0..codes.size { counts_between(encoder, before, shaft[at]).abs() <= at + 1 }
    prove every at in 0..codes.size {
      counts_between(encoder, before, fixes[at]).abs() + fixes[at].verdict.dropouts()
        <= 3 * (at + 1)
    } by {
      step_is_short(
        encoder,
        bridge,
        before,
        if at == 0 { before } else { fixes[at - 1] },
        codes[at],
        codes.get(at + 1) else next,
      )
    }

    // So when a true reading is followed, it's in the right turn.
    prove every at in wrong..codes.size {
      if fixes[at].verdict is :accepted | :catchup { is_same_place(fixes[at], shaft[at]) }
    } by {
      gray.every_angle_reads_back(encoder, fixes[at].angle)
      gray.every_angle_reads_back(encoder, shaft[at].angle)
      same_angle_nearby(encoder, fixes[at], shaft[at])
    }

    // Once one is followed, or is a glitch, the next is accepted. And they can't all be dropouts.
    prove every at in wrong + 1..codes.size {
      fixes[at - 1].verdict is :dropout(_) or fixes[at].verdict is :accepted
    } by {
      clean_step_is_exact(encoder, bridge, shaft[at - 1], shaft[at], codes[at], next)
    }

    prove every at in wrong..codes.size {
      match fixes[at].verdict {
        :glitch => at == wrong
        :dropout(place) => at - wrong < place <= bridge
        else => true
      }
    }
  }
}

// Each sample adds 3 at most to how far the position is, or a catchup could take it, from the
// origin.
proof fn step_is_short(
  encoder: Encoder,
  bridge: Bridge,
  origin: Fix,
  last: Fix,
  code: u32,
  next: u32?,
) {
  require last.angle < encoder.resolution

  spec fix = step(encoder, bridge, last, code, next)
  claim fix.verdict.loses_track()
    or counts_between(encoder, origin, fix).abs() + fix.verdict.dropouts()
      <= counts_between(encoder, origin, last).abs() + last.verdict.dropouts() + 3
}

pub spec fn is_same_place(one: Fix, other: Fix) -> Bool {
  one.turn == other.turn and one.angle == other.angle
}

spec fn counts_between(encoder: Encoder, from: Fix, to: Fix) -> Int {
  (to.turn - from.turn) * encoder.resolution + Int(to.angle) - Int(from.angle)
}

proof fn same_angle_nearby(encoder: Encoder, one: Fix, other: Fix) {
  claim if one.angle == other.angle
      and counts_between(encoder, one, other).abs() < encoder.resolution {
    one.turn == other.turn
  }
}
