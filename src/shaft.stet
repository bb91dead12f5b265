// What decoding promises about the real shaft, stated without the state machine's own rules.
part of machine

// A clean capture decodes to where the shaft really was, however many turns it makes. `shaft` is
// its true place at each sample, and it starts from `before`.
pub proof fn clean_capture_is_exact(
  encoder: Encoder,
  bridge: Bridge,
  before: Fix,
  shaft: [Fix],
  codes: [u32],
  next: u32?,
  fixes: [Fix],
) {
  require shaft.size == codes.size, is_run(encoder, bridge, before, codes, next, fixes)
  require every at in 0..shaft.size {
    is_clean_sample(encoder, if at == 0 { before } else { shaft[at - 1] }, shaft[at], codes[at])
  }

  claim every at in 0..shaft.size { fixes[at] == shaft[at] }

  prove every at in 0..shaft.size { fixes[at] == shaft[at] } by {
    clean_step_is_exact(
      encoder,
      bridge,
      if at == 0 { before } else { shaft[at - 1] },
      shaft[at],
      codes[at],
      if at + 1 < codes.size { some(codes[at + 1]) } else { next },
    )
  }
}

// Whether the shaft moved by one count at most, and the code shows where it got to.
pub spec fn is_clean_sample(encoder: Encoder, from: Fix, to: Fix, code: u32) -> Bool {
  moved = (to.turn - from.turn) * encoder.resolution + Int(to.angle) - Int(from.angle)
  from.angle < encoder.resolution
    and to.angle < encoder.resolution
    and to.verdict is :accepted
    and -1 <= moved <= 1
    and code == encoder.code_at(to.angle)
}

proof fn clean_step_is_exact(
  encoder: Encoder,
  bridge: Bridge,
  from: Fix,
  to: Fix,
  code: u32,
  next: u32?,
) {
  require is_clean_sample(encoder, from, to, code)
  claim step(encoder, bridge, from, code, next) == to

  gray.every_angle_reads_back(encoder, to.angle)
}

// One bad reading, whatever it is, never costs a turn unnoticed: two true readings later, either
// the position is the shaft's again or the track has been lost. That can't hold of a disc of 4
// counts, where misreading the 1 in 0, 1, 2 as a 3 looks just like turning backward.
pub proof fn one_misreading_is_harmless(
  encoder: Encoder,
  bridge: Bridge,
  shaft: [Fix; 4],
  misreading: u32,
  next: u32?,
) {
  require encoder.resolution > 4, every fix in shaft { fix.angle < encoder.resolution }
  require every at in 1..4 {
    is_clean_sample(encoder, shaft[at - 1], shaft[at], encoder.code_at(shaft[at].angle))
  }

  spec first = step(encoder, bridge, shaft[0], misreading, encoder.code_at(shaft[2].angle))
  spec second =
    step(encoder, bridge, first, encoder.code_at(shaft[2].angle), encoder.code_at(shaft[3].angle))
  spec third = step(encoder, bridge, second, encoder.code_at(shaft[3].angle), next)
  claim third == shaft[3]
    or first.verdict.loses_track()
    or second.verdict.loses_track()
    or third.verdict.loses_track()

  gray.every_angle_reads_back(encoder, shaft[2].angle)
  gray.every_angle_reads_back(encoder, shaft[3].angle)
}
