// What decoding promises about the real shaft, stated without the state machine's own rules.
part of machine

// A clean capture decodes to where the shaft really was, however many turns it makes. `shaft` is
// its true place at each sample, and it starts from `before`.
pub proof fn clean_capture_is_exact(
  encoder: Encoder,
  before: Fix,
  shaft: [Fix],
  codes: [u32],
  next: u32?,
  fixes: [Fix],
) {
  require shaft.size == codes.size, is_run(encoder, before, codes, next, fixes)
  require every at in 0..shaft.size {
    is_clean_sample(encoder, if at == 0 { before } else { shaft[at - 1] }, shaft[at], codes[at])
  }

  claim every at in 0..shaft.size { fixes[at] == shaft[at] }

  prove every at in 0..shaft.size { fixes[at] == shaft[at] } by {
    clean_step_is_exact(
      encoder,
      if at == 0 { before } else { shaft[at - 1] },
      shaft[at],
      codes[at],
      if at + 1 < codes.size { some(codes[at + 1]) } else { next },
    )
  }
}

// Whether the shaft moved by one count at most, and the code shows where it got to.
pub spec fn is_clean_sample(encoder: Encoder, from: Fix, to: Fix, code: u32) -> Bool {
  moved = (to.turn - from.turn) * encoder.resolution + Int(to.angle) - Int(from.angle)
  from.angle < encoder.resolution
    and to.angle < encoder.resolution
    and to.verdict is :accepted
    and -1 <= moved <= 1
    and code == encoder.code_at(to.angle)
}

proof fn clean_step_is_exact(encoder: Encoder, from: Fix, to: Fix, code: u32, next: u32?) {
  require is_clean_sample(encoder, from, to, code)
  claim step(encoder, from, code, next) == to

  gray.every_angle_reads_back(encoder, to.angle)
}
