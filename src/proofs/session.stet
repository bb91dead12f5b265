// Why a session's claims hold from one block to the next.
part of session

import ../event_list

// The session takes one more code, or none at the end, and reports the fix of the one that waited.
proof fn one_more_sample(
  encoder: Encoder,
  bridge: Bridge,
  codes: [u32],
  fixes: [Fix],
  next: u32?,
  fix: Fix,
) {
  require fixes.size + 1 == codes.size, is_decoded(encoder, bridge, codes, fixes)
  require state_after(encoder, codes, fixes) is some(last)
    and machine.is_run(encoder, bridge, last, [codes[fixes.size]], next, [fix])

  claim is_decoded(
    encoder,
    bridge,
    codes + if next is some(code) { [code] } else { [] },
    fixes + [fix],
  )
}

proof fn one_more_row(
  encoder: Encoder,
  show: Show,
  stretch_start: Int,
  codes: [u32],
  fixes: [Fix],
  fix: Fix,
) {
  require fixes.size + 1 == codes.size

  spec row =
    layout.row(encoder, show, codes.size, codes[fixes.size], machine.turn_after(fixes), fix)
  claim layout.rows(encoder, show, stretch_start, 1, 0, codes, fixes + [fix])
    == layout.rows(encoder, show, stretch_start, 1, 0, codes[..fixes.size], fixes)
      + if codes.size >= stretch_start { row } else { [] }
}

// The session takes a block that starts with the code that waited, and reports some of its run.
proof fn more_samples(
  encoder: Encoder,
  bridge: Bridge,
  codes: [u32],
  fixes: [Fix],
  block: [u32],
  run: [Fix],
) {
  require fixes.size + 1 == codes.size, is_decoded(encoder, bridge, codes, fixes)
  require run.size < block.size, block[0] == codes[fixes.size]
  require state_after(encoder, codes, fixes) is some(last)
    and machine.is_run(encoder, bridge, last, block[..run.size], block[run.size], run)

  claim is_decoded(encoder, bridge, codes + block[1..], fixes + run)
}

proof fn more_rows(
  encoder: Encoder,
  show: Show,
  stretch_start: Int,
  codes: [u32],
  fixes: [Fix],
  block: [u32],
  run: [Fix],
) {
  require fixes.size + 1 == codes.size, run.size < block.size, block[0] == codes[fixes.size]

  spec all = (codes + block[1..])[..fixes.size + run.size]
  claim layout.rows(encoder, show, stretch_start, 1, 0, all, fixes + run)
    == layout.rows(encoder, show, stretch_start, 1, 0, codes[..fixes.size], fixes) + layout.rows(
      encoder,
      show,
      stretch_start,
      fixes.size + 1,
      machine.turn_after(fixes),
      block[..run.size],
      run,
    )
}

// A run is still one if it's cut short.
proof fn shorter_run(
  encoder: Encoder,
  bridge: Bridge,
  before: Fix,
  block: [u32],
  run: [Fix],
  size: Int,
) {
  require 0 <= size <= run.size < block.size
  require machine.is_run(encoder, bridge, before, block[..run.size], block[run.size], run)
  claim machine.is_run(encoder, bridge, before, block[..size], block[size], run[..size])
}

// The decoders have only one answer for each sample.
proof fn fixes_agree(
  encoder: Encoder,
  bridge: Bridge,
  capture: [u32],
  fixes: [Fix],
  others: [Fix],
) {
  require is_decoded(encoder, bridge, capture, fixes), is_decoded(encoder, bridge, capture, others)
  require fixes.size <= others.size
  claim fixes == others[..fixes.size]

  prove every at in 0..fixes.size { fixes[at] == others[at] }
}

proof fn rows_one_by_one(session: Session, show: Show, from: Int, to: Int) {
  require from >= 1, 0 <= to <= session.fixes.size
  decreases to
  claim session.rows_between(show, from, to)
    == layout.rows(session.encoder, show, from, 1, 0, session.codes[..to], session.fixes[..to])

  if to > 0 { rows_one_by_one(session, show, from, to - 1) }
}
