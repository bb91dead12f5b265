// The text of the rows, as README.md describes it. Only claims use this, so it's never built.
import ./gray { Encoder }
import ./machine { Fix }
import ./report { Show }

// How every row begins. The position is the turn times the resolution plus the angle.
pub spec fn numbers(resolution: Int, sample: Int, turn: Int, angle: Int) -> [u8] {
  signed_decimal(sample) + place(resolution, turn, angle)
}

pub spec fn place(resolution: Int, turn: Int, angle: Int) -> [u8] {
  [',']
    + signed_decimal(turn * resolution + angle)
    + [',']
    + signed_decimal(turn)
    + [',']
    + signed_decimal(angle)
}

// The columns for the boundary, the fault and the reading.
pub spec fn remarks(encoder: Encoder, code: u32, last_turn: Int, fix: Fix) -> [u8] {
  boundary: [u8] = if fix.turn > last_turn {
    ",up,"
  } else if fix.turn < last_turn {
    ",down,"
  } else {
    ",,"
  }

  reading = binary(code, max(encoder.tracks, code.bit_width()))
  fault: [u8] = match fix.verdict {
    :accepted => ","
    :glitch => "glitch," + reading
    :catchup => "catchup," + reading
    :dropout(_) => "dropout," + reading
    :stray => "stray," + reading
    :slip => "slip," + reading
  }

  boundary + fault + ['\n']
}

pub spec fn binary(code: u32, width: Int) -> [u8] {
  range_list(0, width).map(at => if has_bit(code, width - 1 - at) { '1' } else { '0' })
}

// One sample's row, or nothing if it isn't shown.
pub spec fn row(
  encoder: Encoder,
  show: Show,
  sample: Int,
  code: u32,
  last_turn: Int,
  fix: Fix,
) -> [u8] {
  is_shown = match show {
    :all => true
    :events => fix.turn != last_turn or fix.verdict is not :accepted
    :turns => fix.turn != last_turn
    :glitches => fix.verdict is :glitch
  }

  if not is_shown { return [] }
  numbers(encoder.resolution, sample, fix.turn, fix.angle) + remarks(encoder, code, last_turn, fix)
}

// The rows of some samples in a row. `first_sample` is the number of the first, and `first_turn` is
// the turn of the one before it. A sample before the stretch has no row.
pub spec fn rows(
  encoder: Encoder,
  show: Show,
  stretch_start: Int,
  first_sample: Int,
  first_turn: Int,
  codes: [u32],
  fixes: [Fix],
) -> [u8] {
  require codes.size == fixes.size

  fix = fixes.last() else return []
  at = fixes.size - 1
  if first_sample + at < stretch_start { return [] }
  last_turn = fixes[..at].last()?.turn else first_turn
  rows(encoder, show, stretch_start, first_sample, first_turn, codes[..at], fixes[..at])
    + row(encoder, show, first_sample + at, codes[at], last_turn, fix)
}

// The row of a sample that's accepted, and isn't a turn boundary.
pub spec fn quiet_row(resolution: Int, sample: Int, turn: Int, angle: Int) -> [u8] {
  numbers(resolution, sample, turn, angle) + ",,,\n"
}

pub spec fn quiet_rows(resolution: Int, first_sample: Int, turn: Int, angles: [Int]) -> [u8] {
  angle = angles.last() else return []
  quiet_rows(resolution, first_sample, turn, angles[..angles.size - 1])
    + quiet_row(resolution, first_sample + angles.size - 1, turn, angle)
}

pub proof fn quiet_rows_join(
  resolution: Int,
  first_sample: Int,
  turn: Int,
  some_angles: [Int],
  more: [Int],
) {
  claim quiet_rows(resolution, first_sample, turn, some_angles + more)
    == quiet_rows(resolution, first_sample, turn, some_angles)
      + quiet_rows(resolution, first_sample + some_angles.size, turn, more)
}

// Rows can be cut at any sample.
pub proof fn rows_split(
  encoder: Encoder,
  show: Show,
  stretch_start: Int,
  first_sample: Int,
  first_turn: Int,
  codes: [u32],
  fixes: [Fix],
  at: Int,
) {
  require codes.size == fixes.size, 0 <= at <= fixes.size

  spec turn = fixes[..at].last()?.turn else first_turn
  claim rows(encoder, show, stretch_start, first_sample, first_turn, codes, fixes)
    == rows(encoder, show, stretch_start, first_sample, first_turn, codes[..at], fixes[..at])
      + rows(encoder, show, stretch_start, first_sample + at, turn, codes[at..], fixes[at..])

  spec last = fixes.size - 1
  if at <= last {
    rows_split(
      encoder,
      show,
      stretch_start,
      first_sample,
      first_turn,
      codes[..last],
      fixes[..last],
      at,
    )
  }
}

pub proof fn rows_of_quiet_fixes(
  encoder: Encoder,
  show: Show,
  stretch_start: Int,
  first_sample: Int,
  turn: Int,
  codes: [u32],
  fixes: [Fix],
  angles: [Int],
) {
  require codes.size == fixes.size,
    angles.size == fixes.size,
    fixes.is_empty() or stretch_start <= first_sample,
    every at, fix in fixes {
      fix.verdict is :accepted and fix.turn == turn and fix.angle == angles[at]
    }

  claim rows(encoder, show, stretch_start, first_sample, turn, codes, fixes)
    == if show is :all { quiet_rows(encoder.resolution, first_sample, turn, angles) } else { [] }

  spec last = fixes.size - 1
  if last >= 0 {
    rows_of_quiet_fixes(
      encoder,
      show,
      stretch_start,
      first_sample,
      turn,
      codes[..last],
      fixes[..last],
      angles[..last],
    )
  }
}
