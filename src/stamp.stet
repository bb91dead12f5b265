// Writes a long run of rows quickly. In a run, the rows differ only in the last four digits of the
// sample, the position and the angle. So one row is formatted in full, and each of the next is a
// copy of it, with those digits filled in from a table.
part proofs/stamp

import ./batch
import ./gray { Encoder }
import ./layout
import ./words { Words }

pub const max_row_bytes = 48

// Rows are written this many at a time, and any that are left over are left to the caller.
pub const group_rows = 4

// A number in a row, and the place just after its last digit.
pub data Field { value: Int, end: Size }

// A row that has been formatted in full.
pub data Model { text: [u8], sample: Field, position: Field, angle: Field, turn: ProofOnly<Int> }

// Whether the fields are those of the text.
pub spec fn Model.is_row(self, resolution: Int, turn: Int) -> Bool {
  @text == layout.quiet_row(resolution, @sample.value, turn, @angle.value)
    and 0 <= @angle.value < resolution
    and @position.value == turn * resolution + @angle.value
    and @sample.end == signed_decimal(@sample.value).size
    and @position.end == @sample.end + 1 + signed_decimal(@position.value).size
    and @angle.end == @text.size - 4
}

// Writes the rows of the samples that follow the model, and returns how many it wrote. It stops at
// the first that differs from the model in some other way, or when `out` is nearly full. Each code
// must be on the disc, and in the model's turn. The bytes after the last row may be overwritten.
pub fn write_rows(encoder: Encoder, model: Model, codes: Words, edit out: [u8]) -> Size {
  require model.text.size <= max_row_bytes
  proved require model.is_row(encoder.resolution, model.turn)
  claim result <= codes.size() and result * model.text.size <= out.size

  // Each is the row that formatting it in full would give.
  claim out[..result * model.text.size] == layout.quiet_rows(
    encoder.resolution,
    model.sample.value + 1,
    model.turn,
    batch.angles_of(encoder, codes)[..result],
  )

  (sample, position, angle) = (Band(model.sample), Band(model.position), Band(model.angle))
  below = min(position.below, angle.below)
  above = min(min(position.above, angle.above), encoder.resolution - 1 - model.angle.value)
  count = min(codes.size(), sample.above)
  if count < group_rows { return 0 }
  run = Run {
    lowest_angle: model.angle.value - below,
    samples: sample.digits(1, count + 1),
    positions: position.digits(-below, above + 1),
    angles: angle.digits(-below, above + 1),
  }

  var text = [u8(0); max_row_bytes]
  text[..model.text.size].copy_from(model.text)
  stamp = Stamp { text, size: model.text.size, gaps: [sample.gap, position.gap, angle.gap] }
  written = write_run(encoder, stamp, run, codes, edit out)
  proof stamped_rows_are_right(
    encoder,
    model.turn,
    model,
    stamp,
    [sample, position, angle],
    run,
    codes,
    written,
  )
  written
}

const quad_count = 10_000

// The four digits of each number from 0 to 9,999, as little-endian words, and then the same
// backward. Those are for negative numbers, whose digits fall as they rise.
type Quads { all: [u32; 2 * quad_count] }
  claim every at in 0..2 * quad_count {
    digits_of(@all[at]) == four_digits(if at < quad_count { at } else { 2 * quad_count - 1 - at })
  }

const quads = Quads()

fn Quads.new() -> Quads {
  var all = [u32(0); 2 * quad_count]
  for at in 0..2 * quad_count {
    all[at] = quad_of(if at < quad_count { at } else { 2 * quad_count - 1 - at })
  }

  Quads { all }
}

fn quad_of(number: Int) -> u32 {
  require 0 <= number < quad_count
  claim digits_of(result) == four_digits(number)

  [number / 1000, number / 100 % 10, number / 10 % 10, number % 10]
    .map(digit => u8('0' + digit))
    .load_le32(0)
}

// Where a row's digits are filled in. There are four, or fewer in a short number.
data Gap { end: u8, size: u8 }

// The numbers around a field's value that are written as it is, apart from the digits in its gap.
// They reach `below` under it and `above` over it.
data Band { below: Size, above: Size, quad_at: Size, gap: Gap }

inline fn Band.new(field: Field) -> Band {
  claim result.is_around(field.value, field.end)

  magnitude = u64(i128(field.value).abs())
  last_four = Int(magnitude % quad_count)
  (size, lowest, highest) = match magnitude {
    0..=9 => (1, Int(field.value < 0), 9)
    10..=99 => (2, 10, 99)
    100..=999 => (3, 100, 999)
    1000..=9999 => (4, 1000, 9999)
    else => (4, 0, 9999)
  }

  gap = Gap { end: u8(field.end), size: u8(size) }
  (inward, outward) = (last_four - lowest, highest - last_four)
  proof last_digits(magnitude)
  prove every near in magnitude - inward..magnitude + outward + 1 {
    decimal(near)
      == decimal(magnitude)[..decimal(magnitude).size - size]
        + four_digits(near - magnitude + last_four)[4 - size..]
  }

  if field.value >= 0 {
    Band { below: inward, above: outward, quad_at: last_four, gap }
  } else {
    Band { below: outward, above: inward, quad_at: 2 * quad_count - 1 - last_four, gap }
  }
}

// The last digits of the numbers in this range of distances from the field's value.
inline fn Band.digits(self, from: Int, to: Int) -> [u32] {
  quads.all[@quad_at + from..@quad_at + to]
}

// The gaps are the sample's, the position's and the angle's.
data Stamp { text: [u8; max_row_bytes], size: Size, gaps: [Gap; 3] }

// The digits for each row's sample, and for the position and the angle from `lowest_angle` up.
data Run { lowest_angle: Int, samples: [u32], positions: [u32], angles: [u32] }

simd fn write_run(encoder: Encoder, stamp: Stamp, run: Run, codes: Words, edit out: [u8]) -> Size {
  proved require stamp.is_valid(), run.samples.size <= codes.size()
  proved require 0 <= run.lowest_angle <= encoder.resolution - run.angles.size
  claim run.covers(encoder, codes, result) and result * stamp.size <= out.size
  claim out[..result * stamp.size] == stamped_rows(encoder, stamp, run, codes, result)

  match (stamp.size <= 32, codes.is_wide) {
    (true, false) => write_run_in<32, 2>(encoder, stamp, run, codes.bytes, edit out)
    (true, true) => write_run_in<32, 4>(encoder, stamp, run, codes.bytes, edit out)
    (false, false) => write_run_in<max_row_bytes, 2>(encoder, stamp, run, codes.bytes, edit out)
    (false, true) => write_run_in<max_row_bytes, 4>(encoder, stamp, run, codes.bytes, edit out)
  }
}

// Each row is one shuffle and one store of `lanes` bytes. Codes have `width` bytes.
inline fn write_run_in<lanes, width>(
  encoder: Encoder,
  stamp: Stamp,
  run: Run,
  bytes: [u8],
  edit out: [u8],
) -> Size {
  require 0 < stamp.size <= lanes, run.positions.size == run.angles.size
  spec all = Words { bytes, is_wide: width == 4 }
  proved require stamp.is_valid(), run.samples.size <= all.size()
  proved require 0 <= run.lowest_angle <= encoder.resolution - run.angles.size
  claim run.covers(encoder, all, result) and result * stamp.size <= out.size
  claim out[..result * stamp.size] == stamped_rows(encoder, stamp, run, all, result)

  (text, picks) = lay_out<lanes>(stamp)
  (samples, positions, angles, size) = (run.samples, run.positions, run.angles, stamp.size)
  codes = bytes[..width * samples.size]
  lowest = u32(run.lowest_angle + encoder.excess)
  var at: Size = 0, index: Size = 0
  while index + group_rows <= samples.size and at + group_rows * lanes <= out.size {
    // The rows so far are all in the run, and all of one size.
    invariant run.covers(encoder, all, index) and at == index * size and at <= out.size

    for _ in 0..group_rows {
      // Each store runs past its row, but leaves the rows before it alone.
      invariant out[..at] == stamped_rows(encoder, stamp, run, all, index)

      code = if width == 4 { codes.load_le32(4 * index) } else { codes.load_le16(2 * index) }

      // An angle below the lowest wraps around, so that one test finds both ends.
      place = batch.number_of(code) -% lowest
      if place >= angles.size { return index }

      filling = [samples[index], positions[place], angles[place], 0]
      write_row<lanes>(proof_only(stamp), text, picks, filling, edit out[at..at + lanes])
      at += size
      index += 1
    }
  }

  index
}

// The text without its gaps, and which of 16 bytes each lane picks. Those are the three quads and
// then zeros.
inline fn lay_out<lanes>(stamp: Stamp) -> ([u8; lanes], [u8; lanes]) {
  proved require stamp.is_valid()
  claim is_laid_out(stamp, result.0, result.1)

  var text = [u8(0); lanes], picks = [u8(15); lanes]
  for index in 0..3 {
    gap = stamp.gaps[index]
    for k in 0..lanes {
      from_end = gap.end -% 1 -% u8(k)
      picks[k] = if from_end < gap.size { u8(4 * index + 3) -% from_end } else { picks[k] }
    }
  }

  for k in 0..lanes {
    text[k] = if picks[k] == 15 { stamp.text[k] } else { 0 }
  }

  (text, picks)
}

inline fn write_row<lanes>(
  stamp: ProofOnly<Stamp>,
  text: [u8; lanes],
  picks: [u8; lanes],
  filling: [u32; 4],
  edit row: [u8],
) {
  require row.size == lanes
  proved require stamp.is_valid(), is_laid_out(stamp, text, picks), filling[3] == 0
  proved require stamp.size <= lanes
  claim row[..stamp.size] == stamp.row(filling[0], filling[1], filling[2])

  var digits = [u8(0); 16]
  for k in 0..4 { digits.store_le32(4 * k, filling[k]) }
  prove digits
    == digits_of(filling[0]) + digits_of(filling[1]) + digits_of(filling[2]) + [0, 0, 0, 0]
  for k in 0..lanes { row[k] = text[k] | digits[picks[k] & 15] }
  prove every lane in 0..stamp.size {
    row[lane] == stamp.row(filling[0], filling[1], filling[2])[lane]
  } by {
    lanes_make_the_row(stamp, filling[0], filling[1], filling[2], lane)
  }
}
