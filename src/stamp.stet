// Writes a long run of rows quickly. In a run, the rows differ only in the last four digits of the
// sample, the position and the angle. So one row is formatted in full, and each of the next is a
// copy of it, with those digits filled in from a table.
import ./batch
import ./gray { Encoder }
import ./words { Words }

pub const max_row_bytes = 48

// Rows are written this many at a time, and any that are left over are left to the caller.
pub const group_rows = 4

// A number in a row, and the place just after its last digit.
pub data Field { value: Int, end: Size }

// A row that has been formatted in full.
pub data Model { text: [u8], sample: Field, position: Field, angle: Field }

// Writes the rows of the samples that follow the model, and returns how many it wrote. It stops at
// the first that differs from the model in some other way, or when `out` is nearly full. Each code
// must be on the disc, and in the model's turn. The bytes after the last row may be overwritten.
pub fn write_rows(encoder: Encoder, model: Model, codes: Words, edit out: [u8]) -> Size {
  require model.text.size <= max_row_bytes

  (sample, position, angle) = (Band(model.sample), Band(model.position), Band(model.angle))
  (below, above) = (min(position.below, angle.below), min(position.above, angle.above))
  count = min(codes.size(), sample.above)
  if count < group_rows { return 0 }
  run = Run {
    lowest_angle: model.angle.value - below,
    samples: sample.digits(1, count + 1),
    positions: position.digits(-below, above + 1),
    angles: angle.digits(-below, above + 1),
  }

  var text = [u8(0); max_row_bytes]
  text[..model.text.size].copy_from(model.text)
  stamp = Stamp { text, size: model.text.size, gaps: [sample.gap, position.gap, angle.gap] }
  write_run(encoder, stamp, run, codes, edit out)
}

const quad_count = 10_000

// The four digits of each number from 0 to 9,999, as little-endian words, and then the same
// backward. Those are for negative numbers, whose digits fall as they rise.
const quads = all_quads()

fn all_quads() -> [u32; 2 * quad_count] {
  var all = [u32(0); 2 * quad_count]
  for number in 0..quad_count {
    quad = number.zero_pad(4).bytes.load_le32(0)
    (all[number], all[2 * quad_count - 1 - number]) = (quad, quad)
  }

  all
}

// Where a row's digits are filled in. There are four, or fewer in a short number.
data Gap { end: u8, size: u8 }

// The numbers around a field's value that are written as it is, apart from the digits in its gap.
// They reach `below` under it and `above` over it.
data Band { below: Size, above: Size, quad_at: Size, gap: Gap }

inline fn Band.new(field: Field) -> Band {
  magnitude = u64(i128(field.value).abs())
  last_four = Int(magnitude % quad_count)
  (size, lowest, highest) = match magnitude {
    0..=9 => (1, Int(field.value < 0), 9)
    10..=99 => (2, 10, 99)
    100..=999 => (3, 100, 999)
    1000..=9999 => (4, 1000, 9999)
    else => (4, 0, 9999)
  }

  gap = Gap { end: u8(field.end), size: u8(size) }
  (inward, outward) = (last_four - lowest, highest - last_four)
  if field.value >= 0 {
    Band { below: inward, above: outward, quad_at: last_four, gap }
  } else {
    Band { below: outward, above: inward, quad_at: 2 * quad_count - 1 - last_four, gap }
  }
}

// The last digits of the numbers in this range of distances from the field's value.
inline fn Band.digits(self, from: Int, to: Int) -> [u32] { quads[@quad_at + from..@quad_at + to] }

// The gaps are the sample's, the position's and the angle's.
data Stamp { text: [u8; max_row_bytes], size: Size, gaps: [Gap; 3] }

// The digits for each row's sample, and for the position and the angle from `lowest_angle` up.
data Run { lowest_angle: Int, samples: [u32], positions: [u32], angles: [u32] }

simd fn write_run(encoder: Encoder, stamp: Stamp, run: Run, codes: Words, edit out: [u8]) -> Size {
  match (stamp.size <= 32, codes.is_wide) {
    (true, false) => write_run_in<32, 2>(encoder, stamp, run, codes.bytes, edit out)
    (true, true) => write_run_in<32, 4>(encoder, stamp, run, codes.bytes, edit out)
    (false, false) => write_run_in<max_row_bytes, 2>(encoder, stamp, run, codes.bytes, edit out)
    (false, true) => write_run_in<max_row_bytes, 4>(encoder, stamp, run, codes.bytes, edit out)
  }
}

// Each row is one shuffle and one store of `lanes` bytes. Codes have `width` bytes.
inline fn write_run_in<lanes, width>(
  encoder: Encoder,
  stamp: Stamp,
  run: Run,
  bytes: [u8],
  edit out: [u8],
) -> Size {
  require 0 < stamp.size <= lanes, run.positions.size == run.angles.size

  // Each lane picks one of 16 bytes, which are the three quads and then zeros.
  var text = [u8(0); lanes], picks = [u8(15); lanes]
  for index in 0..3 {
    gap = stamp.gaps[index]
    for k in 0..lanes {
      from_end = gap.end -% 1 -% u8(k)
      picks[k] = if from_end < gap.size { u8(4 * index + 3) -% from_end } else { picks[k] }
    }
  }

  for k in 0..lanes {
    text[k] = if picks[k] == 15 { stamp.text[k] } else { 0 }
  }

  (samples, positions, angles, size) = (run.samples, run.positions, run.angles, stamp.size)
  codes = bytes[..width * samples.size]
  lowest = u32(run.lowest_angle + encoder.excess)
  var at: Size = 0, index: Size = 0
  while index + group_rows <= samples.size and at + group_rows * lanes <= out.size {
    for _ in 0..group_rows {
      code = if width == 4 { codes.load_le32(4 * index) } else { codes.load_le16(2 * index) }

      // An angle below the lowest wraps around, so that one test finds both ends.
      place = batch.number_of(code) -% lowest
      if place >= angles.size { return index }

      filling = [samples[index], positions[place], angles[place], 0]
      var digits = [u8(0); 16]
      for k in 0..4 { digits.store_le32(4 * k, filling[k]) }
      edit row = out[at..at + lanes]
      for k in 0..lanes { row[k] = text[k] | digits[picks[k] & 15] }
      at += size
      index += 1
    }
  }

  index
}
