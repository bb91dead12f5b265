// The CSV that the command prints, which has a row for each sample that's shown.
import ./batch
import ./gray { Encoder, Resolution }
import ./layout
import ./machine { Fix, Verdict }
import ./stamp { Field, Model }
import ./words { Words }

pub const header = "sample,position,turn,angle,boundary,fault,reading\n"

pub type Show = all | events | turns | glitches

table is_shown(show: Show, verdict: Verdict, is_boundary: Bool) -> Bool {
  :all                 | _                       | _    => true
  :events or :turns    | _                       | true => true
  :events or :glitches | :glitch                 | _    => true
  :events              | :stray or :slip         | _    => true
  :events              | :catchup or :dropout(_) | _    => true
  _                    | _                       | _    => false
}

// Rows that are waiting to be printed.
pub type Report {
  pub readonly encoder: Encoder,
  pub readonly show: Show,
  bytes: List<u8> = [],  // It never shrinks, so that stamps have room without clearing it first.
  size: Size = 0,
  line: List<u8> = [],  // Scratch space for one row.
}
  claim @size <= @bytes.size

pub fn Report.new(encoder: Encoder, show: Show) -> Report { Report { encoder, show } }

pub fn Report.rows(self) -> [u8] { @bytes[..@size] }

// A list that grows bit by bit leaves its old copies in memory, while spare room costs nothing
// until it's written to.
pub fn Report.reserve(edit self, rows: Size) {
  if @show is :all { @bytes.reserve(rows * stamp.max_row_bytes) }
}

pub fn Report.clear(edit self) { @size = 0 }

// Adds the row of any one sample, if it's shown.
pub fn Report.add(edit self, sample: Int, code: u32, last_turn: Int, fix: Fix) {
  claim @rows() == (old self).rows() + layout.row(@encoder, @show, sample, code, last_turn, fix)

  if not is_shown(@show, fix.verdict, fix.turn != last_turn) { return }

  _ = @start_line(sample, fix)
  if fix.turn > last_turn {
    @line.extend(",up,")
  } else if fix.turn < last_turn {
    @line.extend(",down,")
  } else {
    @line.extend(",,")
  }

  match fix.verdict {
    :accepted => @line.push(',')
    :glitch => @line.extend("glitch,")
    :catchup => @line.extend("catchup,")
    :dropout(_) => @line.extend("dropout,")
    :stray => @line.extend("stray,")
    :slip => @line.extend("slip,")
  }

  if fix.verdict is not :accepted {
    write_binary(code, max(@encoder.tracks, code.bit_width()), edit @line)
  }

  @line.push('\n')
  @add_line()
}

// Adds the rows of samples that aren't events, if they're shown.
pub fn Report.add_quiet(edit self, first_sample: Int, turn: Int, codes: Words) {
  spec angles = batch.angles_of(old @encoder, codes)
  proved require every angle in angles { 0 <= angle < @encoder.resolution }
  spec rows = layout.quiet_rows(old @encoder.resolution, first_sample, turn, angles)
  claim @rows() == (old self).rows() + if @show is :all { rows } else { [] }

  if @show is not :all { return }

  var at: Size = 0, short_runs = 0
  while at < codes.size() {
    invariant @rows()
      == (old self).rows()
        + layout.quiet_rows(@encoder.resolution, first_sample, turn, angles[..at])

    fix = Fix { turn, angle: u32(batch.angle_of(@encoder, codes.at(at))), verdict: :accepted }
    sample = first_sample + at
    (sample_end, position_end, angle_end) = @start_line(sample, fix)
    @line.extend(",,,\n")
    @add_line()
    at += 1

    // A shaft that trembles between, say, 999 and 1,000 stops every stamp at once, so try fewer.
    if short_runs >= 4 and at % 64 != 0 { continue }

    rest = codes.slice(at, codes.size())
    if rest.size() < stamp.group_rows or @line.size > stamp.max_row_bytes { continue }
    position = Int.of(fix.position(@encoder.resolution)) else continue
    @bytes.grow_to(@size + rest.size() * @line.size + stamp.group_rows * stamp.max_row_bytes, 0)
    model = Model {
      text: @line,
      sample: Field { value: sample, end: sample_end },
      position: Field { value: position, end: position_end },
      angle: Field { value: fix.angle, end: angle_end },
      turn: proof_only(turn),
    }

    spec before = @bytes[..@size]
    prove before
      == (old self).rows()
        + layout.quiet_rows(@encoder.resolution, first_sample, turn, angles[..at])
    stamped = stamp.write_rows(@encoder, model, rest, edit @bytes[@size..])
    prove batch.angles_of(@encoder, rest)[..stamped] == angles[at..at + stamped]
    proof layout.quiet_rows_join(
      @encoder.resolution,
      first_sample,
      turn,
      angles[..at],
      angles[at..at + stamped],
    )
    @size += stamped * @line.size
    at += stamped
    short_runs = if stamped < stamp.group_rows { short_runs + 1 } else { 0 }
  }
}

// The plain version of `add_quiet`, from the state machine's own fixes. A shaft rests on each angle
// for a while, and those rows differ only in the sample's number, so the rest is formatted once.
pub fn Report.add_quiet_fixes(edit self, first_sample: Int, fixes: [Fix]) {
  spec turn = fixes.first()?.turn else 0
  spec angles = fixes.map(fix => Int(fix.angle))
  spec is_one_turn = every fix in fixes { fix.turn == turn }
  spec rows = layout.quiet_rows(old @encoder.resolution, first_sample, turn, angles)
  claim if is_one_turn {
    @rows() == (old self).rows() + if @show is :all { rows } else { [] }
  }

  if @show is not :all { return }

  @bytes.truncate(@size)
  for at, fix in fixes {
    invariant if is_one_turn {
      @bytes
          == (old self).rows()
            + layout.quiet_rows(@encoder.resolution, first_sample, turn, angles[..at])
        and (at == 0 or @line == layout.place(@encoder.resolution, turn, angles[at - 1]) + ",,,\n")
    }

    if at == 0 or fix.angle != fixes[at - 1].angle {
      @line.clear()
      _ = write_place(fix, @encoder.resolution, edit @line)
      @line.extend(",,,\n")
    }

    @bytes.extend_number(first_sample + at, 10)
    @bytes.extend(@line)
  }

  @size = @bytes.size
}

// Begins a row with its numbers, and returns where its sample, its position and its angle end.
inline fn Report.start_line(edit self, sample: Int, fix: Fix) -> (Size, Size, Size) {
  claim @line == layout.numbers(@encoder.resolution, sample, fix.turn, fix.angle)
  claim result.0 == signed_decimal(sample).size and result.2 == @line.size
  claim result.1 == result.0 + 1 + signed_decimal(fix.turn * @encoder.resolution + fix.angle).size

  @line.clear()
  @line.extend_number(sample, 10)
  sample_end = @line.size
  position_end = write_place(fix, @encoder.resolution, edit @line)
  (sample_end, position_end, @line.size)
}

inline fn Report.add_line(edit self) {
  claim @rows() == (old self).rows() + @line

  @bytes.grow_to(@size + @line.size, 0)
  @bytes[@size..@size + @line.size].copy_from(@line)
  @size += @line.size
}

// Writes the position, the turn and the angle, each after a comma, and returns where the first
// ends.
fn write_place(fix: Fix, resolution: Resolution, edit out: List<u8>) -> Size {
  claim out == old out + layout.place(resolution, fix.turn, fix.angle)
  claim result == old out.size + 1 + signed_decimal(fix.turn * resolution + fix.angle).size

  position = fix.position(resolution)
  out.push(',')
  if Int.of(position) is some(narrow) {
    out.extend_number(narrow, 10)
  } else {
    out.extend("{position}")
  }

  position_end = out.size
  out.push(',')
  out.extend_number(fix.turn, 10)
  out.push(',')
  out.extend_number(fix.angle, 10)
  position_end
}

inline fn write_binary(code: u32, width: Size, edit out: List<u8>) {
  proved require width <= 32
  claim out == old out + layout.binary(code, width)

  for bit in reverse 0..width {
    invariant out == old out + layout.binary(code, width)[..width - bit]

    out.push('0' + u8((code >> bit) & 1))
  }
}
