// The CSV that the command prints, which has a row for each sample that's shown.
import ./batch
import ./gray { Encoder, Resolution }
import ./machine { Fix, Verdict }
import ./words { Words }

pub const header = "sample,position,turn,angle,boundary,fault,reading\n"

pub type Show = all | events | turns | glitches

table is_shown(show: Show, verdict: Verdict, is_boundary: Bool) -> Bool {
  :all                 | _               | _    => true
  :events or :turns    | _               | true => true
  :events or :glitches | :glitch         | _    => true
  :events              | :stray or :slip | _    => true
  _                    | _               | _    => false
}

// Rows that are waiting to be printed.
pub type Report { encoder: Encoder, show: Show, bytes: List<u8> = [] }

pub fn Report.new(encoder: Encoder, show: Show) -> Report { Report { encoder, show } }

pub fn Report.rows(self) -> [u8] { @bytes }

pub fn Report.clear(edit self) { @bytes.clear() }

// Adds the row of any one sample, if it's shown.
pub fn Report.add(edit self, sample: Int, code: u32, last_turn: Int, fix: Fix) {
  if not is_shown(@show, fix.verdict, fix.turn != last_turn) { return }

  @bytes.extend_number(sample, 10)
  write_place(fix, @encoder.resolution, edit @bytes)
  @bytes.extend(
    if fix.turn > last_turn { ",up," } else if fix.turn < last_turn { ",down," } else { ",," }
  )
  if fix.verdict is :accepted {
    @bytes.extend(",\n")
  } else {
    @bytes.extend("{fix.verdict.name},{code.to_radix(2, @encoder.tracks)}\n")
  }
}

// Adds the rows of samples that aren't events, if they're shown.
pub fn Report.add_quiet(edit self, first_sample: Int, turn: Int, codes: Words) {
  encoder = @encoder
  @add_each(first_sample, codes.size(), at => {
    Fix { turn, angle: u32(batch.angle_of(encoder, codes.at(at))), verdict: :accepted }
  })
}

// Like `add_quiet`, from the state machine's own fixes.
pub fn Report.add_quiet_fixes(edit self, first_sample: Int, fixes: [Fix]) {
  @add_each(first_sample, fixes.size, at => fixes[at])
}

// A shaft rests on each angle for a while, and those rows differ only in the sample's number, so
// the rest is formatted once.
inline fn Report.add_each(edit self, first_sample: Int, count: Size, fix_at: fn(Int) -> Fix) {
  if @show is not :all { return }

  var tail = List<u8>()
  for at in 0..count {
    if at == 0 or fix_at(at).angle != fix_at(at - 1).angle {
      tail.clear()
      write_place(fix_at(at), @encoder.resolution, edit tail)
      tail.extend(",,,\n")
    }

    @bytes.extend_number(first_sample + at, 10)
    @bytes.extend(tail)
  }
}

// Writes the position, the turn and the angle, each after a comma.
fn write_place(fix: Fix, resolution: Resolution, edit out: List<u8>) {
  position = fix.position(resolution)
  out.push(',')
  if Int.of(position) is some(narrow) {
    out.extend_number(narrow, 10)
  } else {
    out.extend("{position}")
  }

  out.push(',')
  out.extend_number(fix.turn, 10)
  out.push(',')
  out.extend_number(fix.angle, 10)
}

// The counts for the summary.
pub data Tally {
  samples: Int = 0,
  boundaries: Int = 0,
  glitches: Int = 0,
  first_loss: Int? = none,  // The sample at which the track was first lost.
}

// Counts a sample's boundary and fault, but not the sample itself.
pub fn Tally.count_event(edit self, sample: Int, last_turn: Int, fix: Fix) {
  if fix.turn != last_turn { @boundaries += 1 }
  if fix.verdict is :glitch { @glitches += 1 }
  if fix.verdict.loses_track() and @first_loss is none { @first_loss = sample }
}

pub fn Tally.summary(self) -> Text {
  [
    @samples.with_noun("sample", "samples"),
    @boundaries.with_noun("turn boundary", "turn boundaries"),
    @glitches.with_noun("glitch", "glitches"),
  ].join(", ")
}
