// The CSV that the command prints, which has a row for each sample that's shown.
import ./gray { Encoder, Resolution }
import ./machine { Fix, Verdict }

pub const header = "sample,position,turn,angle,boundary,fault,reading\n"

pub type Show = all | events | turns | glitches

table is_shown(show: Show, verdict: Verdict, is_boundary: Bool) -> Bool {
  :all                 | _               | _    => true
  :events or :turns    | _               | true => true
  :events or :glitches | :glitch         | _    => true
  :events              | :stray or :slip | _    => true
  _                    | _               | _    => false
}

pub type Report {
  encoder: Encoder,
  show: Show,
  turn: Int = 0,  // The last sample's turn.
  pub readonly samples: Int = 0,
  boundaries: Int = 0,
  glitches: Int = 0,
  pub readonly first_loss: Int? = none,  // The sample at which the track was first lost.
}

pub fn Report.new(encoder: Encoder, show: Show) -> Report { Report { encoder, show } }

// Counts the next samples, and appends their rows to `out`.
pub fn Report.add(edit self, codes: [u32], fixes: [Fix], edit out: List<u8>) {
  require codes.size == fixes.size

  var at: Size = 0
  while at < fixes.size {
    rest = fixes[at..]
    uneventful =
      rest.find_where(fix => fix.turn != @turn or fix.verdict is not :accepted) else rest.size
    if @show is :all { @write_uneventful(rest[..uneventful], edit out) }
    @samples += uneventful
    at += uneventful
    if at == fixes.size { break }

    @add_event(codes[at], fixes[at], edit out)
    at += 1
  }
}

// Writes the rows of accepted samples that stay in the current turn. A shaft rests on each angle
// for a while, and those rows differ only in the sample's number, so the rest is formatted once.
fn Report.write_uneventful(self, fixes: [Fix], edit out: List<u8>) {
  var tail = List<u8>()
  for at, fix in fixes {
    if at == 0 or fix.angle != fixes[at - 1].angle {
      tail.clear()
      write_place(fix, @encoder.resolution, edit tail)
      tail.extend(",,,\n")
    }

    out.extend_number(@samples + at + 1, 10)
    out.extend(tail)
  }
}

fn Report.add_event(edit self, code: u32, fix: Fix, edit out: List<u8>) {
  crossing = fix.turn - @turn
  @turn = fix.turn
  @samples += 1
  if crossing != 0 { @boundaries += 1 }
  if fix.verdict is :glitch { @glitches += 1 }
  if fix.verdict.loses_track() and @first_loss is none { @first_loss = @samples }
  if not is_shown(@show, fix.verdict, crossing != 0) { return }

  out.extend_number(@samples, 10)
  write_place(fix, @encoder.resolution, edit out)
  out.extend(if crossing > 0 { ",up," } else if crossing < 0 { ",down," } else { ",," })
  if fix.verdict is :accepted {
    out.extend(",\n")
  } else {
    out.extend("{fix.verdict.name},{code.to_radix(2, @encoder.tracks)}\n")
  }
}

// Writes the position, the turn and the angle, each after a comma.
fn write_place(fix: Fix, resolution: Resolution, edit out: List<u8>) {
  position = fix.position(resolution)
  out.push(',')
  if Int.of(position) is some(narrow) {
    out.extend_number(narrow, 10)
  } else {
    out.extend("{position}")
  }

  out.push(',')
  out.extend_number(fix.turn, 10)
  out.push(',')
  out.extend_number(fix.angle, 10)
}

pub fn Report.summary(self) -> Text {
  [
    @samples.with_noun("sample", "samples"),
    @boundaries.with_noun("turn boundary", "turn boundaries"),
    @glitches.with_noun("glitch", "glitches"),
  ].join(", ")
}
