// The CSV that the command prints, which has a row for each sample that's shown.
import ./gray { Encoder }
import ./machine { Fix, Verdict }

pub const header = "sample,position,turn,angle,boundary,fault,reading\n"

pub type Show = all | events | turns | glitches

table is_shown(show: Show, verdict: Verdict, is_boundary: Bool) -> Bool {
  :all                 | _               | _    => true
  :events or :turns    | _               | true => true
  :events or :glitches | :glitch         | _    => true
  :events              | :stray or :slip | _    => true
  _                    | _               | _    => false
}

pub type Report {
  encoder: Encoder,
  show: Show,
  turn: Int = 0,  // The last sample's turn.
  pub readonly samples: Int = 0,
  boundaries: Int = 0,
  glitches: Int = 0,
  pub readonly first_loss: Int? = none,  // The sample at which the track was first lost.
}

pub fn Report.new(encoder: Encoder, show: Show) -> Report { Report { encoder, show } }

// Counts the next samples, and appends their rows to `out`.
pub fn Report.add(edit self, codes: [u32], fixes: [Fix], edit out: List<u8>) {
  require codes.size == fixes.size

  for at, fix in fixes {
    crossing = fix.turn - @turn
    @turn = fix.turn
    @samples += 1
    if crossing != 0 { @boundaries += 1 }
    if fix.verdict is :glitch { @glitches += 1 }
    if fix.verdict.loses_track() and @first_loss is none { @first_loss = @samples }
    if not is_shown(@show, fix.verdict, crossing != 0) { continue }

    boundary = if crossing > 0 { "up" } else if crossing < 0 { "down" } else { "" }
    out.extend("{@samples},{fix.position(@encoder.resolution)},{fix.turn},{fix.angle},{boundary},")
    if fix.verdict is :accepted {
      out.extend(",\n")
    } else {
      out.extend("{fix.verdict.name},{codes[at].to_radix(2, @encoder.tracks)}\n")
    }
  }
}

pub fn Report.summary(self) -> Text {
  [
    @samples.with_noun("sample", "samples"),
    @boundaries.with_noun("turn boundary", "turn boundaries"),
    @glitches.with_noun("glitch", "glitches"),
  ].join(", ")
}
