// Decodes a capture as it arrives, in blocks of any size, so that memory doesn't grow with it.
import ./batch
import ./gray { Encoder }
import ./machine { Fix }
import ./report { Report, Show }

// Why the rest of a capture can't be decoded. Samples are numbered from 1.
pub type Stop = bad_first_code | lost_track(sample: Int)

// The two give the same answers.
pub type Decoder = batch | per_sample

// The latest code waits here until the one after it arrives.
data Waiting { before: Fix, code: u32 }

pub type Session {
  encoder: Encoder,
  decoder: Decoder,
  keeps_going: Bool,  // Whether to carry on after losing track.
  waiting: Waiting? = none,
  fixes: List<Fix> = [],  // Scratch space for one block.
  pub readonly report: Report,
}
  claim if @waiting is some(waiting) { waiting.before.angle < @encoder.resolution }

pub fn Session.new(encoder: Encoder, decoder: Decoder, keeps_going: Bool, show: Show) -> Session {
  Session { encoder, decoder, keeps_going, report: Report(encoder, show) }
}

// Appends rows to `out`, up to the sample before the last one. If it fails, `out` has the rows
// before the sample that it stopped at.
pub fn Session.add(edit self, codes: [u32], edit out: List<u8>) {
  first = codes.first() else return
  var state = if @waiting is some(waiting) {
    @decode(waiting.before, [waiting.code], first, edit out)
  } else {
    machine.start(@encoder, first) else fail Stop.bad_first_code
  }

  last = codes[codes.size - 1]
  state = @decode(state, codes[..codes.size - 1], last, edit out)
  @waiting = Waiting { before: state, code: last }
}

// Appends the last sample's row.
pub fn Session.finish(edit self, edit out: List<u8>) {
  waiting = @waiting.take() else return
  _ = @decode(waiting.before, [waiting.code], none, edit out)
}

fn Session.decode(edit self, before: Fix, codes: [u32], next: u32?, edit out: List<u8>) -> Fix {
  proved require before.angle < @encoder.resolution
  claim if succeeds { result.angle < @encoder.resolution }

  @fixes.grow_to(codes.size, before)
  edit fixes = @fixes[..codes.size]
  after = match @decoder {
    :batch => batch.decode(@encoder, before, codes, next, edit fixes)
    :per_sample => machine.decode(@encoder, before, codes, next, edit fixes)
  }

  count = reportable_count(fixes, @keeps_going)
  @report.add(codes[..count], fixes[..count], edit out)
  if count < codes.size { fail Stop.lost_track(@report.samples + 1) }
  after
}

// How many of the fixes come before the run has to stop.
fn reportable_count(fixes: [Fix], keeps_going: Bool) -> Size {
  claim result <= fixes.size

  // A guessed turn count is only printed on request, and nothing else stops the run.
  claim keeps_going or every fix in fixes[..result] { fix.verdict is :accepted | :glitch }
  claim if result < fixes.size { not keeps_going and fixes[result].verdict is :stray | :slip }

  if keeps_going { return fixes.size }
  fixes.find_where(fix => fix.verdict.loses_track()) else fixes.size
}
