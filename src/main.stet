// graydec --resolution COUNTS [OPTIONS] [FILE]
//
// The options, and how a run ends. src/messages.stet has the messages and their exit codes.
import big
import cli
import ./block { Decoder }
import ./capture
import ./feed
import ./feed/failures { ReadFailed, WriteFailed }
import ./gray { Encoder, Resolution }
import ./messages { BadInput, report_lost_track }
import ./report
import ./session { Session }
import ./stretch { SampleNumber, Stretch }

// Decodes a rotary encoder's Gray-coded samples into signed multi-turn positions, as CSV.
data Options {
  file: cli.FileOrDash?,  // the capture, or standard input if there's none
  resolution: Resolution,  // the encoder's counts per turn
  format: capture.Format = :text,  // a line of 0s and 1s for each sample, or little-endian words
  show: report.Show = :all,  // which samples to print. Events are turn boundaries and faults
  from: WholeNumber?,  // start with sample A, counting from 1
  to: WholeNumber?,  // end with sample B
  bridge: Int?,  // ride through up to N bad samples in a row, from 1 to COUNTS / 16
  keep_going: Bool,  // carry on after a jump that isn't a glitch, and guess the turn
  per_sample: Bool,  // use the slower state machine, to check the batch decoder
}
  where bridge is none or (bridge is some(n) and 1 <= n <= resolution / 16),
    "--bridge has to be from 1 to a sixteenth of the resolution",
    not (from is some(a) and to is some(b) and a.compare(b) > 0), "--from is above --to"

Options is cli.Cli {
  file as "FILE",
  resolution as "-r --resolution COUNTS",
  format as "-f --format",
  show as "-s --show",
  from as "--from A",
  to as "--to B",
  bridge as "-b --bridge N",
  keep_going as "-k --keep-going"
}

type WholeNumber = big.Integer where it.sign() > 0, "has to be a whole number from 1 up"

// No capture reaches the largest Int, so that stands for every number beyond it too.
fn sample_number(number: big.Integer) -> SampleNumber { number.to_int() else Int.max_value() }

fn Options.stretch(self) -> Stretch {
  var stretch = Stretch {}
  if @from is some(number) { stretch.start = sample_number(number) }
  if @to is some(number) { stretch.end = sample_number(number) }
  stretch
}

data LostTrack { sample: Int }

fn run(options: Options) {
  encoder = Encoder(options.resolution)
  if encoder.tracks > options.format.max_tracks {
    fail BadInput.too_many_tracks(encoder.tracks, options.format)
  }

  decoder: Decoder = if options.per_sample { :per_sample } else { :batch }
  var session =
    Session(encoder, decoder, options.keep_going, options.bridge else 0, options.stretch())
  feed.decode(options.file?.path(), options.format, options.show, edit session) catch e {
    report_any_loss(session)
    fail e
  }

  stop = session.stop else panic("a session is fed until it stops")
  is_bridged = options.bridge is not none
  match stop {
    :end => {
      messages.print_summary(session.tally, is_bridged)
      if session.tally.first_guess() is some(sample) { fail LostTrack { sample } }
    }
    :lost_track(sample) => fail LostTrack { sample }
    :bad_first_code => fail BadInput.bad_first_code
    :damage(sample, damage) => {
      if damage is :unfinished { messages.print_summary(session.tally, is_bridged) }
      report_any_loss(session)
      fail BadInput.damage(sample, damage, encoder.tracks)
    }
  }
}

// The warning of a guess may have scrolled away, so the lost track is named again as the run ends,
// even if something else ends it.
fn report_any_loss(session: Session) {
  if session.tally.first_guess() is some(sample) { _ = report_lost_track(sample) }
}

spec fn is_told(ended: Session) -> Bool {
  at = ended.fixes.find_where(fix => fix.verdict is :stray | :slip)
  not ended.has_guess() or any report_lost_track(sample) returned _ { at == sample - 1 }
}

fn main() -> u8 {
  // It exits with 0 just when the whole stretch was decoded, and none of its turn counts was
  // guessed.
  claim every feed.decode(_, _, _, ended) returned _ {
    (result == 0) == (ended.stop is :end and not ended.has_guess())
  }

  claim if feed.decode failed _ { result != 0 }

  // However the run ends, the first guess is reported.
  claim after feed.decode(_, _, _, ended) returned _ { is_told(ended) }
  claim after feed.decode(_, _, _, ended) failed _ { is_told(ended) }

  // It decodes as the options say, so it only guesses if it was asked to.
  claim before feed.decode(_, format, show, new) {
    any cli.read<Options>(_, _, _, _, _) returned options {
      new.keeps_going == options.keep_going
        and new.bridge == (options.bridge else 0)
        and new.stretch.start
          == if options.from is some(a) { a.to_int() else Int.max_value() } else { 1 }
        and new.stretch.end == (options.to?.to_int() else Int.max_value())
        and new.encoder.resolution == options.resolution
        and (new.decoder is :per_sample) == options.per_sample
        and format == options.format
        and show == options.show
    }
  }

  // What src/shaft.stet promises doesn't hold of a longer bridge.
  claim before feed.decode(_, _, _, new) { 16 * new.bridge <= new.encoder.resolution }

  options = cli.read<Options>("graydec") catch e { return cli.report(e) }
  run(options) catch e {
    return match e {
      LostTrack(loss) => report_lost_track(loss.sample)
      BadInput(input) => messages.report_bad_input(input)
      ReadFailed(failure) => messages.report_failed_read(failure)
      WriteFailed(failure) => messages.report_failed_write(failure)
    }
  }

  0
}
