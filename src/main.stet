// graydec --resolution COUNTS [OPTIONS] [FILE]
//
// The only module that reads or prints. README.md lists the exit codes.
import cli
import io
import system
import ./capture
import ./gray { Encoder, Resolution }
import ./report
import ./session { Block, Decoder, Session }

// Decodes a rotary encoder's Gray-coded samples into signed multi-turn positions, as CSV.
data Options {
  file: cli.FileOrDash?,           // the capture, or standard input if there's none
  resolution: Resolution,          // the encoder's counts per turn
  format: capture.Format = :text,  // a line of 0s and 1s for each sample, or little-endian words
  show: report.Show = :all,        // which samples to print. Events are turn boundaries and faults
  keep_going: Bool,                // carry on after a jump that isn't a glitch, and guess the turn
  per_sample: Bool,                // use the slower state machine, to check the batch decoder
}

Options is cli.Cli {
  file as "FILE",
  resolution as "-r --resolution COUNTS",
  format as "-f --format",
  show as "-s --show",
  keep_going as "-k --keep-going"
}

// The ways that a run can fail, apart from a failed read.
data LostTrack { sample: Int }
data BadInput { message: Text }
data WriteFailed { error: io.Error }

fn print(bytes: [u8]) {
  if bytes.is_empty() { return }
  io.write_stdout(bytes) catch error { fail WriteFailed { error } }
}

// Some Windows programs start a text file with one.
fn skip_byte_order_mark(edit reader: io.Reader) {
  if reader.fill(3) >= 3 and reader.buffered() is [0xef, 0xbb, 0xbf, ..] { reader.skip(3) }
}

// Decodes and prints the samples until the file ends or the session stops.
fn decode_file(options: Options, encoder: Encoder, edit session: Session) {
  var reader = io.reader_or_stdin(options.file?.path()), converted = List<u8>()
  var block = Block(session, options.show)
  if options.format is :text { skip_byte_order_mark(edit reader) }
  print(report.header)
  while session.stop is none {
    is_end = reader.fill(capture.max_sample_bytes) < capture.max_sample_bytes
    bytes = reader.buffered()
    used = capture.parse(options.format, encoder.tracks, bytes, is_end, edit converted)
    if used == 0 {
      session.finish(not bytes.is_empty(), edit block)
    } else {
      codes = capture.codes_in(options.format, encoder.tracks, bytes[..used], converted)
      session.add(codes, edit block)
      reader.skip(used)
    }

    print(block.rows())
  }
}

fn run(options: Options) {
  encoder = Encoder(options.resolution)
  if encoder.tracks > options.format.max_tracks {
    fail BadInput {
      message: "this encoder's {encoder.tracks} tracks don't fit in a {options.format.name}",
    }
  }

  decoder: Decoder = if options.per_sample { :per_sample } else { :batch }
  var session = Session(encoder, decoder, options.keep_going)
  decode_file(options, encoder, edit session) catch e {
    if e is not WriteFailed(_) { report_any_loss(session) }
    fail e
  }

  match session.stop {
    none | :end => {
      io.print_error(session.tally.summary())
      if session.tally.first_loss is some(sample) { fail LostTrack { sample } }
    }
    :lost_track(sample) => fail LostTrack { sample }
    :bad_first_code => fail BadInput { message: "the first sample isn't a code of this encoder" }
    :damage(sample) => {
      report_any_loss(session)
      fail BadInput { message: capture.describe_damage(options.format, encoder.tracks, sample) }
    }
  }
}

// Prints the message on standard error, with any control characters escaped, and returns the code.
fn report_error(exit_code: u8, message: Str) -> u8 {
  io.report(exit_code, "graydec: {system.unquoted_line(message)}")
}

fn report_lost_track(sample: Int) -> u8 {
  report_error(1, "lost track at sample {sample}, a jump that isn't a glitch")
}

// A guessed turn count is reported even if something else then ends the run.
fn report_any_loss(session: Session) {
  if session.tally.first_loss is some(sample) { _ = report_lost_track(sample) }
}

fn main() -> u8 {
  options = cli.read<Options>("graydec") catch e { return cli.report(e) }
  run(options) catch e {
    return match e {
      LostTrack(loss) => report_lost_track(loss.sample)
      BadInput(input) => report_error(2, input.message)
      io.Error(reason) => report_error(2, "{reason}")
      WriteFailed(write) if write.error.reason is :closed => 141  // Quietly, as after `| head`.
      WriteFailed(write) => report_error(3, "the output is incomplete: {write.error}")
    }
  }

  0
}
