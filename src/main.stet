// graydec --resolution COUNTS [OPTIONS] [FILE]
//
// The only module that reads or prints. README.md lists the exit codes.
import cli
import io
import system
import ./capture
import ./gray { Encoder, Resolution }
import ./report
import ./session { Decoder, Session, Stop }

// Decodes a rotary encoder's Gray-coded samples into signed multi-turn positions, as CSV.
data Options {
  file: cli.FileOrDash?,           // the capture, or standard input if there's none
  resolution: Resolution,          // the encoder's counts per turn
  format: capture.Format = :text,  // a line of 0s and 1s for each sample, or little-endian words
  show: report.Show = :all,        // which samples to print. Events are turn boundaries and faults
  keep_going: Bool,                // carry on after a jump that isn't a glitch, and guess the turn
  per_sample: Bool,                // use the slower state machine, to check the batch decoder
}

Options is cli.Cli {
  file as "FILE",
  resolution as "-r --resolution COUNTS",
  format as "-f --format",
  show as "-s --show",
  keep_going as "-k --keep-going"
}

// The ways that a run can fail, apart from a Stop and a failed read.
data BadInput { message: Text }
data WriteFailed { error: io.Error }

// Prints the rows in `out`, and empties it.
fn print(edit out: List<u8>) {
  io.write_stdout(out) catch error { fail WriteFailed { error } }
  out.clear()
}

// Some Windows programs start a text file with one.
fn skip_byte_order_mark(edit reader: io.Reader) {
  if reader.fill(3) >= 3 and reader.buffered() is [0xef, 0xbb, 0xbf, ..] { reader.skip(3) }
}

// Decodes the samples up to the end of the file, or the first that's damaged.
fn decode_file(options: Options, encoder: Encoder, edit session: Session, edit out: List<u8>) {
  var reader = io.reader_or_stdin(options.file?.path()), codes = List<u32>(), samples = 0
  if options.format is :text { skip_byte_order_mark(edit reader) }
  out.extend(report.header)
  loop {
    is_end = reader.fill(capture.max_sample_bytes) < capture.max_sample_bytes
    used = capture.parse(options.format, encoder.tracks, reader.buffered(), is_end, edit codes)
    if used == 0 { break }
    reader.skip(used)
    samples += codes.size
    session.add(codes, edit out)
    print(edit out)
  }

  // Damage is reported ahead of a jump just before it, which might have been a mere glitch.
  if not reader.buffered().is_empty() {
    session.finish(edit out) catch :lost_track(_) {}
    fail BadInput { message: capture.describe_damage(options.format, encoder.tracks, samples + 1) }
  }

  session.finish(edit out)
}

fn run(options: Options) {
  encoder = Encoder(options.resolution)
  if encoder.tracks > options.format.max_tracks {
    fail BadInput {
      message: "this encoder's {encoder.tracks} tracks don't fit in a {options.format.name}",
    }
  }

  decoder: Decoder = if options.per_sample { :per_sample } else { :batch }
  var session = Session(encoder, decoder, options.keep_going, options.show), out = List<u8>()
  decode_file(options, encoder, edit session, edit out) catch e {
    if e is WriteFailed(_) { fail e }
    print(edit out)
    if session.report.first_loss is some(sample) { _ = report_lost_track(sample) }
    fail e
  }

  print(edit out)
  io.print_error(session.report.summary())
  if session.report.first_loss is some(sample) { fail Stop.lost_track(sample) }
}

// Prints the message on standard error, with any control characters escaped, and returns the code.
fn report_error(exit_code: u8, message: Str) -> u8 {
  io.report(exit_code, "graydec: {system.unquoted_line(message)}")
}

fn report_lost_track(sample: Int) -> u8 {
  report_error(1, "lost track at sample {sample}, a jump that isn't a glitch")
}

fn main() -> u8 {
  options = cli.read<Options>("graydec") catch e { return cli.report(e) }
  run(options) catch e {
    return match e {
      Stop(:lost_track(sample)) => report_lost_track(sample)
      Stop(:bad_first_code) => report_error(2, "the first sample isn't a code of this encoder")
      BadInput(input) => report_error(2, input.message)
      io.Error(reason) => report_error(2, "{reason}")
      WriteFailed(write) if write.error.reason is :closed => 141  // Quietly, as after `| head`.
      WriteFailed(write) => report_error(3, "the output is incomplete: {write.error}")
    }
  }

  0
}
