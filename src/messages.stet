// All that the command says on standard error, apart from what std/cli says of a bad option.
import io
import system
import ./capture { Damage, Format }
import ./feed/failures { ReadFailed, WriteFailed }
import ./gray { TrackCount }
import ./tally { Tally }

pub fn print_summary(tally: Tally, is_bridged: Bool) {
  var parts: List<Text> = [
    tally.samples.with_noun("sample", "samples"),
    tally.boundaries.with_noun("turn boundary", "turn boundaries"),
    tally.glitches.with_noun("glitch", "glitches"),
  ]

  if is_bridged {
    parts.push(tally.dropouts.with_noun("dropout", "dropouts"))
    parts.push(tally.catchups.with_noun("catchup", "catchups"))
    parts.push("longest gap {tally.longest_gap.with_commas()}")
  }

  io.print_error(parts.join(", "))
}

pub fn warn_of_guess(sample: Int) {
  Log.line("graydec: guessing the turn count from sample {sample} on")
}

// Each `report_` function says why a run has failed, and returns the exit code for that.
pub fn report_lost_track(sample: Int) -> u8 {
  report_error(1, "lost track at sample {sample}, a jump that isn't a glitch")
}

pub type BadInput =
  | too_many_tracks(TrackCount, Format)
  | bad_first_code
  | damage(sample: Int, Damage, TrackCount)

pub fn report_bad_input(input: BadInput) -> u8 {
  message = match input {
    :too_many_tracks(tracks, format) =>
      "this encoder's {tracks} tracks don't fit in a {format.name}"
    :bad_first_code => "the first sample isn't a code of this encoder"
    :damage(sample, :unfinished, _) => "the file ends partway through sample {sample}"
    :damage(sample, :bad_line, tracks) => "line {sample} should have {tracks} digits, each 0 or 1"
  }

  report_error(2, message)
}

pub fn report_failed_read(failure: ReadFailed) -> u8 {
  match failure {
    :cut_short(name) => report_error(2, "{quoted_line(name)} was cut short while it was being read")
    :unreadable(error) => report_error(2, "{error}")
  }
}

pub fn report_failed_write(failure: WriteFailed) -> u8 {
  // A reader that leaves early, as `head` does, needs no message.
  if failure.error.reason is :closed { return 141 }
  report_error(3, "the output is incomplete: {failure.error}")
}

// Any control characters in the message are escaped.
fn report_error(exit_code: u8, message: Str) -> u8 {
  io.report(exit_code, "graydec: {system.unquoted_line(message)}")
}
