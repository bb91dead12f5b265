// Compares the whole command with the slow model, on drawn captures and options.
import random
import server/scenarios { CommandResult, run_command, start_command, write_file }
import ../capture
import ../gray { Encoder }
import ../inputs
import ../main { with_tool }
import ../model
import ../report

fn options_for(bridge: Int, choice: model.Choice) -> Text {
  (if bridge > 0 { " -b {bridge}" } else { "" })
    + (if choice.from is some(from) { " --from {from}" } else { "" })
    + (if choice.to is some(to) { " --to {to}" } else { "" })
}

test "the whole command matches the model, from a file or a pipe" (
  seed: u32,
  format: capture.Format,
  show: report.Show,
  keeps_going: Bool,
  per_sample: Bool,
) with scenarios {
  var rng = random.new(seed)
  resolution = min(try rng.choice([4, 6, 8, 256, 360, 4096]), 1 << format.max_tracks)
  bridge = if each(false, true) { inputs.random_bridge(edit rng, resolution) } else { 0 }
  input = inputs.random_capture(edit rng, format, Encoder(resolution), bridge)
  (codes, _) = model.codes_in(format, Encoder(resolution).tracks, input)
  choice = if each(false, true) {
    inputs.random_choice(edit rng, codes.size)
  } else {
    model.Choice {}
  }

  flags = (if keeps_going { " -k" } else { "" }) + if per_sample { " --per-sample" } else { "" }
  command = "-r {resolution} -f {format.name} -s {show.name}{flags}" + options_for(bridge, choice)
  model.Outcome { exit_code, stdout, stderr } =
    model.run(resolution, format, keeps_going, show, input, bridge, choice)
  with_tool(() => {
    write_file("in", input)
    expect run_command("{command} in") == CommandResult { exit_code, stdout, stderr }
    expect run_command(command, input: input) == CommandResult { exit_code, stdout, stderr }
  })
}

test "a pipe is waited for just until it settles the run, however its bytes are split" (
  seed: u32,
  format: capture.Format,
  keeps_going: Bool,
) with scenarios {
  var rng = random.new(seed)
  resolution = min(try rng.choice([4, 6, 8, 256, 360, 4096]), 1 << format.max_tracks)
  bridge = if rng.below(2) == 0 { inputs.random_bridge(edit rng, resolution) } else { 0 }
  tracks = Encoder(resolution).tracks
  input = inputs.random_capture(edit rng, format, Encoder(resolution), bridge)
  choice = inputs.random_choice(edit rng, model.codes_in(format, tracks, input).0.size)
  command = "-r {resolution} -f {format.name}{if keeps_going { " -k" } else { "" }}"
    + options_for(bridge, choice)
  needed = model.bytes_needed(resolution, format, keeps_going, input, bridge, choice)
  expected = model.run(resolution, format, keeps_going, :all, input, bridge, choice)
  with_tool(() => {
    process = start_command(command)
    var sent = 0
    while sent < (needed else input.size) {
      // Only a bad line may end the run sooner, before its line feed.
      (_, is_damaged) = model.codes_in(format, tracks, input[..sent])
      has_bad_line = is_damaged and not model.is_unfinished(format, tracks, input[..sent])
      expect process.wait_for_exit(1s) is none or has_bad_line

      piece = input[sent..needed else input.size].first_items(1 + rng.below(1 << rng.below(8)))
      process.type_bytes(piece)
      sent += piece.size
    }

    if needed is none { process.close_input() }
    expect process.wait_for_exit(1m) == expected.exit_code
    expect process.stdout() == expected.stdout and process.stderr() == expected.stderr
  })
}
