// Compares the whole command with the slow model, on drawn captures and options.
import random
import server/scenarios { CommandResult, run_command, start_command, write_file }
import ../capture { Format }
import ../inputs { Case, Flags }
import ../main { with_tool }
import ../model { Settings }

const resolutions = [4, 6, 8, 256, 360, 4096]

fn command_for(settings: Settings) -> Text {
  "-r {settings.resolution} -f {settings.format.name} -s {settings.show.name}"
    + (if settings.keeps_going { " -k" } else { "" })
    + (if settings.bridge > 0 { " -b {settings.bridge}" } else { "" })
    + (if settings.from is some(from) { " --from {from}" } else { "" })
    + (if settings.to is some(to) { " --to {to}" } else { "" })
}

test "the whole command matches the model, from a file or a pipe" (
  seed: u32,
  flags: Flags,
  per_sample: Bool,
) with scenarios {
  var rng = random.new(seed)
  Case { settings, file } = inputs.each_case(edit rng, resolutions, flags)
  command = command_for(settings) + if per_sample { " --per-sample" } else { "" }
  model.Outcome { exit_code, stdout, stderr } = model.run(settings, file)
  with_tool(() => {
    write_file("in", file)
    expect run_command("{command} in") == CommandResult { exit_code, stdout, stderr }
    expect run_command(command, input: file) == CommandResult { exit_code, stdout, stderr }
  })
}

test "a pipe is waited for just until it settles the run, however its bytes are split" (
  seed: u32,
  format: Format,
  keeps_going: Bool,
) with scenarios {
  var rng = random.new(seed)
  Case { settings, file } =
    inputs.random_stretch_case(edit rng, resolutions, Flags { format, keeps_going })
  needed = model.bytes_needed(settings, file)
  expected = model.run(settings, file)
  with_tool(() => {
    process = start_command(command_for(settings))
    var sent = 0
    while sent < (needed else file.size) {
      // Only a bad line may end the run sooner, before its line feed.
      expect process.wait_for_exit(1s) is none or model.has_bad_line(settings, file[..sent])

      piece = file[sent..needed else file.size].first_items(1 + rng.below(1 << rng.below(8)))
      process.type_bytes(piece)
      sent += piece.size
    }

    if needed is none { process.close_input() }
    expect process.wait_for_exit(1m) == expected.exit_code
    expect process.stdout() == expected.stdout and process.stderr() == expected.stderr
  })
}
