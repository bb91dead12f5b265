// These tests run the real main on a simulated machine.
import random
import server/scenarios { CommandResult, becomes_true, run_command, start_command, write_file }
import ./inputs
import ./model

// On a disc of 8 counts, these are the angles 6, 7, 0, a glitch, 0 and 7.
const sample_capture = "101\n100\n000\n110\n000\n100\n"

fn with_tool(scene: fn()) {
  scenarios.run(main, autostart: false, files: [("in", sample_capture)], scene)
}

fn rows(lines: [Str]) -> Text { report.header + lines.map(line => "{line}\n").join("") }

test "positions, turn boundaries and glitches" with scenarios {
  with_tool(() => {
    expected = CommandResult {
      stdout: rows([
        "1,6,0,6,,,", "2,7,0,7,,,", "3,8,1,0,up,,", "4,8,1,0,,glitch,110", "5,8,1,0,,,",
        "6,7,0,7,down,,",
      ]),
      stderr: "6 samples, 2 turn boundaries, 1 glitch\n",
    }

    expect run_command("-r 8 in") == expected
    expect run_command("-r 8 in --per-sample") == expected
    expect run_command("--resolution 8", input: sample_capture) == expected
    expect run_command("-r 8 -", input: sample_capture) == expected
  })
}

test "--show lists just the turn boundaries, the glitches or both" with scenarios {
  with_tool(() => {
    (up, glitch, down) = ("3,8,1,0,up,,", "4,8,1,0,,glitch,110", "6,7,0,7,down,,")
    stderr = "6 samples, 2 turn boundaries, 1 glitch\n"
    expect run_command("-r 8 in --show turns") == CommandResult { stdout: rows([up, down]), stderr }
    expect run_command("-r 8 in --show glitches")
      == CommandResult { stdout: rows([glitch]), stderr }
    expect run_command("-r 8 in --show events")
      == CommandResult { stdout: rows([up, glitch, down]), stderr }
  })
}

test "below zero, the turn is negative and the angle isn't" with scenarios {
  with_tool(() => {
    expect run_command("-r 8", input: "000\n100").stdout == rows(["1,0,0,0,,,", "2,-1,-1,7,down,,"])
  })
}

test "an empty capture has no rows" with scenarios {
  with_tool(() => {
    expect run_command("-r 8")
      == CommandResult { stdout: rows([]), stderr: "0 samples, 0 turn boundaries, 0 glitches\n" }
  })
}

test "a jump that isn't a glitch stops the run" with scenarios {
  with_tool(() => {
    expect run_command("-r 8", input: "000\n" + each("110\n110\n", "110\n010\n000\n", "110\n"))
      == CommandResult {
        exit_code: 1,
        stdout: rows(["1,0,0,0,,,"]),
        stderr: "graydec: lost track at sample 2, a jump that isn't a glitch\n",
      }
  })
}

test "--keep-going marks each jump, and still fails" with scenarios {
  with_tool(() => {
    // The angles are 6, 3, 1, 1 and 5.
    expect run_command("-r 8 -k", input: "101\n010\n001\n001\n111\n") == CommandResult {
      exit_code: 1,
      stdout: rows([
        "1,6,0,6,,,", "2,6,0,6,,stray,010", "3,9,1,1,up,slip,001", "4,9,1,1,,,",
        "5,9,1,1,,stray,111",
      ]),
      stderr: "graydec: guessing the turn count from sample 2 on\n"
        + "5 samples, 1 turn boundary, 0 glitches\n"
        + "graydec: lost track at sample 2, a jump that isn't a glitch\n",
    }

    expect run_command("-r 8 -k in") == run_command("-r 8 in")
  })
}

test "the samples before a damaged line are printed" with scenarios {
  with_tool(() => {
    stderr = "graydec: line 3 should have 3 digits, each 0 or 1\n"
    expect run_command("-r 8", input: "000\n001\n0x1\n001\n")
      == CommandResult { exit_code: 2, stdout: rows(["1,0,0,0,,,", "2,1,0,1,,,"]), stderr }
    expect run_command("-r 8", input: "000\n110\n0x1\n001\n")
      == CommandResult { exit_code: 2, stdout: rows(["1,0,0,0,,,"]), stderr }
  })
}

test "a guessed turn is reported even if the file then turns out to be damaged" with scenarios {
  with_tool(() => {
    expect run_command("-r 8 -k -s turns", input: "101\n001\n001\n0\n") == CommandResult {
      exit_code: 2,
      stdout: rows(["2,9,1,1,up,slip,001"]),
      stderr: "graydec: guessing the turn count from sample 2 on\n"
        + "graydec: lost track at sample 2, a jump that isn't a glitch\n"
        + "graydec: line 4 should have 3 digits, each 0 or 1\n",
    }
  })
}

// With `--show turns`, no row marks the slip, so only the message does.
test "a guessed turn is reported even if the output is then lost" with scenarios {
  with_tool(() => {
    write_file("spin", "000\n110\n110\n" + "111\n101\n100\n000\n001\n011\n010\n110\n".repeat(2))
    Stdout.write_unbuffered.answer_next(:done)
    Stdout.write_unbuffered.answer_next(:failed(:closed))
    expect run_command("-r 8 -k -s turns spin") == CommandResult {
      exit_code: 141,
      stderr: "graydec: guessing the turn count from sample 2 on\n"
        + "graydec: lost track at sample 2, a jump that isn't a glitch\n",
    }
  })
}

test "a guessed turn is reported even if the run is then killed" with scenarios {
  with_tool(() => {
    process = start_command("-r 8 -k -s turns")
    process.type_text("000\n110\n110\n111\n101\n100\n" + "000\n".repeat(20))
    expect becomes_true(1m, () => process.stdout() == rows(["7,8,1,0,up,,"]))
    process.signal(each(:int, :term, :kill))
    _ = process.wait_for_exit(1m)
    expect process.stderr() == "graydec: guessing the turn count from sample 2 on\n"
  })
}

test "input that can't be decoded at all" with scenarios {
  with_tool(() => {
    expect run_command("-r 8 x")
      == CommandResult { exit_code: 2, stderr: "graydec: \"x\": no such file or folder\n" }
    expect run_command("-r 6", input: "000\n") == CommandResult {
      exit_code: 2,
      stdout: rows([]),
      stderr: "graydec: the first sample isn't a code of this encoder\n",
    }
  })
}

test "a file from Windows decodes the same" with scenarios {
  with_tool(() => {
    input = "\u{feff}" + sample_capture.replace("\n", "\r\n")
    expect run_command("-r 8", input: input) == run_command("-r 8 in")
  })
}

test "raw words decode as text does" with scenarios {
  with_tool(() => {
    expected = run_command("-r 8 in")
    codes: List<u8> = [0b101, 0b100, 0b000, 0b110, 0b000, 0b100]
    expect run_command("-r 8 -f u8", input: codes) == expected
    expect run_command("-r 8 -f u16", input: codes.flat_map(code => [code, 0])) == expected
    expect run_command("-r 8 -f u32", input: codes.flat_map(code => [code, 0, 0, 0])) == expected
  })
}

test "a bit above the tracks is shown in the glitch" with scenarios {
  with_tool(() => {
    expect run_command("-r 8 -f u8", input: [0, 0b10000, 0]).stdout
      == rows(["1,0,0,0,,,", "2,0,0,0,,glitch,10000", "3,0,0,0,,,"])
  })
}

test "words that are cut short, or too narrow for the encoder" with scenarios {
  with_tool(() => {
    expect run_command("-r 8 -f u16", input: [1, 0, 1]) == CommandResult {
      exit_code: 2,
      stdout: rows(["1,1,0,1,,,"]),
      stderr: "graydec: the file ends partway through sample 2\n",
    }

    expect run_command("-r 256 -f u8").exit_code == 0
    expect run_command("-r 258 -f u8") == CommandResult {
      exit_code: 2,
      stderr: "graydec: this encoder's 9 tracks don't fit in a u8\n",
    }
  })
}

test "impossible resolutions are refused" with scenarios {
  with_tool(() => {
    result = run_command("in --resolution={each(-8, 0, 2, 7, (1 << 32) + 2)}")
    expect result.exit_code == 2 and result.stdout == ""
    expect result.stderr.contains("has to be an even number from 4 to 4294967296")
  })
}

test "a reader that goes away ends the tool with 141" with scenarios {
  with_tool(() => {
    process = start_command("-r 8 in")
    process.close_output()
    expect process.wait_for_exit(1m) == 141
  })
}

test "the whole command matches the model, from a file or a pipe" (
  seed: u32,
  format: capture.Format,
  show: report.Show,
  keeps_going: Bool,
  per_sample: Bool,
) with scenarios {
  var rng = random.new(seed)
  resolution = min(try rng.choice([4, 6, 8, 256, 360, 4096]), 1 << format.max_tracks)
  input = inputs.random_capture(edit rng, format, Encoder(resolution))
  flags = (if keeps_going { " -k" } else { "" }) + if per_sample { " --per-sample" } else { "" }
  command = "-r {resolution} -f {format.name} -s {show.name}{flags}"
  model.Outcome { exit_code, stdout, stderr } =
    model.run(resolution, format, keeps_going, show, input)
  with_tool(() => {
    write_file("in", input)
    expect run_command("{command} in") == CommandResult { exit_code, stdout, stderr }
    expect run_command(command, input: input) == CommandResult { exit_code, stdout, stderr }
  })
}
