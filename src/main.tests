// These tests run the real main on a simulated machine.
import random
import server/scenarios { CommandResult, becomes_true, run_command, start_command, write_file }
import ./inputs
import ./model

// On a disc of 8 counts, these are the angles 6, 7, 0, a glitch, 0 and 7.
const sample_capture = "101\n100\n000\n110\n000\n100\n"

fn with_tool(scene: fn()) {
  scenarios.run(main, autostart: false, files: [("in", sample_capture)], scene)
}

fn rows(lines: [Str]) -> Text { report.header + lines.map(line => "{line}\n").join("") }

fn ends_partway(sample: Int) -> Text { "graydec: the file ends partway through sample {sample}\n" }

test "positions, turn boundaries and glitches" with scenarios {
  with_tool(() => {
    expected = CommandResult {
      stdout: rows([
        "1,6,0,6,,,", "2,7,0,7,,,", "3,8,1,0,up,,", "4,8,1,0,,glitch,110", "5,8,1,0,,,",
        "6,7,0,7,down,,",
      ]),
      stderr: "6 samples, 2 turn boundaries, 1 glitch\n",
    }

    expect run_command("-r 8 in") == expected
    expect run_command("-r 8 in --per-sample") == expected
    expect run_command("--resolution 8", input: sample_capture) == expected
    expect run_command("-r 8 -", input: sample_capture) == expected
  })
}

test "--show lists just the turn boundaries, the glitches or both" with scenarios {
  with_tool(() => {
    (up, glitch, down) = ("3,8,1,0,up,,", "4,8,1,0,,glitch,110", "6,7,0,7,down,,")
    stderr = "6 samples, 2 turn boundaries, 1 glitch\n"
    expect run_command("-r 8 in --show turns") == CommandResult { stdout: rows([up, down]), stderr }
    expect run_command("-r 8 in --show glitches")
      == CommandResult { stdout: rows([glitch]), stderr }
    expect run_command("-r 8 in --show events")
      == CommandResult { stdout: rows([up, glitch, down]), stderr }
  })
}

test "below zero, the turn is negative and the angle isn't" with scenarios {
  with_tool(() => {
    expect run_command("-r 8", input: "000\n100").stdout == rows(["1,0,0,0,,,", "2,-1,-1,7,down,,"])
  })
}

test "an empty capture has no rows" with scenarios {
  with_tool(() => {
    expect run_command("-r 8")
      == CommandResult { stdout: rows([]), stderr: "0 samples, 0 turn boundaries, 0 glitches\n" }
  })
}

test "a jump that isn't a glitch stops the run" with scenarios {
  with_tool(() => {
    expect run_command("-r 8", input: "000\n" + each("110\n110\n", "110\n010\n000\n", "110\n"))
      == CommandResult {
        exit_code: 1,
        stdout: rows(["1,0,0,0,,,"]),
        stderr: "graydec: lost track at sample 2, a jump that isn't a glitch\n",
      }
  })
}

test "--keep-going marks each jump, and still fails" with scenarios {
  with_tool(() => {
    // The angles are 6, 3, 1, 1 and 5.
    expect run_command("-r 8 -k", input: "101\n010\n001\n001\n111\n") == CommandResult {
      exit_code: 1,
      stdout: rows([
        "1,6,0,6,,,", "2,6,0,6,,stray,010", "3,9,1,1,up,slip,001", "4,9,1,1,,,",
        "5,9,1,1,,stray,111",
      ]),
      stderr: "graydec: guessing the turn count from sample 2 on\n"
        + "5 samples, 1 turn boundary, 0 glitches\n"
        + "graydec: lost track at sample 2, a jump that isn't a glitch\n",
    }

    expect run_command("-r 8 -k in") == run_command("-r 8 in")
  })
}

test "the samples before a damaged line are printed" with scenarios {
  with_tool(() => {
    stderr = "graydec: line 3 should have 3 digits, each 0 or 1\n"
    expect run_command("-r 8", input: "000\n001\n0x1\n001\n")
      == CommandResult { exit_code: 2, stdout: rows(["1,0,0,0,,,", "2,1,0,1,,,"]), stderr }
    expect run_command("-r 8", input: "000\n110\n0x1\n001\n")
      == CommandResult { exit_code: 2, stdout: rows(["1,0,0,0,,,"]), stderr }
  })
}

test "an unfinished last line gets the summary, and isn't called a bad line" with scenarios {
  with_tool(() => {
    (command, input) = each(("-r 8", "000\n001\n01"), ("-r 8 --per-sample", "000\r\n001\r\n011\r"))
    expect run_command(command, input: input) == CommandResult {
      exit_code: 2,
      stdout: rows(["1,0,0,0,,,", "2,1,0,1,,,"]),
      stderr: "2 samples, 0 turn boundaries, 0 glitches\n" + ends_partway(3),
    }
  })
}

test "a clean log that's cut at any byte is never said to have a bad line" with scenarios {
  (disc, tracks) = model.disc_of(each(4, 360, 1 << 16))
  (mark, ending) = each(("", "\n"), ("\u{feff}", "\r\n"))
  log = mark + disc[..3].map(code => code.to_radix(2, tracks) + ending).join("")
  line_size = tracks + ending.size
  with_tool(() => {
    for size in mark.size..=log.size {
      result = run_command("-r {disc.size}", input: log.bytes[..size])
      (lines, left_over) = ((size - mark.size) / line_size, (size - mark.size) % line_size)
      samples = lines + Int(left_over == tracks)
      summary = "{samples.with_noun("sample", "samples")}, 0 turn boundaries, 0 glitches\n"
      expect result.stdout.lines().size == 1 + samples
      expect (result.exit_code, result.stderr)
        == if left_over == 0 or left_over == tracks {
          (0, summary)
        } else {
          (2, summary + ends_partway(samples + 1))
        }
    }
  })
}

test "a last line that nothing could finish is a bad line" with scenarios {
  with_tool(() => {
    last = each("01\n", "01\r", "\r", "0x", "0110", "011\r\r", "01\n011")
    expect run_command("-r 8", input: "000\n001\n{last}") == CommandResult {
      exit_code: 2,
      stdout: rows(["1,0,0,0,,,", "2,1,0,1,,,"]),
      stderr: "graydec: line 3 should have 3 digits, each 0 or 1\n",
    }
  })
}

test "an unfinished capture's summary counts the samples that --show all prints" with scenarios {
  with_tool(() => {
    write_file("live.txt", sample_capture + "1")
    expect run_command("-r 8 -s events live.txt") == CommandResult {
      exit_code: 2,
      stdout: rows(["3,8,1,0,up,,", "4,8,1,0,,glitch,110", "6,7,0,7,down,,"]),
      stderr: "6 samples, 2 turn boundaries, 1 glitch\n" + ends_partway(7),
    }

    expect run_command("-r 65536 -f u16", input: "AA@A@") == CommandResult {
      exit_code: 2,
      stdout: rows(["1,32382,0,32382,,,", "2,32383,0,32383,,,"]),
      stderr: "2 samples, 0 turn boundaries, 0 glitches\n" + ends_partway(3),
    }

    // Sample 4 is a jump that may have been a glitch, so it has no row.
    expect run_command("-r 8 --from 2", input: "000\n001\n011\n101\n01") == CommandResult {
      exit_code: 2,
      stdout: rows(["2,1,0,1,,,", "3,2,0,2,,,"]),
      stderr: "2 samples, 0 turn boundaries, 0 glitches\n" + ends_partway(5),
    }
  })
}

test "an unfinished capture's summary comes before the word on a lost track" with scenarios {
  with_tool(() => {
    input = "0110\n0111\n1010\n0100\n1100\n0001\n110"
    expect run_command("-r 16 -b 1 -k", input: input) == CommandResult {
      exit_code: 2,
      stdout: rows([
        "1,4,0,4,,,", "2,5,0,5,,,", "3,5,0,5,,dropout,1010", "4,7,0,7,,catchup,0100", "5,8,0,8,,,",
        "6,8,0,8,,stray,0001",
      ]),
      stderr: "graydec: guessing the turn count from sample 6 on\n"
        + "6 samples, 0 turn boundaries, 0 glitches, 1 dropout, 1 catchup, longest gap 1\n"
        + "graydec: lost track at sample 6, a jump that isn't a glitch\n"
        + ends_partway(7),
    }
  })
}

test "a guessed turn is reported even if the file then turns out to be damaged" with scenarios {
  with_tool(() => {
    expect run_command("-r 8 -k -s turns", input: "101\n001\n001\n0\n") == CommandResult {
      exit_code: 2,
      stdout: rows(["2,9,1,1,up,slip,001"]),
      stderr: "graydec: guessing the turn count from sample 2 on\n"
        + "graydec: lost track at sample 2, a jump that isn't a glitch\n"
        + "graydec: line 4 should have 3 digits, each 0 or 1\n",
    }
  })
}

// With `--show turns`, no row marks the slip, so only the message does.
test "a guessed turn is reported even if the output is then lost" with scenarios {
  with_tool(() => {
    write_file("spin", "000\n110\n110\n" + "111\n101\n100\n000\n001\n011\n010\n110\n".repeat(2))
    Stdout.write_unbuffered.answer_next(:done)
    Stdout.write_unbuffered.answer_next(:failed(:closed))
    expect run_command("-r 8 -k -s turns spin") == CommandResult {
      exit_code: 141,
      stderr: "graydec: guessing the turn count from sample 2 on\n"
        + "graydec: lost track at sample 2, a jump that isn't a glitch\n",
    }
  })
}

test "a guessed turn is reported even if the run is then killed" with scenarios {
  with_tool(() => {
    process = start_command("-r 8 -k -s turns")
    process.type_text("000\n110\n110\n111\n101\n100\n" + "000\n".repeat(20))
    expect becomes_true(1m, () => process.stdout() == rows(["7,8,1,0,up,,"]))
    process.signal(each(:int, :term, :kill))
    _ = process.wait_for_exit(1m)
    expect process.stderr() == "graydec: guessing the turn count from sample 2 on\n"
  })
}

test "input that can't be decoded at all" with scenarios {
  with_tool(() => {
    expect run_command("-r 8 x")
      == CommandResult { exit_code: 2, stderr: "graydec: \"x\": no such file or folder\n" }
    expect run_command("-r 6", input: "000\n") == CommandResult {
      exit_code: 2,
      stdout: rows([]),
      stderr: "graydec: the first sample isn't a code of this encoder\n",
    }
  })
}

test "a file from Windows decodes the same" with scenarios {
  with_tool(() => {
    input = "\u{feff}" + sample_capture.replace("\n", "\r\n")
    expect run_command("-r 8", input: input) == run_command("-r 8 in")
  })
}

test "raw words decode as text does" with scenarios {
  with_tool(() => {
    expected = run_command("-r 8 in")
    codes: List<u8> = [0b101, 0b100, 0b000, 0b110, 0b000, 0b100]
    expect run_command("-r 8 -f u8", input: codes) == expected
    expect run_command("-r 8 -f u16", input: codes.flat_map(code => [code, 0])) == expected
    expect run_command("-r 8 -f u32", input: codes.flat_map(code => [code, 0, 0, 0])) == expected
  })
}

test "a bit above the tracks is shown in the glitch" with scenarios {
  with_tool(() => {
    expect run_command("-r 8 -f u8", input: [0, 0b10000, 0]).stdout
      == rows(["1,0,0,0,,,", "2,0,0,0,,glitch,10000", "3,0,0,0,,,"])
  })
}

test "words that are cut short, or too narrow for the encoder" with scenarios {
  with_tool(() => {
    expect run_command("-r 8 -f u16", input: [1, 0, 1]) == CommandResult {
      exit_code: 2,
      stdout: rows(["1,1,0,1,,,"]),
      stderr: "1 sample, 0 turn boundaries, 0 glitches\n" + ends_partway(2),
    }

    expect run_command("-r 256 -f u8").exit_code == 0
    expect run_command("-r 258 -f u8") == CommandResult {
      exit_code: 2,
      stderr: "graydec: this encoder's 9 tracks don't fit in a u8\n",
    }
  })
}

test "impossible resolutions are refused" with scenarios {
  with_tool(() => {
    result = run_command("in --resolution={each(-8, 0, 2, 7, (1 << 32) + 2)}")
    expect result.exit_code == 2 and result.stdout == ""
    expect result.stderr.contains("has to be an even number from 4 to 4294967296")
  })
}

test "a reader that goes away ends the tool with 141" with scenarios {
  with_tool(() => {
    process = start_command("-r 8 in")
    process.close_output()
    expect process.wait_for_exit(1m) == 141
  })
}

test "a bad reading that hides a step is bridged" with scenarios {
  with_tool(() => {
    write_file("shaft.txt", "0110\n0111\n1010\n0100\n1100\n")
    expect run_command("-r 16 --bridge 1 shaft.txt") == CommandResult {
      stdout: rows([
        "1,4,0,4,,,", "2,5,0,5,,,", "3,5,0,5,,dropout,1010", "4,7,0,7,,catchup,0100", "5,8,0,8,,,",
      ]),
      stderr: "5 samples, 0 turn boundaries, 0 glitches, 1 dropout, 1 catchup, longest gap 1\n",
    }
  })
}

test "--show events lists dropouts and catchups" with scenarios {
  with_tool(() => {
    input = "01101\n11101\n11101\n01101\n11110\n01101\n10101\n01110\n01111\n"
    expect run_command("-r 32 -b 2 -s events", input: input) == CommandResult {
      stdout: rows([
        "2,9,0,9,,dropout,11101", "3,9,0,9,,dropout,11101", "5,9,0,9,,glitch,11110",
        "7,9,0,9,,dropout,10101", "8,11,0,11,,catchup,01110",
      ]),
      stderr: "9 samples, 0 turn boundaries, 1 glitch, 3 dropouts, 1 catchup, longest gap 2\n",
    }
  })
}

test "--show turns lists a catchup into another turn" with scenarios {
  with_tool(() => {
    input =
      "001101011\n001101010\n000000000\n000000000\n101101001\n101101000\n101111001\n101111011\n"
    expect run_command("-r 360 -b 22 -s turns", input: input) == CommandResult {
      stdout: rows(["5,-3,-1,357,down,catchup,101101001"]),
      stderr: "8 samples, 1 turn boundary, 0 glitches, 2 dropouts, 2 catchups, longest gap 2\n",
    }
  })
}

test "a catchup reaches further after a longer gap" with scenarios {
  with_tool(() => {
    input =
      "100111\n100011\n100001\n000011\n000011\n000011\n001100\n001100\n001100\n001100\n001100\n"
    expect run_command("-r 64 -b 3 --per-sample", input: input) == CommandResult {
      stdout: rows([
        "1,58,0,58,,,", "2,61,0,61,,catchup,100011", "3,62,0,62,,,", "4,62,0,62,,dropout,000011",
        "5,66,1,2,up,catchup,000011", "6,66,1,2,,,", "7,66,1,2,,dropout,001100",
        "8,66,1,2,,dropout,001100", "9,66,1,2,,dropout,001100", "10,72,1,8,,catchup,001100",
        "11,72,1,8,,,",
      ]),
      stderr: "11 samples, 1 turn boundary, 0 glitches, 4 dropouts, 3 catchups, longest gap 3\n",
    }
  })
}

test "a gap that outlasts the bridge stops the run, after its dropouts' rows" with scenarios {
  with_tool(() => {
    input = "00010\n01101\n01101\n01101\n01101\n"
    expect run_command("-r 32 -b 2", input: input) == CommandResult {
      exit_code: 1,
      stdout: rows(["1,3,0,3,,,", "2,3,0,3,,dropout,01101", "3,3,0,3,,dropout,01101"]),
      stderr: "graydec: lost track at sample 4, a jump that isn't a glitch\n",
    }
  })
}

test "--keep-going bridges again once a sample is accepted" with scenarios {
  with_tool(() => {
    input = "0011\n1101\n1011\n0111\n0111\n0101\n1100\n1100\n0001\n"
    expect run_command("-r 16 -b 1 -k", input: input) == CommandResult {
      exit_code: 1,
      stdout: rows([
        "1,2,0,2,,,", "2,2,0,2,,dropout,1101", "3,2,0,2,,stray,1011", "4,5,0,5,,slip,0111",
        "5,5,0,5,,,", "6,6,0,6,,,", "7,8,0,8,,catchup,1100", "8,8,0,8,,,", "9,8,0,8,,stray,0001",
      ]),
      stderr: "graydec: guessing the turn count from sample 3 on\n"
        + "9 samples, 0 turn boundaries, 0 glitches, 1 dropout, 1 catchup, longest gap 1\n"
        + "graydec: lost track at sample 3, a jump that isn't a glitch\n",
    }
  })
}

test "--show glitches lists no more with a bridge" with scenarios {
  with_tool(() => {
    input = "00111\n00100\n00101\n00101\n"
    expect run_command("-r 32 -b 2 -s glitches", input: input) == CommandResult {
      stdout: rows(["2,5,0,5,,glitch,00100"]),
      stderr: "4 samples, 0 turn boundaries, 1 glitch, 0 dropouts, 0 catchups, longest gap 0\n",
    }
  })
}

test "a jump just before damage isn't a dropout" with scenarios {
  with_tool(() => {
    expect run_command("-r 32 -b 2", input: "00000\n11000\n11000\nx\n") == CommandResult {
      exit_code: 2,
      stdout: rows(["1,0,0,0,,,", "2,0,0,0,,dropout,11000"]),
      stderr: "graydec: line 4 should have 5 digits, each 0 or 1\n",
    }
  })
}

test "a bridge is from 1 to a sixteenth of the resolution" with scenarios {
  with_tool(() => {
    options = each(
      "30 --bridge 2",
      "14 -b 1",
      "32 -b 0",
      "32 -b -1",
      "32 -b 3",
      "32 -b 1.5",
      "32 -b x",
      "32 -b",
      "32 --bridge=",
      "32 -b 99999999999999999999",
      "4294967296 -b 268435457",
    )
    result = run_command("-r {options}", input: "00111\n00101\n")
    expect result.exit_code == 2 and result.stdout == ""
    expect result.stderr.contains("--bridge")
  })
}

test "the longest bridge is allowed, and an empty capture has all of its summary" with scenarios {
  with_tool(() => {
    expect run_command("-r 4294967296 -b 268435456") == CommandResult {
      stdout: rows([]),
      stderr: "0 samples, 0 turn boundaries, 0 glitches, 0 dropouts, 0 catchups, longest gap 0\n",
    }
  })
}

test "--to ends the run before any later trouble" with scenarios {
  with_tool(() => {
    expect run_command("-r 8 --to 3", input: "000\n001\n011\n111\n111\noops\n") == CommandResult {
      stdout: rows(["1,0,0,0,,,", "2,1,0,1,,,", "3,2,0,2,,,"]),
      stderr: "3 samples, 0 turn boundaries, 0 glitches\n",
    }
  })
}

test "the last sample of a stretch can be a glitch" with scenarios {
  with_tool(() => {
    expect run_command("-r 8 -s glitches --to 4 in") == CommandResult {
      stdout: rows(["4,8,1,0,,glitch,110"]),
      stderr: "4 samples, 1 turn boundary, 1 glitch\n",
    }
  })
}

test "damage just after a stretch matters only if that ends with a jump" with scenarios {
  with_tool(() => {
    command = "-r 8 --to 2" + each("", " -k")
    expect run_command(command, input: "000\n001\n0x1\n") == CommandResult {
      stdout: rows(["1,0,0,0,,,", "2,1,0,1,,,"]),
      stderr: "2 samples, 0 turn boundaries, 0 glitches\n",
    }

    expect run_command(command, input: "000\n110\n000\n0x1\n").exit_code == 0
    for input in ["000\n110\n0x1\n", "000\n0x1\n"] {
      damaged = run_command(command, input: input)
      expect damaged.exit_code == 2
      expect damaged == run_command(command.replace(" --to 2", ""), input: input)
    }
  })
}

test "a stretch ends the run though the pipe stays open" with scenarios {
  with_tool(() => {
    process = start_command("-r 8 --to 2")
    process.type_text("000\n".repeat(20))
    expect process.wait_for_exit(1m) == 0
    expect process.stdout() == rows(["1,0,0,0,,,", "2,0,0,0,,,"])
  })
}

test "a stretch ends once the pipe has brought the sample after it" with scenarios {
  with_tool(() => {
    (format, input) = each(("text", sample_capture), ("u8", "\u{5}\u{4}\u{0}\u{6}"))
    process = start_command("-r 8 -f {format} --to 3")
    process.type_text(input)
    expect process.wait_for_exit(1m) == 0
    expect process.stdout() == rows(["1,6,0,6,,,", "2,7,0,7,,,", "3,8,1,0,up,,"])
  })
}

test "a lost track ends the run though the pipe stays open" with scenarios {
  with_tool(() => {
    process = start_command("-r 8")
    process.type_text("000\n110\n110\n")
    expect process.wait_for_exit(1m) == 1
    expect process.stdout() == rows(["1,0,0,0,,,"])
  })
}

test "a stretch may end any distance past the capture" with scenarios {
  with_tool(() => {
    to = each("6", "7", "9223372036854775807", "99999999999999999999")
    expect run_command("-r 8 --to {to} in") == run_command("-r 8 in")
  })
}

test "a sample's number is a whole number from 1 up" with scenarios {
  with_tool(() => {
    value = each(" 0", " -1", " -99999999999999999999", " 1.5", " 1e3", " 1,000", " x", "=", "")
    option = each("--from", "--to")
    result = run_command("-r 8 in {option}{value}")
    expect result.exit_code == 2 and result.stdout == ""
    expect result.stderr.contains(option)
  })
}

test "a stretch can't start after its end" with scenarios {
  with_tool(() => {
    (from, to) = each(("4", "3"), ("99999999999999999999", "99999999999999999998"))
    write_file("shaft.txt", sample_capture)
    result = run_command("-r 8 --from {from} --to {to} shaft.txt")
    expect result.exit_code == 2 and result.stdout == ""
    expect result.stderr.contains("--from is above --to")
  })
}

test "a stretch can start with a turn boundary, and end with a glitch" with scenarios {
  with_tool(() => {
    write_file("shaft.txt", sample_capture)
    expect run_command("-r 8 --from 3 --to 4 shaft.txt") == CommandResult {
      stdout: rows(["3,8,1,0,up,,", "4,8,1,0,,glitch,110"]),
      stderr: "2 samples, 1 turn boundary, 1 glitch\n",
    }
  })
}

test "boundaries and glitches before a stretch aren't counted" with scenarios {
  with_tool(() => {
    input = "001\n111\n001\n000\n100\n101\n111\n"
    expect run_command("-r 8 --per-sample --from 6", input: input) == CommandResult {
      stdout: rows(["6,-2,-1,6,,,", "7,-3,-1,5,,,"]),
      stderr: "2 samples, 0 turn boundaries, 0 glitches\n",
    }
  })
}

test "the longest gap has only the stretch's dropouts" with scenarios {
  with_tool(() => {
    input = "100011\n100001\n010001\n111100\n010001\n111100\n000011\n000010\n011110\n000010\n"
    expect run_command("-r 64 -b 4 -s events --from 5 --to 7", input: input) == CommandResult {
      stdout: rows([
        "5,62,0,62,,dropout,010001", "6,62,0,62,,dropout,111100", "7,66,1,2,up,catchup,000011",
      ]),
      stderr: "3 samples, 1 turn boundary, 0 glitches, 2 dropouts, 1 catchup, longest gap 2\n",
    }
  })
}

test "a stretch past the capture's end is empty" with scenarios {
  with_tool(() => {
    write_file("shaft.txt", sample_capture)
    options = each("--from 7 --to 100", "--from 9223372036854775807", "--from 99999999999999999999")
    expect run_command("-r 8 {options} shaft.txt")
      == CommandResult { stdout: rows([]), stderr: "0 samples, 0 turn boundaries, 0 glitches\n" }
  })
}

test "a stretch can be one sample, just before damage" with scenarios {
  with_tool(() => {
    expect run_command("-r 8 --from 2 --to 2", input: "010\n110\n1x0\n") == CommandResult {
      stdout: rows(["2,4,0,4,,,"]),
      stderr: "1 sample, 0 turn boundaries, 0 glitches\n",
    }
  })
}

test "damage before a stretch ends the run" with scenarios {
  with_tool(() => {
    expect run_command("-r 8 --from 3", input: "000\n0x1\n001\n") == CommandResult {
      exit_code: 2,
      stdout: rows([]),
      stderr: "graydec: line 2 should have 3 digits, each 0 or 1\n",
    }
  })
}

// These are the angles 0, 1, 2, a slip to 5, 5 and 6.
const slipped_capture = "000\n001\n011\n111\n111\n101\n"
const lost_at_slip = "graydec: lost track at sample 4, a jump that isn't a glitch\n"

test "a slip in a stretch, or before it, stops the run" with scenarios {
  with_tool(() => {
    expect run_command("-r 8 --from 2 --to 5", input: slipped_capture) == CommandResult {
      exit_code: 1,
      stdout: rows(["2,1,0,1,,,", "3,2,0,2,,,"]),
      stderr: lost_at_slip,
    }

    expect run_command("-r 8 --from {each(4, 5, 6, 7)}", input: slipped_capture)
      == CommandResult { exit_code: 1, stdout: rows([]), stderr: lost_at_slip }
  })
}

test "--keep-going tells of a slip before the stretch, if that has any samples" with scenarios {
  with_tool(() => {
    expect run_command("-r 8 -k --from 6", input: slipped_capture) == CommandResult {
      exit_code: 1,
      stdout: rows(["6,6,0,6,,,"]),
      stderr: "graydec: guessing the turn count from sample 4 on\n"
        + "1 sample, 0 turn boundaries, 0 glitches\n"
        + lost_at_slip,
    }

    expect run_command("-r 8 -k --from 7", input: slipped_capture)
      == CommandResult { stdout: rows([]), stderr: "0 samples, 0 turn boundaries, 0 glitches\n" }
  })
}

fn options_for(bridge: Int, choice: model.Choice) -> Text {
  (if bridge > 0 { " -b {bridge}" } else { "" })
    + (if choice.from is some(from) { " --from {from}" } else { "" })
    + (if choice.to is some(to) { " --to {to}" } else { "" })
}

test "the whole command matches the model, from a file or a pipe" (
  seed: u32,
  format: capture.Format,
  show: report.Show,
  keeps_going: Bool,
  per_sample: Bool,
) with scenarios {
  var rng = random.new(seed)
  resolution = min(try rng.choice([4, 6, 8, 256, 360, 4096]), 1 << format.max_tracks)
  bridge = if each(false, true) { inputs.random_bridge(edit rng, resolution) } else { 0 }
  input = inputs.random_capture(edit rng, format, Encoder(resolution), bridge)
  (codes, _) = model.codes_in(format, Encoder(resolution).tracks, input)
  choice = if each(false, true) {
    inputs.random_choice(edit rng, codes.size)
  } else {
    model.Choice {}
  }

  flags = (if keeps_going { " -k" } else { "" }) + if per_sample { " --per-sample" } else { "" }
  command = "-r {resolution} -f {format.name} -s {show.name}{flags}" + options_for(bridge, choice)
  model.Outcome { exit_code, stdout, stderr } =
    model.run(resolution, format, keeps_going, show, input, bridge, choice)
  with_tool(() => {
    write_file("in", input)
    expect run_command("{command} in") == CommandResult { exit_code, stdout, stderr }
    expect run_command(command, input: input) == CommandResult { exit_code, stdout, stderr }
  })
}

test "a pipe is waited for just until it settles the run, however its bytes are split" (
  seed: u32,
  format: capture.Format,
  keeps_going: Bool,
) with scenarios {
  var rng = random.new(seed)
  resolution = min(try rng.choice([4, 6, 8, 256, 360, 4096]), 1 << format.max_tracks)
  bridge = if rng.below(2) == 0 { inputs.random_bridge(edit rng, resolution) } else { 0 }
  tracks = Encoder(resolution).tracks
  input = inputs.random_capture(edit rng, format, Encoder(resolution), bridge)
  choice = inputs.random_choice(edit rng, model.codes_in(format, tracks, input).0.size)
  command = "-r {resolution} -f {format.name}{if keeps_going { " -k" } else { "" }}"
    + options_for(bridge, choice)
  needed = model.bytes_needed(resolution, format, keeps_going, input, bridge, choice)
  expected = model.run(resolution, format, keeps_going, :all, input, bridge, choice)
  with_tool(() => {
    process = start_command(command)
    var sent = 0
    while sent < (needed else input.size) {
      // Only a bad line may end the run sooner, before its line feed.
      (_, is_damaged) = model.codes_in(format, tracks, input[..sent])
      has_bad_line = is_damaged and not model.is_unfinished(format, tracks, input[..sent])
      expect process.wait_for_exit(1s) is none or has_bad_line

      piece = input[sent..needed else input.size].first_items(1 + rng.below(1 << rng.below(8)))
      process.type_bytes(piece)
      sent += piece.size
    }

    if needed is none { process.close_input() }
    expect process.wait_for_exit(1m) == expected.exit_code
    expect process.stdout() == expected.stdout and process.stderr() == expected.stderr
  })
}
