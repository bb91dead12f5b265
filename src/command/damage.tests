// Input that can't all be decoded, such as a bad line or an unfinished last sample.
import server/scenarios { CommandResult, run_command, write_file }
import ../main { rows, sample_capture, with_tool }
import ../model

fn ends_partway(sample: Int) -> Text { "graydec: the file ends partway through sample {sample}\n" }

test "input that can't be decoded at all" with scenarios {
  with_tool(() => {
    expect run_command("-r 8 x")
      == CommandResult { exit_code: 2, stderr: "graydec: \"x\": no such file or folder\n" }
    expect run_command("-r 6", input: "000\n") == CommandResult {
      exit_code: 2,
      stdout: rows([]),
      stderr: "graydec: the first sample isn't a code of this encoder\n",
    }
  })
}

test "the samples before a damaged line are printed" with scenarios {
  with_tool(() => {
    stderr = "graydec: line 3 should have 3 digits, each 0 or 1\n"
    expect run_command("-r 8", input: "000\n001\n0x1\n001\n")
      == CommandResult { exit_code: 2, stdout: rows(["1,0,0,0,,,", "2,1,0,1,,,"]), stderr }
    expect run_command("-r 8", input: "000\n110\n0x1\n001\n")
      == CommandResult { exit_code: 2, stdout: rows(["1,0,0,0,,,"]), stderr }
  })
}

test "a last line that nothing could finish is a bad line" with scenarios {
  with_tool(() => {
    last = each("01\n", "01\r", "\r", "0x", "0110", "011\r\r", "01\n011")
    expect run_command("-r 8", input: "000\n001\n{last}") == CommandResult {
      exit_code: 2,
      stdout: rows(["1,0,0,0,,,", "2,1,0,1,,,"]),
      stderr: "graydec: line 3 should have 3 digits, each 0 or 1\n",
    }
  })
}

test "an unfinished last line gets the summary, and isn't called a bad line" with scenarios {
  with_tool(() => {
    (command, input) = each(("-r 8", "000\n001\n01"), ("-r 8 --per-sample", "000\r\n001\r\n011\r"))
    expect run_command(command, input: input) == CommandResult {
      exit_code: 2,
      stdout: rows(["1,0,0,0,,,", "2,1,0,1,,,"]),
      stderr: "2 samples, 0 turn boundaries, 0 glitches\n" + ends_partway(3),
    }
  })
}

test "words that are cut short, or too narrow for the encoder" with scenarios {
  with_tool(() => {
    expect run_command("-r 8 -f u16", input: [1, 0, 1]) == CommandResult {
      exit_code: 2,
      stdout: rows(["1,1,0,1,,,"]),
      stderr: "1 sample, 0 turn boundaries, 0 glitches\n" + ends_partway(2),
    }

    expect run_command("-r 256 -f u8").exit_code == 0
    expect run_command("-r 258 -f u8") == CommandResult {
      exit_code: 2,
      stderr: "graydec: this encoder's 9 tracks don't fit in a u8\n",
    }
  })
}

test "a clean log that's cut at any byte is never said to have a bad line" with scenarios {
  resolution = each(4, 360, 1 << 16)
  (disc, tracks) = (model.disc_of(resolution), model.tracks_of(resolution))
  (mark, ending) = each(("", "\n"), ("\u{feff}", "\r\n"))
  log = mark + disc[..3].map(code => code.to_radix(2, tracks) + ending).join("")
  line_size = tracks + ending.size
  with_tool(() => {
    for size in mark.size..=log.size {
      result = run_command("-r {resolution}", input: log.bytes[..size])
      (lines, left_over) = ((size - mark.size) / line_size, (size - mark.size) % line_size)
      samples = lines + Int(left_over == tracks)
      summary = "{samples.with_noun("sample", "samples")}, 0 turn boundaries, 0 glitches\n"
      expect result.stdout.lines().size == 1 + samples
      expect (result.exit_code, result.stderr)
        == if left_over == 0 or left_over == tracks {
          (0, summary)
        } else {
          (2, summary + ends_partway(samples + 1))
        }
    }
  })
}

test "an unfinished capture's summary counts the samples that --show all prints" with scenarios {
  with_tool(() => {
    write_file("live.txt", sample_capture + "1")
    expect run_command("-r 8 -s events live.txt") == CommandResult {
      exit_code: 2,
      stdout: rows(["3,8,1,0,up,,", "4,8,1,0,,glitch,110", "6,7,0,7,down,,"]),
      stderr: "6 samples, 2 turn boundaries, 1 glitch\n" + ends_partway(7),
    }

    expect run_command("-r 65536 -f u16", input: "AA@A@") == CommandResult {
      exit_code: 2,
      stdout: rows(["1,32382,0,32382,,,", "2,32383,0,32383,,,"]),
      stderr: "2 samples, 0 turn boundaries, 0 glitches\n" + ends_partway(3),
    }

    // Sample 4 is a jump that may have been a glitch, so it has no row.
    expect run_command("-r 8 --from 2", input: "000\n001\n011\n101\n01") == CommandResult {
      exit_code: 2,
      stdout: rows(["2,1,0,1,,,", "3,2,0,2,,,"]),
      stderr: "2 samples, 0 turn boundaries, 0 glitches\n" + ends_partway(5),
    }
  })
}

test "an unfinished capture's summary comes before the word on a lost track" with scenarios {
  with_tool(() => {
    input = "0110\n0111\n1010\n0100\n1100\n0001\n110"
    expect run_command("-r 16 -b 1 -k", input: input) == CommandResult {
      exit_code: 2,
      stdout: rows([
        "1,4,0,4,,,", "2,5,0,5,,,", "3,5,0,5,,dropout,1010", "4,7,0,7,,catchup,0100", "5,8,0,8,,,",
        "6,8,0,8,,stray,0001",
      ]),
      stderr: "graydec: guessing the turn count from sample 6 on\n"
        + "6 samples, 0 turn boundaries, 0 glitches, 1 dropout, 1 catchup, longest gap 1\n"
        + "graydec: lost track at sample 6, a jump that isn't a glitch\n"
        + ends_partway(7),
    }
  })
}

test "a blank line is damage, even just after a stretch that ends with a jump" with scenarios {
  with_tool(() => {
    expect run_command("-r 8 --to 2", input: "000\n110\n\n000\n") == CommandResult {
      exit_code: 2,
      stdout: rows(["1,0,0,0,,,"]),
      stderr: "graydec: line 3 should have 3 digits, each 0 or 1\n",
    }
  })
}

test "a first code that the disc doesn't have is refused, though a good one follows"
    with scenarios {
  with_tool(() => {
    expect run_command("-r 6", input: "100\n101\n") == CommandResult {
      exit_code: 2,
      stdout: rows([]),
      stderr: "graydec: the first sample isn't a code of this encoder\n",
    }
  })
}
