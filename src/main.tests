// These tests run the real main on a simulated machine, with captures that decode without trouble.
// The rest are in command/, with a file for each subject, and they share the helpers here.
import server/scenarios { CommandResult, run_command, write_file }

// On a disc of 8 counts, these are the angles 6, 7, 0, a glitch, 0 and 7.
pub const sample_capture = "101\n100\n000\n110\n000\n100\n"

pub fn with_tool(scene: fn()) {
  scenarios.run(main, autostart: false, files: [("in", sample_capture)], scene)
}

pub fn rows(lines: [Str]) -> Text { report.header + lines.map(line => "{line}\n").join("") }

test "positions, turn boundaries and glitches" with scenarios {
  with_tool(() => {
    expected = CommandResult {
      stdout: rows([
        "1,6,0,6,,,", "2,7,0,7,,,", "3,8,1,0,up,,", "4,8,1,0,,glitch,110", "5,8,1,0,,,",
        "6,7,0,7,down,,",
      ]),
      stderr: "6 samples, 2 turn boundaries, 1 glitch\n",
    }

    expect run_command("-r 8 in") == expected
    expect run_command("-r 8 in --per-sample") == expected
    expect run_command("--resolution 8", input: sample_capture) == expected
    expect run_command("-r 8 -", input: sample_capture) == expected
  })
}

test "--show lists just the turn boundaries, the glitches or both" with scenarios {
  with_tool(() => {
    (up, glitch, down) = ("3,8,1,0,up,,", "4,8,1,0,,glitch,110", "6,7,0,7,down,,")
    stderr = "6 samples, 2 turn boundaries, 1 glitch\n"
    expect run_command("-r 8 in --show turns") == CommandResult { stdout: rows([up, down]), stderr }
    expect run_command("-r 8 in --show glitches")
      == CommandResult { stdout: rows([glitch]), stderr }
    expect run_command("-r 8 in --show events")
      == CommandResult { stdout: rows([up, glitch, down]), stderr }
  })
}

test "below zero, the turn is negative and the angle isn't" with scenarios {
  with_tool(() => {
    expect run_command("-r 8", input: "000\n100").stdout == rows(["1,0,0,0,,,", "2,-1,-1,7,down,,"])
  })
}

test "an empty capture has no rows" with scenarios {
  with_tool(() => {
    expect run_command("-r 8")
      == CommandResult { stdout: rows([]), stderr: "0 samples, 0 turn boundaries, 0 glitches\n" }
  })
}

test "a file from Windows decodes the same" with scenarios {
  with_tool(() => {
    input = "\u{feff}" + sample_capture.replace("\n", "\r\n")
    expect run_command("-r 8", input: input) == run_command("-r 8 in")
  })
}

test "raw words decode as text does" with scenarios {
  with_tool(() => {
    expected = run_command("-r 8 in")
    codes: List<u8> = [0b101, 0b100, 0b000, 0b110, 0b000, 0b100]
    expect run_command("-r 8 -f u8", input: codes) == expected
    expect run_command("-r 8 -f u16", input: codes.flat_map(code => [code, 0])) == expected
    expect run_command("-r 8 -f u32", input: codes.flat_map(code => [code, 0, 0, 0])) == expected
  })
}

test "a bit above the tracks is shown in the glitch" with scenarios {
  with_tool(() => {
    expect run_command("-r 8 -f u8", input: [0, 0b10000, 0]).stdout
      == rows(["1,0,0,0,,,", "2,0,0,0,,glitch,10000", "3,0,0,0,,,"])
  })
}

test "a file from Windows needs no ending on its last line" with scenarios {
  with_tool(() => {
    write_file("windows.txt", "\u{feff}000\r\n100\r\n101")
    expect run_command("-r 8 windows.txt") == CommandResult {
      stdout: rows(["1,0,0,0,,,", "2,-1,-1,7,down,,", "3,-2,-1,6,,,"]),
      stderr: "3 samples, 1 turn boundary, 0 glitches\n",
    }
  })
}

test "bytes that look like text are still raw words" with scenarios {
  with_tool(() => {
    expect run_command("-r 64 -f u8 -", input: "01q3") == CommandResult {
      stdout: rows(["1,32,0,32,,,", "2,33,0,33,,,", "3,33,0,33,,glitch,1110001", "4,34,0,34,,,"]),
      stderr: "4 samples, 0 turn boundaries, 1 glitch\n",
    }
  })
}

test "the largest disc uses all 32 tracks" with scenarios {
  with_tool(() => {
    expect run_command("-r 4294967296 -f u32", input: "AAAA@AAA@AAaAAAA") == CommandResult {
      stdout: rows([
        "1,2122219134,0,2122219134,,,", "2,2122219135,0,2122219135,,,",
        "3,2122219135,0,2122219135,,glitch,01100001010000010100000101000000",
        "4,2122219134,0,2122219134,,,",
      ]),
      stderr: "4 samples, 0 turn boundaries, 1 glitch\n",
    }
  })
}
