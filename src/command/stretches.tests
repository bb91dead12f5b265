// Printing one stretch with --from and --to.
import server/scenarios { CommandResult, run_command, write_file }
import ../main { rows, sample_capture, with_tool }

test "a stretch can start with a turn boundary, and end with a glitch" with scenarios {
  with_tool(() => {
    write_file("shaft.txt", sample_capture)
    expect run_command("-r 8 --from 3 --to 4 shaft.txt") == CommandResult {
      stdout: rows(["3,8,1,0,up,,", "4,8,1,0,,glitch,110"]),
      stderr: "2 samples, 1 turn boundary, 1 glitch\n",
    }
  })
}

test "the last sample of a stretch can be a glitch" with scenarios {
  with_tool(() => {
    expect run_command("-r 8 -s glitches --to 4 in") == CommandResult {
      stdout: rows(["4,8,1,0,,glitch,110"]),
      stderr: "4 samples, 1 turn boundary, 1 glitch\n",
    }
  })
}

test "boundaries and glitches before a stretch aren't counted" with scenarios {
  with_tool(() => {
    input = "001\n111\n001\n000\n100\n101\n111\n"
    expect run_command("-r 8 --per-sample --from 6", input: input) == CommandResult {
      stdout: rows(["6,-2,-1,6,,,", "7,-3,-1,5,,,"]),
      stderr: "2 samples, 0 turn boundaries, 0 glitches\n",
    }
  })
}

test "the longest gap has only the stretch's dropouts" with scenarios {
  with_tool(() => {
    input = "100011\n100001\n010001\n111100\n010001\n111100\n000011\n000010\n011110\n000010\n"
    expect run_command("-r 64 -b 4 -s events --from 5 --to 7", input: input) == CommandResult {
      stdout: rows([
        "5,62,0,62,,dropout,010001", "6,62,0,62,,dropout,111100", "7,66,1,2,up,catchup,000011",
      ]),
      stderr: "3 samples, 1 turn boundary, 0 glitches, 2 dropouts, 1 catchup, longest gap 2\n",
    }
  })
}

test "a stretch may end any distance past the capture" with scenarios {
  with_tool(() => {
    to = each("6", "7", "9223372036854775807", "99999999999999999999")
    expect run_command("-r 8 --to {to} in") == run_command("-r 8 in")
  })
}

test "a stretch past the capture's end is empty" with scenarios {
  with_tool(() => {
    write_file("shaft.txt", sample_capture)
    options = each("--from 7 --to 100", "--from 9223372036854775807", "--from 99999999999999999999")
    expect run_command("-r 8 {options} shaft.txt")
      == CommandResult { stdout: rows([]), stderr: "0 samples, 0 turn boundaries, 0 glitches\n" }
  })
}

test "--to ends the run before any later trouble" with scenarios {
  with_tool(() => {
    expect run_command("-r 8 --to 3", input: "000\n001\n011\n111\n111\noops\n") == CommandResult {
      stdout: rows(["1,0,0,0,,,", "2,1,0,1,,,", "3,2,0,2,,,"]),
      stderr: "3 samples, 0 turn boundaries, 0 glitches\n",
    }
  })
}

test "damage just after a stretch matters only if that ends with a jump" with scenarios {
  with_tool(() => {
    command = "-r 8 --to 2" + each("", " -k")
    expect run_command(command, input: "000\n001\n0x1\n") == CommandResult {
      stdout: rows(["1,0,0,0,,,", "2,1,0,1,,,"]),
      stderr: "2 samples, 0 turn boundaries, 0 glitches\n",
    }

    expect run_command(command, input: "000\n110\n000\n0x1\n").exit_code == 0
    for input in ["000\n110\n0x1\n", "000\n0x1\n"] {
      damaged = run_command(command, input: input)
      expect damaged.exit_code == 2
      expect damaged == run_command(command.replace(" --to 2", ""), input: input)
    }
  })
}

test "a stretch can be one sample, just before damage" with scenarios {
  with_tool(() => {
    expect run_command("-r 8 --from 2 --to 2", input: "010\n110\n1x0\n") == CommandResult {
      stdout: rows(["2,4,0,4,,,"]),
      stderr: "1 sample, 0 turn boundaries, 0 glitches\n",
    }
  })
}

test "damage before a stretch ends the run" with scenarios {
  with_tool(() => {
    expect run_command("-r 8 --from 3", input: "000\n0x1\n001\n") == CommandResult {
      exit_code: 2,
      stdout: rows([]),
      stderr: "graydec: line 2 should have 3 digits, each 0 or 1\n",
    }
  })
}

// These are the angles 0, 1, 2, a slip to 5, 5 and 6.
const slipped_capture = "000\n001\n011\n111\n111\n101\n"
const lost_at_slip = "graydec: lost track at sample 4, a jump that isn't a glitch\n"

test "a slip in a stretch, or before it, stops the run" with scenarios {
  with_tool(() => {
    expect run_command("-r 8 --from 2 --to 5", input: slipped_capture) == CommandResult {
      exit_code: 1,
      stdout: rows(["2,1,0,1,,,", "3,2,0,2,,,"]),
      stderr: lost_at_slip,
    }

    expect run_command("-r 8 --from {each(4, 5, 6, 7)}", input: slipped_capture)
      == CommandResult { exit_code: 1, stdout: rows([]), stderr: lost_at_slip }
  })
}

test "--keep-going tells of a slip before the stretch, if that has any samples" with scenarios {
  with_tool(() => {
    expect run_command("-r 8 -k --from 6", input: slipped_capture) == CommandResult {
      exit_code: 1,
      stdout: rows(["6,6,0,6,,,"]),
      stderr: "graydec: guessing the turn count from sample 4 on\n"
        + "1 sample, 0 turn boundaries, 0 glitches\n"
        + lost_at_slip,
    }

    expect run_command("-r 8 -k --from 7", input: slipped_capture)
      == CommandResult { stdout: rows([]), stderr: "0 samples, 0 turn boundaries, 0 glitches\n" }
  })
}

test "a stretch's turn count includes a slip into another turn before it" with scenarios {
  with_tool(() => {
    input = "101\n100\n011\n011\n010\n110\n"
    expect run_command("-r 8 -k --from 5", input: input) == CommandResult {
      exit_code: 1,
      stdout: rows(["5,11,1,3,,,", "6,12,1,4,,,"]),
      stderr: "graydec: guessing the turn count from sample 3 on\n"
        + "2 samples, 0 turn boundaries, 0 glitches\n"
        + "graydec: lost track at sample 3, a jump that isn't a glitch\n",
    }
  })
}
