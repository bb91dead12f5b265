// Jumps that lose the track, and how the user is told of a guessed turn count.
import server/scenarios { CommandResult, becomes_true, run_command, start_command, write_file }
import ../main { rows, with_tool }

test "a jump that isn't a glitch stops the run" with scenarios {
  with_tool(() => {
    expect run_command("-r 8", input: "000\n" + each("110\n110\n", "110\n010\n000\n", "110\n"))
      == CommandResult {
        exit_code: 1,
        stdout: rows(["1,0,0,0,,,"]),
        stderr: "graydec: lost track at sample 2, a jump that isn't a glitch\n",
      }
  })
}

test "--keep-going marks each jump, and still fails" with scenarios {
  with_tool(() => {
    // The angles are 6, 3, 1, 1 and 5.
    expect run_command("-r 8 -k", input: "101\n010\n001\n001\n111\n") == CommandResult {
      exit_code: 1,
      stdout: rows([
        "1,6,0,6,,,", "2,6,0,6,,stray,010", "3,9,1,1,up,slip,001", "4,9,1,1,,,",
        "5,9,1,1,,stray,111",
      ]),
      stderr: "graydec: guessing the turn count from sample 2 on\n"
        + "5 samples, 1 turn boundary, 0 glitches\n"
        + "graydec: lost track at sample 2, a jump that isn't a glitch\n",
    }

    expect run_command("-r 8 -k in") == run_command("-r 8 in")
  })
}

test "a guessed turn is reported even if the file then turns out to be damaged" with scenarios {
  with_tool(() => {
    expect run_command("-r 8 -k -s turns", input: "101\n001\n001\n0\n") == CommandResult {
      exit_code: 2,
      stdout: rows(["2,9,1,1,up,slip,001"]),
      stderr: "graydec: guessing the turn count from sample 2 on\n"
        + "graydec: lost track at sample 2, a jump that isn't a glitch\n"
        + "graydec: line 4 should have 3 digits, each 0 or 1\n",
    }
  })
}

// With `--show turns`, no row marks the slip, so only the message does.
test "a guessed turn is reported even if the output is then lost" with scenarios {
  with_tool(() => {
    write_file("spin", "000\n110\n110\n" + "111\n101\n100\n000\n001\n011\n010\n110\n".repeat(2))
    Stdout.write_unbuffered.answer_next(:done)
    Stdout.write_unbuffered.answer_next(:failed(:closed))
    expect run_command("-r 8 -k -s turns spin") == CommandResult {
      exit_code: 141,
      stderr: "graydec: guessing the turn count from sample 2 on\n"
        + "graydec: lost track at sample 2, a jump that isn't a glitch\n",
    }
  })
}

test "a guessed turn is reported even if the run is then killed" with scenarios {
  with_tool(() => {
    process = start_command("-r 8 -k -s turns")
    process.type_text("000\n110\n110\n111\n101\n100\n" + "000\n".repeat(20))
    expect becomes_true(1m, () => process.stdout() == rows(["7,8,1,0,up,,"]))
    process.signal(each(:int, :term, :kill))
    _ = process.wait_for_exit(1m)
    expect process.stderr() == "graydec: guessing the turn count from sample 2 on\n"
  })
}

test "a slip of exactly half a turn stays in the same turn, either way" with scenarios {
  with_tool(() => {
    expect run_command("-r 16 -k", input: "0001\n1101\n1101\n0001\n0001\n") == CommandResult {
      exit_code: 1,
      stdout: rows([
        "1,1,0,1,,,", "2,9,0,9,,slip,1101", "3,9,0,9,,,", "4,1,0,1,,slip,0001", "5,1,0,1,,,",
      ]),
      stderr: "graydec: guessing the turn count from sample 2 on\n"
        + "5 samples, 0 turn boundaries, 0 glitches\n"
        + "graydec: lost track at sample 2, a jump that isn't a glitch\n",
    }
  })
}
