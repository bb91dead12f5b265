// Which values the options take, and which are refused.
import server/scenarios { CommandResult, run_command, write_file }
import ../main { rows, sample_capture, with_tool }

test "impossible resolutions are refused" with scenarios {
  with_tool(() => {
    result = run_command("in --resolution={each(-8, 0, 2, 7, (1 << 32) + 2)}")
    expect result.exit_code == 2 and result.stdout == ""
    expect result.stderr.contains("has to be an even number from 4 to 4294967296")
  })
}

test "a bridge is from 1 to a sixteenth of the resolution" with scenarios {
  with_tool(() => {
    options = each(
      "30 --bridge 2",
      "14 -b 1",
      "32 -b 0",
      "32 -b -1",
      "32 -b 3",
      "32 -b 1.5",
      "32 -b x",
      "32 -b",
      "32 --bridge=",
      "32 -b 99999999999999999999",
      "4294967296 -b 268435457",
    )
    result = run_command("-r {options}", input: "00111\n00101\n")
    expect result.exit_code == 2 and result.stdout == ""
    expect result.stderr.contains("--bridge")
  })
}

test "the longest bridge is allowed, and an empty capture has all of its summary" with scenarios {
  with_tool(() => {
    expect run_command("-r 4294967296 -b 268435456") == CommandResult {
      stdout: rows([]),
      stderr: "0 samples, 0 turn boundaries, 0 glitches, 0 dropouts, 0 catchups, longest gap 0\n",
    }
  })
}

test "a sample's number is a whole number from 1 up" with scenarios {
  with_tool(() => {
    value = each(" 0", " -1", " -99999999999999999999", " 1.5", " 1e3", " 1,000", " x", "=", "")
    option = each("--from", "--to")
    result = run_command("-r 8 in {option}{value}")
    expect result.exit_code == 2 and result.stdout == ""
    expect result.stderr.contains(option)
  })
}

test "a stretch can't start after its end" with scenarios {
  with_tool(() => {
    (from, to) = each(("4", "3"), ("99999999999999999999", "99999999999999999998"))
    write_file("shaft.txt", sample_capture)
    result = run_command("-r 8 --from {from} --to {to} shaft.txt")
    expect result.exit_code == 2 and result.stdout == ""
    expect result.stderr.contains("--from is above --to")
  })
}

test "a format that's too narrow is refused before any input is decoded" with scenarios {
  with_tool(() => {
    expect run_command("-r 258 -f u8", input: "00") == CommandResult {
      exit_code: 2,
      stderr: "graydec: this encoder's 9 tracks don't fit in a u8\n",
    }
  })
}
