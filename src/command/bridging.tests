// Riding through short gaps with --bridge.
import server/scenarios { CommandResult, run_command, write_file }
import ../main { rows, with_tool }

test "a bad reading that hides a step is bridged" with scenarios {
  with_tool(() => {
    write_file("shaft.txt", "0110\n0111\n1010\n0100\n1100\n")
    expect run_command("-r 16 --bridge 1 shaft.txt") == CommandResult {
      stdout: rows([
        "1,4,0,4,,,", "2,5,0,5,,,", "3,5,0,5,,dropout,1010", "4,7,0,7,,catchup,0100", "5,8,0,8,,,",
      ]),
      stderr: "5 samples, 0 turn boundaries, 0 glitches, 1 dropout, 1 catchup, longest gap 1\n",
    }
  })
}

test "--show events lists dropouts and catchups" with scenarios {
  with_tool(() => {
    input = "01101\n11101\n11101\n01101\n11110\n01101\n10101\n01110\n01111\n"
    expect run_command("-r 32 -b 2 -s events", input: input) == CommandResult {
      stdout: rows([
        "2,9,0,9,,dropout,11101", "3,9,0,9,,dropout,11101", "5,9,0,9,,glitch,11110",
        "7,9,0,9,,dropout,10101", "8,11,0,11,,catchup,01110",
      ]),
      stderr: "9 samples, 0 turn boundaries, 1 glitch, 3 dropouts, 1 catchup, longest gap 2\n",
    }
  })
}

test "--show turns lists a catchup into another turn" with scenarios {
  with_tool(() => {
    input =
      "001101011\n001101010\n000000000\n000000000\n101101001\n101101000\n101111001\n101111011\n"
    expect run_command("-r 360 -b 22 -s turns", input: input) == CommandResult {
      stdout: rows(["5,-3,-1,357,down,catchup,101101001"]),
      stderr: "8 samples, 1 turn boundary, 0 glitches, 2 dropouts, 2 catchups, longest gap 2\n",
    }
  })
}

test "--show glitches lists no more with a bridge" with scenarios {
  with_tool(() => {
    input = "00111\n00100\n00101\n00101\n"
    expect run_command("-r 32 -b 2 -s glitches", input: input) == CommandResult {
      stdout: rows(["2,5,0,5,,glitch,00100"]),
      stderr: "4 samples, 0 turn boundaries, 1 glitch, 0 dropouts, 0 catchups, longest gap 0\n",
    }
  })
}

test "a catchup reaches further after a longer gap" with scenarios {
  with_tool(() => {
    input =
      "100111\n100011\n100001\n000011\n000011\n000011\n001100\n001100\n001100\n001100\n001100\n"
    expect run_command("-r 64 -b 3 --per-sample", input: input) == CommandResult {
      stdout: rows([
        "1,58,0,58,,,", "2,61,0,61,,catchup,100011", "3,62,0,62,,,", "4,62,0,62,,dropout,000011",
        "5,66,1,2,up,catchup,000011", "6,66,1,2,,,", "7,66,1,2,,dropout,001100",
        "8,66,1,2,,dropout,001100", "9,66,1,2,,dropout,001100", "10,72,1,8,,catchup,001100",
        "11,72,1,8,,,",
      ]),
      stderr: "11 samples, 1 turn boundary, 0 glitches, 4 dropouts, 3 catchups, longest gap 3\n",
    }
  })
}

test "a gap that outlasts the bridge stops the run, after its dropouts' rows" with scenarios {
  with_tool(() => {
    input = "00010\n01101\n01101\n01101\n01101\n"
    expect run_command("-r 32 -b 2", input: input) == CommandResult {
      exit_code: 1,
      stdout: rows(["1,3,0,3,,,", "2,3,0,3,,dropout,01101", "3,3,0,3,,dropout,01101"]),
      stderr: "graydec: lost track at sample 4, a jump that isn't a glitch\n",
    }
  })
}

test "--keep-going bridges again once a sample is accepted" with scenarios {
  with_tool(() => {
    input = "0011\n1101\n1011\n0111\n0111\n0101\n1100\n1100\n0001\n"
    expect run_command("-r 16 -b 1 -k", input: input) == CommandResult {
      exit_code: 1,
      stdout: rows([
        "1,2,0,2,,,", "2,2,0,2,,dropout,1101", "3,2,0,2,,stray,1011", "4,5,0,5,,slip,0111",
        "5,5,0,5,,,", "6,6,0,6,,,", "7,8,0,8,,catchup,1100", "8,8,0,8,,,", "9,8,0,8,,stray,0001",
      ]),
      stderr: "graydec: guessing the turn count from sample 3 on\n"
        + "9 samples, 0 turn boundaries, 0 glitches, 1 dropout, 1 catchup, longest gap 1\n"
        + "graydec: lost track at sample 3, a jump that isn't a glitch\n",
    }
  })
}

test "a jump just before damage isn't a dropout" with scenarios {
  with_tool(() => {
    expect run_command("-r 32 -b 2", input: "00000\n11000\n11000\nx\n") == CommandResult {
      exit_code: 2,
      stdout: rows(["1,0,0,0,,,", "2,0,0,0,,dropout,11000"]),
      stderr: "graydec: line 4 should have 5 digits, each 0 or 1\n",
    }
  })
}
