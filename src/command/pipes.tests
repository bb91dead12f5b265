// Input that stays open, and output that's closed early.
import server/scenarios { start_command }
import ../main { rows, sample_capture, with_tool }

test "a stretch ends the run though the pipe stays open" with scenarios {
  with_tool(() => {
    process = start_command("-r 8 --to 2")
    process.type_text("000\n".repeat(20))
    expect process.wait_for_exit(1m) == 0
    expect process.stdout() == rows(["1,0,0,0,,,", "2,0,0,0,,,"])
  })
}

test "a stretch ends once the pipe has brought the sample after it" with scenarios {
  with_tool(() => {
    (format, input) = each(("text", sample_capture), ("u8", "\u{5}\u{4}\u{0}\u{6}"))
    process = start_command("-r 8 -f {format} --to 3")
    process.type_text(input)
    expect process.wait_for_exit(1m) == 0
    expect process.stdout() == rows(["1,6,0,6,,,", "2,7,0,7,,,", "3,8,1,0,up,,"])
  })
}

test "a lost track ends the run though the pipe stays open" with scenarios {
  with_tool(() => {
    process = start_command("-r 8")
    process.type_text("000\n110\n110\n")
    expect process.wait_for_exit(1m) == 1
    expect process.stdout() == rows(["1,0,0,0,,,"])
  })
}

test "a reader that goes away ends the tool with 141" with scenarios {
  with_tool(() => {
    process = start_command("-r 8 in")
    process.close_output()
    expect process.wait_for_exit(1m) == 141
  })
}
