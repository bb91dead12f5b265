# What the scripts here share. Each runs the built program, $PROGRAM, in an empty folder of its own.
set -eu

# Runs the check that it names in a new folder, so that no check sees another's files. The captures
# that the script has made are in the folder above.
check() {
  echo "checking $1"
  mkdir "$1"
  (cd "$1"; "$1")
}

# Makes a file this many times as long, which is a power of ten.
lengthen() {
  times=$2
  while [ "$times" -gt 1 ]; do
    for _ in 0 1 2 3 4 5 6 7 8 9; do cat "$1"; done > longer
    mv longer "$1"
    times=$((times / 10))
  done
}

# Makes a capture of a million samples, as text in `lines` and as u16 in `words`, and its `rows`.
# A disc of 8 counts makes 100,000 turns, each with a glitch at angle 3.
make_spinning_capture() {
  printf '%s\r\n' 000 001 011 010 100 010 110 111 101 100 > lines
  printf '\0\0\1\0\3\0\2\0\4\0\2\0\6\0\7\0\5\0\4\0' > words
  lengthen lines 100000
  lengthen words 100000

  awk 'BEGIN {
    print "sample,position,turn,angle,boundary,fault,reading"
    split("0 1 2 3 3 3 4 5 6 7", angles)
    for (turn = 0; turn < 100000; turn++) for (i = 1; i <= 10; i++)
      printf "%d,%d,%d,%d,%s,%s\n", 10 * turn + i, 8 * turn + angles[i], turn, angles[i],
        (i == 1 && turn > 0 ? "up" : ""), (i == 5 ? "glitch,100" : ",")
  }' > rows
}
