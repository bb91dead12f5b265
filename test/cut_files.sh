#!/bin/sh
# Cuts a file short while the program is reading it.
. "$(dirname "$0")/common.sh"

# Runs the program on `w`, a file of $1 zeros, which is cut to $2 bytes once the first row has come.
# The other arguments are the program's. It leaves the last row in `out`, and the messages in `err`.
cut_while_read() {
  head -c "$1" /dev/zero > w
  cut=$2
  shift 2
  { "$PROGRAM" -r 8 -f u16 "$@" 2> err || echo "exit $?" >> err; } |
    { read -r _; read -r _; truncate -s "$cut" w; tail -n 1; } > out
}

a_cut_after_a_stretch_leaves_it_alone() {
  cut_while_read 4000000 3980000 --to 1989000 w
  echo '1989000,0,0,0,,,' | diff - out
  echo '1,989,000 samples, 0 turn boundaries, 0 glitches' | diff - err
}
check a_cut_after_a_stretch_leaves_it_alone

# The first file is long enough to be shared among the cores, and the second isn't.
a_stretch_needs_just_the_next_sample_whole() {
  for size in 4000000 200000; do
    last=$((size / 2 - 1000))
    cut_while_read $size $((2 * last + 2)) --to $last w
    echo "$last,0,0,0,,," | diff - out
    grep -q ' samples, 0 turn boundaries, 0 glitches$' err
    cut_while_read $size $((2 * last + 1)) --to $last w
    echo "$((last - 1)),0,0,0,,," | diff - out
    printf '%s\n' 'graydec: "w" was cut short while it was being read' 'exit 2' | diff - err
  done
}
check a_stretch_needs_just_the_next_sample_whole
