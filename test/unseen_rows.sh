#!/bin/sh
# Long runs whose rows aren't all seen, because the reader leaves, the run is killed or a stretch
# leaves them out. A guessed turn count still never goes out in silence.
. "$(dirname "$0")/common.sh"

make_spinning_capture
{ printf '%s\n' 110 110; cat lines; } > slipped
warned='graydec: guessing the turn count from sample 3 on'
told="graydec: lost track at sample 3, a jump that isn't a glitch"

every_core_stops_once_nobody_is_reading() {
  { "$PROGRAM" -r 8 < ../lines || echo $? > code; } | head -n 100000 > /dev/null
  echo 141 | diff - code
}
check every_core_stops_once_nobody_is_reading

a_guess_is_told_though_the_reader_leaves() {
  "$PROGRAM" -r 8 -k -s turns ../slipped 2> err | head -n 3 > /dev/null
  printf '%s\n' "$warned" "$told" | diff - err
  cat ../slipped | "$PROGRAM" -r 8 -k -s turns 2> err | head -n 3 > /dev/null
  printf '%s\n' "$warned" "$told" | diff - err
}
check a_guess_is_told_though_the_reader_leaves

a_guess_is_told_though_it_was_long_before_the_stretch() {
  "$PROGRAM" -r 8 -k --from 900003 --to 900003 ../slipped > /dev/null 2> err ||
    echo "exit $?" >> err
  printf '%s\n' "$warned" '1 sample, 1 turn boundary, 0 glitches' "$told" 'exit 1' | diff - err
}
check a_guess_is_told_though_it_was_long_before_the_stretch

# The kill comes while the cores wait for the reader.
a_guess_is_told_though_the_run_is_killed() {
  mkfifo pipe
  "$PROGRAM" -r 8 -k -s turns ../slipped > pipe 2> err &
  { head -n 3 > /dev/null; kill -KILL $!; wait $! || true; } < pipe 2> /dev/null
  echo "$warned" | diff - err
}
check a_guess_is_told_though_the_run_is_killed
