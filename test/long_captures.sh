#!/bin/sh
# Decodes long captures, whole and in stretches, so that samples straddle the program's reads.
. "$(dirname "$0")/common.sh"

make_spinning_capture

both_decoders_print_every_row() {
  for decoder in "" --per-sample; do
    "$PROGRAM" -r 8 $decoder ../lines > out
    cmp ../rows out
    "$PROGRAM" -r 8 $decoder -f u16 ../words > out
    cmp ../rows out
  done
}
check both_decoders_print_every_row

# Some of these begin or end where a block does.
a_stretch_has_the_whole_captures_rows() {
  for stretch in 1,1 2,16384 16385,16386 131072,131073 131073,262144 262145,700005 999995,1000000
  do
    from=${stretch%,*} to=${stretch#*,}
    sed -n "1p; $((from + 1)),$((to + 1))p" ../rows > part
    for input in ../lines "-f u16 ../words" "--per-sample -f u16 ../words"; do
      "$PROGRAM" -r 8 --from $from --to $to $input > out 2> err
      cmp part out
    done
    cat ../lines | "$PROGRAM" -r 8 --from $from --to $to > out 2> piped_err
    cmp part out
    diff err piped_err
  done
}
check a_stretch_has_the_whole_captures_rows

a_stretch_ends_an_endless_capture() {
  yes 001 | "$PROGRAM" -r 8 --from 5000000 --to 5000000 2> summary | tail -n +2 > out
  echo '5000000,1,0,1,,,' | diff - out
  echo '1 sample, 0 turn boundaries, 0 glitches' | diff - summary
}
check a_stretch_ends_an_endless_capture

an_hour_at_100_khz_goes_through_a_pipe() {
  for _ in $(seq 360); do cat ../words; done |
    "$PROGRAM" -r 8 -f u16 -s glitches 2> summary | tail -n 1 > out
  echo '359999995,287999995,35999999,3,,glitch,100' | diff - out
  echo '360,000,000 samples, 35,999,999 turn boundaries, 36,000,000 glitches' | diff - summary
}
check an_hour_at_100_khz_goes_through_a_pipe
