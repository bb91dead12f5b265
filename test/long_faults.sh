#!/bin/sh
# Decodes long captures that go wrong. A long file is shared among the cores, and a pipe is read in
# order, but their answers are the same.
. "$(dirname "$0")/common.sh"

# Both of these go wrong at sample 600,001.
make_spinning_capture
{ head -c 3000000 lines; printf '%s' 0; cat lines; } > damaged
{ head -c 3000000 lines; printf '%s\n' 110 110; cat lines; } > jumpy

a_file_and_a_pipe_stop_in_the_same_place() {
  for name in ../damaged ../jumpy; do
    "$PROGRAM" -r 8 $name > out 2> err || echo "exit $?" >> err
    cat $name | "$PROGRAM" -r 8 > piped 2> piped_err || echo "exit $?" >> piped_err
    head -n 600001 ../rows | cmp - out
    cmp out piped
    diff err piped_err
    tail -n 1 err >> codes
  done
  printf 'exit 2\nexit 1\n' | diff - codes
}
check a_file_and_a_pipe_stop_in_the_same_place

trouble_spares_an_earlier_stretch_but_not_a_later_one() {
  for name in ../damaged ../jumpy; do
    "$PROGRAM" -r 8 --from 599991 --to 600000 $name > out
    sed -n '1p; 599992,600001p' ../rows | cmp - out
    "$PROGRAM" -r 8 --from 900000 $name > out 2> /dev/null || echo "exit $?" >> codes
    head -n 1 ../rows | cmp - out
  done
  printf 'exit 2\nexit 1\n' | diff - codes
}
check trouble_spares_an_earlier_stretch_but_not_a_later_one

# This capture has slips and strays all along.
any_number_of_cores_gives_a_pipes_answers() {
  awk 'BEGIN { srand(1); for (i = 0; i < 2200000; i++) printf "%c", 48 + int(rand() * 8) }' > noise
  { printf '\0\0\0\0'; tr '0-7' '\0\0\0\0\0\0\1\3' < noise; printf '\0'; } > noisy
  for format in u8 u16 u32; do
    cat noisy | { "$PROGRAM" -r 8 -k -f $format 2>&1 || echo "exit $?"; } | cksum > piped
    for count in 1 3; do
      { STET_CORES=$count "$PROGRAM" -r 8 -k -f $format noisy 2>&1 || echo "exit $?"; } |
        cksum > out
      cmp piped out
    done
  done
}
check any_number_of_cores_gives_a_pipes_answers

# This catchup goes as far as it may, from the largest disc's last angle to 1,000,002, which has the
# code 0x8e363.
a_bridge_carries_a_gap_from_block_to_block() {
  printf '\0\0\0\100' > upset
  lengthen upset 1000000
  { printf '\0\0\0\200'; cat upset; printf '\143\343\10\0\143\343\10\0'; } > gap
  cat > bridged <<END
sample,position,turn,angle,boundary,fault,reading
1000002,4295967298,1,1000002,up,catchup,00000000000010001110001101100011
1,000,003 samples, 1 turn boundary, 0 glitches, 1,000,000 dropouts, 1 catchup, longest gap 1,000,000
END
  for options in "-b 1000000" "-b 268435456" "-b 1000000 --per-sample"; do
    "$PROGRAM" -r 4294967296 -f u32 -s turns $options gap > out 2>&1
    diff bridged out
    cat gap | "$PROGRAM" -r 4294967296 -f u32 -s turns $options > out 2>&1
    diff bridged out
  done
  "$PROGRAM" -r 4294967296 -f u32 -s turns -b 999999 gap > /dev/null 2> err || echo "exit $?" >> err
  printf '%s\n' "graydec: lost track at sample 1000001, a jump that isn't a glitch" 'exit 1' |
    diff - err
}
check a_bridge_carries_a_gap_from_block_to_block
