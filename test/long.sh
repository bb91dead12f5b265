#!/bin/sh
# Runs long captures through the built program, $PROGRAM, so that samples straddle its reads.
set -eu

# Writes a file ten times as long for each argument after its name.
lengthen() {
  name=$1
  shift
  for _ in "$@"; do
    for _ in 0 1 2 3 4 5 6 7 8 9; do cat "$name"; done > longer
    mv longer "$name"
  done
}

# One turn of a disc of 8 counts, with a glitch at angle 3.
printf '%s\r\n' 000 001 011 010 100 010 110 111 101 100 > lines
printf '\0\0\1\0\3\0\2\0\4\0\2\0\6\0\7\0\5\0\4\0' > words
lengthen lines 10 100 1000 10000 100000
lengthen words 10 100 1000 10000 100000

awk 'BEGIN {
  print "sample,position,turn,angle,boundary,fault,reading"
  split("0 1 2 3 3 3 4 5 6 7", angles)
  for (turn = 0; turn < 100000; turn++) for (i = 1; i <= 10; i++)
    printf "%d,%d,%d,%d,%s,%s\n", 10 * turn + i, 8 * turn + angles[i], turn, angles[i],
      (i == 1 && turn > 0 ? "up" : ""), (i == 5 ? "glitch,100" : ",")
}' > expected

for path in "" --per-sample; do
  "$PROGRAM" -r 8 $path lines > out
  cmp expected out
  "$PROGRAM" -r 8 $path -f u16 words > out
  cmp expected out
done

# A stretch has the same rows as the whole capture. Some of these begin or end where a block does.
for stretch in 1,1 2,16384 16385,16386 131072,131073 131073,262144 262145,700005 999995,1000000; do
  from=${stretch%,*} to=${stretch#*,}
  sed -n "1p; $((from + 1)),$((to + 1))p" expected > part
  for input in lines "-f u16 words" "--per-sample -f u16 words"; do
    "$PROGRAM" -r 8 --from $from --to $to $input > out 2> err
    cmp part out
  done
  cat lines | "$PROGRAM" -r 8 --from $from --to $to > out 2> piped_err
  cmp part out
  diff err piped_err
done

# The run ends with its stretch, even if the capture never does.
yes 001 | "$PROGRAM" -r 8 --from 5000000 --to 5000000 2> summary | tail -n +2 > out
echo '5000000,1,0,1,,,' | diff - out
echo '1 sample, 0 turn boundaries, 0 glitches' | diff - summary

# An hour at 100 kHz, through a pipe.
for _ in $(seq 360); do cat words; done | "$PROGRAM" -r 8 -f u16 -s glitches 2> summary | tail -n 1 > out
echo '359999995,287999995,35999999,3,,glitch,100' | diff - out
echo '360,000,000 samples, 35,999,999 turn boundaries, 36,000,000 glitches' | diff - summary

# A long file is shared among the cores, and a pipe is read in order. They stop in the same place.
{ head -c 3000000 lines; printf '%s' 0; cat lines; } > damaged
{ head -c 3000000 lines; printf '%s\n' 110 110; cat lines; } > jumpy
for name in damaged jumpy; do
  "$PROGRAM" -r 8 $name > out 2> err || echo "exit $?" >> err
  cat $name | "$PROGRAM" -r 8 > piped 2> piped_err || echo "exit $?" >> piped_err
  head -n 600001 expected | cmp - out
  cmp out piped
  diff err piped_err
  tail -n 1 err >> codes
done
printf 'exit 2\nexit 1\n' | diff - codes

# Their trouble doesn't touch a stretch before it, and ends the run before one after it.
for name in damaged jumpy; do
  "$PROGRAM" -r 8 --from 599991 --to 600000 $name > out
  sed -n '1p; 599992,600001p' expected | cmp - out
  "$PROGRAM" -r 8 --from 900000 $name > out 2> /dev/null || echo "exit $?" >> late_codes
  head -n 1 expected | cmp - out
done
diff codes late_codes

# However many cores there are, they give a pipe's answers, with slips and strays all along.
awk 'BEGIN { srand(1); for (i = 0; i < 2200000; i++) printf "%c", 48 + int(rand() * 8) }' > noise
{ printf '\0\0\0\0'; tr '0-7' '\0\0\0\0\0\0\1\3' < noise; printf '\0'; } > noisy
for format in u8 u16 u32; do
  cat noisy | { "$PROGRAM" -r 8 -k -f $format 2>&1 || echo "exit $?"; } | cksum > piped
  for count in 1 3; do
    { STET_CORES=$count "$PROGRAM" -r 8 -k -f $format noisy 2>&1 || echo "exit $?"; } | cksum > out
    cmp piped out
  done
done

# A bridge carries a gap from block to block. This catchup goes as far as it may, from the largest
# disc's last angle to 1,000,002, which has the code 0x8e363.
printf '\0\0\0\100' > upset
lengthen upset 10 100 1000 10000 100000 1000000
{ printf '\0\0\0\200'; cat upset; printf '\143\343\10\0\143\343\10\0'; } > gap
cat > bridged <<END
sample,position,turn,angle,boundary,fault,reading
1000002,4295967298,1,1000002,up,catchup,00000000000010001110001101100011
1,000,003 samples, 1 turn boundary, 0 glitches, 1,000,000 dropouts, 1 catchup, longest gap 1,000,000
END
for options in "-b 1000000" "-b 268435456" "-b 1000000 --per-sample"; do
  "$PROGRAM" -r 4294967296 -f u32 -s turns $options gap > out 2>&1
  diff bridged out
  cat gap | "$PROGRAM" -r 4294967296 -f u32 -s turns $options > out 2>&1
  diff bridged out
done
"$PROGRAM" -r 4294967296 -f u32 -s turns -b 999999 gap > /dev/null 2> err || echo "exit $?" >> err
printf '%s\n' 'graydec: lost track at sample 1000001, a jump that isn'"'"'t a glitch' 'exit 1' | diff - err

# Runs the program on a file of zeros, which is cut to a smaller size once the first row has come.
cut_while_read() {
  head -c "$1" /dev/zero > w
  cut=$2
  shift 2
  { "$PROGRAM" -r 8 -f u16 "$@" 2> err || echo "exit $?" >> err; } |
    { read -r _; read -r _; truncate -s "$cut" w; tail -n 1; } > out
}

# A cut after a stretch doesn't touch it.
cut_while_read 4000000 3980000 --to 1989000 w
echo '1989000,0,0,0,,,' | diff - out
echo '1,989,000 samples, 0 turn boundaries, 0 glitches' | diff - err

# In a long file or a short one, it's enough that the sample after the stretch is whole.
for size in 4000000 200000; do
  last=$((size / 2 - 1000))
  cut_while_read $size $((2 * last + 2)) --to $last w
  echo "$last,0,0,0,,," | diff - out
  grep -q ' samples, 0 turn boundaries, 0 glitches$' err
  cut_while_read $size $((2 * last + 1)) --to $last w
  echo "$((last - 1)),0,0,0,,," | diff - out
  printf '%s\n' 'graydec: "w" was cut short while it was being read' 'exit 2' | diff - err
done

# Every core stops once nobody is reading.
{ "$PROGRAM" -r 8 < lines || echo $? > code; } | head -n 100000 > /dev/null
echo 141 | diff - code

# Rows that rest on a guessed turn never go out in silence, even if the reader leaves.
{ printf '%s\n' 110 110; cat lines; } > slipped
warned='graydec: guessing the turn count from sample 3 on'
told='graydec: lost track at sample 3, a jump that isn'"'"'t a glitch'
"$PROGRAM" -r 8 -k -s turns slipped 2> err | head -n 3 > /dev/null
printf '%s\n' "$warned" "$told" | diff - err
cat slipped | "$PROGRAM" -r 8 -k -s turns 2> err | head -n 3 > /dev/null
printf '%s\n' "$warned" "$told" | diff - err

# Nor if the guess was long before the stretch.
"$PROGRAM" -r 8 -k --from 900003 --to 900003 slipped > /dev/null 2> err || echo "exit $?" >> err
printf '%s\n' "$warned" '1 sample, 1 turn boundary, 0 glitches' "$told" 'exit 1' | diff - err

# Nor if the run is killed, while the cores wait for the reader.
mkfifo rows
"$PROGRAM" -r 8 -k -s turns slipped > rows 2> err &
{ head -n 3 > /dev/null; kill -KILL $!; wait $! || true; } < rows 2> /dev/null
echo "$warned" | diff - err
