#!/bin/sh
# Tests the output and exit codes of the built program, $PROGRAM. It runs in an empty folder.
set -eu

# Runs a command, saves what it prints in the files out and err, and checks its exit code.
expect_exit() {
  expected_code=$1
  shift
  code=0
  "$@" > out 2> err || code=$?
  if [ "$code" != "$expected_code" ]; then
    echo "$*: expected exit code $expected_code, but got $code: $(cat err)"
    exit 1
  fi
}

expect_text() {
  grep -qF -- "$2" "$1" || { echo "expected '$2' in $1, but got: $(cat "$1")"; exit 1; }
}

printf '%s\n' 100 000 110 000 > in
cat > expected <<END
sample,position,turn,angle,boundary,fault,reading
1,7,0,7,,,
2,8,1,0,up,,
3,8,1,0,,glitch,110
4,8,1,0,,,
END
expect_exit 0 "$PROGRAM" -r 8 in
diff expected out
expect_text err '4 samples, 1 turn boundary, 1 glitch'

# A pipe that stays open doesn't hold up a stretch, whether it's named or standard input.
mkfifo live
exec 3<> live
for source in live '< live'; do
  cat in >&3
  expect_exit 0 timeout 20 sh -c "exec \"\$PROGRAM\" -r 8 --to 3 $source"
  head -n 4 expected | diff - out
done
exec 3>&-

expect_exit 2 "$PROGRAM" -r 8 missing
expect_text err 'no such file or folder'

if [ -w /dev/full ]; then
  expect_exit 3 sh -c '"$PROGRAM" -r 8 in > /dev/full'
  expect_text err 'the output is incomplete'
fi

expect_exit 0 "$PROGRAM" --help
expect_text out usage
