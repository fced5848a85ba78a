#!/bin/sh
# Tests the output and exit codes of the built program, $PROGRAM. It runs in an empty folder.
set -eu

# Runs a command, saves what it prints in the files out and err, and checks its exit code.
expect_exit() {
  expected_code=$1
  shift
  code=0
  "$@" > out 2> err || code=$?
  if [ "$code" != "$expected_code" ]; then
    echo "$*: expected exit code $expected_code, but got $code: $(cat err)"
    exit 1
  fi
}

expect_text() {
  grep -qF -- "$2" "$1" || { echo "expected '$2' in $1, but got: $(cat "$1")"; exit 1; }
}

printf 'a\tb\n' > in
printf 'a   b\n' > expected
expect_exit 0 "$PROGRAM" --every 4 in
diff expected out

# A column that doesn't fit in 64 bits stops the program, and is never reported wrongly.
printf '%127s\n' '' | tr ' ' '\t' > tabs
expect_exit 0 "$PROGRAM" --columns --every 72057594037927936 tabs
expect_text out 9151314442816847872
printf '%128s\n' '' | tr ' ' '\t' > tabs
expect_exit 101 "$PROGRAM" --columns --every 72057594037927936 tabs
diff /dev/null out

# With --trim, trailing tabs can't be too wide, or too many.
printf 'a%200s\n' '' | tr ' ' '\t' > tabs
for terminal in '' --terminal; do
  for file in tabs -; do
    expect_exit 0 "$PROGRAM" --trim $terminal --every 72057594037927936 $file < tabs
    echo a | diff - out
    expect_exit 0 "$PROGRAM" --trim $terminal --columns --every 72057594037927936 $file < tabs
    echo 1 | diff - out
  done
done

expect_exit 2 "$PROGRAM" missing
expect_text err 'no such file or folder'

expect_exit 0 "$PROGRAM" --help
expect_text out usage

if [ -w /dev/full ]; then
  expect_exit 3 sh -c '"$PROGRAM" in > /dev/full'
  expect_text err 'the output is incomplete'
fi
