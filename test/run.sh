#!/bin/sh
# Tests the output and exit codes of the built program, $PROGRAM. It runs in an empty folder.
set -eu

# Runs a command, saves what it prints in the files out and err, and checks its exit code.
expect_exit() {
  expected_code=$1
  shift
  code=0
  "$@" > out 2> err || code=$?
  if [ "$code" != "$expected_code" ]; then
    echo "$*: expected exit code $expected_code, but got $code: $(cat err)"
    exit 1
  fi
}

expect_text() {
  grep -qF -- "$2" "$1" || { echo "expected '$2' in $1, but got: $(cat "$1")"; exit 1; }
}

printf 'a\tb\n' > in
printf 'a   b\n' > expected
expect_exit 0 "$PROGRAM" --every 4 in
diff expected out

# A column that doesn't fit in 64 bits stops the program, and is never reported wrongly.
printf '%127s\n' '' | tr ' ' '\t' > tabs
expect_exit 0 "$PROGRAM" --columns --every 72057594037927936 tabs
expect_text out 9151314442816847872
printf '%128s\n' '' | tr ' ' '\t' > tabs
expect_exit 101 "$PROGRAM" --columns --every 72057594037927936 tabs
diff /dev/null out

# With --trim, trailing tabs can't be too wide, or too many.
printf 'a%200s\n' '' | tr ' ' '\t' > tabs
for terminal in '' --terminal; do
  for file in tabs -; do
    expect_exit 0 "$PROGRAM" --trim $terminal --every 72057594037927936 $file < tabs
    echo a | diff - out
    expect_exit 0 "$PROGRAM" --trim $terminal --columns --every 72057594037927936 $file < tabs
    echo 1 | diff - out
  done
done

# It never writes to its own input. The limit on a file's size would stop a run that did.
seq 60000 | sed 's/$/\tx/' > numbered
for command in '"$PROGRAM" f 1<> f' '(read line; "$PROGRAM" >> f) < f'; do
  cp numbered f
  expect_exit 2 sh -c "ulimit -f 20000; $command"
  expect_text err 'is also the output'
  cmp numbered f
done
expect_exit 2 sh -c '"$PROGRAM" f > f'
expect_text err 'emptied'

# A large file is expanded even if there are too few descriptors for all the cores.
yes "$(printf 'a\tb\tccc')" | head -n 900000 > large
expect_exit 0 sh -c 'ulimit -n 10; STET_CORES=4 exec "$PROGRAM" large'
yes 'a       b       ccc' | head -n 900000 | cmp - out

expect_exit 2 "$PROGRAM" missing
expect_text err 'no such file or folder'

expect_exit 0 "$PROGRAM" --help
expect_text out usage

if [ -w /dev/full ]; then
  expect_exit 3 sh -c '"$PROGRAM" in > /dev/full'
  expect_text err 'the output is incomplete'
fi
