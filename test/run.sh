#!/bin/sh
# Tests the output and exit codes of the built program, $PROGRAM. It runs in an empty folder.
set -eu

# Runs a command, saves what it prints in the files out and err, and checks its exit code.
expect_exit() {
  expected_code=$1
  shift
  code=0
  "$@" > out 2> err || code=$?
  if [ "$code" != "$expected_code" ]; then
    echo "$*: expected exit code $expected_code, but got $code: $(cat err)"
    exit 1
  fi
}

expect_text() {
  grep -qF -- "$2" "$1" || { echo "expected '$2' in $1, but got: $(cat "$1")"; exit 1; }
}

chain='--sensors 3 --per-line 2 --spacing 0.1'

printf 'T,2026-11-03T12:00:00Z,2,-1.8;\n' > log
expect_exit 0 "$PROGRAM" $chain --temperatures log
expect_text out '1,2026-11-03T12:00:00Z,3,0.200,-1.8'

printf 'T,2026-11-03T18:00:00Z,2,-1' >> log
expect_exit 1 "$PROGRAM" $chain log
expect_text err 'skipped line 2'

expect_exit 2 "$PROGRAM" $chain missing
expect_text err 'no such file or folder'

# Lost output outranks the damaged line.
if [ -w /dev/full ]; then
  expect_exit 3 sh -c '"$@" > /dev/full' sh "$PROGRAM" $chain log
  expect_text err 'output was lost'
fi

expect_exit 0 "$PROGRAM" --help
expect_text out usage
