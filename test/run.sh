#!/bin/sh
# Tests the output and exit codes of the built program, $PROGRAM. It runs in an empty folder.
set -eu

# Runs a command, saves what it prints in the files out and err, and checks its exit code.
expect_exit() {
  expected_code=$1
  shift
  code=0
  "$@" > out 2> err || code=$?
  if [ "$code" != "$expected_code" ]; then
    echo "$*: expected exit code $expected_code, but got $code: $(cat err)"
    exit 1
  fi
}

expect_text() {
  grep -qF -- "$2" "$1" || { echo "expected '$2' in $1, but got: $(cat "$1")"; exit 1; }
}

cp "$(dirname "$0")/../examples/morning.json" .
expect_exit 0 "$PROGRAM" morning.json
expect_text out 'Travel time: 31'

cp "$(dirname "$0")/../examples/appointments.json" .
expect_exit 0 "$PROGRAM" appointments.json
expect_text out 'Back at: 10:17'

expect_exit 2 "$PROGRAM" missing
expect_text err 'no such file or folder'

if [ -e /dev/full ]; then
  expect_exit 3 sh -c '"$PROGRAM" morning.json > /dev/full'
  expect_text err 'the output is incomplete'
  expect_exit 3 sh -c '"$PROGRAM" --help > /dev/full'
  expect_text err 'the output is incomplete'
fi

expect_exit 0 "$PROGRAM" --help
expect_text out usage
expect_text out --leave-late
