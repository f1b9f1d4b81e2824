#!/bin/sh
# Tests the output and exit codes of the built program, $PROGRAM. It runs in an empty folder.
set -eu

# Runs a command, saves what it prints in the files out and err, and checks its exit code.
expect_exit() {
  expected_code=$1
  shift
  code=0
  "$@" > out 2> err || code=$?
  if [ "$code" != "$expected_code" ]; then
    echo "$*: expected exit code $expected_code, but got $code: $(cat err)"
    exit 1
  fi
}

expect_text() {
  grep -qF -- "$2" "$1" || { echo "expected '$2' in $1, but got: $(cat "$1")"; exit 1; }
}

echo 01000700036acc5b40000151802fff0000012cb64f > in
expect_exit 0 "$PROGRAM" decode in
expect_text out '7,3,2026-10-12T04:00:00Z,86400,4095,0 300'

echo 01000700036acc5b40000151802fff0000012cb640 > damaged
expect_exit 1 "$PROGRAM" decode in damaged
expect_text err "damaged:1: the frame's checksum is wrong"

printf 'gauge,name,minutes,limit_mm\n7,,60,40\n' > limits.csv
alert='alert --limits limits.csv --from 2026-10-12T01:00:00Z --to 2026-10-12T02:00:00Z'
for command in decode rain 'rain --wet' "$alert"; do
  expect_exit 2 "$PROGRAM" $command missing
  expect_text err 'no such file or folder'

  expect_exit 3 sh -c "\"\$PROGRAM\" $command in > /dev/full"
  expect_text err 'the output is incomplete'
done

expect_exit 0 "$PROGRAM" --help
expect_text out usage
