#!/bin/sh
# Tests the output and exit codes of the built program, $PROGRAM. It runs in an empty folder.
set -e

# Runs a command, saves what it prints in the files out and err, and checks its exit code.
expect_exit() {
  expected_code=$1
  shift
  code=0
  "$@" > out 2> err || code=$?
  if [ "$code" != "$expected_code" ]; then
    echo "$*: expected exit code $expected_code, but got $code: $(cat err)"
    exit 1
  fi
}

expect_text() {
  grep -qF -- "$2" "$1" || { echo "expected '$2' in $1, but got: $(cat "$1")"; exit 1; }
}

examples=$(dirname "$0")/../examples

expect_exit 0 "$PROGRAM" "$examples/aluminium.json" --csv map.csv --svg map.svg
expect_text map.csv '18167,'
expect_text map.svg '1: 18167 rpm, 7.654 mm'
expect_text out '16 mm cutter, 3 teeth'
expect_text out '░░████1████░░'
expect_text out '1  18167  7.654    8175    500.6    4.73   9.00  motor'
expect_text out '2   9111  8.355    4099    274.0    5.16   4.93  chatter'

# A link to the job is the job.
cp "$examples/aluminium.json" job.json
ln job.json hard
ln -s job.json soft
for link in hard soft; do
  expect_exit 2 "$PROGRAM" job.json --csv "$link"
  expect_text err 'would overwrite the job'
  cmp job.json "$examples/aluminium.json"
done

expect_exit 2 "$PROGRAM" missing
expect_text err 'no such file or folder'

expect_exit 0 "$PROGRAM" --help
expect_text out usage
