#!/bin/sh
# Tests the output and exit codes of the built program, $PROGRAM. It runs in an empty folder.
set -eu

# Runs a command, saves what it prints in the files out and err, and checks its exit code.
expect_exit() {
  expected_code=$1
  shift
  code=0
  "$@" > out 2> err || code=$?
  if [ "$code" != "$expected_code" ]; then
    echo "$*: expected exit code $expected_code, but got $code: $(cat err)"
    exit 1
  fi
}

expect_text() {
  grep -qF -- "$2" "$1" || { echo "expected '$2' in $1, but got: $(cat "$1")"; exit 1; }
}

printf 'file,time\na.jpg,2024-05-04 10:00\n' > roll.csv
expect_exit 0 "$PROGRAM" roll.csv
expect_text out '10:00:00 a.jpg'

printf 'file,time\na.jpg,noon\n' > bad.csv
expect_exit 1 "$PROGRAM" bad.csv
expect_text err 'bad.csv, line 2'

expect_exit 2 "$PROGRAM" missing
expect_text err 'no such file or folder'

expect_exit 2 "$PROGRAM" --show days roll.csv
expect_text err '--show'

# A list that was cut short mustn't pass for the whole one.
if [ -w /dev/full ]; then
  expect_exit 3 sh -c '"$PROGRAM" roll.csv > /dev/full'
  expect_text err 'the output is incomplete'
fi

expect_exit 0 "$PROGRAM" --help
expect_text out usage
