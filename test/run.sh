#!/bin/sh
# Tests the output and exit codes of the built program, $PROGRAM. It runs in an empty folder.
set -eu

# Runs the program, saves what it prints in the files out and err, and checks its exit code.
expect_exit() {
  expected_code=$1
  shift
  code=0
  "$PROGRAM" "$@" > out 2> err || code=$?
  if [ "$code" != "$expected_code" ]; then
    echo "$*: expected exit code $expected_code, but got $code: $(cat err)"
    exit 1
  fi
}

expect_text() {
  grep -qF -- "$2" "$1" || { echo "expected '$2' in $1, but got: $(cat "$1")"; exit 1; }
}

printf 'sensor,time,celsius\r\nHP-7,2026-01-31T22:00:00Z,20\r\nHP-7,2026-01-31T23:00:00Z,540\r\n' > jan.csv
expect_exit 0 count jan.csv --interval 1h -o jan.tch
expect_exit 0 show jan.tch
expect_text out '20.00 540.00'

expect_exit 2 count jan.csv --interval 1h -o jan.tch
expect_text err 'exists'
expect_exit 1 show jan.csv

# A pipe whose writer stopped early is a cut block too. This one ends in 54.
head -c 79 jan.csv | expect_exit 1 count /dev/stdin --interval 1h -o cut.tch
expect_text err 'line 3: it has no line ending'
test ! -e cut.tch

expect_exit 0 --help
expect_text out usage
