#!/bin/sh
# Tests the output and exit codes of the built program, $PROGRAM. It runs in an empty folder.
set -eu

# Runs a command, saves what it prints in the files out and err, and checks its exit code.
expect_exit() {
  expected_code=$1
  shift
  code=0
  "$@" > out 2> err || code=$?
  if [ "$code" != "$expected_code" ]; then
    echo "$*: expected exit code $expected_code, but got $code: $(cat err)"
    exit 1
  fi
}

expect_text() {
  grep -qF -- "$2" "$1" || { echo "expected '$2' in $1, but got: $(cat "$1")"; exit 1; }
}

example=$(dirname "$0")/../example
report() { "$PROGRAM" --shelters "$example/shelters.csv" --at "$@"; }

expect_exit 0 report 2027-01-06T10:00:00-08:00 "$example"/*.xml
expect_text out '1 ALERT, 0 REVIEW, 2 CLEAR'

expect_exit 1 report 2027-01-06T12:00:00-08:00 "$example"/*.xml
expect_text out 'has only geocodes'

mkdir folder
expect_exit 1 report 2027-01-06T10:00:00-08:00 "$example"/*.xml missing.xml folder
expect_text out '1 ALERT, 2 REVIEW, 0 CLEAR'
expect_text out 'missing.xml: no such file or folder'

# The reader's stack isn't covered by its proof, so this nests as deep as is allowed, and deeper.
nested() { yes '<a>' | head -n "$1"; yes '</a>' | head -n "$1"; }
nested 256 > deep.xml
nested 100000 > deeper.xml
expect_exit 1 report 2027-01-06T10:00:00-08:00 deep.xml deeper.xml "$example"/*.xml
expect_text out '1 ALERT, 2 REVIEW, 0 CLEAR'
expect_text out "deep.xml:1:1: <a> isn't a CAP message"
expect_text out 'elements are nested too deeply'

if [ -w /dev/full ]; then
  to_full_disk() { report "$@" > /dev/full; }
  expect_exit 3 to_full_disk 2027-01-06T10:00:00-08:00 "$example"/*.xml
  expect_text err 'the report is incomplete'
fi

expect_exit 2 report noon "$example"/*.xml
expect_text err 'UTC offset'

expect_exit 0 "$PROGRAM" --help
expect_text out usage
