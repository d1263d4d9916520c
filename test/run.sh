#!/bin/sh
# Tests the output and exit codes of the built program, $PROGRAM. It runs in an empty folder.
set -eu

# Runs a command, saves what it prints in the files out and err, and checks its exit code.
expect_exit() {
  expected_code=$1
  shift
  code=0
  "$@" > out 2> err || code=$?
  if [ "$code" != "$expected_code" ]; then
    echo "$*: expected exit code $expected_code, but got $code: $(cat err)"
    exit 1
  fi
}

expect_text() {
  grep -qF -- "$2" "$1" || { echo "expected '$2' in $1, but got: $(cat "$1")"; exit 1; }
}

printf 'title: 1\nsection: 1\nenacted: 2000-01-01\nsunset: 2020-01-01\n' > one
printf 'title: 2\nsection: 5\nenacted: 2000-01-01\n  See 1 § 1.\n' > two
expect_exit 0 "$PROGRAM" --before 2021-01-01 one two
expect_text out 'Sections to review: 1'
expect_text out 'cites 1 § 1 [sunset 2020-01-01] at two:4'

expect_exit 1 "$PROGRAM" --before 2021-01-01 one one
expect_text err 'appears more than once'

expect_exit 2 "$PROGRAM" --before 2021-01-01 missing
expect_text err 'no such file or folder'

if [ -w /dev/full ]; then
  expect_exit 3 sh -c '"$PROGRAM" --before 2021-01-01 one two > /dev/full'
  expect_text err 'the review list is incomplete'
fi

expect_exit 0 "$PROGRAM" --help
expect_text out usage
