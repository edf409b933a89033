#!/bin/sh
# Tests the output and exit codes of the built program, $PROGRAM. It runs in an empty folder.
set -eu

# Runs a command, saves what it prints in the files out and err, and checks its exit code.
expect_exit() {
  expected_code=$1
  shift
  code=0
  "$@" > out 2> err || code=$?
  if [ "$code" != "$expected_code" ]; then
    echo "$*: expected exit code $expected_code, but got $code: $(cat err)"
    exit 1
  fi
}

expect_text() {
  grep -qF -- "$2" "$1" || { echo "expected '$2' in $1, but got: $(cat "$1")"; exit 1; }
}

expect_exit 0 "$PROGRAM" init db
printf '%s\n' 'add outlet sink kitchen' 'add circuit kitchen main 1' 'add panel main House' commit > in
expect_exit 0 "$PROGRAM" run db in
expect_text out 'committed 1'

printf '%s\n' 'add circuit oven main 1' commit > in
expect_exit 1 "$PROGRAM" run db < in
expect_text err 'circuits kitchen, oven share position 1 in panel main'

expect_exit 0 "$PROGRAM" show db house
expect_text out sink

expect_exit 3 "$PROGRAM" show missing
expect_text err 'no store'

expect_exit 0 "$PROGRAM" --help
expect_text out usage
