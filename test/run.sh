#!/bin/sh
# Tests the output and exit codes of the built program, $PROGRAM. It runs in an empty folder.
set -eu

# Runs a command, saves what it prints in the files out and err, and checks its exit code.
expect_exit() {
  expected_code=$1
  shift
  code=0
  "$@" > out 2> err || code=$?
  if [ "$code" != "$expected_code" ]; then
    echo "$*: expected exit code $expected_code, but got $code: $(cat err)"
    exit 1
  fi
}

expect_text() {
  grep -qF -- "$2" "$1" || { echo "expected '$2' in $1, but got: $(cat "$1")"; exit 1; }
}

expect_exit 0 "$PROGRAM"
expect_text out "Every phone has the day's 500 catches."

# Lost texts, repeated texts and dead batteries change the bill, but never a fisher's total.
totals() { sed -n '/^Totals/,/^$/p' out; }
expect_exit 0 "$PROGRAM" --missed 0 --loss 0 --repeats 0 --battery 0
totals > expected
expect_text expected Rahima
expect_exit 0 "$PROGRAM" --missed 20 --loss 50 --repeats 100 --battery 20 --delay 2h --limit 28
totals | diff expected -

expect_exit 1 "$PROGRAM" --loss 100
expect_text out 'still lacks'

expect_exit 2 "$PROGRAM" --limit 27
expect_text err 'must be at least 28 characters'

expect_exit 2 "$PROGRAM" --phones 2 --catches 199999 --missed 0 --battery 0
expect_text err "can't record over 99999 catches"

expect_exit 0 "$PROGRAM" --help
expect_text out usage
expect_text out '--tag WORD'
