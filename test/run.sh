#!/bin/sh
# Tests the output and exit codes of the built program, $PROGRAM. It runs in an empty folder.
set -eu
examples=$(dirname "$0")/../examples

# Runs a command, saves what it prints in the files out and err, and checks its exit code.
expect_exit() {
  expected_code=$1
  shift
  code=0
  "$@" > out 2> err || code=$?
  if [ "$code" != "$expected_code" ]; then
    echo "$*: expected exit code $expected_code, but got $code: $(cat err)"
    exit 1
  fi
}

expect_text() {
  grep -qF -- "$2" "$1" || { echo "expected '$2' in $1, but got: $(cat "$1")"; exit 1; }
}

# Each example is drawn twice, and has to come out the same.
for example in "$examples"/*.yard; do
  expect_exit 0 "$PROGRAM" "$example" -o saved.svg
  expect_exit 0 "$PROGRAM" < "$example"
  cmp saved.svg out
  expect_text out '</svg>'
done

grep -v 'fetch the moon' "$examples/first.yard" > forgetful.yard
expect_exit 1 "$PROGRAM" forgetful.yard
expect_text err 'line 7: Nobody fetches the moon'
test ! -s out

expect_exit 2 "$PROGRAM" missing
expect_text err 'no such file or folder'

expect_exit 0 "$PROGRAM" --help
expect_text out usage
