#!/bin/sh
# Tests the output and exit codes of the built program, $PROGRAM. It runs in an empty folder.
set -eu

# Runs a command, saves what it prints in the files out and err, and checks its exit code.
expect_exit() {
  expected_code=$1
  shift
  code=0
  "$@" > out 2> err || code=$?
  if [ "$code" != "$expected_code" ]; then
    echo "$*: expected exit code $expected_code, but got $code: $(cat err)"
    exit 1
  fi
}

expect_text() {
  grep -qF -- "$2" "$1" || { echo "expected '$2' in $1, but got: $(cat "$1")"; exit 1; }
}

printf 'canvas 1 3\ndevices a b\na paint 1,1\nb flip horizontal\nsync\n' > script
expect_exit 0 "$PROGRAM" run script
expect_text out '1 | . . #'
expect_text out 'the replicas agree'

echo 'a paint 2,1' >> script
expect_exit 1 "$PROGRAM" run - < script
expect_text err 'line 6'

# Reading stops at bytes that aren't text, even if the input never ends.
yes "$(printf '\377')" | expect_exit 1 timeout 10 "$PROGRAM" run -
expect_text err "line 1: this isn't UTF-8 text"

expect_exit 2 "$PROGRAM" run missing
expect_text err 'no such file or folder'

expect_exit 0 "$PROGRAM" --help
expect_text out usage
