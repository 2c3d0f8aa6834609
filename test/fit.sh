#!/bin/sh
# Runs the largest fits, and a long series of them, through the built program.
set -eu
. "$(dirname "$0")/helpers.sh"

# Plays the steps on its input, and checks the heading of the last device's report.
expect_heading() {
  { printf 'canvas %s\ndevices a b\n' "$1"; cat; echo sync; } > script
  expect_quick_agreement "$2" run script
  grep -qx "b: $2" out || { echo "expected $2, but got $(grep '^b: ' out)"; exit 1; }
}

# A million hidden cells come back.
printf 'a fill 1,1\nb resize 1 1\nsync\nb fit\n' |
  expect_heading '1000 1000' '1,000 rows, 1,000 columns, 3 edits'
printf 'a fill 1,1\nb rotate left\nb resize 1 1\nsync\nb fit\n' |
  expect_heading '1 1000000' '1,000,000 rows, 1 column, 4 edits'

# A fit's work mustn't grow with the edits before it, or with the blank cells in its frame.
repeat 100000 'a paint 1,1 1000,1000;a fit' |
  expect_heading '1000 1000' '1,000 rows, 1,000 columns, 200,000 edits'
