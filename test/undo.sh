#!/bin/sh
# Runs long series of undos and redos, and the largest ones, through the built program.
set -eu
. "$(dirname "$0")/helpers.sh"

numbered() { seq 100000 | sed "s/^/$1 /"; }

# Plays the steps on its input, and checks how many cells the three devices then show filled in all.
expect_filled() {
  { printf 'canvas %s\ndevices a b c\n' "$1"; cat; echo sync; } > script
  expect_quick_agreement "$3" run script
  filled=$(tr -cd '#' < out | wc -c)
  test "$filled" -eq "$2" || { echo "$3: expected $2 filled cells, but got $filled"; exit 1; }
}

seq 100000 | awk '{ print "a paint " int($1 / 20) % 20 + 1 "," $1 % 20 + 1 }' > spread
repeat 100000 'a paint 1,1' > piled

for strokes in spread piled; do
  all=$((3 * $(sort -u $strokes | wc -l)))
  { cat $strokes; repeat 100000 'a undo'; } | expect_filled '20 20' 0 "$strokes, newest first"
  { cat $strokes; repeat 99999 'a undo'; } | expect_filled '20 20' 3 "$strokes, all but one"
  { cat $strokes; echo sync; numbered 'b undo a'; echo 'b history'; } |
    expect_filled '20 20' 0 "$strokes, oldest first"
  test "$(grep -c ' (undone)$' out)" = 100000
  { cat $strokes; numbered 'a undo a'; repeat 100000 'a redo'; } |
    expect_filled '20 20' $all "$strokes, redone"
  { cat $strokes; repeat 100000 'a undo'; repeat 100000 'a paint 1,1;a undo;a redo;a undo'; } |
    expect_filled '20 20' 0 "$strokes, drawn over"
done

printf 'a fill 1,1\na clear 1,1\nsync\nb undo a 2\nb undo a 1\nb redo\nb history\n' |
  expect_filled '1000 1000' 3000000 'a million cells'
grep -q "^  a's edit 2 erased 1,1:1,1000 2,1:2,1000 .* 1000,1:1000,1000 (undone)\$" out

# A covered stroke is redone many times, and then comes to the top.
{ printf 'a fill 1,1\na clear 1,1\n'; repeat 100000 'a undo a 1;a redo a 1'; repeat 2 'a undo'; } |
  expect_filled '20 20' 0 'a covered stroke'
