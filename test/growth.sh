#!/bin/sh
# A step's work mustn't grow with the edits that came before it, or with paint that it doesn't touch.
# So each kind of step is repeated 100,000 times, on top of 200,000 edits and 90,000 painted cells.
# That takes about a second, and would take minutes if the step went over either of them.
set -eu
. "$(dirname "$0")/helpers.sh"

{
  printf 'canvas 300 300\ndevices a b c\na fill 1,1\na resize 2 2\n'
  repeat 100000 'a paint 1,1;b erase 2,2'
  echo sync
} > history

for faults in 'faults' 'faults loss 20 duplicate 30 delay 3 crash 30'; do
  for step in 'wait 1' 'sync' 'a crash;a restart;wait 1' 'a offline;wait 1;a online' \
    'a paint 1,1;sync' 'b erase 1,1:2,2;wait 1' 'a fill 1,1;b clear 1,1;wait 1' \
    'a clear 1,1;a fill 1,1;wait 1' \
    'a rotate right;b flip vertical;wait 1' 'a crop 1,1:2,2;c resize 2 2;wait 1' \
    'a undo;wait 1' 'a undo;a redo;wait 1' 'c undo a 2;c redo a 2;wait 1' \
    'b undo;a paint 2,2;a undo;a crash;a restart;sync'; do
    { cat history; echo "$faults"; repeat 100000 "$step"; echo sync; } > script
    expect_quick_agreement "'$step' after '$faults'" run script
  done
done
