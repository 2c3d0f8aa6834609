#!/bin/sh
# Runs a picture of a million cells, and a long session, through the built program.
set -eu
. "$(dirname "$0")/helpers.sh"

"$PROGRAM" run - > out <<'SCRIPT'
canvas 1000 1000
devices phone tablet
phone fill 1,1
tablet rotate left
tablet resize 999 1000
sync
SCRIPT
test "$(grep -c '^1000 |' out)" = 1998
test "$(grep -cx "  phone's edit 1 painted 1000,1:1000,1000" out)" = 2
grep -q 'the replicas agree' out

# The widest and the tallest grids. The million cells that are hidden don't count toward the limit.
"$PROGRAM" run - > out <<'SCRIPT'
canvas 1 1000000
devices phone tablet
phone fill 1,1
sync
tablet crop 999000001,1:1000000000,1
tablet fill 1,1
SCRIPT
grep -qx 'phone: 1 row, 1,000,000 columns, 1 edit' out
test "$(grep -cx '1 | *#' out)" = 1000000
grep -qx "  phone's edit 1 painted -998999999,1:-998999999,1000000" out

expect_quick_agreement 'a long doodle' doodle --steps 10000
expect_quick_agreement 'a very long doodle' doodle --steps 200000

printf 'canvas 1000 1000\ndevices a b c\na fill 1,1\nsync\nwait 50000\n' > idle
expect_quick_agreement 'a long wait' run idle

{
  printf 'canvas 50 50\ndevices a b\nfaults loss 99 crash 99\n'
  repeat 200 'a paint 1,1:20,20'
  printf 'b erase 1,1\nsync\n'
} > storm
expect_quick_agreement 'a storm' run storm

# A stroke's work mustn't grow with the cells that it names again. These name two billion and half a
# billion, and have a million each.
{
  printf 'canvas 1000 1000\ndevices a b\na paint '
  yes '1,1:1000,1000' | head -n 2000 | tr '\n' ' '
  printf '\na erase '
  seq 1000 | sed 's/.*/1,&:1000,1000/' | tr '\n' ' '
  printf '\na undo\nsync\n'
} > overlaps
expect_quick_agreement 'overlapping blocks' run overlaps
test "$(tr -cd '#' < out | wc -c)" -eq 2000000
