#!/bin/sh
# Runs a picture of a million cells, and a long session, through the built program.
set -eu

"$PROGRAM" run - > out <<'SCRIPT'
canvas 1000 1000
devices phone tablet
phone fill 1,1
tablet rotate left
tablet resize 999 1000
sync
SCRIPT
test "$(grep -c '^1000 |' out)" = 1998
test "$(grep -cx "  phone's edit 1 painted 1000,1:1000,1000" out)" = 2
grep -q 'the replicas agree' out

"$PROGRAM" doodle --steps 10000 > out
grep -q 'the replicas agree' out

# Each of these takes about a second, and the limit leaves room for a much slower machine.
expect_quick_agreement() {
  timeout 30 "$PROGRAM" "$@" > out || { echo "$*: failed or took too long"; exit 1; }
  grep -q 'the replicas agree' out
}

expect_quick_agreement doodle --steps 200000

printf 'canvas 1000 1000\ndevices a b c\na fill 1,1\nsync\nwait 50000\n' > idle
expect_quick_agreement run idle

{
  printf 'canvas 50 50\ndevices a b\nfaults loss 99 crash 99\n'
  yes 'a paint 1,1:20,20' | head -n 200
  printf 'b erase 1,1\nsync\n'
} > storm
expect_quick_agreement run storm
