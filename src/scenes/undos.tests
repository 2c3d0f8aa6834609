// Which edit an undo or a redo picks, what it changes, and when it's refused.
import server/scenarios
import ../main { expect_report, merged, play, refusal }

with scenarios

test "an undo takes back a fill that leaked, and undoing an outline doesn't spread its fill" {
  input = """
    canvas 4 5
    devices phone
    faults
    phone paint 1,2:1,4 2,2 3,2:3,4
    phone fill 2,3
    phone undo
    phone paint 2,4
    phone fill 2,3
    show
    phone undo phone 1
    phone history
    """
  printed = """
    phone: 4 rows, 5 columns, 5 edits
        0 3 3 3 0
    3 | . # # # .
    3 | . # # # .
    3 | . # # # .
    0 | . . . . .

    Tick 0: the replicas agree. Packets: 0 sent, 0 lost, 0 duplicated. Crashes: 0.

    phone's history:
      phone's edit 1 painted 1,2:1,4 2,2 3,2:3,4 (undone)
      phone's edit 2 painted 1,1 1,5 2,1 2,3:2,5 3,1 3,5 4,1:4,5 (undone)
      phone's edit 4 painted 2,4
      phone's edit 5 painted 2,3

    phone: 4 rows, 5 columns, 6 edits
        0 0 1 1 0
    0 | . . . . .
    2 | . . # # .
    0 | . . . . .
    0 | . . . . .

    Tick 0: the replicas agree. Packets: 0 sent, 0 lost, 0 duplicated. Crashes: 0.
    """
  expect_report(input, [printed])
}

test "one device undoes another's erase, and a crashed one lists what it had" {
  input = """
    canvas 2 3
    devices phone tablet
    faults
    phone offline
    phone paint 1,1:1,3 2,1
    tablet erase 1,1:2,2
    tablet rotate right
    phone online
    sync
    tablet crash
    phone undo tablet 1
    tablet history
    tablet restart
    sync
    """
  printed = """
    tablet's history:
      phone's edit 1 painted 1,1:1,2 2,2 3,2
      tablet's edit 1 erased 1,1:1,2 2,1:2,2
      tablet's edit 2 turned

    phone: 3 rows, 2 columns, 4 edits
        1 3
    2 | # #
    1 | . #
    1 | . #

    tablet: 3 rows, 2 columns, 4 edits
        1 3
    2 | # #
    1 | . #
    1 | . #

    Tick 5: the replicas agree. Packets: 16 sent, 0 lost, 0 duplicated. Crashes: 1.
    """
  expect_report(input, [printed])
}

test "undoing a turn shows nothing while a later one stands, and a frame falls back" {
  input = """
    canvas 2 3
    devices phone tablet
    faults
    phone paint 1,1:1,2
    phone rotate right
    sync
    tablet flip vertical
    sync
    phone offline
    phone crop 2,1:3,2
    tablet crop 1,2:3,2
    phone online
    sync
    phone undo phone 2
    tablet undo
    sync
    phone history
    """
  printed = """
    phone's history:
      phone's edit 1 painted 1,2 2,2
      phone's edit 2 turned (undone)
      tablet's edit 1 turned
      phone's edit 3 framed 1,1:2,2
      tablet's edit 2 framed 0,2:2,2 (undone)

    phone: 2 rows, 2 columns, 7 edits
        0 2
    1 | . #
    1 | . #

    tablet: 2 rows, 2 columns, 7 edits
        0 2
    1 | . #
    1 | . #

    Tick 9: the replicas agree. Packets: 30 sent, 0 lost, 0 duplicated. Crashes: 0.
    """
  expect_report(input, [printed])
}

test "a redo doesn't cover later work, and another device's edit doesn't prevent it" {
  input = """
    canvas 1 4
    devices phone tablet
    faults
    phone paint 1,1:1,4
    sync
    phone undo
    sync
    tablet erase 1,2
    sync
    phone redo
    phone resize 1 1
    sync
    tablet history
    """
  printed = """
    tablet's history:
      phone's edit 1 painted 1,1:1,4
      tablet's edit 1 erased 1,2
      phone's edit 4 framed 1,1

    phone: 1 row, 1 column, 5 edits
        1
    1 | #
    Outside the crop:
      phone's edit 1 painted 1,3:1,4
      tablet's edit 1 erased 1,2

    tablet: 1 row, 1 column, 5 edits
        1
    1 | #
    Outside the crop:
      phone's edit 1 painted 1,3:1,4
      tablet's edit 1 erased 1,2

    Tick 9: the replicas agree. Packets: 26 sent, 0 lost, 0 duplicated. Crashes: 0.
    """
  expect_report(input, [printed])
}

test "a covered stroke that was redone many times is uncovered, and undone, once" {
  input = """
    canvas 2 3
    devices a b
    faults
    a fill 1,1
    a erase 1,1:1,3
    sync
    a undo a 1
    a redo a 1
    a undo a 1
    a redo a 1
    a undo a 1
    a redo a 1
    a undo
    show
    a undo
    show
    a redo
    sync
    b history
    """
  printed = """
    a: 2 rows, 3 columns, 9 edits
        2 2 2
    3 | # # #
    3 | # # #

    b: 2 rows, 3 columns, 2 edits
        1 1 1
    0 | . . .
    3 | # # #

    Tick 3: the replicas differ. Packets: 8 sent, 0 lost, 0 duplicated. Crashes: 0.

    a: 2 rows, 3 columns, 10 edits
        0 0 0
    0 | . . .
    0 | . . .

    b: 2 rows, 3 columns, 2 edits
        1 1 1
    0 | . . .
    3 | # # #

    Tick 3: the replicas differ. Packets: 8 sent, 0 lost, 0 duplicated. Crashes: 0.

    b's history:
      a's edit 1 painted 1,1:1,3 2,1:2,3
      a's edit 2 erased 1,1:1,3 (undone)

    a: 2 rows, 3 columns, 11 edits
        2 2 2
    3 | # # #
    3 | # # #

    b: 2 rows, 3 columns, 11 edits
        2 2 2
    3 | # # #
    3 | # # #

    Tick 5: the replicas agree. Packets: 14 sent, 0 lost, 0 duplicated. Crashes: 0.
    """
  expect_report(input, [printed])
}

test "the highest ranked of competing undos and redos decides" {
  input = """
    canvas 1 3
    devices phone tablet
    faults
    phone paint 1,1
    phone paint 1,3
    sync
    phone offline
    phone undo
    phone redo
    phone undo phone 1
    tablet undo phone 1
    tablet undo phone 2
    tablet redo phone 1
    phone online
    sync
    """
  printed = """
    phone: 1 row, 3 columns, 8 edits
        1 0 0
    1 | # . .

    tablet: 1 row, 3 columns, 8 edits
        1 0 0
    1 | # . .

    Tick 5: the replicas agree. Packets: 16 sent, 0 lost, 0 duplicated. Crashes: 0.
    """
  expect_report(input, [printed])
}

test "plain redos go back through the undos, after a restart and a fill that makes no edit" {
  input = """
    canvas 2 3
    devices phone
    faults
    phone paint 1,1:1,3
    phone erase 1,2
    phone crop 2,1:2,3
    phone flip horizontal
    phone undo
    phone undo
    phone undo
    phone history
    phone crash
    phone restart
    phone redo
    phone fill 1,1
    phone redo
    show
    phone undo phone 2
    """
  printed = """
    phone's history:
      phone's edit 1 painted 1,1:1,3
      phone's edit 2 erased 1,2 (undone)
      phone's edit 3 framed 2,1:2,3 (undone)
      phone's edit 4 turned (undone)

    phone: 1 row, 3 columns, 9 edits
        0 0 0
    0 | . . .
    Outside the crop:
      phone's edit 1 painted 0,1 0,3
      phone's edit 2 erased 0,2

    Tick 0: the replicas agree. Packets: 0 sent, 0 lost, 0 duplicated. Crashes: 1.

    phone: 1 row, 3 columns, 10 edits
        0 0 0
    0 | . . .
    Outside the crop:
      phone's edit 1 painted 0,1:0,3

    Tick 0: the replicas agree. Packets: 0 sent, 0 lost, 0 duplicated. Crashes: 1.
    """
  expect_report(input, [printed])
}

test "a device agrees with one that never got its undone edit, and drawing ends its redos" {
  input = "canvas 1 2\ndevices phone tablet\nfaults\n"
    + "phone paint 1,1\nphone undo\nshow\nphone paint 1,2\nphone redo\nshow\n"
  expect play(input) == refusal(
    8,
    "can't redo: there's no edit to pick",
    after: "phone: 1 row, 2 columns, 2 edits\n    0 0\n0 | . .\n\n"
      + "tablet: 1 row, 2 columns, 0 edits\n    0 0\n0 | . .\n\n"
      + "Tick 0: the replicas agree. Packets: 0 sent, 0 lost, 0 duplicated. Crashes: 0.\n\n",
  )
}

test "a plain redo picks an edit that was redone, if another device has undone it again" {
  expect merged("1 2", [
    "phone paint 1,1",
    "phone undo",
    "phone redo",
    "sync",
    "tablet undo phone 1",
    "sync",
    "phone redo",
  ]) == ["#."]
}

test "an edit that another device undid again is listed as undone until that redo" {
  input = """
    canvas 1 2
    devices phone tablet
    faults
    phone paint 1,1
    phone undo
    phone redo
    sync
    tablet undo phone 1
    sync
    phone history
    phone redo
    sync
    """
  printed = """
    phone's history:
      phone's edit 1 painted 1,1 (undone)

    phone: 1 row, 2 columns, 5 edits
        1 0
    1 | # .

    tablet: 1 row, 2 columns, 5 edits
        1 0
    1 | # .

    Tick 7: the replicas agree. Packets: 20 sent, 0 lost, 0 duplicated. Crashes: 0.
    """
  expect_report(input, [printed])
}

test "an undo or a redo is refused if its edit doesn't suit it" {
  (steps, reason) = each(
    ("wait 0\na undo b 1", "can't undo: this device doesn't have that edit"),
    ("sync\na redo b 1000000000", "can't redo: this device doesn't have that edit"),
    ("sync\na undo b 2", "can't undo: that isn't a drawing edit"),
    ("sync\na redo b 2", "can't redo: that isn't a drawing edit"),
    ("sync\na undo b 1", "can't undo: that edit is undone already"),
    ("b redo b 1\nb redo b 1", "can't redo: that edit stands already"),
    ("sync\nb undo", "can't undo: there's no edit to pick"),
    ("sync\na redo", "can't redo: there's no edit to pick"),
    ("b crash\nb redo", "that device has crashed, so restart it first"),
    ("b crash\nb redo b 1", "that device has crashed, so restart it first"),
    ("b crash\nb undo b 7", "that device has crashed, so restart it first"),
  )
  expect play("canvas 1 2\ndevices a b\nb paint 1,1\nb undo b 1\n{steps}") == refusal(6, reason)
}

test "a device can't list or undo an edit that it hasn't received" {
  input = "canvas 1 2\ndevices phone tablet\nfaults\ntablet paint 1,1\nphone history\n"
  expect play(input + "phone undo tablet 1\n")
    == refusal(6, "can't undo: this device doesn't have that edit", after: "phone's history:\n\n")
}
