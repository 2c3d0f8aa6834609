// What a fit frames, how it competes, and when it's refused.
import server/scenarios
import ../main { expect_report, play, refusal }

with scenarios

test "a fit trims the blank margins" {
  input = "canvas 6 7\ndevices phone\nfaults\nphone paint 2,3:2,5 3,4 4,4:4,5\nphone fit\n"
  expect_report(input, [
    "phone: 3 rows, 3 columns, 2 edits\n        1\n    1 3 1\n3 | # # #\n1 | . # .\n2 | . # #\n",
    "Tick 0: the replicas agree. Packets: 0 sent, 0 lost, 0 duplicated. Crashes: 0.",
  ])
}

test "a fit leaves out erased cells and undone paint" {
  input = """
    canvas 4 4
    devices phone
    faults
    phone paint 1,1 2,2:2,3 3,2
    phone erase 1,1
    phone paint 4,4
    phone undo
    phone flip horizontal
    phone crop 4,1:4,2
    phone fit
    """
  printed = """
    phone: 2 rows, 2 columns, 7 edits
        1 2
    2 | # #
    1 | . #
    Outside the crop:
      phone's edit 2 erased 0,3

    Tick 0: the replicas agree. Packets: 0 sent, 0 lost, 0 duplicated. Crashes: 0.
    """
  expect_report(input, [printed])
}

test "a fit brings back offline paint, and shrinks one side as it grows the other" {
  input = """
    canvas 4 5
    devices phone tablet
    faults
    phone paint 3,2:3,3
    sync
    phone offline
    phone paint 1,2:2,2
    tablet crop 3,1:4,5
    tablet rotate right
    phone online
    sync
    show
    tablet fit
    sync
    phone history
    """
  printed = """
    phone: 5 rows, 2 columns, 4 edits
        0 2
    0 | . .
    1 | . #
    1 | . #
    0 | . .
    0 | . .
    Outside the crop:
      phone's edit 2 painted 2,3:2,4

    tablet: 5 rows, 2 columns, 4 edits
        0 2
    0 | . .
    1 | . #
    1 | . #
    0 | . .
    0 | . .
    Outside the crop:
      phone's edit 2 painted 2,3:2,4

    Tick 5: the replicas agree. Packets: 16 sent, 0 lost, 0 duplicated. Crashes: 0.

    phone's history:
      phone's edit 1 painted 1,1 2,1
      phone's edit 2 painted 1,2:1,3
      tablet's edit 1 framed 0,0:4,1
      tablet's edit 2 turned
      tablet's edit 3 framed 1,1:2,3

    phone: 2 rows, 3 columns, 5 edits
        2 1 1
    3 | # # #
    1 | # . .

    tablet: 2 rows, 3 columns, 5 edits
        2 1 1
    3 | # # #
    1 | # . .

    Tick 7: the replicas agree. Packets: 22 sent, 0 lost, 0 duplicated. Crashes: 0.
    """
  expect_report(input, [printed])
}

test "an offline fit competes as a crop, and later paint or undos don't move it" {
  input = """
    canvas 3 4
    devices phone tablet
    faults
    phone offline
    phone paint 2,2:2,3
    phone fit
    tablet resize 3 3
    tablet paint 1,1:3,1
    tablet flip vertical
    phone online
    sync
    show
    phone undo phone 1
    sync
    """
  printed = """
    phone: 1 row, 2 columns, 5 edits
        1 1
    2 | # #
    Outside the crop:
      tablet's edit 2 painted 0,0 1,0 2,0

    tablet: 1 row, 2 columns, 5 edits
        1 1
    2 | # #
    Outside the crop:
      tablet's edit 2 painted 0,0 1,0 2,0

    Tick 3: the replicas agree. Packets: 10 sent, 0 lost, 0 duplicated. Crashes: 0.

    phone: 1 row, 2 columns, 6 edits
        0 0
    0 | . .
    Outside the crop:
      tablet's edit 2 painted 0,0 1,0 2,0

    tablet: 1 row, 2 columns, 6 edits
        0 0
    0 | . .
    Outside the crop:
      tablet's edit 2 painted 0,0 1,0 2,0

    Tick 5: the replicas agree. Packets: 16 sent, 0 lost, 0 duplicated. Crashes: 0.
    """
  expect_report(input, [printed])
}

test "a fit to the same frame is an edit, and can be undone and redone after a crash" {
  input = """
    canvas 3 3
    devices phone
    faults
    phone paint 2,3
    phone fit
    phone fit # the frame is that already
    phone undo
    phone undo
    show
    phone paint 1,1
    phone crash
    phone restart
    phone redo phone 2
    phone history
    """
  printed = """
    phone: 3 rows, 3 columns, 5 edits
        0 0 1
    0 | . . .
    1 | . . #
    0 | . . .

    Tick 0: the replicas agree. Packets: 0 sent, 0 lost, 0 duplicated. Crashes: 0.

    phone's history:
      phone's edit 1 painted 1,1
      phone's edit 2 framed 1,1
      phone's edit 3 framed 1,1 (undone)
      phone's edit 6 painted 0,-1

    phone: 1 row, 1 column, 7 edits
        1
    1 | #
    Outside the crop:
      phone's edit 6 painted 0,-1

    Tick 0: the replicas agree. Packets: 0 sent, 0 lost, 0 duplicated. Crashes: 1.
    """
  expect_report(input, [printed])
}

test "play stops at a fit with no filled cell" {
  input = "canvas 2 2\ndevices phone\nfaults\n"
    + "phone paint 1,1\nphone erase 1,1\nshow\nphone fit\nshow\n"
  expect play(input) == refusal(
    7,
    "can't fit: this device has no filled cell",
    after: "phone: 2 rows, 2 columns, 2 edits\n    0 0\n0 | . .\n0 | . .\n\n"
      + "Tick 0: the replicas agree. Packets: 0 sent, 0 lost, 0 duplicated. Crashes: 0.\n\n",
  )
}

test "play stops at a fit of over a million cells" {
  input = "canvas 1 1\ndevices a b\n"
    + "a paint 1,1\nb crop 1001,1000\nb paint 1,1\na history\nsync\na fit\nshow\n"
  expect play(input) == refusal(
    8,
    "can't fit: a picture may show at most a million cells",
    after: "a's history:\n  a's edit 1 painted 1,1\n\n",
  )
}

test "a crashed device refuses a fit" {
  input = "canvas 2 2\ndevices phone\nfaults\n"
    + "phone paint 1,1\nphone crash\nphone history\nphone fit\n"
  expect play(input) == refusal(
    7,
    "that device has crashed, so restart it first",
    after: "phone's history:\n  phone's edit 1 painted 1,1\n\n",
  )
}

test "a device may be named fit" {
  expect play("canvas 2 2\ndevices fit\nfit paint 1,1\nfit fit").stdout
    .starts_with("fit: 1 row, 1 column, 2 edits\n")
}
