// Strokes that meet turns, crops and each other.
import server/scenarios
import ../main { expect_report, merged, play, play_file, refusal, report }

with scenarios

test "an offline stroke follows the other device's rotation" {
  expect merged("2 3", ["phone paint 1,1:1,2", "tablet rotate right"]) == [".#", ".#", ".."]
}

test "the same rotation on both devices turns the picture once" {
  expect merged("1 2", ["phone paint 1,1", "phone rotate left", "tablet rotate left"]) == [".", "#"]
}

test "a stroke that another device cropped out is listed, and comes back" {
  apart = "phone paint 1,2:1,4\ntablet resize 1 2"
  expect merged("1 4", [apart]) == [".#", "phone's edit 1 painted 1,3:1,4"]
  expect merged("1 4", [apart, "sync", "tablet resize 1 4"]) == [".###"]
}

test "blocks that repeat or overlap make one stroke over their cells" {
  input = """
    canvas 3 3
    devices a b
    faults
    a paint 1,1:2,2 2,2:1,1 2,2:3,3 2,2 1,1:2,2
    a erase 2,1:2,3 2,2 2,3:2,1
    a crop 2,1:3,3
    a undo a 2
    sync
    b history
    """
  printed = """
    b's history:
      a's edit 1 painted 0,1:0,2 1,1:1,3 2,2:2,3
      a's edit 2 erased 1,1:1,3 (undone)
      a's edit 3 framed 1,1:2,3

    a: 2 rows, 3 columns, 4 edits
        1 2 2
    3 | # # #
    2 | . # #
    Outside the crop:
      a's edit 1 painted 0,1:0,2

    b: 2 rows, 3 columns, 4 edits
        1 2 2
    3 | # # #
    2 | . # #
    Outside the crop:
      a's edit 1 painted 0,1:0,2

    Tick 3: the replicas agree. Packets: 8 sent, 0 lost, 0 duplicated. Crashes: 0.
    """
  expect_report(input, [printed])
}

test "strokes and turns that were made apart meet only once their devices are back" {
  input = """
    canvas 2 3
    devices ponsel tablet
    faults
    ponsel offline
    ponsel paint 1,1:1,2
    ponsel rotate half
    tablet paint 2,3
    tablet rotate left
    ponsel crash
    show
    ponsel restart
    sync
    show
    ponsel online
    sync
    """
  apart = """
        0 1 1
    0 | . . .
    2 | . # #

    tablet: 3 rows, 2 columns, 2 edits
        0 1
    1 | . #
    0 | . .
    0 | . .

    Tick 0: the replicas differ. Packets: 0 sent, 0 lost, 0 duplicated. Crashes: 1.
    """
  together = """
    ponsel: 3 rows, 2 columns, 4 edits
        2 1
    1 | . #
    1 | # .
    1 | # .

    tablet: 3 rows, 2 columns, 4 edits
        2 1
    1 | . #
    1 | # .
    1 | # .

    Tick 3: the replicas agree. Packets: 10 sent, 0 lost, 0 duplicated. Crashes: 1.
    """
  size = "2 rows, 3 columns, 2 edits"
  expect play_file("\u{feff}{input}\n") == report([
    "ponsel (crashed): {size}\n{apart}\n",
    "ponsel (offline): {size}\n{apart}\n",
    together,
  ])
}

test "an erasure is refused whole if one of its blocks reaches outside the crop" {
  input = "canvas 1 3\ndevices phone\nfaults\n"
    + "phone paint 1,3\nphone resize 1 2\nshow\nphone erase 1,1 1,2:1,3\nshow\n"
  expect play(input) == refusal(
    7,
    "that's outside the picture that this device shows",
    after: "phone: 1 row, 2 columns, 2 edits\n    0 0\n0 | . .\n"
      + "Outside the crop:\n  phone's edit 1 painted 1,3\n\n"
      + "Tick 0: the replicas agree. Packets: 0 sent, 0 lost, 0 duplicated. Crashes: 0.\n\n",
  )
}
