// Strokes that meet turns, crops and each other.
import server/scenarios
import ../main { expect_report, merged }

with scenarios

test "an offline stroke follows the other device's rotation" {
  expect merged("2 3", ["phone paint 1,1:1,2", "tablet rotate right"]) == [".#", ".#", ".."]
}

test "the same rotation on both devices turns the picture once" {
  expect merged("1 2", ["phone paint 1,1", "phone rotate left", "tablet rotate left"]) == [".", "#"]
}

test "a stroke that another device cropped out is listed, and comes back" {
  apart = "phone paint 1,2:1,4\ntablet resize 1 2"
  expect merged("1 4", [apart]) == [".#", "phone's edit 1 painted 1,3:1,4"]
  expect merged("1 4", [apart, "sync", "tablet resize 1 4"]) == [".###"]
}

test "blocks that repeat or overlap make one stroke over their cells" {
  input = """
    canvas 3 3
    devices a b
    faults
    a paint 1,1:2,2 2,2:1,1 2,2:3,3 2,2 1,1:2,2
    a erase 2,1:2,3 2,2 2,3:2,1
    a crop 2,1:3,3
    a undo a 2
    sync
    b history
    """
  printed = """
    b's history:
      a's edit 1 painted 0,1:0,2 1,1:1,3 2,2:2,3
      a's edit 2 erased 1,1:1,3 (undone)
      a's edit 3 framed 1,1:2,3

    a: 2 rows, 3 columns, 4 edits
        1 2 2
    3 | # # #
    2 | . # #
    Outside the crop:
      a's edit 1 painted 0,1:0,2

    b: 2 rows, 3 columns, 4 edits
        1 2 2
    3 | # # #
    2 | . # #
    Outside the crop:
      a's edit 1 painted 0,1:0,2

    Tick 3: the replicas agree. Packets: 8 sent, 0 lost, 0 duplicated. Crashes: 0.
    """
  expect_report(input, [printed])
}
