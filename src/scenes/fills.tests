// What a fill or a clear covers, and what happens when it changes nothing.
import server/scenarios
import ../main { expect_report, merged, play, refusal }

with scenarios

test "a fill doesn't pour through a wall that was erased elsewhere" {
  (filler, eraser) = each(("phone", "tablet"), ("tablet", "phone"))
  apart = "{eraser} erase 1,3\n{filler} fill 1,1"
  expect merged("1 5", ["phone paint 1,3", "sync", apart]) == ["##..."]
}

test "a fill doesn't spread into cells that were added elsewhere" {
  expect merged("1 2", ["phone resize 2 3", "tablet fill 1,1"]) == ["##.", "..."]
}

test "clearing a shape spares the part of it that's cropped away" {
  expect merged("1 4", [
    "phone fill 1,1", "phone crop 1,2:1,3", "phone clear 1,1", "phone crop 1,0:1,3",
  ]) == ["#..#"]
}

test "a clear on a blank spot spares a drawing that was made offline" {
  input = "canvas 3 3\ndevices phone tablet\nfaults\n"
    + "phone offline\nphone paint 1,1:3,3\ntablet clear 1,1\nphone online\nsync\n"
  shown = "3 rows, 3 columns, 1 edit\n    3 3 3\n3 | # # #\n3 | # # #\n3 | # # #\n"
  expect_report(input, [
    "phone: {shown}",
    "tablet: {shown}",
    "Tick 3: the replicas agree. Packets: 8 sent, 0 lost, 0 duplicated. Crashes: 0.",
  ])
}

test "a fill on a filled spot doesn't bring back what was erased offline" {
  input = "canvas 2 3\ndevices phone tablet\nfaults\nphone paint 1,1:2,3\nsync\n"
    + "phone offline\nphone erase 1,2\ntablet rotate right\ntablet fill 1,1\nphone online\nsync\n"
  shown = "3 rows, 2 columns, 3 edits\n      1\n    3 1\n2 | # #\n1 | # .\n2 | # #\n"
  expect_report(input, [
    "phone: {shown}",
    "tablet: {shown}",
    "Tick 5: the replicas agree. Packets: 16 sent, 0 lost, 0 duplicated. Crashes: 0.",
  ])
}

test "a fill or a clear that changes nothing takes no number and holds no cell" {
  input = "canvas 2 3\ndevices phone\nfaults\n"
    + "phone paint 1,1:1,2\nphone fill 1,1\nphone clear 2,3\nphone paint 1,3\nphone crop 2,1:2,3\n"
  expect_report(input, [
    "phone: 1 row, 3 columns, 3 edits\n    0 0 0\n0 | . . .",
    "Outside the crop:\n  phone's edit 1 painted 0,1:0,2\n  phone's edit 2 painted 0,3\n",
    "Tick 0: the replicas agree. Packets: 0 sent, 0 lost, 0 duplicated. Crashes: 0.",
  ])
}

test "an erasure of a blank cell, and a clear of a filled one, still compete" {
  input = "canvas 2 3\ndevices phone tablet\nfaults\nphone paint 2,1\nsync\nphone offline\n"
    + "phone paint 1,1:2,3\ntablet erase 1,2\ntablet clear 2,1\nphone online\nsync\n"
  shown = "2 rows, 3 columns, 4 edits\n      1 1 2\n1 1 | # . #\n  2 | . # #\n"
  expect_report(input, [
    "phone: {shown}",
    "tablet: {shown}",
    "Tick 5: the replicas agree. Packets: 16 sent, 0 lost, 0 duplicated. Crashes: 0.",
  ])
}

test "a clear on an erased spot doesn't help its device win a later conflict" {
  expect merged("1 2", [
    "phone erase 1,1", "sync", "phone clear 1,1", "phone erase 1,2", "tablet paint 1,2",
  ]) == [".#"]
}

test "a fill or a clear that would change nothing can still be refused" {
  outside = "that's outside the picture that this device shows"
  crashed = "that device has crashed, so restart it first"
  (steps, reason) = each(
    ("a crop 1,2\na fill 1,0", outside),
    ("a crop 1,1\na clear 1,2", outside),
    ("a crash\na fill 1,1", crashed),
    ("a crash\na clear 1,2", crashed),
  )
  expect play("canvas 1 2\ndevices a\na paint 1,1\n{steps}") == refusal(5, reason)
}
