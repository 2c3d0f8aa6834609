// The limit of a million cells on a canvas, a resize and a crop.
import server/scenarios
import ../main { expect_report, play, refusal }

with scenarios

test "exactly a million cells are allowed, in any shape" {
  input = "canvas 1000 1000\ndevices phone\nfaults\nphone resize 1 1000000\nphone paint 1,1000000\n"
    + "phone crop 1,999501:2000,1000000\nphone crop 1,499:2,500\n"
  expect_report(input, [
    "phone: 2 rows, 2 columns, 4 edits\n    0 1\n1 | . #\n0 | . .\n",
    "Tick 0: the replicas agree. Packets: 0 sent, 0 lost, 0 duplicated. Crashes: 0.",
  ])
}

test "a canvas of over a million cells is refused" {
  size = each("1001 1000", "1 1000001", "100000 100000", "10000000000 1")
  expect play("canvas {size}\ndevices phone\nphone resize 2 2\n")
    == refusal(1, "a picture may show at most a million cells")
}

test "nothing is played if a resize or a crop asks for over a million cells" {
  gesture = each(
    "resize 10 1000000000",
    "resize 101 9901",
    "resize 1 99999999999999999999",
    "crop 1000,1000:0,1",
    "crop 1,1001:1000,1",
    "crop -2000000000,-2000000000:2000000000,2000000000",
    "crop 1,1:1,99999999999",
    "crop -99999999999999999999,1:1,1",
  )
  input = "canvas 2 2\ndevices phone\nshow\nphone {gesture}\nphone resize 2 2\n"
  expect play(input) == refusal(4, "a picture may show at most a million cells")
}

test "a crop that isn't known to be too large is refused for its first bad word" {
  (block, wanted, found) = each(
    ("1,99999999998:2,99999999999", "the number of a row or a column", "99999999998"),
    ("99999999999,1", "the number of a row or a column", "99999999999"),
    ("99999999999,1:1,x", "the number of a row or a column", "99999999999"),
    ("x,1:2", "the number of a row or a column", "x"),
    ("1:99999999999,1", "ROW,COLUMN", "1"),
  )
  expect play("canvas 2 2\ndevices phone\nshow\nphone crop {block}\n")
    == refusal(4, "expected {wanted}, but found `{found}`")
}
