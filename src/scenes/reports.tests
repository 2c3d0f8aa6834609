// What `show` and `history` print.
import server/scenarios
import ../main { expect_report, play, refusal }

with scenarios

test "show prints each device's own state, even if a later step is refused" {
  input = "canvas 1 1\ndevices a b\na offline\na paint 1,1\nb crash\nshow\na paint 1,2"
  expect play(input) == refusal(
    7,
    "that's outside the picture that this device shows",
    after: "a (offline): 1 row, 1 column, 1 edit\n    1\n1 | #\n\n"
      + "b (crashed): 1 row, 1 column, 0 edits\n    0\n0 | .\n\n"
      + "Tick 0: the replicas differ. Packets: 0 sent, 0 lost, 0 duplicated. Crashes: 1.\n\n",
  )
}

test "replicas that only look alike are said to differ, until they sync" {
  steps = each(
    "c offline\nc paint 1,2\na crop 1,1\nsync\na offline\nc online\nsync",  // Hidden paint.
    "a paint 1,1\nb paint 1,1\nc paint 1,1",  // Which edit holds a cell.
    "c erase 1,1",  // Whether any edit holds it.
    "b rotate half\nb rotate half",  // Which holds the orientation.
    "a offline\na resize 1 2",  // Which holds the frame.
  )
  input = "canvas 1 2\ndevices a b c\n{steps}\n"
  apart = play(input).stdout
  grids = apart.lines().filter(line => line.has('|'))
  expect grids == [grids[0]; 3]
  expect apart.contains("the replicas differ")
  expect play(input + "a online\nsync").stdout.contains("the replicas agree")
}

// Plays some steps with no faults, and returns the lines of the first history that they print.
fn history_after(canvas: Str, steps: [Str]) -> List<Text> {
  input = "canvas {canvas}\ndevices phone tablet\nfaults\n{steps.join("\n")}"
  play(input).stdout.cut_text("\n\n").0.lines().map(line => Text(line))
}

test "a history has hidden and covered cells, once each, on the screen as it is now" {
  expect history_after("2 3", [
    "phone paint 1,2:1,3 1,1:1,2 2,1 2,1",
    "tablet crop 1,2:2,3",
    "sync",
    "phone clear 1,1",
    "tablet rotate right",
    "sync",
    "tablet resize 1 1",
    "tablet crash",
    "tablet history",
  ])
    == [
      "tablet's history:",
      "  phone's edit 1 painted 0,1:0,2 1,2 2,2",
      "  tablet's edit 1 framed 1,1:2,2",
      "  phone's edit 2 erased 1,2 2,2",
      "  tablet's edit 2 turned",
      "  tablet's edit 3 framed 1,1",
    ]
}

test "a history changes nothing that's printed after it" {
  (start, end) = ("canvas 1 2\ndevices a history\na paint 1,1\n", "wait 50\nhistory erase 1,1")
  expect play("{start}history history\n{end}").stdout
    == "history's history:\n\n" + play(start + end).stdout
}

test "clues of two digits widen every column" {
  input = """
    canvas 11 4
    devices phone
    faults
    phone paint 1,1:11,1 1,3 2,4 4,3 5,4
    phone fill 1,4
    phone clear 4,3
    """
  printed = """
    phone: 11 rows, 4 columns, 3 edits
                    2
          11  0  1  1
    1 2 |  #  .  #  #
    1 1 |  #  .  .  #
      1 |  #  .  .  .
      1 |  #  .  .  .
    1 1 |  #  .  .  #
      1 |  #  .  .  .
      1 |  #  .  .  .
      1 |  #  .  .  .
      1 |  #  .  .  .
      1 |  #  .  .  .
      1 |  #  .  .  .

    Tick 0: the replicas agree. Packets: 0 sent, 0 lost, 0 duplicated. Crashes: 0.
    """
  expect_report(input, [printed])
}
