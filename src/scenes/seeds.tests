// How --seed, a script's `seed` line and its faults decide a run.
import server/scenarios { CommandResult }
import ../main { expect_report, play, refusal, run_tool }

with scenarios

test "the seed decides the faults of a script too" {
  input = "canvas 1 1\ndevices a b\nwait 500"
  expect play(input) == run_tool("run - --seed 1", input: input)
  expect play(input) != run_tool("run - --seed 2", input: input)
}

test "a script is played with its own seed" {
  input = """
    seed 38
    canvas 10 10
    devices phone tablet laptop
    tablet crop 3,1:10,10
    wait 8
    tablet offline
    tablet crop 0,1:8,10
    phone rotate left
    phone crash
    tablet rotate half
    laptop paint 7,6:10,6
    phone restart
    tablet online
    sync
    """
  shown = """
    9 rows, 10 columns, 5 edits
        0 0 0 0 4 0 0 0 0 0
    1 | . . . . # . . . . .
    1 | . . . . # . . . . .
    1 | . . . . # . . . . .
    1 | . . . . # . . . . .
    0 | . . . . . . . . . .
    0 | . . . . . . . . . .
    0 | . . . . . . . . . .
    0 | . . . . . . . . . .
    0 | . . . . . . . . . .
    """
  expect_report(input, [
    "phone: {shown}\n\ntablet: {shown}\n\nlaptop: {shown}\n",
    "Tick 15: the replicas agree. Packets: 69 sent, 9 lost, 4 duplicated. Crashes: 1.",
  ])
}

test "--seed 1 overrides a script's seed, and a device may be named seed" {
  input = "# Benih\n\nseed -7 # mine\ncanvas 1 3\ndevices seed tablet\n"
    + "seed paint 1,1\ntablet paint 1,3\nsync\n"
  shown = "1 row, 3 columns, 2 edits\n      1 0 1\n1 1 | # . #\n\n"
  expect run_tool("run - --seed 1", input: input) == CommandResult {
    exit_code: 0,
    stdout: "seed: {shown}tablet: {shown}"
      + "Tick 10: the replicas agree. Packets: 30 sent, 3 lost, 1 duplicated. Crashes: 2.\n",
  }
}

test "a seed line takes just what --seed takes, and plays the same" {
  number = each(
    "0",
    "-0",
    "+5",
    "007",
    "9223372036854775807",
    "-9223372036854775808",
    "9223372036854775808",
    "-9223372036854775809",
    "1_000",
    "0x10",
    "1.0",
    "-",
  )
  steps = "canvas 1 1\ndevices a b\nwait 50"
  by_option = run_tool("run - --seed={number}", input: steps)
  by_line = play("seed {number}\n{steps}")
  expect by_line.stdout == by_option.stdout
  expect (by_option.exit_code, by_line.exit_code) is (0, 0) | (2, 1)
}

test "nothing is played after a second seed, even with --seed" {
  input = "seed 4\nseed 5\ncanvas 1 3\ndevices phone\nshow\n"
  expect run_tool(each("run -", "run - --seed 4"), input: input)
    == refusal(2, "expected `canvas ROWS COLUMNS`, but found `seed 5`")
}

test "the last number counts if a line names a fault twice" {
  shown = "1 row, 1 column, 0 edits\n    0\n0 | .\n"
  expect_report("canvas 1 1\ndevices a b\nfaults loss 99 crash 99 loss 0 crash 0\nwait 5\n", [
    "a: {shown}",
    "b: {shown}",
    "Tick 5: the replicas agree. Packets: 10 sent, 0 lost, 0 duplicated. Crashes: 0.",
  ])
}
