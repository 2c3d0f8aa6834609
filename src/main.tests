// Runs the real main on a simulated machine. The tests in scenes/, which has a file for each
// subject, use these helpers too.
import server/scenarios { CommandResult, run_command }

with scenarios

pub fn run_tool(arguments: Str, input: [u8] = [], files: [(Str, [u8])] = []) -> CommandResult {
  var ended = CommandResult {}
  scenarios.run(main, autostart: false, files: files, () => {
    ended = run_command(arguments, input)
  })

  ended
}

pub fn play(input: [u8]) -> CommandResult { run_tool("run -", input) }

pub fn play_file(contents: [u8]) -> CommandResult {
  run_tool("run script", files: [("script", contents)])
}

// How the tool ends at a mistake or a refused step, after what earlier steps printed.
pub fn refusal(line_number: Int, reason: Str, after: Str = "") -> CommandResult {
  CommandResult { exit_code: 1, stdout: after, stderr: "canvas: line {line_number}: {reason}\n" }
}

pub fn expect_report(input: Str, lines: [Str]) {
  expect play(input) == CommandResult { exit_code: 0, stdout: lines.join("\n") + "\n" }
}

// Plays some steps while two devices are apart, syncs them, and returns what both then show,
// without the heading and the column clues.
pub fn merged(canvas: Str, steps: [Str]) -> List<Text> {
  printed = play("canvas {canvas}\ndevices phone tablet\n{steps.join("\n")}\nsync").stdout
  expect printed.contains("the replicas agree")
  printed.cut_text("\n\n").0.lines().filter_map(line => {
    if line.contains("'s edit") {
      Text(line.trim())
    } else {
      line.cut('|').1.map(row => row.replace(" ", ""))
    }
  })
}

const perahu: [u8] = embed "../examples/perahu.txt"

test "the README's example" {
  boat = """
    6 rows, 7 columns, 8 edits
          1 2 3 3
        1 2 2 2 2 6 1
    3 | . . . # # # .
    4 | . . # # # # .
    5 | . # # # # # .
    1 | . . . . . # .
    7 | # # # # # # #
    5 | . # # # # # .
    Outside the crop:
      phone's edit 1 painted 0,6
      phone's edit 2 painted 0,5
    """
  printed = run_tool("run - --seed {each(1..5)}", input: perahu.utf8_lossy()).stdout
  expect printed.cut_text("Tick").0 == "phone: {boat}\n\ntablet: {boat}\n\n"
}

test "nothing is played if any line can't be understood" {
  expect play("canvas 1 1\ndevices a\nshow\na paint 9,9\na fill")
    == refusal(5, "expected `fill ROW,COLUMN`, but found `fill`")
}

test "a doodle's script plays the same run again" {
  played = run_tool("doodle --seed=-7")
  expect played.stdout.contains("the replicas agree")
  expect run_tool("run - --seed=-7", input: run_tool("doodle --seed=-7 --script").stdout) == played
  expect run_tool("doodle --seed=8") != played
}

test "a saved doodle plays back without its seed being given again" {
  seed = each(38, 2)
  saved = run_tool("doodle --seed {seed} --script").stdout
  expect play(saved) == run_tool("doodle --seed {seed}")
}

test "any saved doodle prints what that doodle prints" (seed: Int?, steps: u8) {
  option: Text = if seed is some(number) { " --seed={number}" } else { "" }
  command = "doodle --steps {steps}{option}"
  played = run_tool(command)
  expect played.exit_code == 0
  expect play(run_tool("{command} --script").stdout) == played
}

test "the seed decides the faults of a script too" {
  input = "canvas 1 1\ndevices a b\nwait 500"
  expect play(input) == run_tool("run - --seed 1", input: input)
  expect play(input) != run_tool("run - --seed 2", input: input)
}

test "a doodle's script begins with its seed" {
  saved = """
    seed 2
    canvas 10 10
    devices phone tablet laptop
    tablet offline
    laptop offline
    tablet online
    tablet fill 4,3
    wait 1
    laptop online
    sync
    """
  expect run_tool("doodle --seed 2 --steps 5 --script")
    == CommandResult { exit_code: 0, stdout: saved + "\n" }
  expect run_tool("doodle --script").stdout.starts_with("seed 1\n")
}

test "a script is played with its own seed" {
  input = """
    seed 38
    canvas 10 10
    devices phone tablet laptop
    tablet crop 3,1:10,10
    wait 8
    tablet offline
    tablet crop 0,1:8,10
    phone rotate left
    phone crash
    tablet rotate half
    laptop paint 7,6:10,6
    phone restart
    tablet online
    sync
    """
  shown = """
    9 rows, 10 columns, 5 edits
        0 0 0 0 4 0 0 0 0 0
    1 | . . . . # . . . . .
    1 | . . . . # . . . . .
    1 | . . . . # . . . . .
    1 | . . . . # . . . . .
    0 | . . . . . . . . . .
    0 | . . . . . . . . . .
    0 | . . . . . . . . . .
    0 | . . . . . . . . . .
    0 | . . . . . . . . . .
    """
  expect_report(input, [
    "phone: {shown}\n\ntablet: {shown}\n\nlaptop: {shown}\n",
    "Tick 15: the replicas agree. Packets: 69 sent, 9 lost, 4 duplicated. Crashes: 1.",
  ])
}

test "--seed 1 overrides a script's seed, and a device may be named seed" {
  input = "# Benih\n\nseed -7 # mine\ncanvas 1 3\ndevices seed tablet\n"
    + "seed paint 1,1\ntablet paint 1,3\nsync\n"
  shown = "1 row, 3 columns, 2 edits\n      1 0 1\n1 1 | # . #\n\n"
  expect run_tool("run - --seed 1", input: input) == CommandResult {
    exit_code: 0,
    stdout: "seed: {shown}tablet: {shown}"
      + "Tick 10: the replicas agree. Packets: 30 sent, 3 lost, 1 duplicated. Crashes: 2.\n",
  }
}

test "a seed line takes just what --seed takes, and plays the same" {
  number = each(
    "0",
    "-0",
    "+5",
    "007",
    "9223372036854775807",
    "-9223372036854775808",
    "9223372036854775808",
    "-9223372036854775809",
    "1_000",
    "0x10",
    "1.0",
    "-",
  )
  steps = "canvas 1 1\ndevices a b\nwait 50"
  by_option = run_tool("run - --seed={number}", input: steps)
  by_line = play("seed {number}\n{steps}")
  expect by_line.stdout == by_option.stdout
  expect (by_option.exit_code, by_line.exit_code) is (0, 0) | (2, 1)
}

test "nothing is played after a second seed, even with --seed" {
  input = "seed 4\nseed 5\ncanvas 1 3\ndevices phone\nshow\n"
  expect run_tool(each("run -", "run - --seed 4"), input: input)
    == refusal(2, "expected `canvas ROWS COLUMNS`, but found `seed 5`")
}

test "a long doodle has its number of steps, of every kind" {
  made_up = run_tool("doodle --steps 1000 --script").stdout

  // Three lines come first. Up to six bring the devices back, and the last one syncs them.
  expect 1004 <= made_up.lines().size <= 1010
  for verb in "paint erase fill clear flip rotate crop resize offline crash wait".words() {
    expect made_up.words().has(verb)
  }
}

test "a step on a crashed device, and a bad option" {
  expect play("canvas 1 1\ndevices a\na crash\na paint 1,1")
    == refusal(4, "that device has crashed, so restart it first")

  expect run_tool("doodle --steps many").exit_code == 2
}

test "a script that can't be read" {
  expect run_tool("run x")
    == CommandResult { exit_code: 2, stderr: "canvas: \"x\": no such file or folder\n" }
  expect play_file([10, 255]) == refusal(2, "this isn't UTF-8 text")
}

test "a damaged script is played or refused, and never panics" (position: u16, new_byte: u8?) {
  var input = copy perahu
  index = Int(position) % input.size
  if new_byte is some(byte) { input[index] = byte } else { input.truncate(index) }
  playback.play(input.utf8_lossy(), 1, _ => {}) catch e { expect e.line_number >= 1 }
}
