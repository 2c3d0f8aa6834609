// Runs the real main on a simulated machine. The tests in scenes/, which has a file for each
// subject, use these helpers too.
import server/scenarios { CommandResult, run_command }

with scenarios

pub fn run_tool(arguments: Str, input: [u8] = [], files: [(Str, [u8])] = []) -> CommandResult {
  var ended = CommandResult {}
  scenarios.run(main, autostart: false, files: files, () => {
    ended = run_command(arguments, input)
  })

  ended
}

pub fn play(input: [u8]) -> CommandResult { run_tool("run -", input) }

pub fn play_file(contents: [u8]) -> CommandResult {
  run_tool("run script", files: [("script", contents)])
}

// How the tool ends at a mistake or a refused step, after what earlier steps printed.
pub fn refusal(line_number: Int, reason: Str, after: Str = "") -> CommandResult {
  CommandResult { exit_code: 1, stdout: after, stderr: "canvas: line {line_number}: {reason}\n" }
}

// How the tool ends once it has played a whole script.
pub fn report(lines: [Str]) -> CommandResult {
  CommandResult { exit_code: 0, stdout: lines.join("\n") + "\n" }
}

pub fn expect_report(input: Str, lines: [Str]) { expect play(input) == report(lines) }

// Plays some steps while two devices are apart, syncs them, and returns what both then show,
// without the heading and the column clues.
pub fn merged(canvas: Str, steps: [Str]) -> List<Text> {
  printed = play("canvas {canvas}\ndevices phone tablet\n{steps.join("\n")}\nsync").stdout
  expect printed.contains("the replicas agree")
  printed.cut_text("\n\n").0.lines().filter_map(line => {
    if line.contains("'s edit") {
      Text(line.trim())
    } else {
      line.cut('|').1.map(row => row.replace(" ", ""))
    }
  })
}

const offline: [u8] = embed "../examples/offline.txt"
const perahu: [u8] = embed "../examples/perahu.txt"

test "the README's example" {
  shown = """
    2 rows, 4 columns, 3 edits
          1 2 1 2
      4 | # # # #
    1 1 | . # . #
    Outside the crop:
      phone's edit 1 painted 3,4
    """
  expect play_file(offline) == report([
    "phone: {shown}\n",
    "tablet: {shown}\n",
    "Tick 10: the replicas agree. Packets: 30 sent, 3 lost, 1 duplicated. Crashes: 2.",
  ])
}

test "the sailboat comes out the same whatever the seed" {
  boat = """
    6 rows, 7 columns, 8 edits
          1 2 3 3
        1 2 2 2 2 6 1
    3 | . . . # # # .
    4 | . . # # # # .
    5 | . # # # # # .
    1 | . . . . . # .
    7 | # # # # # # #
    5 | . # # # # # .
    Outside the crop:
      phone's edit 1 painted 0,6
      phone's edit 2 painted 0,5
    """
  printed = run_tool("run - --seed {each(1..5)}", input: perahu.utf8_lossy()).stdout
  expect printed.cut_text("Tick").0 == "phone: {boat}\n\ntablet: {boat}\n\n"
}

test "nothing is played if any line can't be understood" {
  expect play("canvas 1 1\ndevices a\nshow\na paint 9,9\na fill")
    == refusal(5, "expected `fill ROW,COLUMN`, but found `fill`")
}

test "an unknown step is answered with all that a device can do" {
  verbs = "paint, erase, fill, clear, flip, rotate, crop, resize, fit, undo, redo, history, "
    + "offline, online, crash or restart"
  expect play("canvas 2 2\ndevices phone\nshow\nphone mirror\n")
    == refusal(4, "expected {verbs}, but found `mirror`")
}

test "a step on a crashed device is refused" {
  expect play("canvas 1 1\ndevices a\na crash\na paint 1,1")
    == refusal(4, "that device has crashed, so restart it first")
}

test "a bad option exits with 2" { expect run_tool("doodle --steps many").exit_code == 2 }

test "a script that can't be read" {
  expect run_tool("run missing.txt")
    == CommandResult { exit_code: 2, stderr: "canvas: \"missing.txt\": no such file or folder\n" }
  expect play_file([10, 255]) == refusal(2, "this isn't UTF-8 text")
}

test "a damaged script is played or refused, and never panics" (position: u16, new_byte: u8?) {
  var input = copy perahu
  index = Int(position) % input.size
  if new_byte is some(byte) { input[index] = byte } else { input.truncate(index) }
  playback.play(input.utf8_lossy(), 1, _ => {}) catch e { expect e.line_number >= 1 }
}
