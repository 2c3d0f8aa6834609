// Where a script's lines end, and how its messages count them.
import server/scenarios
import ../main { expect_report, play, play_file, refusal }

with scenarios

table Ending | bytes: Str {
  lf         | "\n"
  cr_lf      | "\r\n"
  cr         | "\r"
}

type Line = blank | comment | stroke | show | refused | mistaken | not_utf8

fn Line.bytes(self) -> List<u8> {
  match self {
    :blank => []
    :comment => concat(["# a paint 1,2"])
    :stroke => concat(["a paint 1,1 # left"])
    :show => concat(["show"])
    :refused => concat(["a paint 9,9"])
    :mistaken => concat(["a paint"])
    :not_utf8 => ['#', 255]
  }
}

test "a comment ends at a lone carriage return" {
  input = "canvas 1 3\ndevices phone tablet\r\nfaults\n"
    + "phone paint 1,1 # left\rphone paint 1,3\nsync\r"
  shown = "1 row, 3 columns, 2 edits\n      1 0 1\n1 1 | # . #\n"
  expect_report(input, [
    "phone: {shown}",
    "tablet: {shown}",
    "Tick 3: the replicas agree. Packets: 8 sent, 0 lost, 0 duplicated. Crashes: 0.",
  ])
}

test "a refusal's line number counts every kind of line ending" {
  input = "# Jauh\rcanvas 1 3\r\ndevices phone\r\rphone paint 1,1\n"
    + "phone crop 1000,1001\rphone paint 1,1\r\nphone fit\rshow\r"
  expect play(input) == refusal(8, "can't fit: a picture may show at most a million cells")
}

test "a script plays the same, with the same line numbers, whichever endings it has" (
  before: List<(Line, Ending)>,
  steps: List<(Line, Ending)>,
  header_ending: Ending,
) {
  header = each(["canvas 1 2", "devices a"], ["", "canvas 1 2"])
  lines = before.filter(line => line.0 is :blank | :comment).map(line => (line.0.bytes(), line.1))
    + header.map(line => (concat([line]), header_ending))
    + steps.map(line => (line.0.bytes(), line.1))
  var plain = List<u8>(), mixed = List<u8>()
  for (line, ending) in lines {
    plain.extend(line + ['\n'])
    mixed.extend(line)

    // An LF straight after a CR would be part of the same ending.
    mixed.extend(if ending is :lf and mixed.ends_with("\r") { "\r\n" } else { ending.bytes })
  }

  expect play_file(mixed) == play_file(plain)
}

test "a script that ends too soon has the same last line, whichever ending that has" {
  (ending, count) = (each(Ending.all), each(1..4))
  expect play("canvas 1 1" + ending.bytes.repeat(count))
    == refusal(count + 1, "expected `devices NAME...`, but the script ended")
}

test "bad text is reported on its own line, after byte-order marks too" {
  (start, ending) = ("\u{feff}".repeat(each(0..=2)), each(Ending.all).bytes)
  header = "{start}canvas 1 1{ending}{ending}devices a{ending}"
  expect play_file(header).exit_code == 0
  expect play_file(concat([header]) + [255]) == refusal(4, "this isn't UTF-8 text")
}

test "nothing else ends a line" {
  other = each("\u{b}", "\u{c}", "\u{1e}", "\u{85}", "\u{2028}", "\u{2029}")
  expect play("canvas 1 1 #{other}devices a")
    == refusal(2, "expected `devices NAME...`, but the script ended")
}
