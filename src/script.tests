const header = "canvas 2 3\ndevices phone tablet\n"

fn command_on(line: Str) -> Command { parse(header + line).steps[0].command }

fn complaint(text: Str) -> Text {
  _ = parse(text) catch e { return "{e.line_number}: {e.message}" }
  "accepted"
}

test "comments and blank lines are skipped, and still counted" {
  expect parse("# Ikan\r\n\r\ncanvas 2 3\r\ndevices ponsel # one\r\n  show\r\n") == Script {
    seed: 1,
    canvas: Frame.of_size(2, 3),
    names: ["ponsel"],
    steps: [Step { line_number: 5, command: :show }],
  }
}

test "a stroke takes single spots and blocks" {
  (a, b) = (Spot { row: 1, column: 2 }, Spot { row: -3, column: 4 })
  expect command_on("tablet erase 1,2 1,2:-3,4")
    == :act(:on(1, :perform(:draw(:blank, [Block { from: a, to: a }, Block { from: a, to: b }]))))
}

test "each fault is set by its own name" {
  expect command_on("faults loss 1 duplicate 2 delay 3 crash 4")
    == :act(:set_faults(Faults { loss: 1, duplicate: 2, delay: 3, crash: 4 }))
}

test "a fault that isn't named is turned off" {
  expect command_on("faults delay 7 loss 30")
    == :act(:set_faults(Faults { loss: 30, duplicate: 0, delay: 7, crash: 0 }))
}

test "a script begins with its canvas and its devices" {
  expect complaint("") == "1: expected `canvas ROWS COLUMNS`, but the script ended"
  expect complaint("canvas 1 1") == "2: expected `devices NAME...`, but the script ended"
  expect complaint("sync") == "1: expected `canvas ROWS COLUMNS`, but found `sync`"
  expect complaint("canvas 0 1") == "1: expected a size from 1 to a million, but found `0`"
  expect complaint("canvas 1 1\ndevices a a")
    == "2: expected a name that isn't taken, but found `a`"
  expect complaint("canvas 1 1\ndevices sync")
    == "2: expected a name that isn't taken, but found `sync`"
  expect complaint("canvas 1 1\ndevices \u{1b}c").starts_with("2: expected a printable name")
}

test "a script may give any seed before its canvas" (seed: Int) {
  expect parse("# Benih\n\n  seed {seed} # mine\n\n{header}").seed == seed
}

test "a seed that's bad, repeated or late is a mistake on its line" {
  (text, wanted) = each(
    ("seed\n{header}", "1: expected `seed N`, but found `seed`"),
    ("seed # 4\n{header}", "1: expected `seed N`, but found `seed`"),
    ("\nseed 4 5\n{header}", "2: expected `seed N`, but found `seed 4 5`"),
    ("seed four\n{header}", "1: expected an integer that --seed takes, but found `four`"),
    ("seed 1\nseed 1\n{header}", "2: expected `canvas ROWS COLUMNS`, but found `seed 1`"),
    ("seed 4", "2: expected `canvas ROWS COLUMNS`, but the script ended"),
    ("canvas 1 1\nseed 4\ndevices a", "2: expected `devices NAME...`, but found `seed 4`"),
    ("{header}seed 4", "3: expected a device's name"),
    ("canvas 1 1\ndevices seed\nseed 4", "3: expected paint, erase"),
  )
  expect complaint(text).starts_with(wanted)
}

test "a bad step says what was expected" {
  (line, wanted) = each(
    ("laptop crash", "a device's name"),
    ("phone", "paint, erase"),
    ("laptop history", "a device's name"),
    ("phone history 1", "`history`"),
    ("phone undo tablet", "`undo [AUTHOR NUMBER]`"),
    ("phone redo tablet 1 2", "`redo [AUTHOR NUMBER]`"),
    ("phone undo laptop 1", "a device's name, but found `laptop`"),
    ("phone undo tablet 0", "an edit's number"),
    ("phone redo tablet 1000000001", "an edit's number"),
    ("phone redo tablet 99999999999999999999", "an edit's number"),
    ("phone paint", "`paint BLOCK...`"),
    ("phone rotate up", "`rotate right|left|half`"),
    ("phone fit 1,1:2,2", "`fit`, but found `fit 1,1:2,2`"),
    ("phone crop 1,1:", "ROW,COLUMN"),
    ("phone fill 1,99999999999", "the number of a row"),
    ("phone crop 1,99999999998:2,99999999999", "the number of a row"),
    ("phone resize 2000000 0", "a size from 1"),
    ("phone resize -2000 -2000", "a size from 1"),
    ("faults loss 100", "a percentage"),
    ("faults loss", "loss, duplicate"),
    ("wait -1", "from 0 to 4294967295 ticks"),
  )
  expect complaint(header + line).starts_with("3: expected {wanted}")
}

type Offset = Int where -1_000_000_000 <= it <= 1_000_000_000

test "a size is refused just if it's over a million cells" (side: Side, top: Offset, left: Offset) {
  excess = each(0, 1)
  other_side = 1_000_000 / side + excess
  (rows, columns) = each((Int(side), other_side), (other_side, Int(side)))
  (bottom, right) = (top + rows - 1, left + columns - 1)
  text = each(
    "\n\ncanvas {rows} {columns}\ndevices phone",
    "{header}phone resize {rows} {columns}",
    "{header}phone crop {top},{left}:{bottom},{right}",
    "{header}phone crop {top},{right}:{bottom},{left}",
    "{header}phone crop {bottom},{left}:{top},{right}",
    "{header}phone crop {bottom},{right}:{top},{left}",
  )
  expect complaint(text)
    == if excess == 0 { "accepted" } else { "3: a picture may show at most a million cells" }
}
