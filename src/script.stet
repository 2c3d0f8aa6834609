// Reads the scripts that drive a simulation. README.md lists their commands.
import big { Integer }
import ./blocks { Block }
import ./edits { DeviceId, Revision }
import ./geometry { Extent, Frame, Position, Side, Spot, can_show, size_rule }
import ./gestures { Crop, Gesture }
import ./network { Faults, Percent, Ticks }
import ./revisions { EditName, EditNumber }
import ./studio { Action, Event }

pub data Script { seed: Int, canvas: Frame, names: List<Text>, steps: List<Step> }
pub data Step { line_number: Int, command: Command }
pub type Command = act(Action) | show | history(DeviceId)

pub data ScriptError { line_number: Int, message: Text }

// What should have been on a line, and what was there.
pub data Expected { wanted: Text, found: Text }

pub data TooLarge {}

pub const default_seed = 1

const keywords: List<Text> = ["canvas", "devices", "faults", "wait", "sync", "show"]
const canvas_usage = "`canvas ROWS COLUMNS`"
const devices_usage = "`devices NAME...`"

const line_ends = ascii_set("\r\n")
const byte_order_mark = "\u{feff}"

pub fn parse(source: [u8]) -> Script {
  var seed: Int? = none, canvas: Frame? = none, names = List<Text>(), steps = List<Step>()
  lines = split_lines(source)
  for at, line in lines {
    words = line.cut('#').0.words().list()
    if words.is_empty() { continue }
    {
      if canvas is none and seed is none and words[0] == "seed" {
        seed = parse_seed(words)
      } else if canvas is none {
        canvas = parse_canvas(words)
      } else if names.is_empty() {
        names = parse_names(words)
      } else {
        steps.push(Step { line_number: at + 1, command: parse_command(words, names) })
      }
    } catch e {
      message: Text = match e {
        Expected(bad) => "expected {bad.wanted}, but found `{bad.found}`"
        TooLarge(_) => size_rule
      }

      fail ScriptError { line_number: at + 1, message }
    }
  }

  if canvas is some(frame) and not names.is_empty() {
    return Script { seed: seed else default_seed, canvas: frame, names, steps }
  }

  missing = if canvas is none { canvas_usage } else { devices_usage }
  fail ScriptError {
    line_number: lines.size + 1,
    message: "expected {missing}, but the script ended",
  }
}

// A line ends at LF, at CR LF or at a lone CR. Up to two byte-order marks may come first.
fn split_lines(source: [u8]) -> List<Str> {
  var lines = List<Str>(), rest = source
  for _ in 0..2 { rest = rest.strip_prefix(byte_order_mark) else rest }
  while not rest.is_empty() {
    end = rest.find_in(line_ends) else rest.size
    line = rest[..end].utf8()
      else fail ScriptError { line_number: lines.size + 1, message: "this isn't UTF-8 text" }
    lines.push(line)
    rest = rest[end..]
    rest = rest.strip_prefix("\r") else rest
    rest = rest.strip_prefix("\n") else rest
  }

  lines
}

fn parse_seed(words: [Str]) -> Int {
  ["seed", digits] = words else fail Expected { wanted: "`seed N`", found: words.join(" ") }
  digits.to_int() else fail Expected { wanted: "an integer that --seed takes", found: digits }
}

fn parse_canvas(words: [Str]) -> Frame {
  ["canvas", rows, columns] = words
    else fail Expected { wanted: canvas_usage, found: words.join(" ") }
  extent = parse_extent(rows, columns)
  Frame.of_size(extent.rows, extent.columns)
}

fn parse_names(words: [Str]) -> List<Text> {
  ["devices", _, ..] = words else fail Expected { wanted: devices_usage, found: words.join(" ") }
  var names = List<Text>()
  for name in words[1..] {
    if keywords.has(name) or names.has(name) {
      fail Expected { wanted: "a name that isn't taken", found: name }
    }

    if name.chars.any(char => char.is_unsafe_to_print()) {
      fail Expected { wanted: "a printable name", found: name }
    }

    names.push(name)
  }

  names
}

fn parse_command(words: [Str], names: [Text]) -> Command {
  match words {
    ["show"] => :show
    [first, "history"] if find_device(first, names) is some(id) => :history(id)
    else => :act(parse_action(words, names))
  }
}

fn find_device(word: Str, names: [Text]) -> DeviceId? { names.find_where(name => name == word) }

pub fn parse_action(words: [Str], names: [Text]) -> Action {
  match words {
    ["sync"] => :sync
    ["wait", ticks] => :wait(parse_ticks(ticks))
    ["faults", ..] => :set_faults(parse_faults(words[1..]))
    [first, ..] if find_device(first, names) is some(id) => :on(id, parse_event(words[1..], names))
    else => fail Expected {
      wanted: "a device's name, `faults`, `wait TICKS`, `sync` or `show`",
      found: words.join(" "),
    }
  }
}

fn parse_faults(words: [Str]) -> Faults {
  var faults = Faults { loss: 0, duplicate: 0, delay: 0, crash: 0 }
  for setting in words.chunks(2) {
    match setting {
      ["loss", percent] => faults.loss = parse_percent(percent)
      ["duplicate", percent] => faults.duplicate = parse_percent(percent)
      ["crash", percent] => faults.crash = parse_percent(percent)
      ["delay", ticks] => faults.delay = parse_ticks(ticks)
      else => fail Expected {
        wanted: "loss, duplicate, crash or delay, and a number",
        found: setting.join(" "),
      }
    }
  }

  faults
}

fn parse_event(words: [Str], names: [Text]) -> Event {
  match words {
    ["offline"] => :go_offline
    ["online"] => :go_online
    ["crash"] => :crash
    ["restart"] => :restart
    [verb] if Revision.from_name(verb) is some(revision) => :revise(revision, none)
    [verb, author, number] if Revision.from_name(verb) is some(revision) =>
      :revise(revision, parse_edit_name(author, number, names))
    else => {
      if parse_gesture(words) is some(gesture) { return :perform(gesture) }
      fail Expected { wanted: device_step_usage(words.first()), found: words.join(" ") }
    }
  }
}

fn parse_edit_name(name: Str, digits: Str, names: [Text]) -> EditName {
  author = find_device(name, names) else fail Expected { wanted: "a device's name", found: name }
  if digits.to_int() is some(value) and EditNumber.of(value) is some(number) {
    return EditName { author, number }
  }

  fail Expected { wanted: "an edit's number, from 1 to a billion", found: digits }
}

// Returns none if the words don't have the form of any gesture.
fn parse_gesture(words: [Str]) -> Gesture? {
  match words {
    ["paint", _, ..] => :draw(:filled, words[1..].map(parse_block))
    ["erase", _, ..] => :draw(:blank, words[1..].map(parse_block))
    ["fill", spot] => :flood(:filled, read_corner(spot).spot())
    ["clear", spot] => :flood(:blank, read_corner(spot).spot())
    ["flip", "horizontal"] => :turn(:flip_horizontal)
    ["flip", "vertical"] => :turn(:flip_vertical)
    ["rotate", "right"] => :turn(:rotate_right)
    ["rotate", "left"] => :turn(:rotate_left)
    ["rotate", "half"] => :turn(:rotate_half)
    ["crop", block] => :crop(parse_crop(block))
    ["resize", rows, columns] => :resize(parse_extent(rows, columns))
    ["fit"] => :fit
    else => none
  }
}

// What may follow a device's name.
table device_step_usage(verb: Str?) -> Str {
  some("paint")   => "`paint BLOCK...`"
  some("erase")   => "`erase BLOCK...`"
  some("fill")    => "`fill ROW,COLUMN`"
  some("clear")   => "`clear ROW,COLUMN`"
  some("flip")    => "`flip horizontal|vertical`"
  some("rotate")  => "`rotate right|left|half`"
  some("crop")    => "`crop ROW,COLUMN:ROW,COLUMN`"
  some("resize")  => "`resize ROWS COLUMNS`"
  some("fit")     => "`fit`"
  some("undo")    => "`undo [AUTHOR NUMBER]`"
  some("redo")    => "`redo [AUTHOR NUMBER]`"
  some("history") => "`history`"
  else            => "paint, erase, fill, clear, flip, rotate, crop, resize, fit, undo, redo, history, offline, online, crash or restart"
}

// A row's or a column's number, as it's written. The value is none if it isn't an Int.
data Numeral { word: Str, value: Int? }

// A spot as it's written. Its mistakes aren't reported as it's read, since a crop's size comes
// first.
data Corner { word: Str, row: Numeral, column: Numeral? }

fn read_numeral(word: Str) -> Numeral { Numeral { word, value: word.to_int() } }

fn read_corner(word: Str) -> Corner {
  (row, column) = word.cut(',')
  Corner { word, row: read_numeral(row), column: column.map(read_numeral) }
}

// A block of one spot has it for both corners.
fn read_corners(word: Str) -> (Corner, Corner) {
  (from, to) = word.cut(':')
  (read_corner(from), read_corner(to else from))
}

fn parse_block(word: Str) -> Block {
  (from, to) = read_corners(word)
  Block { from: from.spot(), to: to.spot() }
}

// A crop that's too large is refused for that, even if a slip has put a corner too far out as well.
fn parse_crop(word: Str) -> Crop {
  (from, to) = read_corners(word)
  if span(from.row, to.row) is some(rows) and span(from.column, to.column) is some(columns) {
    if not can_show(rows, columns) { fail TooLarge {} }
  }

  Crop.of(Block { from: from.spot(), to: to.spot() }) else fail TooLarge {}
}

// Counts the rows or the columns from one number to another, up to the largest Int.
fn span(from: Numeral?, to: Numeral?) -> Int? {
  (a, b) = (try from, try to)

  // Big integers are slow, and short numbers don't need them.
  if max(a.word.size, b.word.size) < 18 { return ((try a.value) - (try b.value)).abs() + 1 }
  difference = (try Integer.parse_decimal(a.word)).sub(try Integer.parse_decimal(b.word))
  difference.abs().add_int(1).to_int() else Int.max_value()
}

fn Corner.spot(self) -> Spot {
  column = @column else fail Expected { wanted: "ROW,COLUMN", found: @word }
  Spot { row: @row.position(), column: column.position() }
}

fn Numeral.position(self) -> Position {
  if @value is some(number) and Position.of(number) is some(position) { return position }
  fail Expected { wanted: "the number of a row or a column", found: @word }
}

fn parse_extent(rows: Str, columns: Str) -> Extent {
  to_extent(parse_size(rows), parse_size(columns)) else fail TooLarge {}
}

fn parse_size(word: Str) -> Integer {
  if Integer.parse_decimal(word) is some(size) and size.sign() > 0 { return size }
  fail Expected { wanted: "a size from 1 to a million", found: word }
}

fn to_extent(row_count: Integer, column_count: Integer) -> Extent? {
  rows = try Side.of(try row_count.to_int())
  columns = try Side.of(try column_count.to_int())
  if can_show(rows, columns) { Extent { rows, columns } } else { none }
}

fn parse_percent(word: Str) -> Percent {
  if word.to_int() is some(number) and Percent.of(number) is some(percent) { return percent }
  fail Expected { wanted: "a percentage from 0 to 99", found: word }
}

fn parse_ticks(word: Str) -> Ticks {
  if word.to_int() is some(number) and Ticks.of(number) is some(ticks) { return ticks }
  fail Expected { wanted: "from 0 to {Ticks.max_value()} ticks", found: word }
}
