// Compares three simulated devices, on a bad network, with three sheets of paper. Gestures go in as
// lines of a script, and the printed report is compared too.
import random
import ./edits { Ink }
import ./geometry { Frame, Turn }
import ./gestures { GestureRefusal }
import ./network { Faults }
import ./paper { Deed, Grid, Paper, mirrored, rectangle, rotated }
import ./puzzle { Puzzle }
import ./report
import ./revisions { RevisionRefusal }
import ./script
import ./studio { Studio }

data Entry { time: Int, author: Int, number: Int, deed: Deed }

// What the paper says that a step does.
type Outcome = makes(Deed) | changes_nothing | cannot_revise | cannot_fit

// A line of a script, without its device's name.
data Move { words: Text, outcome: Outcome }

const names: List<Text> = ["phone", "tablet", "laptop"]

fn oldest_first(diary: [Entry]) -> List<Entry> {
  diary.sorted_by(known => (known.time, known.author))
}

fn drawings(diary: [Entry]) -> List<Entry> {
  oldest_first(diary).filter(entry => entry.deed is not :revise(_, _, _))
}

fn revision_of(drawn: Entry, is_undo: Bool) -> Deed { :revise(drawn.author, drawn.number, is_undo) }

fn is_undone(drawn: Entry, diary: [Entry]) -> Bool {
  (undo, redo) = (revision_of(drawn, true), revision_of(drawn, false))
  oldest_first(diary.filter(entry => entry.deed == undo or entry.deed == redo)).last()?.deed == undo
}

fn standing(diary: [Entry]) -> List<Entry> {
  drawings(diary).filter(entry => not is_undone(entry, diary))
}

fn replayed(diary: [Entry]) -> Paper {
  var sheet = Paper()
  for entry in standing(diary) { sheet.apply(entry.deed) }
  sheet
}

fn pick_place(grid: Grid, edit rng: random.Rng) -> (Int, Int) {
  (rng.below(grid.size), rng.below(grid[0].size))
}

fn spot(place: (Int, Int), origin: (Int, Int) = (0, 0)) -> Text {
  "{place.0 - origin.0 + 1},{place.1 - origin.1 + 1}"
}

fn place_of(square: Int, sheet: Paper) -> (Int, Int) {
  for row, squares in sheet.grid {
    if squares.find(square) is some(column) { return (row, column) }
  }

  panic("every square is on the paper")
}

// Where the screen's top left corner is on the paper.
fn screen_origin(sheet: Paper) -> (Int, Int) { place_of(sheet.screen()[0][0], sheet) }

fn turned(grid: Grid, turn: Turn) -> Grid {
  match turn {
    :flip_horizontal => mirrored(grid)
    :flip_vertical => grid.reversed()
    :rotate_right => rotated(grid)
    :rotate_half => rotated(rotated(grid))
    :rotate_left => rotated(rotated(rotated(grid)))
  }
}

fn move(words: Str, deed: Deed?, otherwise: Outcome) -> Move {
  Move { words, outcome: if deed is some(made) { :makes(made) } else { otherwise } }
}

// Any gesture but a fit.
fn pick_gesture(diary: [Entry], edit rng: random.Rng) -> Move {
  sheet = replayed(diary)
  screen = sheet.screen()
  origin = screen_origin(sheet)
  (a, b) = (pick_place(screen, edit rng), pick_place(screen, edit rng))
  (c, d) = (pick_place(sheet.grid, edit rng), pick_place(sheet.grid, edit rng))
  is_filled = rng.below(2) == 1
  turn = Turn.all[rng.below(5)]
  (words, deed): (Text, Deed?) = match rng.below(5) {
    0 => (
      "{if is_filled { "paint" } else { "erase" }} {spot(a)}:{spot(b)}",
      :color(rectangle(screen, a, b), is_filled),
    )
    1 => (
      "{if is_filled { "fill" } else { "clear" }} {spot(a)}",
      sheet.pour(screen[a.0][a.1], is_filled),
    )
    2 => (turn.name.replace("_", " "), :hold(turned(sheet.grid, turn)))
    3 => ("crop {spot(c, origin)}:{spot(d, origin)}", :reveal_only(rectangle(sheet.grid, c, d)))
    else => {
      far = (max(c.0, origin.0), max(c.1, origin.1))
      size = spot(far, origin).replace(",", " ")
      ("resize {size}", :reveal_only(rectangle(sheet.grid, origin, far)))
    }
  }

  move(words, deed, otherwise: :changes_nothing)
}

fn fit(diary: [Entry]) -> Move { move("fit", replayed(diary).fit(), otherwise: :cannot_fit) }

fn plain_redo(id: Int, diary: [Entry]) -> Entry? {
  for own in diary.filter(entry => entry.author == id).sorted_by(entry => -entry.number) {
    if own.deed is not :revise(_, _, _) { break }
    undid = diary.first_where(entry => own.deed == revision_of(entry, true)) else continue
    if is_undone(undid, diary) { return undid }
  }

  none
}

// An undo or a redo, plain or named.
fn pick_revision(id: Int, diary: [Entry], edit rng: random.Rng) -> Move {
  is_undo = rng.below(2) == 1
  verb = if is_undo { "undo" } else { "redo" }
  if rng.below(2) == 1 {
    own = standing(diary).filter(entry => entry.author == id)
    picked: Entry? = if is_undo { own.max_by(entry => entry.number) } else { plain_redo(id, diary) }
    return move(verb, picked.map(entry => revision_of(entry, is_undo)), otherwise: :cannot_revise)
  }

  author = rng.below(3)
  number = rng.between(1, diary.count(entry => entry.author == author) + 1)
  candidates = drawings(diary).filter(entry => is_undone(entry, diary) != is_undo)
  named = candidates.first_where(entry => entry.author == author and entry.number == number)
  deed = named.map(entry => revision_of(entry, is_undo))
  move("{verb} {names[author]} {number}", deed, otherwise: :cannot_revise)
}

fn clues(grid: Grid, filled: [Int]) -> List<List<Int>> {
  grid.map(
    line => line
      .split_where(square => not filled.has(square))
      .map(run => Int(run.size))
      .filter(size => size > 0)
  )
}

fn puzzle_on(sheet: Paper) -> Puzzle {
  screen = sheet.screen()
  Puzzle {
    grid: screen.map(row => row.map(square => if sheet.filled.has(square) {
      Ink.filled
    } else {
      Ink.blank
    })),
    row_clues: clues(screen, sheet.filled),
    column_clues: clues(mirrored(rotated(screen)), sheet.filled),
  }
}

// No run on this paper is longer than one digit.
fn printed_puzzle(puzzle: Puzzle) -> List<Text> {
  (labels, stacks) = (puzzle.row_clues.map(digits), puzzle.column_clues.map(digits))
  margin = labels.map(label => label.join(" ").size).max() else 0
  height = stacks.map(stack => stack.size).max() else 0
  padded = stacks.map(stack => List.filled(height - stack.size, Text(" ")) + stack)
  var lines = List<Text>()
  for level in 0..height {
    lines.push((" ".repeat(margin + 3) + padded.map(stack => stack[level]).join(" ")).trim_end())
  }

  for at, row in puzzle.grid {
    symbols = row.map(ink => if ink is :filled { "#" } else { "." })
    lines.push("{labels[at].join(" ").pad_start(margin)} | {symbols.join(" ")}")
  }

  lines
}

fn digits(clue: List<Int>) -> List<Text> {
  if clue == [] { ["0"] } else { clue.map(run => "{run}") }
}

// Cuts each entry down to what no later one has redone, and drops it if nothing is left.
fn surviving(diary: [Entry]) -> List<Entry> {
  var kept = List<Entry>(), taken = List<Int>()
  for entry in standing(diary).reversed() {
    match entry.deed {
      :color(squares, is_filled) => {
        left = squares.filter(square => not taken.has(square))
        taken.extend(left)
        if left != [] { kept.push(Entry { ..entry, deed: :color(left, is_filled) }) }
      }
      :hold(_) => if not kept.any(later => later.deed is :hold(_)) { kept.push(entry) }
      :reveal_only(_) => if not kept.any(later => later.deed is :reveal_only(_)) {
        kept.push(entry)
      }
      :revise(_, _, _) => {}
    }
  }

  kept.reversed()
}

fn printed_blocks(squares: [Int], sheet: Paper) -> Text {
  origin = screen_origin(sheet)
  var blocks = List<Text>()
  for row in sheet.grid {
    for run in row.split_where(square => not squares.has(square)) {
      if run.is_empty() { continue }
      spots = run.map(square => spot(place_of(square, sheet), origin))
      blocks.push(if run.size == 1 { spots[0] } else { "{spots[0]}:{spots[run.size - 1]}" })
    }
  }

  blocks.join(" ")
}

fn printed_hidden_strokes(diary: [Entry], sheet: Paper) -> List<Text> {
  var lines = List<Text>()
  for entry in surviving(diary) {
    :color(squares, is_filled) = entry.deed else continue
    hidden = squares.filter(square => not sheet.visible.has(square))
    if hidden.is_empty() { continue }
    if lines.is_empty() { lines.push("Outside the crop:") }
    verb = if is_filled { "painted" } else { "erased" }
    lines.push(
      "  {names[entry.author]}'s edit {entry.number} {verb} {printed_blocks(hidden, sheet)}"
    )
  }

  lines
}

fn printed_history(id: Int, diary: [Entry], sheet: Paper) -> Text {
  var text = "{names[id]}'s history:\n"
  for entry in drawings(diary) {
    what: Text = match entry.deed {
      :color(squares, true) => "painted {printed_blocks(squares, sheet)}"
      :color(squares, false) => "erased {printed_blocks(squares, sheet)}"
      :hold(_) => "turned"
      :reveal_only(squares) => {
        inside = sheet.grid.flat_map(row => row.filter(square => squares.has(square)))
        spots = inside.map(square => spot(place_of(square, sheet), screen_origin(sheet)))
        if spots is [only] { "framed {only}" } else { "framed {spots[0]}:{spots[spots.size - 1]}" }
      }
      :revise(_, _, _) => panic("that isn't a drawing")
    }

    state = if is_undone(entry, diary) { " (undone)" } else { "" }
    text.add("  {names[entry.author]}'s edit {entry.number} {what}{state}\n")
  }

  text
}

fn expect_same_as_paper(studio: Studio, diaries: [List<Entry>]) {
  var lines = List<Text>()
  for id, diary in diaries {
    sheet = replayed(diary)
    puzzle = puzzle_on(sheet)
    expect Puzzle.of(studio.devices[id].node.replica.picture) == puzzle

    rows = puzzle.grid.size.with_noun("row", "rows")
    columns = puzzle.grid[0].size.with_noun("column", "columns")
    lines.push("{names[id]} (offline): {rows}, {columns}, {diary.size.with_noun("edit", "edits")}")
    lines += printed_puzzle(puzzle) + printed_hidden_strokes(diary, sheet) + [""]
  }

  (pictures, summary) = report.of_studio(studio).cut_text("Tick")
  expect pictures == lines.join("\n") + "\n"
  agree = diaries.all(diary => surviving(diary) == surviving(diaries[0]))
  expect summary?.contains(if agree { "replicas agree" } else { "replicas differ" }) == true
}

// Devices only go online in pairs, so that the model knows exactly who has heard what.
fn compare_with_paper(
  seed: Int,
  step_count: Size,
  pick: fn(Int, [Entry], edit random.Rng) -> Move,
) {
  var rng = random.stream(seed, 1), diaries = List.filled(3, List<Entry>())
  var studio = Studio(names, Frame.of_size(3, 4), seed)
  studio.run(:set_faults(Faults { loss: 40, duplicate: 30, delay: 8, crash: 25 }))
  for id in 0..3 { studio.run(:on(id, :go_offline)) }

  for _ in 0..step_count {
    (id, peer) = (rng.below(3), rng.below(3))
    if rng.below(3) == 0 {
      for device in [id, peer] { studio.run(:on(device, :go_online)) }
      studio.run(:sync)
      for device in [id, peer] { studio.run(:on(device, :go_offline)) }
      both = diaries[id] + diaries[peer].filter(entry => not diaries[id].has(entry))
      for device in [id, peer] { diaries[device] = both }
    } else {
      next = pick(id, diaries[id], edit rng)
      play_on_both(next, id, edit studio, edit diaries[id])
    }

    expect_same_as_paper(studio, diaries)
    expect report.of_history(studio, id) == printed_history(id, diaries[id], replayed(diaries[id]))
  }
}

fn play_on_both(next: Move, id: Int, edit studio: Studio, edit diary: List<Entry>) {
  action = script.parse_action("{names[id]} {next.words}".words().list(), names)
  match next.outcome {
    :makes(deed) => {
      studio.run(action)
      latest = diary.map(entry => entry.time).max() else 0
      number = diary.count(entry => entry.author == id) + 1
      diary.push(Entry { time: latest + 1, author: id, number, deed })
    }
    :changes_nothing => studio.run(action)
    :cannot_revise => { expect studio.run(action) fails RevisionRefusal { .. } }
    :cannot_fit => {
      expect studio.run(action) fails GestureRefusal.nothing_to_fit
    }
  }
}

test "every device shows what its sheet of paper would, after every step" {
  compare_with_paper(each(0..100), 60, (_, diary, edit rng) => pick_gesture(diary, edit rng))
}

test "so it does with undos and redos, which are refused just when the paper's are" {
  set_time_limit(120s)
  compare_with_paper(each(0..60), 120, (id, diary, edit rng) => {
    if rng.below(100) < 70 { return pick_revision(id, diary, edit rng) }
    pick_gesture(diary, edit rng)
  })
}

test "so it does with fits among them" {
  set_time_limit(120s)
  compare_with_paper(each(0..40), 100, (id, diary, edit rng) => {
    if rng.below(100) < 30 { return pick_revision(id, diary, edit rng) }
    if rng.below(100) < 25 { return fit(diary) }
    pick_gesture(diary, edit rng)
  })
}
