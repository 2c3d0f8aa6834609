// Lays out what the command prints.
import ./blocks { Block }
import ./edits { DeviceId, Ink, Stamp }
import ./hidden
import ./history
import ./picture { Picture }
import ./puzzle { Puzzle }
import ./studio { Device, Studio }

// Each device's picture, clues and hidden strokes, and then how the network has behaved.
pub fn of_studio(studio: Studio) -> Text {
  names = studio.devices.map(device => device.name)
  sections =
    studio.devices.map(device => heading(device) + of_picture(device.node.replica.picture, names))
  "{sections.join("\n")}\n{summary(studio)}"
}

fn heading(device: Device) -> Text {
  view = device.node.replica.picture.view
  rows = view.rows().with_noun("row", "rows")
  columns = view.columns().with_noun("column", "columns")
  edits = device.node.replica.log.size.with_noun("edit", "edits")
  state = if not device.is_running {
    " (crashed)"
  } else if device.is_online {
    ""
  } else {
    " (offline)"
  }

  "{device.name}{state}: {rows}, {columns}, {edits}\n"
}

fn summary(studio: Studio) -> Text {
  network = studio.network
  "Tick {network.now}: the replicas {if studio.replicas_agree() { "agree" } else { "differ" }}. "
    + "Packets: {network.sent} sent, {network.lost} lost, {network.duplicated} duplicated. "
    + "Crashes: {studio.crashes}.\n"
}

fn of_picture(picture: Picture, names: [Text]) -> Text {
  of_puzzle(Puzzle.of(picture)) + of_hidden_strokes(picture, names)
}

fn of_puzzle(puzzle: Puzzle) -> Text {
  labels = puzzle.row_clues.map(clue => numerals(clue).join(" "))
  stacks = puzzle.column_clues.map(clue => numerals(clue))
  var margin = 0, width = 0, height = 0
  for label in labels { margin = max(margin, label.size) }
  for stack in stacks {
    height = max(height, stack.size)
    for numeral in stack { width = max(width, numeral.size) }
  }

  // A column's clue ends just above the grid, however short it is.
  var text = ""
  for above in reverse 1..=height {
    entries: List<Text> =
      stacks.map(stack => if above > stack.size { "" } else { stack[stack.size - above] })
    text.add(table_line(" ".repeat(margin + 2), entries, width))
  }

  for at, line in puzzle.grid {
    entries: List<Text> = line.map(ink => if ink is :filled { "#" } else { "." })
    text.add(table_line("{labels[at].pad_start(margin)} |", entries, width))
  }

  text
}

// By custom, an empty line's clue is written as 0.
fn numerals(clue: [Int]) -> List<Text> {
  if clue.is_empty() { ["0"] } else { clue.map(length => "{length}") }
}

fn table_line(label: Str, entries: [Text], width: Int) -> Text {
  line = "{label} {entries.map(entry => entry.pad_start(width)).join(" ")}"
  "{line.trim_end()}\n"
}

fn of_hidden_strokes(picture: Picture, names: [Text]) -> Text {
  entries = hidden.listing(picture)
  if entries.is_empty() { return "" }
  var text = "Outside the crop:\n"
  for hidden.Entry { mark, blocks } in entries {
    text.add("  {of_edit(mark.stamp, verb_for(mark.ink), blocks, names)}\n")
  }

  text
}

pub fn of_history(studio: Studio, id: DeviceId) -> Text {
  names = studio.devices.map(device => device.name)
  replica = studio.devices[id].node.replica
  var text = "{names[id]}'s history:\n"
  for known in history.drawing_edits(replica.disk()) {
    verb = match known.change {
      :stroke(ink, _) => verb_for(ink)
      :orient(_) => "turned"
      :reframe(_) => "framed"
      :revise(_, _) => panic("a history has only drawing edits")
    }

    blocks = history.places(known.change, replica.picture.view)
    state = if replica.is_undone(known.stamp) { " (undone)" } else { "" }
    text.add("  {of_edit(known.stamp, verb, blocks, names)}{state}\n")
  }

  text
}

table verb_for(ink: Ink) -> Str {
  :filled => "painted"
  :blank  => "erased"
}

fn of_edit(stamp: Stamp, verb: Str, blocks: [Block], names: [Text]) -> Text {
  var text = "{names[stamp.author]}'s edit {stamp.number} {verb}"
  for block in blocks { text.add(" {block}") }
  text
}
