// Short ways for tests to write edits and pictures.
import ./edits { Change, DeviceId, Edit, Ink, Stamp }
import ./geometry { Cell, Frame }
import ./picture { Picture }

pub const corner = Cell { x: 1, y: 1 }

// A stroke on just the top left corner.
pub fn dab(ink: Ink) -> Change { :stroke(ink, Frozen.of([corner])) }

pub fn edit_at(time: Size, change: Change, author: DeviceId = 0) -> Edit {
  Edit { stamp: Stamp { time, author, number: time }, change }
}

// Each row is a line of text, with # for a filled cell.
pub fn sketch(rows: [Str]) -> Picture {
  var cells = List<Cell>()
  for y, row in rows {
    for x, symbol in row.bytes {
      if symbol == '#' { cells.push(Cell { x: x + 1, y: y + 1 }) }
    }
  }

  var drawn = Picture(Frame.of_size(rows.size, rows[0].size))
  drawn.apply(edit_at(1, :stroke(:filled, Frozen.of(cells))))
  drawn
}
