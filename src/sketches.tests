// Lets tests write a picture as rows of text, with # for a filled cell.
import ./edits { Change, Edit, Stamp }
import ./geometry { Cell, Frame }
import ./picture { Picture }

pub fn edit_at(time: Size, change: Change) -> Edit {
  Edit { stamp: Stamp { time, author: 0, number: time }, change }
}

pub fn sketch(rows: [Str]) -> Picture {
  var cells = List<Cell>()
  for y, row in rows {
    for x, symbol in row.bytes {
      if symbol == '#' { cells.push(Cell { x: x + 1, y: y + 1 }) }
    }
  }

  var drawn = Picture(Frame.of_size(rows.size, rows[0].size))
  drawn.apply(edit_at(1, :stroke(:filled, Frozen.of(cells))))
  drawn
}
