// Lists the cells of rectangles that may overlap, a row at a time. A cell that several of them have
// is only visited once, and the blank space between them isn't visited at all.
import ./geometry { Cell, Coordinate, Frame, reach }

pub spec fn any_frame_has(frames: [Frame], cell: Cell) -> Bool {
  any frame in frames { frame.has(cell) }
}

pub fn cells_in(take frames: List<Frame>) -> List<Cell> {
  claim every cell: Cell { result.has(cell) == any_frame_has(old frames, cell) }
  claim result.all_distinct(cell => cell)

  if frames is [only] { return only.cells() }  // Most strokes are one block.

  frames.sort_by(frame => frame.top)
  var cells = List<Cell>(), crossing = List<Frame>()
  for at, frame in frames {
    invariant every cell: Cell {
      cells.has(cell) == (cell.y < top_at(frames, at) and any_frame_has(frames[..at], cell))
    }

    invariant every other: Frame {
      crossing.has(other) == (frames[..at].has(other) and other.bottom >= top_at(frames, at))
    }

    crossing.push(frame)
    end = top_at(frames, at + 1)
    if end > frame.top { add_rows(frame.top, end, edit crossing, edit cells) }
  }

  cells
}

// After the last frame, it's the row past the sheet's edge.
fn top_at(frames: [Frame], at: Int) -> Int {
  if frames.get(at) is some(frame) { frame.top } else { reach + 1 }
}

// Adds the rows from `top` to just before `end`, and drops the frames that end in them.
fn add_rows(top: Int, end: Int, edit crossing: List<Frame>, edit cells: List<Cell>) {
  proved require top < end and every frame in crossing { frame.top <= top <= frame.bottom }
  proved require cells.all_distinct(cell => cell) and every cell in cells { cell.y < top }
  claim cells.all_distinct(cell => cell)
  claim every cell: Cell {
    cells.has(cell)
      == ((old cells).has(cell) or (top <= cell.y < end and any_frame_has(old crossing, cell)))
  }

  claim every frame: Frame {
    crossing.has(frame) == ((old crossing).has(frame) and frame.bottom >= end)
  }

  crossing.sort_by(frame => frame.left)
  var y = top
  while y < end and crossing.min_by(frame => frame.bottom) is some(shortest) {
    invariant every cell: Cell {
      cells.has(cell)
        == ((old cells).has(cell) or (top <= cell.y < y and any_frame_has(old crossing, cell)))
    }

    invariant every frame: Frame {
      crossing.has(frame) == ((old crossing).has(frame) and frame.bottom >= y)
    }

    stop = min(end, shortest.bottom + 1)
    for row in y..stop {
      invariant every cell: Cell {
        cells.has(cell)
          == ((old cells).has(cell) or (top <= cell.y < row and any_frame_has(old crossing, cell)))
      }

      add_row(row, crossing, edit cells)
    }

    crossing.retain(frame => frame.bottom >= stop)
    y = stop
  }
}

spec fn go_rightward(frames: [Frame]) -> Bool {
  every at, frame in frames {
    every earlier in frames[..at] { earlier.left <= frame.left }
  }
}

fn add_row(y: Coordinate, crossing: [Frame], edit cells: List<Cell>) {
  proved require go_rightward(crossing)
    and every frame in crossing { frame.top <= y <= frame.bottom }
  proved require cells.all_distinct(cell => cell) and every cell in cells { cell.y < y }
  claim cells.all_distinct(cell => cell)
  claim every cell: Cell {
    cells.has(cell) == ((old cells).has(cell) or (cell.y == y and any_frame_has(crossing, cell)))
  }

  var next_x: Int = -reach
  for at, frame in crossing {
    invariant cells.all_distinct(cell => cell)

    // The earlier frames' cells in this row are listed, and next_x is just past the last of them.
    invariant every cell: Cell {
      cells.has(cell)
        == ((old cells).has(cell) or (cell.y == y and any_frame_has(crossing[..at], cell)))
    }

    invariant every earlier in crossing[..at] { earlier.right < next_x }
    invariant next_x == -reach or any earlier in crossing[..at] { earlier.right + 1 == next_x }

    for x in max(next_x, frame.left)..frame.right + 1 { cells.push(Cell { x, y }) }
    next_x = max(next_x, frame.right + 1)
  }
}
