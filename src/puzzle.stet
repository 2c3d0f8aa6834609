// The nonogram that a picture shows. It's worked out afresh each time, so clues can't go stale.
import ./edits { Ink }
import ./geometry { Cell, Position, Spot }
import ./picture { Picture }

pub data Puzzle {
  grid: List<List<Ink>>,  // By row and then by column, as on the screen.
  row_clues: List<List<Int>>,
  column_clues: List<List<Int>>,
}

pub fn Puzzle.of(picture: Picture) -> Puzzle {
  spec view = picture.view

  // The grid has every cell of the frame at its spot, and nothing more.
  claim result.grid.size == view.rows()
    and every line in result.grid { line.size == view.columns() }
  claim every cell: Cell {
    if view.frame.has(cell) {
      result.grid[view.spot_of(cell).row - 1][view.spot_of(cell).column - 1] == picture.ink_at(cell)
    }
  }

  // No picture is too large to print, whatever edits it has merged.
  claim every line in result.grid { result.grid.size * line.size <= 1_000_000 }

  // Each row and each column of that grid has its own clue.
  claim result.row_clues.size == view.rows() and result.column_clues.size == view.columns()
  claim every at, lengths in result.row_clues { lengths == clue(result.grid[at]) }
  claim every at, lengths in result.column_clues { lengths == clue(column_of(result.grid, at)) }

  (rows, columns) = (picture.view.rows(), picture.view.columns())
  grid = List.filled_by(
    rows,
    row => List.filled_by(columns, column => ink_shown(picture, row + 1, column + 1)),
  )
  row_clues = grid.map(line => clue(line))
  column_clues = List.filled_by(columns, at => clue(column_of(grid, at)))
  Puzzle { grid, row_clues, column_clues }
}

fn ink_shown(picture: Picture, row: Position, column: Position) -> Ink {
  picture.ink_at(
    picture.view.cell_at(Spot { row, column }) else panic("the screen is on the sheet")
  )
}

fn column_of(grid: [List<Ink>], at: Int) -> List<Ink> {
  claim result.size == grid.size and every row, ink in result { ink == grid[row][at] }

  grid.map(line => line[at])
}

fn clue(line: [Ink]) -> List<Int> {
  claim result.size == runs(line).size
  claim every at, run in runs(line) { run.start + result[at] == run.end }

  runs(line).map(run => run.end - run.start)
}

// The positions `start..end` of a line.
data Run { start: Size, end: Size }

fn runs(line: [Ink]) -> List<Run> {
  claim are_runs_of(result, line)

  var found = List<Run>()
  for at, ink in line {
    // These are the runs of the line so far, so the last one may still grow.
    invariant are_runs_of(found, line[..at])

    if ink is :blank { continue }
    if found.size > 0 and found[found.size - 1].end == at {
      found[found.size - 1].end = at + 1
    } else {
      found.push(Run { start: at, end: at + 1 })
    }
  }

  found
}

// How a solver reads a clue: the runs come in order, with gaps between them, and a cell is filled
// just if it's in one.
spec fn are_runs_of(found: [Run], line: [Ink]) -> Bool {
  (every run in found { run.start < run.end <= line.size })
    and (every at in 1..found.size { found[at - 1].end < found[at].start })
    and every at, ink in line {
      (ink is :filled) == any run in found { run.start <= at < run.end }
    }
}
