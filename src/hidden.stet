// Finds the strokes that a crop hides.
import ./geometry { Cell }
import ./picture { Mark, Picture }

// Returns the cells outside the frame that each stroke still holds.
pub fn strokes(picture: Picture) -> Map<Mark, List<Cell>> {
  claim every cell: Cell, mark: Mark { lists(result, mark, cell) == hides(picture, mark, cell) }

  var found = Map<Mark, List<Cell>>()
  for cell, mark in picture.marks {
    invariant every other: Cell, holder: Mark {
      lists(found, holder, other) == (hides(picture, holder, other) and not _rest.has(other))
    }

    if not picture.view.frame.has(cell) { found.get_or_insert(mark, []).push(cell) }
  }

  found
}

pub spec fn hides(picture: Picture, mark: Mark, cell: Cell) -> Bool {
  picture.marks.get(cell) == mark and not picture.view.frame.has(cell)
}

pub spec fn lists(found: Map<Mark, List<Cell>>, mark: Mark, cell: Cell) -> Bool {
  found.get(mark) is some(cells) and cells.has(cell)
}
