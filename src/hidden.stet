// Finds the strokes that a crop hides.
import ./blocks { Block, blocks_over, covers }
import ./geometry { Cell }
import ./picture { Mark, Picture }

// A stroke, and where its hidden cells lie beyond the screen's edges.
pub data Entry { mark: Mark, blocks: List<Block> }

pub fn listing(picture: Picture) -> List<Entry> {
  // An entry covers exactly the hidden cells that its stroke still holds.
  claim every entry in result {
    every cell: Cell {
      covers(entry.blocks, picture.view.spot_of(cell)) == hides(picture, entry.mark, cell)
    }
  }

  // Every stroke that holds such a cell has an entry, and the oldest come first.
  claim every cell: Cell, mark: Mark {
    if hides(picture, mark, cell) {
      any entry in result { entry.mark == mark }
    }
  }

  claim every at in 1..result.size { result[at - 1].mark.stamp <= result[at].mark.stamp }

  found = strokes(picture)
  found.keys()
    .sorted_by(mark => mark.stamp)
    .map(mark => Entry { mark, blocks: blocks_over(found[mark], picture.view) })
}

// Returns the cells outside the frame that each stroke still holds.
fn strokes(picture: Picture) -> Map<Mark, List<Cell>> {
  claim every cell: Cell, mark: Mark { lists(result, mark, cell) == hides(picture, mark, cell) }

  var found = Map<Mark, List<Cell>>()
  for cell, mark in picture.marks {
    invariant every other: Cell, holder: Mark {
      lists(found, holder, other) == (hides(picture, holder, other) and not _rest.has(other))
    }

    if not picture.view.frame.has(cell) { found.get_or_insert(mark, []).push(cell) }
  }

  found
}

pub spec fn hides(picture: Picture, mark: Mark, cell: Cell) -> Bool {
  picture.marks.get(cell) == mark and not picture.view.frame.has(cell)
}

spec fn lists(found: Map<Mark, List<Cell>>, mark: Mark, cell: Cell) -> Bool {
  found.get(mark) is some(cells) and cells.has(cell)
}
