// Finds the strokes that a crop hides.
import ./geometry { Cell, Spot, View }
import ./gestures { Block }
import ./picture { Mark, Picture }

// A stroke, and where its hidden cells lie beyond the screen's edges.
pub data Entry { mark: Mark, blocks: List<Block> }

pub fn listing(picture: Picture) -> List<Entry> {
  // An entry covers exactly the hidden cells that its stroke still holds.
  claim every entry in result {
    every cell: Cell {
      covers(entry.blocks, picture.view.spot_of(cell)) == hides(picture, entry.mark, cell)
    }
  }

  // Every stroke that holds such a cell has an entry, and the oldest come first.
  claim every cell: Cell, mark: Mark {
    if hides(picture, mark, cell) {
      any entry in result { entry.mark == mark }
    }
  }

  claim every at in 1..result.size { result[at - 1].mark.stamp <= result[at].mark.stamp }

  found = strokes(picture)
  found.keys()
    .sorted_by(mark => mark.stamp)
    .map(mark => Entry { mark, blocks: blocks_over(found[mark], picture.view) })
}

pub spec fn covers(blocks: [Block], spot: Spot) -> Bool {
  any block in blocks { block.has(spot) }
}

// Returns the cells outside the frame that each stroke still holds.
fn strokes(picture: Picture) -> Map<Mark, List<Cell>> {
  claim every cell: Cell, mark: Mark { lists(result, mark, cell) == hides(picture, mark, cell) }

  var found = Map<Mark, List<Cell>>()
  for cell, mark in picture.marks {
    invariant every other: Cell, holder: Mark {
      lists(found, holder, other) == (hides(picture, holder, other) and not _rest.has(other))
    }

    if not picture.view.frame.has(cell) { found.get_or_insert(mark, []).push(cell) }
  }

  found
}

pub spec fn hides(picture: Picture, mark: Mark, cell: Cell) -> Bool {
  picture.marks.get(cell) == mark and not picture.view.frame.has(cell)
}

spec fn lists(found: Map<Mark, List<Cell>>, mark: Mark, cell: Cell) -> Bool {
  found.get(mark) is some(cells) and cells.has(cell)
}

pub fn blocks_over(cells: [Cell], view: View) -> List<Block> {
  claim every cell: Cell { covers(result, view.spot_of(cell)) == cells.has(cell) }

  row_blocks(cells.map(cell => view.spot_of(cell)))
}

// Puts the spots in reading order, and joins those that are side by side.
fn row_blocks(take spots: List<Spot>) -> List<Block> {
  claim every spot: Spot { covers(result, spot) == (old spots).has(spot) }
  claim every block in result { is_in_one_row(block) }

  spots.sort_by(spot => (spot.row, spot.column))
  var blocks = List<Block>()
  for at, spot in spots {
    invariant every block in blocks { is_in_one_row(block) }
    invariant every other: Spot { covers(blocks, other) == spots[..at].has(other) }

    if edit blocks.last() is some(last)
        and last.to.row == spot.row
        and last.to.column + 1 == spot.column {
      last.to = spot
    } else {
      blocks.push(Block { from: spot, to: spot })
    }
  }

  blocks
}

spec fn is_in_one_row(block: Block) -> Bool {
  block.from.row == block.to.row and block.from.column <= block.to.column
}
