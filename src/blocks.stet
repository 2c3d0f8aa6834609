// Rectangles of a screen. Scripts name cells by them, and reports list cells in them.
import ./geometry { Cell, Frame, Spot, View, can_show }

// The corners are any two that are opposite.
pub data Block { from: Spot, to: Spot }

pub Block is Shown {
  fn text(self) -> Text {
    if @from == @to { "{@from}" } else { "{@from}:{@to}" }
  }
}

pub fn Block.rows(self) -> Int { (@from.row - @to.row).abs() + 1 }
pub fn Block.columns(self) -> Int { (@from.column - @to.column).abs() + 1 }

pub fn Block.fits_a_screen(self) -> Bool { can_show(@rows(), @columns()) }

pub spec fn Block.has(self, spot: Spot) -> Bool {
  min(@from.row, @to.row) <= spot.row <= max(@from.row, @to.row)
    and min(@from.column, @to.column) <= spot.column <= max(@from.column, @to.column)
}

pub spec fn covers(blocks: [Block], spot: Spot) -> Bool {
  any block in blocks { block.has(spot) }
}

// These are exactly the cells that the blocks cover on that screen.
pub spec fn are_under(cells: [Cell], blocks: [Block], view: View) -> Bool {
  every cell: Cell { cells.has(cell) == covers(blocks, view.spot_of(cell)) }
}

// Where a frame lies on that screen, from its top left to its bottom right.
pub fn Block.of_frame(frame: Frame, view: View) -> Block {
  a = view.spot_of(Cell { x: frame.left, y: frame.top })
  b = view.spot_of(Cell { x: frame.right, y: frame.bottom })
  Block {
    from: Spot { row: min(a.row, b.row), column: min(a.column, b.column) },
    to: Spot { row: max(a.row, b.row), column: max(a.column, b.column) },
  }
}

pub fn blocks_over(cells: [Cell], view: View) -> List<Block> {
  claim are_under(cells, result, view)

  row_blocks(cells.map(cell => view.spot_of(cell)))
}

// Puts the spots in reading order, and joins those that are side by side.
fn row_blocks(take spots: List<Spot>) -> List<Block> {
  claim every spot: Spot { covers(result, spot) == (old spots).has(spot) }
  claim every block in result { is_in_one_row(block) }

  spots.sort_by(spot => (spot.row, spot.column))
  var blocks = List<Block>()
  for at, spot in spots {
    invariant every block in blocks { is_in_one_row(block) }
    invariant every other: Spot { covers(blocks, other) == spots[..at].has(other) }

    if edit blocks.last() is some(last)
        and last.to.row == spot.row
        and last.to.column + 1 == spot.column {
      last.to = spot
    } else {
      blocks.push(Block { from: spot, to: spot })
    }
  }

  blocks
}

spec fn is_in_one_row(block: Block) -> Bool {
  block.from.row == block.to.row and block.from.column <= block.to.column
}
