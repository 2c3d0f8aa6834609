// What a device's history lists: its drawing edits, and where each lies on its screen.
import ./edits { Change, Edit }
import ./geometry { Cell, Frame, Spot, View }
import ./gestures { Block }
import ./hidden { covers }

pub fn drawing_edits(log: [Edit]) -> List<Edit> {
  claim is_permutation(result, log.filter(known => known.is_drawing()))
  claim every at in 1..result.size { result[at - 1].stamp <= result[at].stamp }

  log.filter(known => known.is_drawing()).sorted_by(known => known.stamp)
}

pub fn places(change: Change, view: View) -> List<Block> {
  // A stroke lists all of its cells, even those that are hidden or covered.
  claim if change is :stroke(_, cells) {
    every cell: Cell { covers(result, view.spot_of(cell)) == cells.has(cell) }
  }

  // A frame is one block, from its top left to its bottom right.
  claim if change is :reframe(frame) {
    result is [block]
      and block.from.row <= block.to.row
      and block.from.column <= block.to.column
      and every cell: Cell { block.has(view.spot_of(cell)) == frame.has(cell) }
  }

  match change {
    :stroke(_, cells) => hidden.blocks_over(cells.value, view)
    :reframe(frame) => [block_over(frame, view)]
    :orient(_) | :revise(_, _) => []
  }
}

fn block_over(frame: Frame, view: View) -> Block {
  a = view.spot_of(Cell { x: frame.left, y: frame.top })
  b = view.spot_of(Cell { x: frame.right, y: frame.bottom })
  Block {
    from: Spot { row: min(a.row, b.row), column: min(a.column, b.column) },
    to: Spot { row: max(a.row, b.row), column: max(a.column, b.column) },
  }
}
