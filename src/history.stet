// What a device's history lists: its drawing edits, and where each lies on its screen.
import ./blocks { Block, are_under, blocks_over }
import ./edits { Change, Edit }
import ./geometry { Cell, View }

pub fn drawing_edits(log: [Edit]) -> List<Edit> {
  claim is_permutation(result, log.filter(known => known.is_drawing()))
  claim every at in 1..result.size { result[at - 1].stamp <= result[at].stamp }

  log.filter(known => known.is_drawing()).sorted_by(known => known.stamp)
}

pub fn places(change: Change, view: View) -> List<Block> {
  // A stroke lists all of its cells, even those that are hidden or covered.
  claim if change is :stroke(_, cells) { are_under(cells.value, result, view) }

  // A frame is one block, from its top left to its bottom right.
  claim if change is :reframe(frame) {
    result is [block]
      and block.from.row <= block.to.row
      and block.from.column <= block.to.column
      and every cell: Cell { block.has(view.spot_of(cell)) == frame.has(cell) }
  }

  match change {
    :stroke(_, cells) => blocks_over(cells.value, view)
    :reframe(frame) => [Block.of_frame(frame, view)]
    :orient(_) | :revise(_, _) => []
  }
}
