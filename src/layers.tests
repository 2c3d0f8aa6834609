import ./edits { Change }
import ./geometry { Frame }
import ./replica { Replica }

const canvas = Frame.of_size(1, 3)

// How many entries it keeps for cells and other parts, which is what its memory goes by.
fn Layers.size(self) -> Int { @piles.map((_, pile) => pile.size).sum() }

fn stroke(from: Int, to: Int) -> Change {
  :stroke(:filled, Frozen.of(copy canvas.cells()[from..to]))
}

test "redoing a covered stroke again and again takes no more room" {
  var phone = Replica(0, canvas)
  phone.record(0, stroke(0, 3))
  phone.record(0, stroke(each(0, 1), 3))
  covered = phone.log[0].stamp
  for _ in 0..10 {
    phone.record(0, :revise(:undo, covered))
    phone.record(0, :revise(:redo, covered))
  }

  expect phone.ledger.layers.size() <= 6
}
