import random
import ./edits { Change, Revision, Stamp }
import ./geometry { Frame }
import ./replica { Replica }

const canvas = Frame.of_size(1, 3)

// How many entries it keeps for cells and other parts, which is what its memory goes by.
fn Layers.size(self) -> Int {
  @piles.map((_, pile) => pile.size).sum()
    + @gaps.values().sum(gap => if gap is :piles_at(positions) { positions.size } else { 0 })
}

fn stroke(from: Int, to: Int) -> Change {
  :stroke(:filled, Frozen.of(copy canvas.cells()[from..to]))
}

test "redoing a covered stroke again and again takes no more room" {
  var phone = Replica(0, canvas)
  phone.record(0, stroke(0, 3))
  phone.record(0, stroke(each(0, 1), 3))
  covered = phone.log[0].stamp
  for _ in 0..10 {
    phone.record(0, :revise(:undo, covered))
    phone.record(0, :revise(:redo, covered))
  }

  expect phone.ledger.layers.size() <= 6
}

// Each edit has an author of its own, so they may come in any order. An undo or a redo may name an
// edit that's yet to come, repeat another, or lose to one.
test "the room that edits take is limited by what they set, however they're revised" (seed: Int) {
  var rng = random.new(seed), phone = Replica(0, canvas)
  stamps = List.filled_by(60, author => Stamp { time: rng.between(1, 60), author, number: 1 })
  drawn = stamps.filter(_ => rng.chance(0.15))
  for stamp in stamps {
    change: Change = if drawn.has(stamp) {
      if rng.chance(0.2) { :reframe(canvas) } else { stroke(rng.below(2), rng.between(2, 3)) }
    } else {
      :revise(Revision.all[rng.below(2)], rng.choice(drawn) else stamp)
    }

    phone.accept(Edit { stamp, change })
    phone.save()
    expect phone.ledger.layers.size() <= phone.log.sum(known => known.change.parts().size)
    for _, pile in phone.ledger.layers.piles {
      expect Set.of(pile.unordered().map(layer => layer.stamp)).size == pile.size
    }
  }
}
