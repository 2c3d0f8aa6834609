import random
import ./edits { Change, Ink, Revision, Stamp }
import ./geometry { Cell, Orientation, Turn }
import ./replica { Replica }

const canvas = Frame.of_size(1, 3)

// A few cells, so that edits pile up on them. A stroke may name one twice.
fn pick_change(earlier: [Edit], edit rng: random.Rng) -> Change {
  drawn = earlier.filter(known => known.is_drawing())
  if not drawn.is_empty() and rng.chance(0.5) {
    return :revise(if rng.chance(0.6) { :undo } else { :redo }, drawn[rng.below(drawn.size)].stamp)
  }

  match rng.below(4) {
    0 => :orient(Orientation {}.turned(Turn.all[rng.below(5)]))
    1 => :reframe(Frame.of_size(1, rng.between(1, 4)))
    else => {
      cells = List.filled_by(rng.between(1, 3), _ => Cell { x: rng.between(1, 4), y: 1 })
      :stroke(Ink.all[rng.below(2)], Frozen.of(cells))
    }
  }
}

// Lowest ranked first.
fn pick_edits(edit rng: random.Rng) -> List<Edit> {
  var made = List<Edit>()
  for time in 1..=20 {
    for author in 0..3 {
      if rng.chance(0.3) { continue }
      number = made.count(known => known.stamp.author == author) + 1
      made.push(Edit { stamp: Stamp { time, author, number }, change: pick_change(made, edit rng) })
    }
  }

  made
}

fn stands(known: Edit, log: [Edit]) -> Bool {
  revisions = log.filter(other => other.change is :revise(_, target) and target == known.stamp)
  revisions.max_by(other => other.stamp)?.change is not some(:revise(:undo, _))
}

fn redrawn(log: [Edit]) -> Picture {
  var picture = Picture(canvas)
  for known in log.sorted_by(other => other.stamp) {
    if stands(known, log) { picture.apply(known) }
  }

  picture
}

// Only each author's own order is kept, so an undo often arrives before the edit that it names.
test "a picture is what its standing edits make, in whatever order they arrive" {
  var rng = random.new(each(0..200)), phone = Replica(0, canvas)
  made = pick_edits(edit rng)
  while phone.log.size < made.size {
    author = rng.below(3)
    waiting = phone.version.count_from(author)
    phone.accept_all(
      made.filter(known => known.stamp.author == author)[waiting..].first_items(rng.between(1, 8))
    )
    if rng.chance(0.2) { phone.drop_unsaved() } else { phone.save() }
    expect phone.picture == redrawn(phone.log)
  }
}

test "an undo spares what other edits hold, and its redo puts everything back" {
  var rng = random.new(each(0..50)), phone = Replica(0, canvas)
  made = pick_edits(edit rng)
  phone.accept_all(made)
  phone.save()
  was = phone.picture
  for known in made.filter(other => other.is_drawing() and stands(other, made)) {
    phone.record(0, :revise(:undo, known.stamp))
    for cell, mark in was.marks {
      expect (phone.picture.marks.get(cell) == mark) == (mark.stamp != known.stamp)
    }

    phone.record(0, :revise(:redo, known.stamp))
    expect phone.picture == was
  }
}

test "an undo can't cancel an edit that's made after it" {
  var phone = Replica(0, canvas)
  next = Stamp { time: 2, author: 0, number: 1 }
  phone.accept(Edit {
    stamp: Stamp { time: 1, author: 1, number: 1 },
    change: :revise(:undo, next),
  })

  phone.record(0, :reframe(Frame.of_size(1, 1)))
  expect phone.picture.holder(:frame) == next
}
