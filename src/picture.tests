import random

const corner = Cell { x: 1, y: 1 }

fn dab(ink: Ink, cell: Cell) -> Change { :stroke(ink, Frozen.of([cell])) }

fn stamped(time: Size, author: Size, change: Change) -> Edit {
  Edit { stamp: Stamp { time, author, number: time }, change }
}

fn merged(log: [Edit]) -> Picture {
  var picture = Picture(Frame.of_size(3, 3))
  for next in log { picture.apply(next) }
  picture
}

test "paint that arrives late doesn't undo a later erase" {
  log = [stamped(2, 0, dab(:blank, corner)), stamped(1, 1, dab(:filled, corner))]
  expect merged(log).ink_at(corner) == :blank
}

test "a tie goes to the device that's named later" {
  log = [stamped(1, 0, dab(:blank, corner)), stamped(1, 1, dab(:filled, corner))]
  expect merged(log).ink_at(corner) == :filled
  expect merged(log.reversed()).ink_at(corner) == :filled
}

test "a stroke lands even where a crop has hidden its cells" {
  crop = Change.reframe(Frame { left: 2, top: 2, right: 3, bottom: 3 })
  expect merged([stamped(2, 0, crop), stamped(1, 1, dab(:filled, corner))]).ink_at(corner)
    == :filled
}

test "edits can be shuffled and repeated" (changes: List<Change>, seed: u8) {
  log = List.filled_by(changes.size, at => stamped(at / 2, at % 2, changes[at]))
  var jumbled = log + log, rng = random.new(seed)
  rng.shuffle(edit jumbled)
  expect merged(jumbled) == merged(log)
}
