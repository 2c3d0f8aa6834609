import random
import ./sketches { corner, dab, edit_at }

fn merged(log: [Edit]) -> Picture {
  var picture = Picture(Frame.of_size(3, 3))
  for next in log { picture.apply(next) }
  picture
}

test "paint that arrives late doesn't undo a later erase" {
  log = [edit_at(2, dab(:blank)), edit_at(1, dab(:filled), author: 1)]
  expect merged(log).ink_at(corner) == :blank
}

test "a tie goes to the device that's named later" {
  log = [edit_at(1, dab(:blank)), edit_at(1, dab(:filled), author: 1)]
  expect merged(log).ink_at(corner) == :filled
  expect merged(log.reversed()).ink_at(corner) == :filled
}

test "a stroke lands even where a crop has hidden its cells" {
  crop = Change.reframe(Frame { left: 2, top: 2, right: 3, bottom: 3 })
  expect merged([edit_at(2, crop), edit_at(1, dab(:filled), author: 1)]).ink_at(corner) == :filled
}

test "edits can be shuffled and repeated" (changes: List<Change>, seed: u8) {
  log = List.filled_by(changes.size, at => edit_at(at / 2, changes[at], author: at % 2))
  var jumbled = log + log, rng = random.new(seed)
  rng.shuffle(edit jumbled)
  expect merged(jumbled) == merged(log)
}
