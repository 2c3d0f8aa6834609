import ./geometry { Frame, Orientation }
import ./sketches { edit_at, sketch }

test "rows are read from the left, and columns from the top" {
  shown = Puzzle.of(sketch(["##.#", "....", "####", "#..."]))
  expect "{shown.row_clues}" == "[[2, 1], [], [4], [1]]"
  expect "{shown.column_clues}" == "[[1, 2], [1, 1], [1], [1, 1]]"
}

test "a run that the crop cuts counts only its visible cells" {
  var bar = sketch(["###.##"])
  bar.apply(edit_at(2, :reframe(Frame { left: 2, top: 1, right: 5, bottom: 1 })))
  expect "{Puzzle.of(bar).row_clues}" == "[[2, 1]]"
}

test "clues turn with the picture" {
  var bar = sketch(["##.#"])
  bar.apply(edit_at(2, :orient(Orientation {}.turned(:rotate_left))))
  expect "{Puzzle.of(bar).row_clues}" == "[[1], [], [1], [1]]"
  expect "{Puzzle.of(bar).column_clues}" == "[[1, 2]]"
}

test "a clue has the lengths of the words that its line spells" (line: List<Ink>) {
  spelled = line.map(ink => if ink is :filled { "#" } else { " " }).join("")
  expect clue(line) == spelled.words().map(word => Int(word.size))
}
