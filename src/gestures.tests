import ./geometry { Position, reach }
import ./sketches { edit_at, sketch }

fn span(from: (Position, Position), to: (Position, Position)) -> Block {
  Block { from: Spot { row: from.0, column: from.1 }, to: Spot { row: to.0, column: to.1 } }
}

fn sketch_after(gesture: Gesture, rows: [Str]) -> Picture {
  var seen = sketch(rows)
  change = translate(gesture, seen) else panic("the gesture makes an edit")
  seen.apply(edit_at(2, change))
  seen
}

// Two rows of three, which show as three rows of two.
fn rotated() -> Picture { sketch_after(:turn(:rotate_right), ["...", "..."]) }

test "the top row of a rotated picture is the left column of the sheet" {
  top_row = each(span((1, 1), (1, 2)), span((1, 2), (1, 1)))
  expect translate(:draw(:filled, [top_row]), rotated())
    == :stroke(:filled, Frozen.of([Cell { x: 1, y: 1 }, Cell { x: 1, y: 2 }]))
}

test "a stroke that names a block 200 times keeps its cells once" {
  blocks = List.filled(200, span((1, 1), (3, 2)))
  expect translate(:draw(:filled, blocks), rotated()) is some(:stroke(_, cells)) and cells.size == 6
}

test "a resize keeps the corner that's at the top left of the screen" {
  expect translate(:resize(Extent { rows: 1, columns: 4 }), rotated())
    == :reframe(Frame { left: 1, top: -1, right: 1, bottom: 2 })
}

test "a crop can grow the frame, as far as the sheet reaches" {
  expect translate(:crop(span((0, 0), (2, 2))), sketch(["."]))
    == :reframe(Frame { left: 0, top: 0, right: 2, bottom: 2 })
  expect translate(:crop(span((1, reach - 1), (1, reach))), sketch(["."]))
    == :reframe(Frame { left: reach - 1, top: 1, right: reach, bottom: 1 })
  expect translate(:crop(span((1, reach), (1, reach + 1))), sketch(["."])) fails :off_the_sheet
}

test "a resize reaches the sheet's edge sooner after a crop" {
  seen = sketch_after(:crop(span((1, reach - 4), (1, reach - 4))), [".."])
  expect translate(:resize(Extent { rows: 1, columns: 5 }), seen)
    == :reframe(Frame { left: reach - 4, top: 1, right: reach, bottom: 1 })
  expect translate(:resize(Extent { rows: 1, columns: 6 }), seen) fails :off_the_sheet
}

test "nobody paints what they can't see" {
  expect translate(:draw(:filled, [span((1, 1), (1, 3))]), rotated()) fails :not_visible
  expect translate(:flood(:filled, Spot { row: 0, column: 1 }), rotated()) fails :not_visible
}

test "a fit frames the filled cells, however the picture is turned or cropped" {
  gesture = each(
    Gesture.turn(each(Turn.all)),
    Gesture.crop(span((1, 1), (9, 2))),
    Gesture.draw(:blank, [span((1, 1), (1, 5))]),
  )
  expect translate(:fit, sketch_after(gesture, [".....", "..#..", "...#.", ".#...", "....."]))
    == :reframe(Frame { left: 2, top: 2, right: 4, bottom: 4 })
}

test "a fit needs a filled cell" {
  expect translate(:fit, sketch([".."])) fails :nothing_to_fit
  expect translate(:fit, sketch_after(:draw(:blank, [span((1, 1), (1, 1))]), [
    "#.",
  ])) fails :nothing_to_fit
}

fn fit_around(a: Cell, b: Cell) -> Change? {
  var seen = sketch(["."])
  seen.apply(edit_at(2, :stroke(:filled, Frozen.of([a, b]))))
  translate(:fit, seen)
}

test "a fit may take a million cells in any shape, and no more" (side: Side) {
  corner = Cell { x: 1, y: 1 }
  other_side = 1_000_000 / side
  expect fit_around(corner, Cell { x: side, y: other_side })
    == :reframe(Frame { left: 1, top: 1, right: side, bottom: other_side })
  expect fit_around(corner, Cell { x: side, y: other_side + 1 }) fails :too_far_apart
  expect fit_around(corner, Cell { x: other_side + 1, y: side }) fails :too_far_apart
}

test "a fit works at the sheet's corners, but can't span them" {
  (first, last) = (Cell { x: -reach, y: -reach }, Cell { x: reach, y: reach })
  corner = each(first, last)
  expect fit_around(corner, corner) == :reframe(Frame.between(corner, corner))
  expect fit_around(first, last) fails :too_far_apart
}
