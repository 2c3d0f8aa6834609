fn two_by_three(turns: [Turn]) -> View {
  var orientation = Orientation {}
  for turn in turns { orientation = orientation.turned(turn) }
  View { frame: Frame.of_size(2, 3), orientation }
}

test "each turn carries the top left corner to its own place" {
  corner = Cell { x: 1, y: 1 }
  expect two_by_three([:flip_horizontal]).spot_of(corner) == Spot { row: 1, column: 3 }
  expect two_by_three([:flip_vertical]).spot_of(corner) == Spot { row: 2, column: 1 }
  expect two_by_three([:rotate_right]).spot_of(corner) == Spot { row: 1, column: 2 }
  expect two_by_three([:rotate_left]).spot_of(corner) == Spot { row: 3, column: 1 }
  expect two_by_three([:rotate_half]).spot_of(corner) == Spot { row: 2, column: 3 }
}

test "a quarter turn swaps the sides" {
  view = two_by_three([each(:rotate_right, :rotate_left)])
  expect (view.rows(), view.columns()) == (3, 2)
}

test "a flip follows the screen and not the sheet" {
  expect two_by_three([:rotate_right, :flip_horizontal, :rotate_left])
    == two_by_three([:flip_vertical])
}

test "a cell is found again at its spot" (turns: List<Turn>, cell: Cell) {
  view = two_by_three(turns)
  expect view.cell_at(view.spot_of(cell)) == cell
}

expect two_by_three([]).cell_at(Spot { row: reach + 1, column: 1 }) is none
