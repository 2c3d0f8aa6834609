import ./sketches { corner, edit_at, sketch }

test "a fill doesn't leak through a diagonal line" {
  middle = Cell { x: 2, y: 2 }
  expect region(sketch([".#.", "#.#", ".#."]), middle) == [middle]
}

test "a fill follows a winding shape, of either ink" {
  maze = sketch(["#.###", "#.#.#", "###.#"])
  expect region(maze, Cell { x: 1, y: 1 }).size == 11
  expect region(maze, Cell { x: 2, y: 1 }) == [Cell { x: 2, y: 1 }, Cell { x: 2, y: 2 }]
}

test "a fill takes no path through hidden cells" {
  var wall = sketch([".#.", "..."])
  expect region(wall, corner).size == 5
  wall.apply(edit_at(2, :reframe(Frame.of_size(1, 3))))
  expect region(wall, corner) == [corner]
}
