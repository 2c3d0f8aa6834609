import ./geometry { Cell, Frame, Orientation }
import ./sketches { edit_at, sketch }

test "clues stand above the columns and left of the rows" {
  expect of_picture(sketch(["#.##", "....", "#..#"]), ["phone"]).lines() == [
    "      1     1",
    "      1 0 1 1",
    "1 2 | # . # #",
    "  0 | . . . .",
    "1 1 | # . . #",
  ]
}

test "columns widen to fit a long run's clue" {
  tall = sketch(["#."; 10])
  expect of_picture(tall, ["phone"]).lines()[..2] == ["    10  0", "1 |  #  ."]
}

test "hidden strokes are listed oldest first, where they lie beyond this screen" {
  var cropped = sketch(["####", "#..#"])
  cropped.apply(edit_at(2, :stroke(:blank, Frozen.of([Cell { x: 1, y: 2 }]))))
  cropped.apply(edit_at(3, :reframe(Frame.of_size(1, 2))))
  cropped.apply(edit_at(4, :orient(Orientation {}.turned(:flip_horizontal))))
  expect of_hidden_strokes(cropped, ["phone"]).lines() == [
    "Outside the crop:",
    "  phone's edit 1 painted 1,-1:1,0 2,-1",
    "  phone's edit 2 erased 2,2",
  ]
}
