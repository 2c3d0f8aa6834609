import ./edits { Edit, Stamp }
import ./geometry { Cell, Frame, Orientation }
import ./sketches { edit_at, sketch }

test "clues stand above the columns and left of the rows" {
  expect of_picture(sketch(["#.##", "....", "#..#"]), ["phone"]).lines() == [
    "      1     1",
    "      1 0 1 1",
    "1 2 | # . # #",
    "  0 | . . . .",
    "1 1 | # . . #",
  ]
}

test "columns widen to fit a long run's clue" {
  tall = sketch(["#."; 10])
  expect of_picture(tall, ["phone"]).lines()[..2] == ["    10  0", "1 |  #  ."]
}

test "hidden strokes are listed oldest first, where they lie beyond this screen" {
  var cropped = sketch(["####", "#..#"])
  cropped.apply(edit_at(2, :stroke(:blank, Frozen.of([Cell { x: 1, y: 2 }]))))
  cropped.apply(edit_at(3, :reframe(Frame.of_size(1, 2))))
  cropped.apply(edit_at(4, :orient(Orientation {}.turned(:flip_horizontal))))
  expect of_hidden_strokes(cropped, ["phone"]).lines() == [
    "Outside the crop:",
    "  phone's edit 1 painted 1,-1:1,0 2,-1",
    "  phone's edit 2 erased 2,2",
  ]
}

test "a hidden stroke has its own author and number, and its rows aren't joined" {
  var cropped = Picture(Frame.of_size(1, 1))
  diagonal = [Cell { x: 3, y: 3 }, Cell { x: 2, y: 2 }]
  cropped.apply(Edit {
    stamp: Stamp { time: 9, author: 0, number: 2 },
    change: :stroke(:filled, Frozen.of(diagonal)),
  })

  cropped.apply(Edit {
    stamp: Stamp { time: 7, author: 1, number: 4 },
    change: :stroke(:blank, Frozen.of([Cell { x: 0, y: 1 }])),
  })

  expect of_hidden_strokes(cropped, ["phone", "tablet"]).lines()
    == ["Outside the crop:", "  tablet's edit 4 erased 1,0", "  phone's edit 2 painted 2,2 3,3"]
}

test "the summary puts each count in its own place" {
  var studio = Studio(["phone", "tablet"], Frame.of_size(1, 1), 1)
  studio.run(:wait(500))
  (lost, duplicated) = (studio.network.lost, studio.network.duplicated)
  expect lost > duplicated > studio.crashes > 0
  expect summary(studio)
    == "Tick 500: the replicas agree. "
      + "Packets: 1000 sent, {lost} lost, {duplicated} duplicated. Crashes: {studio.crashes}.\n"
}

test "a device that crashed while offline is shown as crashed" {
  var studio = Studio(["phone"], Frame.of_size(1, 2), 1)
  studio.run(:on(0, :go_offline))
  studio.run(:on(0, :crash))
  expect heading(studio.devices[0]) == "phone (crashed): 1 row, 2 columns, 0 edits\n"
}
