// Compares three simulated devices, on a bad network, with three sheets of paper.
import random
import ./edits { Ink }
import ./geometry { Frame, Spot, Turn }
import ./gestures { Block, Gesture }
import ./network { Faults }
import ./paper { Deed, Grid, Paper, mirrored, rectangle, rotated }
import ./puzzle { Puzzle }
import ./studio { Studio }

data Entry { time: Int, author: Int, deed: Deed }

fn replayed(diary: [Entry]) -> Paper {
  var sheet = Paper()
  for entry in diary.sorted_by(known => (known.time, known.author)) { sheet.apply(entry.deed) }
  sheet
}

fn pick_place(grid: Grid, edit rng: random.Rng) -> (Int, Int) {
  (rng.below(grid.size), rng.below(grid[0].size))
}

fn spot(place: (Int, Int), origin: (Int, Int) = (0, 0)) -> Spot {
  Spot { row: place.0 - origin.0 + 1, column: place.1 - origin.1 + 1 }
}

// Where the screen's top left corner is on the paper.
fn screen_origin(sheet: Paper) -> (Int, Int) {
  corner = sheet.screen()[0][0]
  for row, squares in sheet.grid {
    if squares.find(corner) is some(column) { return (row, column) }
  }

  panic("the screen is part of the paper")
}

fn turned(grid: Grid, turn: Turn) -> Grid {
  match turn {
    :flip_horizontal => mirrored(grid)
    :flip_vertical => grid.reversed()
    :rotate_right => rotated(grid)
    :rotate_half => rotated(rotated(grid))
    :rotate_left => rotated(rotated(rotated(grid)))
  }
}

// Returns a random gesture, and what it does to the paper.
fn pick_gesture(sheet: Paper, edit rng: random.Rng) -> (Gesture, Deed) {
  screen = sheet.screen()
  origin = screen_origin(sheet)
  (a, b) = (pick_place(screen, edit rng), pick_place(screen, edit rng))
  (c, d) = (pick_place(sheet.grid, edit rng), pick_place(sheet.grid, edit rng))
  ink = Ink.all[rng.below(2)]
  turn = Turn.all[rng.below(5)]
  match rng.below(5) {
    0 => (
      :draw(ink, [Block { from: spot(a), to: spot(b) }]),
      :color(rectangle(screen, a, b), ink is :filled),
    )
    1 => (:flood(ink, spot(a)), :color(sheet.puddle(screen[a.0][a.1]), ink is :filled))
    2 => (:turn(turn), :hold(turned(sheet.grid, turn)))
    3 => (
      :crop(Block { from: spot(c, origin), to: spot(d, origin) }),
      :reveal_only(rectangle(sheet.grid, c, d)),
    )
    else => {
      far = (max(c.0, origin.0), max(c.1, origin.1))
      size = spot(far, origin)
      (:resize(size.row, size.column), :reveal_only(rectangle(sheet.grid, origin, far)))
    }
  }
}

fn clues(grid: Grid, filled: [Int]) -> List<List<Int>> {
  grid.map(
    line => line
      .split_where(square => not filled.has(square))
      .map(run => Int(run.size))
      .filter(size => size > 0)
  )
}

fn puzzle_on(sheet: Paper) -> Puzzle {
  screen = sheet.screen()
  Puzzle {
    grid: screen.map(row => row.map(square => if sheet.filled.has(square) {
      Ink.filled
    } else {
      Ink.blank
    })),
    row_clues: clues(screen, sheet.filled),
    column_clues: clues(mirrored(rotated(screen)), sheet.filled),
  }
}

// Devices only go online in pairs, so that the model knows exactly who has heard what.
test "every device shows what its sheet of paper would, after every step" {
  seed = each(0..100)
  var rng = random.stream(seed, 1), diaries = List.filled(3, List<Entry>())
  var studio = Studio(["phone", "tablet", "laptop"], Frame.of_size(3, 4), seed)
  studio.run(:set_faults(Faults { loss: 40, duplicate: 30, delay: 8, crash: 25 }))
  for id in 0..3 { studio.run(:on(id, :go_offline)) }

  for _ in 0..60 {
    (id, peer) = (rng.below(3), rng.below(3))
    if rng.below(3) == 0 {
      for device in [id, peer] { studio.run(:on(device, :go_online)) }
      studio.run(:sync)
      for device in [id, peer] { studio.run(:on(device, :go_offline)) }
      both = diaries[id] + diaries[peer].filter(entry => not diaries[id].has(entry))
      for device in [id, peer] { diaries[device] = both }
    } else {
      (gesture, deed) = pick_gesture(replayed(diaries[id]), edit rng)
      studio.run(:on(id, :perform(gesture)))
      latest = diaries[id].map(entry => entry.time).max() else 0
      diaries[id].push(Entry { time: latest + 1, author: id, deed })
    }

    for at, device in studio.devices {
      expect Puzzle.of(device.node.replica.picture) == puzzle_on(replayed(diaries[at]))
    }
  }
}
