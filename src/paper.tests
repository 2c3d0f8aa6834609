// A slow model, written from the spec, that does no coordinate arithmetic. It's a sheet of paper
// with numbered squares, which really is turned over and around.

pub type Grid = List<List<Int>>

pub type Deed =
  | color(squares: List<Int>, is_filled: Bool)
  | hold(Grid)
  | reveal_only(List<Int>)
  | revise(author: Int, number: Int, is_undo: Bool)  // This only decides which others are applied.

pub data Paper { grid: Grid, visible: List<Int>, filled: List<Int> = [] }

// The paper has 6 rows of 7, and 3 rows of 4 show at first.
pub fn Paper.new() -> Paper {
  grid = List.filled_by(6, row => List.filled_by(7, column => row * 7 + column))
  Paper { grid, visible: rectangle(grid, (1, 1), (3, 4)) }
}

pub fn Paper.apply(edit self, deed: Deed) {
  match deed {
    :color(squares, true) => @filled.extend(squares)
    :color(squares, false) => @filled.retain(square => not squares.has(square))
    :hold(grid) => @grid = grid
    :reveal_only(squares) => @visible = squares
    :revise(_, _, _) => {}
  }
}

pub fn Paper.screen(self) -> Grid {
  @grid.map(row => row.filter(square => @visible.has(square))).filter(row => not row.is_empty())
}

pub fn rectangle(grid: Grid, a: (Int, Int), b: (Int, Int)) -> List<Int> {
  grid[min(a.0, b.0)..max(a.0, b.0) + 1].flat_map(row => copy row[min(a.1, b.1)..max(a.1, b.1) + 1])
}

pub fn mirrored(grid: Grid) -> Grid { grid.map(row => row.reversed()) }

pub fn rotated(grid: Grid) -> Grid {
  List.filled_by(grid[0].size, column => grid.reversed().map(row => row[column]))
}

// Cuts off blank rows, and turns the paper to do the same on each of its four sides.
pub fn Paper.fit(self) -> Deed? {
  if @filled.is_empty() { return none }
  var kept = copy @grid
  for _ in 0..4 {
    while not kept[0].any(square => @filled.has(square)) { _ = kept.remove(0) }
    kept = rotated(kept)
  }

  :reveal_only(kept.flat_map(row => copy row))
}

// A fill on a filled square does nothing, and nor does a clear on a blank one.
pub fn Paper.pour(self, start: Int, is_filled: Bool) -> Deed? {
  if @filled.has(start) == is_filled { none } else { :color(@puddle(start), is_filled) }
}

// Lets ink seep along the screen's rows and columns until it stops.
fn Paper.puddle(self, start: Int) -> List<Int> {
  lines = @screen() + rotated(@screen())
  var wet: List<Int> = [start], size_before = 0
  while wet.size > size_before {
    size_before = wet.size
    for line in lines + mirrored(lines) {
      for at in 1..line.size {
        if wet.has(line[at - 1]) and @filled.has(line[at]) == @filled.has(start) {
          _ = wet.push_unique(line[at])
        }
      }
    }
  }

  wet
}
