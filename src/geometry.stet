// Paint lies on a sheet that never moves. Flips, rotations and crops only change the View through
// which a device looks at it. A Cell is a place on the sheet, and a Spot is a place on the screen.

// How far the sheet reaches in each direction. It only serves to keep arithmetic from overflowing.
pub const reach = 1_000_000_000

// The most cells that a picture may show. Hidden paint doesn't count.
pub const max_cells = 1_000_000
pub const size_rule = "a picture may show at most a million cells"

pub fn can_show(rows: Int, columns: Int) -> Bool { i128(rows) * columns <= max_cells }

pub type Coordinate = Int where -reach <= it <= reach
pub type Position = Int where -2 * reach <= it <= 2 * reach + 1
pub type Side = Int where 1 <= it <= max_cells

pub data Extent { rows: Side, columns: Side } where can_show(rows, columns)

pub data Cell { x: Coordinate, y: Coordinate }

// The top left of the screen is row 1, column 1. Hidden cells have spots too, beyond its edges.
pub data Spot { row: Position, column: Position }

pub Spot is Shown {
  fn text(self) -> Text { "{@row},{@column}" }
}

// A rectangle of the sheet, including its edges.
pub data Frame { left: Coordinate, top: Coordinate, right: Coordinate, bottom: Coordinate }
  where left <= right and top <= bottom, can_show(bottom - top + 1, right - left + 1)

pub fn Frame.of_size(rows: Side, columns: Side) -> Frame {
  proved require can_show(rows, columns)

  Frame { left: 1, top: 1, right: columns, bottom: rows }
}

pub fn Frame.between(a: Cell, b: Cell) -> Frame {
  proved require can_show((a.y - b.y).abs() + 1, (a.x - b.x).abs() + 1)

  Frame { left: min(a.x, b.x), top: min(a.y, b.y), right: max(a.x, b.x), bottom: max(a.y, b.y) }
}

pub fn Frame.has(self, cell: Cell) -> Bool {
  @left <= cell.x <= @right and @top <= cell.y <= @bottom
}

pub fn Frame.cells(self) -> List<Cell> {
  claim every cell: Cell { result.has(cell) == @has(cell) }
  claim result.all_distinct(cell => cell)

  var cells = List<Cell>()
  for y in @top..@bottom + 1 {
    for x in @left..@right + 1 {
      invariant every cell in cells { cell.y < y or (cell.y == y and cell.x < x) }

      cells.push(Cell { x, y })
    }
  }

  cells
}

// One of the eight ways to hold the sheet. Its axes are reversed first, and then swapped.
pub data Orientation {
  reverses_x: Bool = false,
  reverses_y: Bool = false,
  swaps_axes: Bool = false,
}

// A flip or a rotation, as it looks on the screen.
pub type Turn = flip_horizontal | flip_vertical | rotate_right | rotate_left | rotate_half

pub fn Orientation.turned(self, turn: Turn) -> Orientation {
  match turn {
    :flip_horizontal => @with_columns_reversed()
    :flip_vertical => @with_rows_reversed()
    :rotate_right => @transposed().with_columns_reversed()
    :rotate_left => @transposed().with_rows_reversed()
    :rotate_half => @with_rows_reversed().with_columns_reversed()
  }
}

fn Orientation.transposed(self) -> Orientation {
  Orientation { ..self, swaps_axes: not @swaps_axes }
}

fn Orientation.with_columns_reversed(self) -> Orientation {
  if @swaps_axes { return Orientation { ..self, reverses_y: not @reverses_y } }
  Orientation { ..self, reverses_x: not @reverses_x }
}

fn Orientation.with_rows_reversed(self) -> Orientation {
  @transposed().with_columns_reversed().transposed()
}

pub data View { frame: Frame, orientation: Orientation }

pub fn View.rows(self) -> Position {
  if @orientation.swaps_axes {
    @frame.right - @frame.left + 1
  } else {
    @frame.bottom - @frame.top + 1
  }
}

pub fn View.columns(self) -> Position {
  if @orientation.swaps_axes {
    @frame.bottom - @frame.top + 1
  } else {
    @frame.right - @frame.left + 1
  }
}

pub fn View.shows(self, spot: Spot) -> Bool {
  1 <= spot.row <= @rows() and 1 <= spot.column <= @columns()
}

pub fn View.spot_of(self, cell: Cell) -> Spot {
  claim @shows(result) == @frame.has(cell)

  along_x = 1 + if @orientation.reverses_x { @frame.right - cell.x } else { cell.x - @frame.left }
  along_y = 1 + if @orientation.reverses_y { @frame.bottom - cell.y } else { cell.y - @frame.top }
  if @orientation.swaps_axes { return Spot { row: along_x, column: along_y } }
  Spot { row: along_y, column: along_x }
}

// Returns none for a spot that's off the sheet altogether.
pub fn View.cell_at(self, spot: Spot) -> Cell? {
  claim every cell: Cell { (result == cell) == (@spot_of(cell) == spot) }
  claim if @shows(spot) { result is not none }

  (along_x, along_y) = if @orientation.swaps_axes {
    (spot.row, spot.column)
  } else {
    (spot.column, spot.row)
  }

  x = if @orientation.reverses_x { @frame.right + 1 - along_x } else { @frame.left - 1 + along_x }
  y = if @orientation.reverses_y { @frame.bottom + 1 - along_y } else { @frame.top - 1 + along_y }
  Cell { x: try Coordinate.of(x), y: try Coordinate.of(y) }
}

pub spec fn View.is_on_sheet(self, spot: Spot) -> Bool { @cell_at(spot) is not none }

// A turn carries every cell, hidden or not, to where it would go on a sheet of paper.
pub proof fn turns_like_paper(view: View, turn: Turn, cell: Cell) {
  spec turned = View { ..view, orientation: view.orientation.turned(turn) }
  spec from = view.spot_of(cell)
  spec to = turned.spot_of(cell)
  spec from_bottom = view.rows() + 1 - from.row
  spec from_right = view.columns() + 1 - from.column

  claim match turn {
    :flip_horizontal => to.row == from.row and to.column == from_right
    :flip_vertical => to.row == from_bottom and to.column == from.column
    :rotate_right => to.row == from.column and to.column == from_bottom
    :rotate_left => to.row == from_right and to.column == from.row
    :rotate_half => to.row == from_bottom and to.column == from_right
  }
}
