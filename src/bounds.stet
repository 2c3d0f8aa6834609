// Works out how far a picture's filled cells reach, visible or hidden.
import ./geometry { Cell, Coordinate, Frame, can_show }
import ./picture { Picture }

// A rectangle of the sheet, including its edges. Unlike a Frame, it may be too large to show.
pub data Bounds { left: Coordinate, top: Coordinate, right: Coordinate, bottom: Coordinate }
  where left <= right and top <= bottom

pub spec fn Bounds.has(self, cell: Cell) -> Bool {
  @left <= cell.x <= @right and @top <= cell.y <= @bottom
}

pub spec fn Bounds.hold_all_filled(self, picture: Picture) -> Bool {
  every cell: Cell {
    if picture.ink_at(cell) == :filled { @has(cell) }
  }
}

// There's a filled cell in line with each edge.
pub spec fn Bounds.are_tight(self, picture: Picture) -> Bool {
  (any cell: Cell { picture.ink_at(cell) == :filled and cell.x == @left })
    and (any cell: Cell { picture.ink_at(cell) == :filled and cell.x == @right })
    and (any cell: Cell { picture.ink_at(cell) == :filled and cell.y == @top })
    and any cell: Cell { picture.ink_at(cell) == :filled and cell.y == @bottom }
}

// Returns none if no cell is filled.
pub fn of_filled_cells(picture: Picture) -> Bounds? {
  claim (result is none) == picture.is_blank()
  claim if result is some(found) { found.hold_all_filled(picture) and found.are_tight(picture) }

  var found: Bounds? = none
  for cell, mark in picture.marks {
    invariant every other: Cell {
      if picture.ink_at(other) == :filled and not _rest.has(other) {
        found is some(so_far) and so_far.has(other)
      }
    }

    invariant if found is some(so_far) { so_far.are_tight(picture) }

    if mark.ink is :blank { continue }
    so_far = found else Bounds { left: cell.x, top: cell.y, right: cell.x, bottom: cell.y }
    found = Bounds {
      left: min(so_far.left, cell.x),
      top: min(so_far.top, cell.y),
      right: max(so_far.right, cell.x),
      bottom: max(so_far.bottom, cell.y),
    }
  }

  found
}

// Returns none if that's more cells than a picture may show.
pub fn Bounds.to_frame(self) -> Frame? {
  if not can_show(@bottom - @top + 1, @right - @left + 1) { return none }
  Frame { left: @left, top: @top, right: @right, bottom: @bottom }
}
