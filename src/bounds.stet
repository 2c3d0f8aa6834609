// Works out how far a picture's filled cells reach, visible or hidden.
import ./geometry { Coordinate, Frame, can_show }
import ./picture { Picture }

// A rectangle of the sheet, including its edges. Unlike a Frame, it may be too large to show.
pub data Bounds { left: Coordinate, top: Coordinate, right: Coordinate, bottom: Coordinate }
  where left <= right and top <= bottom

// Returns none if no cell is filled.
pub fn of_filled_cells(picture: Picture) -> Bounds? {
  var found: Bounds? = none
  for cell, mark in picture.marks {
    if mark.ink is :blank { continue }
    so_far = found else Bounds { left: cell.x, top: cell.y, right: cell.x, bottom: cell.y }
    found = Bounds {
      left: min(so_far.left, cell.x),
      top: min(so_far.top, cell.y),
      right: max(so_far.right, cell.x),
      bottom: max(so_far.bottom, cell.y),
    }
  }

  found
}

// Returns none if that's more cells than a picture may show.
pub fn Bounds.to_frame(self) -> Frame? {
  if not can_show(@bottom - @top + 1, @right - @left + 1) { return none }
  Frame { left: @left, top: @top, right: @right, bottom: @bottom }
}
