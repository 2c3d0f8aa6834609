// Translates what the artist does on a screen into a change to the sheet.
import ./blocks { Block, are_under }
import ./bounds
import ./edits { Change, Ink }
import ./flood
import ./geometry { Cell, Extent, Frame, Side, Spot, Turn, View, size_rule }
import ./picture { Picture }
import ./sweep

pub type Crop = Block where it.fits_a_screen()

pub type Gesture =
  | draw(ink: Ink, blocks: List<Block>)
  | flood(ink: Ink, start: Spot)
  | turn(Turn)
  | crop(Crop)      // It may reach past the screen's edges, to grow the frame.
  | resize(Extent)  // The screen's top left corner stays where it is.
  | fit             // Crops to the filled cells, visible or hidden.

pub table GestureRefusal | message: Str {
  not_visible            | "that's outside the picture that this device shows"
  off_the_sheet          | "that's over a billion cells from where the picture began"
  nothing_to_fit         | "can't fit: this device has no filled cell"
  too_far_apart          | "can't fit: {size_rule}"
}

// Returns none for a fill whose spot has its ink already. Its cells weren't chosen by the artist,
// so a stroke over them could only undo work on other devices that she hasn't seen.
pub fn translate(gesture: Gesture, seen: Picture) -> Change? {
  // A stroke has exactly the cells that were under it, and is only refused if it leaves the screen.
  claim if gesture is :draw(ink, blocks) {
    succeeds
        == (every block in blocks { seen.view.shows(block.from) and seen.view.shows(block.to) })
      and if succeeds {
        result is some(:stroke(laid, cells))
          and laid == ink
          and are_under(cells.value, blocks, seen.view)
      }
  }

  // A fill has exactly the region that its author saw, unless that has its ink already.
  claim if gesture is :flood(ink, spot) {
    succeeds == seen.view.shows(spot)
      and if succeeds {
        seen.view.cell_at(spot) is some(start)
          and if seen.ink_at(start) == ink {
            result is none
          } else {
            result is some(:stroke(laid, cells))
              and laid == ink
              and cells.value == flood.region(seen, start)
          }
      }
  }

  // No stroke or fill keeps a cell twice, so it takes no more room than the cells that it covers.
  claim if succeeds and result is some(:stroke(_, cells)) { cells.value.all_distinct(cell => cell) }

  claim if gesture is :turn(turn) {
    succeeds and result == :orient(seen.view.orientation.turned(turn))
  }

  // A crop frames exactly the cells under its block, and is only refused if that leaves the sheet.
  claim if gesture is :crop(block) {
    succeeds == (seen.view.is_on_sheet(block.from) and seen.view.is_on_sheet(block.to))
      and if succeeds {
        result is some(:reframe(frame))
          and every cell: Cell { frame.has(cell) == block.has(seen.view.spot_of(cell)) }
      }
  }

  // A resize gives the screen that size and moves no cell on it. It's refused in the same way.
  claim if gesture is :resize(Extent { rows, columns }) {
    succeeds == seen.view.is_on_sheet(Spot { row: rows, column: columns })
      and if succeeds {
        result is some(:reframe(frame))
          and is_resized(View { ..seen.view, frame }, seen.view, rows, columns)
      }
  }

  // A fit is only refused if no cell is filled, or if no frame is large enough for them all.
  claim if gesture is :fit {
    if succeeds {
      result is some(:reframe(frame)) and seen.is_fitted_by(View { ..seen.view, frame })
    } else if seen.is_blank() {
      fails :nothing_to_fit
    } else {
      fails :too_far_apart and every frame: Frame { not seen.fits_in(frame) }
    }
  }

  claim if fails and gesture is not :fit {
    if gesture is :crop(_) | :resize(_) { fails :off_the_sheet } else { fails :not_visible }
  }

  match gesture {
    :draw(ink, blocks) => :stroke(ink, Frozen.of(cells_under(blocks, seen.view)))
    :flood(ink, spot) => {
      if not seen.view.shows(spot) { fail GestureRefusal.not_visible }
      start = cell_under(spot, seen.view)
      if seen.ink_at(start) == ink { return none }
      :stroke(ink, Frozen.of(flood.region(seen, start)))
    }
    :turn(turn) => :orient(seen.view.orientation.turned(turn))
    :crop(block) => :reframe(frame_under(block, seen.view))
    :resize(Extent { rows, columns }) => {
      block = Block { from: Spot { row: 1, column: 1 }, to: Spot { row: rows, column: columns } }
      :reframe(frame_under(block, seen.view))
    }
    :fit => {
      filled = bounds.of_filled_cells(seen) else fail GestureRefusal.nothing_to_fit
      :reframe(filled.to_frame() else fail GestureRefusal.too_far_apart)
    }
  }
}

pub spec fn is_resized(view: View, was: View, rows: Side, columns: Side) -> Bool {
  view.rows() == rows
    and view.columns() == columns
    and every cell: Cell { view.spot_of(cell) == was.spot_of(cell) }
}

fn cell_under(spot: Spot, view: View) -> Cell {
  view.cell_at(spot) else fail GestureRefusal.off_the_sheet
}

fn frame_under(block: Block, view: View) -> Frame {
  proved require block.fits_a_screen()
  claim if view.shows(block.from) and view.shows(block.to) { succeeds }
  claim if succeeds {
    every cell: Cell { result.has(cell) == block.has(view.spot_of(cell)) }
  }

  Frame.between(cell_under(block.from, view), cell_under(block.to, view))
}

fn cells_under(blocks: [Block], view: View) -> List<Cell> {
  claim succeeds == every block in blocks { view.shows(block.from) and view.shows(block.to) }
  claim if succeeds {
    are_under(result, blocks, view) and result.all_distinct(cell => cell)
  }

  var frames = List<Frame>()
  for block in blocks {
    if not view.shows(block.from) or not view.shows(block.to) { fail GestureRefusal.not_visible }
    proof product_grows(block.rows(), block.columns(), view.rows(), view.columns())
    frames.push(frame_under(block, view))
  }

  sweep.cells_in(frames)
}
