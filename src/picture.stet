// The merge rule. Each cell, the orientation and the frame keeps what the standing edit with the
// greatest stamp gave it, so neither the order of edits nor their repetition matters.
import ./edits { Change, Edit, Ink, Part, Stamp }
import ./geometry { Cell, Frame, Orientation, View }

// What a stroke left on a cell. An erased cell keeps a mark, so that older paint can't come back.
pub data Mark { ink: Ink, stamp: Stamp }

pub type Picture {
  pub readonly marks: Map<Cell, Mark> = Map(),
  pub readonly view: View,
  oriented_by: Stamp? = none,
  framed_by: Stamp? = none,
}

pub fn Picture.new(frame: Frame) -> Picture {
  Picture { view: View { frame, orientation: Orientation {} } }
}

pub fn Picture.ink_at(self, cell: Cell) -> Ink { @marks.get(cell)?.ink else :blank }

pub fn Picture.holder(self, part: Part) -> Stamp? {
  match part {
    :cell(cell) => @marks.get(cell)?.stamp
    :orientation => @oriented_by
    :frame => @framed_by
  }
}

fn outranks(stamp: Stamp, holder: Stamp?) -> Bool {
  if holder is some(held) { stamp > held } else { true }
}

pub fn Picture.apply(edit self, next: Edit) {
  // Turns and crops leave all paint alone, hidden or not.
  claim if next.change is not :stroke(_, _) { identical(@marks, old @marks) }
  claim if next.change is not :orient(_) { @view.orientation == old @view.orientation }
  claim if next.change is not :reframe(_) { @view.frame == old @view.frame }

  // Whatever the view, a stroke marks its own cells and no others, unless a later one holds them.
  claim if next.change is :stroke(ink, cells) {
    every cell: Cell {
      if cells.has(cell) and outranks(next.stamp, (old @marks).get(cell)?.stamp) {
        @marks.get(cell) == Mark { ink, stamp: next.stamp }
      } else {
        @marks.get(cell) == (old @marks).get(cell)
      }
    }
  }

  match next.change {
    :stroke(ink, cells) => lay_mark(edit @marks, cells.value, Mark { ink, stamp: next.stamp })
    :orient(orientation) => if outranks(next.stamp, @oriented_by) {
      @view.orientation = orientation
      @oriented_by = next.stamp
    }
    :reframe(frame) => if outranks(next.stamp, @framed_by) {
      @view.frame = frame
      @framed_by = next.stamp
    }
    :revise(_, _) => {}
  }
}

// Takes a part from its holder, and gives it to an edit that sets it. With none, it goes back to
// how the canvas began.
pub fn Picture.hand_over(edit self, part: Part, heir: Frozen<Edit>?, canvas: Frame) {
  match part {
    :cell(cell) => if heir is some(Edit { stamp, change: :stroke(ink, _) }) {
      @marks[cell] = Mark { ink, stamp }
    } else {
      @marks.swap_remove(cell)
    }
    :orientation => {
      (@view.orientation, @oriented_by) = (Orientation {}, none)
      if heir is some(turn) { @apply(turn.value) }
    }
    :frame => {
      (@view.frame, @framed_by) = (canvas, none)
      if heir is some(crop) { @apply(crop.value) }
    }
  }
}

fn lay_mark(edit marks: Map<Cell, Mark>, cells: [Cell], mark: Mark) {
  for cell in cells {
    if outranks(mark.stamp, marks.get(cell)?.stamp) { marks[cell] = mark }
  }
}

// The change is in force, all of it. This doesn't depend on how edits are ranked.
pub spec fn Picture.reflects(self, change: Change) -> Bool {
  match change {
    :stroke(ink, cells) => every cell in cells.value { @ink_at(cell) == ink }
    :orient(orientation) => @view.orientation == orientation
    :reframe(frame) => @view.frame == frame
    :revise(_, _) => true
  }
}

// An artist would see the same grid in both.
pub spec fn Picture.looks_like(self, other: Picture) -> Bool {
  @view == other.view and every cell: Cell {
    if @view.frame.has(cell) { @ink_at(cell) == other.ink_at(cell) }
  }
}

// The same edit holds each cell, hidden or not, and the orientation and the frame.
pub spec fn Picture.agrees_with(self, other: Picture) -> Bool {
  @view == other.view
    and @oriented_by == other.oriented_by
    and @framed_by == other.framed_by
    and every cell: Cell { @marks.get(cell) == other.marks.get(cell) }
}

// What a picture should be once it has a log's edits. Nothing here depends on the log's order.
pub spec fn Picture.is_merge_of(self, canvas: Frame, log: [Edit]) -> Bool {
  (every known in log { @has_absorbed(known) })
    and (every cell, mark in @marks {
      any known in log { lays(known, cell, mark) }
    })
    and @has_orientation_from(log)
    and @has_frame_from(canvas, log)
}

// All that the edit touches is held by it or by a later edit.
pub spec fn Picture.has_absorbed(self, known: Edit) -> Bool {
  match known.change {
    :stroke(_, cells) => every cell in cells.value {
      not outranks(known.stamp, @marks.get(cell)?.stamp)
    }
    :orient(_) => not outranks(known.stamp, @oriented_by)
    :reframe(_) => not outranks(known.stamp, @framed_by)
    :revise(_, _) => true
  }
}

pub spec fn lays(known: Edit, cell: Cell, mark: Mark) -> Bool {
  known.stamp == mark.stamp
    and known.change is :stroke(ink, cells)
    and ink == mark.ink
    and cells.has(cell)
}

pub spec fn Picture.has_orientation_from(self, log: [Edit]) -> Bool {
  stamp = @oriented_by else return @view.orientation == Orientation {}
  any known in log {
    known.stamp == stamp and known.change == :orient(@view.orientation)
  }
}

pub spec fn Picture.has_frame_from(self, canvas: Frame, log: [Edit]) -> Bool {
  stamp = @framed_by else return @view.frame == canvas
  any known in log {
    known.stamp == stamp and known.change == :reframe(@view.frame)
  }
}
