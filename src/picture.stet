// The merge rule. Each cell, the orientation and the frame keeps what the standing edit with the
// greatest stamp gave it, so neither the order of edits nor their repetition matters.
import ./edits { Change, Edit, Ink, Part, Stamp }
import ./geometry { Cell, Frame, Orientation, View }
import ./verdicts { Verdicts }

// What a stroke left on a cell. An erased cell keeps a mark, so that older paint can't come back.
pub data Mark { ink: Ink, stamp: Stamp }

pub type Picture {
  pub readonly marks: Map<Cell, Mark> = Map(),
  pub readonly view: View,
  oriented_by: Stamp? = none,
  framed_by: Stamp? = none,
}

pub fn Picture.new(frame: Frame) -> Picture {
  Picture { view: View { frame, orientation: Orientation {} } }
}

pub fn Picture.ink_at(self, cell: Cell) -> Ink { @marks.get(cell)?.ink else :blank }

pub fn Picture.holder(self, part: Part) -> Stamp? {
  match part {
    :cell(cell) => @marks.get(cell)?.stamp
    :orientation => @oriented_by
    :frame => @framed_by
  }
}

fn outranks(stamp: Stamp, holder: Stamp?) -> Bool {
  if holder is some(held) { stamp > held } else { true }
}

pub fn Picture.apply(edit self, next: Edit) {
  // Turns and crops leave all paint alone, hidden or not.
  claim if next.change is not :stroke(_, _) { identical(@marks, old @marks) }

  // Whatever the view, an edit sets its own parts and no others, unless a later one holds them.
  claim every part: Part {
    if next.change.sets(part) and outranks(next.stamp, (old self).holder(part)) {
      @is_set_by(part, next)
    } else {
      @agrees_on(part, old self)
    }
  }

  match next.change {
    :stroke(ink, cells) => lay_mark(edit @marks, cells.value, Mark { ink, stamp: next.stamp })
    :orient(orientation) => if outranks(next.stamp, @oriented_by) {
      @view.orientation = orientation
      @oriented_by = next.stamp
    }
    :reframe(frame) => if outranks(next.stamp, @framed_by) {
      @view.frame = frame
      @framed_by = next.stamp
    }
    :revise(_, _) => {}
  }
}

// Takes a part from its holder, and gives it to an edit that sets it. With none, it goes back to
// how the canvas began.
pub fn Picture.hand_over(edit self, part: Part, heir: Frozen<Edit>?, canvas: Frame) {
  proved require if heir is some(known) { known.change.sets(part) }
  claim if heir is some(known) { @is_set_by(part, known.value) } else { @is_as_begun(part, canvas) }
  claim every other: Part { other == part or @agrees_on(other, old self) }

  match part {
    :cell(cell) => if heir is some(Edit { stamp, change: :stroke(ink, _) }) {
      @marks[cell] = Mark { ink, stamp }
    } else {
      @marks.swap_remove(cell)
    }
    :orientation => {
      (@view.orientation, @oriented_by) = (Orientation {}, none)
      if heir is some(turn) { @apply(turn.value) }
    }
    :frame => {
      (@view.frame, @framed_by) = (canvas, none)
      if heir is some(crop) { @apply(crop.value) }
    }
  }
}

fn lay_mark(edit marks: Map<Cell, Mark>, cells: [Cell], mark: Mark) {
  claim every cell: Cell {
    if cells.has(cell) and outranks(mark.stamp, (old marks).get(cell)?.stamp) {
      marks.get(cell) == mark
    } else {
      marks.get(cell) == (old marks).get(cell)
    }
  }

  for cell in cells {
    if outranks(mark.stamp, marks.get(cell)?.stamp) { marks[cell] = mark }
  }
}

// The change is in force, all of it. This doesn't depend on how edits are ranked.
pub spec fn Picture.reflects(self, change: Change) -> Bool {
  match change {
    :stroke(ink, cells) => every cell in cells.value { @ink_at(cell) == ink }
    :orient(orientation) => @view.orientation == orientation
    :reframe(frame) => @view.frame == frame
    :revise(_, _) => true
  }
}

pub proof fn reflects_what_it_holds(picture: Picture, known: Edit) {
  require every part: Part {
    if known.change.sets(part) { picture.is_set_by(part, known) }
  }

  claim picture.reflects(known.change)

  prove if known.change is :orient(_) { picture.is_set_by(:orientation, known) }
  prove if known.change is :reframe(_) { picture.is_set_by(:frame, known) }
  prove every cell: Cell {
    if known.change.sets(:cell(cell)) { picture.is_set_by(:cell(cell), known) }
  }
}

pub spec fn Picture.is_blank(self) -> Bool {
  every cell: Cell { @ink_at(cell) == :blank }
}

pub spec fn Picture.fits_in(self, frame: Frame) -> Bool {
  every cell: Cell {
    if @ink_at(cell) == :filled { frame.has(cell) }
  }
}

// The screen shows every filled cell, and its first and last rows and columns each have one.
pub spec fn Picture.is_fitted_by(self, view: View) -> Bool {
  (every cell: Cell {
    if @ink_at(cell) == :filled { view.shows(view.spot_of(cell)) }
  })
    and (any cell: Cell { @ink_at(cell) == :filled and view.spot_of(cell).row == 1 })
    and (any cell: Cell {
      @ink_at(cell) == :filled and view.spot_of(cell).row == view.rows()
    })
    and (any cell: Cell { @ink_at(cell) == :filled and view.spot_of(cell).column == 1 })
    and any cell: Cell {
      @ink_at(cell) == :filled and view.spot_of(cell).column == view.columns()
    }
}

pub spec fn Picture.is_fit_of(self, was: Picture) -> Bool {
  @is_fitted_by(@view) and @agrees_on_all_but_frame(was)
}

// Two pictures agree on a part if the same edit holds it in both, and has set it the same way.
pub spec fn Picture.agrees_on(self, part: Part, other: Picture) -> Bool {
  match part {
    :cell(cell) => @marks.get(cell) == other.marks.get(cell)
    :orientation =>
      @oriented_by == other.oriented_by and @view.orientation == other.view.orientation
    :frame => @framed_by == other.framed_by and @view.frame == other.view.frame
  }
}

// They agree on each cell, hidden or not, on the orientation and on the frame.
pub spec fn Picture.agrees_on_all(self, other: Picture) -> Bool {
  @view == other.view
    and @oriented_by == other.oriented_by
    and @framed_by == other.framed_by
    and every cell: Cell { @marks.get(cell) == other.marks.get(cell) }
}

// They agree on each cell, hidden or not, and on the orientation.
pub spec fn Picture.agrees_on_all_but_frame(self, other: Picture) -> Bool {
  @agrees_on(:orientation, other) and every cell: Cell { @marks.get(cell) == other.marks.get(cell) }
}

// An artist would see the same grid in both. Unlike agreeing, this ignores hidden paint, and which
// edit holds what.
pub spec fn Picture.shows_same_grid(self, other: Picture) -> Bool {
  @view == other.view and every cell: Cell {
    if @view.frame.has(cell) { @ink_at(cell) == other.ink_at(cell) }
  }
}

// What a picture should be once it has a log's edits. Nothing here depends on the log's order.
pub spec fn Picture.is_merge_of(self, canvas: Frame, log: [Edit], verdicts: Verdicts) -> Bool {
  every part: Part { @is_merged_at(part, canvas, log, verdicts) }
}

// The part is as the highest ranked standing edit that sets it says, or else as the canvas began.
pub spec fn Picture.is_merged_at(
  self,
  part: Part,
  canvas: Frame,
  log: [Edit],
  verdicts: Verdicts,
) -> Bool {
  (every known in log {
    if known.change.sets(part) and not verdicts.is_undone(known.stamp) {
      not outranks(known.stamp, @holder(part))
    }
  })
    and match @holder(part) {
      some(stamp) => not verdicts.is_undone(stamp) and any known in log { @is_set_by(part, known) }
      none => @is_as_begun(part, canvas)
    }
}

pub spec fn Picture.is_set_by(self, part: Part, known: Edit) -> Bool {
  known.change.sets(part) and @holder(part) == known.stamp and match part {
    :cell(cell) => known.change is :stroke(ink, _) and @ink_at(cell) == ink
    :orientation => known.change == :orient(@view.orientation)
    :frame => known.change == :reframe(@view.frame)
  }
}

pub spec fn Picture.is_as_begun(self, part: Part, canvas: Frame) -> Bool {
  @holder(part) is none and match part {
    :cell(cell) => @ink_at(cell) == :blank
    :orientation => @view.orientation == Orientation {}
    :frame => @view.frame == canvas
  }
}
