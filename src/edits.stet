// What devices exchange. An edit names cells of the sheet and never spots on a screen, so it means
// the same on every device, however that device has turned or cropped the picture.
import ./geometry { Cell, Frame, Orientation }

pub type DeviceId = Size

// Identifies an edit, and ranks it: where two edits compete, the greater stamp wins.
pub data Stamp {
  time: Size,  // A Lamport time, greater than that of every edit that the author had seen.
  author: DeviceId,
  number: Size,  // Each author counts its own edits from 1.
}

pub Stamp is Ordered

pub type Ink = blank | filled

pub type Revision = undo | redo

pub type Change =
  // A fill travels as a stroke over the cells that it covered, and is never flooded again.
  | stroke(ink: Ink, cells: Frozen<List<Cell>>)
  | orient(Orientation)
  | reframe(Frame)
  // Undoes or redoes a drawing edit, which is an edit of any of the other kinds.
  | revise(Revision, target: Stamp)

pub data Edit { stamp: Stamp, change: Change }

pub fn Edit.is_drawing(self) -> Bool { @change is not :revise(_, _) }

pub spec fn Edit.revises(self, drawn: Stamp) -> Bool {
  @change is :revise(_, target) and target == drawn
}

// What drawing edits compete for.
pub type Part = cell(Cell) | orientation | frame

pub spec fn Change.sets(self, part: Part) -> Bool {
  match part {
    :cell(cell) => self is :stroke(_, cells) and cells.has(cell)
    :orientation => self is :orient(_)
    :frame => self is :reframe(_)
  }
}

pub fn Change.parts(self) -> List<Part> {
  claim every part: Part { result.has(part) == @sets(part) }

  match self {
    :stroke(_, cells) => cells.value.map(cell => Part.cell(cell))
    :orient(_) => [:orientation]
    :reframe(_) => [:frame]
    :revise(_, _) => []
  }
}
