// Works out which edit an undo or a redo is for, from what its device has received.
import ./edits { DeviceId, Revision, Stamp }
import ./replica { Replica }

pub type EditNumber = Int where 1 <= it <= 1_000_000_000

pub data EditName { author: DeviceId, number: EditNumber }

pub table Obstacle | message: Str {
  nothing_to_pick  | "there's no edit to pick"
  not_here         | "this device doesn't have that edit"
  not_a_drawing    | "that isn't a drawing edit"
  already_undone   | "that edit is undone already"
  already_stands   | "that edit stands already"
}

pub data CannotRevise { revision: Revision, obstacle: Obstacle }

pub fn target(revision: Revision, named: EditName?, seen: Replica) -> Stamp {
  if named is some(name) { return named_target(revision, name, seen) }
  seen.ledger.picks.next(revision) else fail CannotRevise { revision, obstacle: :nothing_to_pick }
}

fn named_target(revision: Revision, name: EditName, seen: Replica) -> Stamp {
  known = seen.ledger.find(seen.disk(), name.author, name.number)
    else fail CannotRevise { revision, obstacle: :not_here }
  if not known.is_drawing() { fail CannotRevise { revision, obstacle: :not_a_drawing } }
  match (revision, seen.ledger.verdicts.is_undone(known.stamp)) {
    (:undo, true) => fail CannotRevise { revision, obstacle: :already_undone }
    (:redo, false) => fail CannotRevise { revision, obstacle: :already_stands }
    else => known.stamp
  }
}
