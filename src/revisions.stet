// Works out which edit an undo or a redo is for, from what its device has received.
import ./edits { DeviceId, Edit, Revision, Stamp }
import ./picks { is_last_redoable, is_redoable }
import ./replica { Replica }

pub type EditNumber = Int where 1 <= it <= 1_000_000_000

pub data EditName { author: DeviceId, number: EditNumber }

pub table Obstacle | message: Str {
  nothing_to_pick  | "there's no edit to pick"
  not_here         | "this device doesn't have that edit"
  not_a_drawing    | "that isn't a drawing edit"
  already_undone   | "that edit is undone already"
  already_stands   | "that edit stands already"
}

pub data RevisionRefusal { revision: Revision, obstacle: Obstacle }

pub fn RevisionRefusal.message(self) -> Text { "can't {@revision.name}: {@obstacle.message}" }

pub fn target(revision: Revision, named: EditName?, seen: Replica) -> Stamp {
  spec owner = seen.ledger.picks.owner
  spec verdicts = seen.ledger.verdicts
  claim if fails refused { refused.revision == revision }

  // Any drawing edit that the device has can be named, unless it's in that state already.
  claim if named is some(name) {
    succeeds == (any known in seen.disk() { suits(known, name, revision, seen) })
      and if succeeds {
        any known in seen.disk() { known.stamp == result and suits(known, name, revision, seen) }
      }
  }

  // A plain undo picks the device's own highest-numbered drawing edit that stands, if it has any.
  claim if named is none and revision is :undo {
    (every known in seen.disk() {
      if known.stamp.author == owner and seen.has_standing(known) {
        succeeds and known.stamp.number <= result.number
      }
    })
      and if succeeds {
        result.author == owner
          and any known in seen.disk() { known.stamp == result and seen.has_standing(known) }
      }
  }

  // A plain redo picks what it undid last, of what it has undone since it drew and is still undone.
  claim if named is none and revision is :redo {
    succeeds == (any undo in seen.disk() { is_redoable(undo, owner, seen.disk(), verdicts) })
      and if succeeds {
        any undo in seen.disk() {
          undo.revises(result) and is_last_redoable(undo, owner, seen.disk(), verdicts)
        }
      }
  }

  if named is some(name) { return named_target(revision, name, seen) }

  proof picks.redo_picks_the_last_undo(seen.ledger.picks, seen.disk(), verdicts)
  seen.ledger.picks.next(revision)
    else fail RevisionRefusal { revision, obstacle: :nothing_to_pick }
}

fn named_target(revision: Revision, name: EditName, seen: Replica) -> Stamp {
  known = seen.ledger.find(seen.disk(), name.author, name.number)
    else fail RevisionRefusal { revision, obstacle: :not_here }
  if not known.is_drawing() { fail RevisionRefusal { revision, obstacle: :not_a_drawing } }
  match (revision, seen.is_undone(known.stamp)) {
    (:undo, true) => fail RevisionRefusal { revision, obstacle: :already_undone }
    (:redo, false) => fail RevisionRefusal { revision, obstacle: :already_stands }
    else => known.stamp
  }
}

pub spec fn suits(known: Edit, name: EditName, revision: Revision, seen: Replica) -> Bool {
  known.stamp.author == name.author
    and known.stamp.number == name.number
    and known.is_drawing()
    and seen.is_undone(known.stamp) == (revision is :redo)
}
