// What's proved about the picture that a replica's edits make. Nothing here runs.
part of replica

import ../geometry { Cell }
import ../verdicts { is_undone_in }

// Replicas that have saved the same edits, in any order, have the same paint, orientation and
// frame.
pub proof fn same_edits_make_the_same_picture(a: Replica, b: Replica) {
  require a.canvas == b.canvas
  require every known in a.disk() { b.disk().has(known) }
  require every known in b.disk() { a.disk().has(known) }
  claim a.picture.agrees_on_all(b.picture)

  the_highest_revision_decides(a)
  the_highest_revision_decides(b)
  prove every target: Stamp {
    is_undone_in(a.disk(), target) == is_undone_in(b.disk(), target)
  }

  only_standing_edits_count(a, b)
}

pub proof fn the_highest_revision_decides(replica: Replica) {
  claim every target: Stamp {
    replica.is_undone(target) == is_undone_in(replica.disk(), target)
  }

  verdicts.follow_the_rule(replica.ledger.verdicts, replica.disk())
}

// A picture is just as it would be if its undone edits had never been made.
pub proof fn only_standing_edits_count(a: Replica, b: Replica) {
  require a.canvas == b.canvas
  require every known: Edit { a.has_standing(known) == b.has_standing(known) }
  claim a.picture.agrees_on_all(b.picture)

  prove every part: Part { a.picture.agrees_on(part, b.picture) } by {
    prove a.picture.is_merged_at(part, a.canvas, a.disk(), a.ledger.verdicts)
    prove b.picture.is_merged_at(part, b.canvas, b.disk(), b.ledger.verdicts)
    prove a.picture.holder(part) == b.picture.holder(part)
  }

  prove a.picture.agrees_on(:orientation, b.picture) and a.picture.agrees_on(:frame, b.picture)
  prove every cell: Cell { a.picture.marks.get(cell) == b.picture.marks.get(cell) } by {
    prove a.picture.agrees_on(:cell(cell), b.picture)
  }
}

// A new edit changes whether another is undone only if it names that one.
pub proof fn other_verdicts_stay(was: Replica, now: Replica, next: Edit) {
  require now.disk() == was.disk() + [next]
  claim now.ledger.verdicts.differ_only_by(next, was.ledger.verdicts)

  the_highest_revision_decides(was)
  the_highest_revision_decides(now)
}

// Wherever an undo came from, it takes nothing that another edit holds.
pub proof fn an_undo_spares_other_edits(was: Replica, now: Replica, undo: Edit, target: Stamp) {
  require now.canvas == was.canvas and now.disk() == was.disk() + [undo]
  require undo.change == :revise(:undo, target)
  claim every part: Part {
    was.picture.holder(part) == target or now.picture.agrees_on(part, was.picture)
  } by {
    prove was.picture.is_merged_at(part, was.canvas, was.disk(), was.ledger.verdicts)
    prove now.picture.is_merged_at(part, now.canvas, now.disk(), now.ledger.verdicts)
  }

  other_verdicts_stay(was, now, undo)
  the_highest_revision_decides(was)
  the_highest_revision_decides(now)
  prove if was.is_undone(target) { now.is_undone(target) }
}

// Wherever a crop, a resize or a fit came from, it changes no paint and doesn't turn the picture.
pub proof fn a_crop_changes_only_the_frame(was: Replica, now: Replica, crop: Edit) {
  require now.canvas == was.canvas and now.disk() == was.disk() + [crop]
  require crop.change is :reframe(_)
  claim now.picture.agrees_on_all_but_frame(was.picture)

  other_verdicts_stay(was, now, crop)
  prove every part: Part { part is :frame or now.picture.agrees_on(part, was.picture) } by {
    prove was.picture.is_merged_at(part, was.canvas, was.disk(), was.ledger.verdicts)
    prove now.picture.is_merged_at(part, now.canvas, now.disk(), now.ledger.verdicts)
  }

  prove every cell: Cell { now.picture.marks.get(cell) == was.picture.marks.get(cell) } by {
    prove now.picture.agrees_on(:cell(cell), was.picture)
  }
}
