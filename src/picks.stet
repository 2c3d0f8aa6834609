// The edits that a device's plain `undo` and `redo` would pick. They're kept in order, so that a
// long run of undos doesn't search past those that came before.
import sorted { SortedMap }
import ./edits { DeviceId, Edit, Revision, Stamp }
import ./verdicts { Verdicts }

pub type Picks {
  pub readonly owner: DeviceId,
  standing: SortedMap<Int, Stamp> = SortedMap(),  // The owner's drawing edits, by number.

  // What the owner has undone since its last drawing edit, with the number of its last undo of
  // each.
  undo_numbers: Map<Stamp, Int> = Map(),
  still_undone: SortedMap<Int, Stamp> = SortedMap(),  // Those that are undone now, by that number.
}

pub fn Picks.new(owner: DeviceId) -> Picks { Picks { owner } }

pub fn Picks.next(self, revision: Revision) -> Stamp? {
  match revision {
    :undo => @standing.last()?.value
    :redo => @still_undone.last()?.value
  }
}

// A drawing edit has arrived, or been undone or redone.
pub fn Picks.set_standing(edit self, drawn: Stamp, stands: Bool) {
  if drawn.author != @owner { return }
  _ = if stands { @standing.put(drawn.number, drawn) } else { @standing.remove(drawn.number) }
}

// Takes in any device's edit, after the verdicts have.
pub fn Picks.note(edit self, next: Edit, verdicts: Verdicts) {
  is_own = next.stamp.author == @owner
  :revise(revision, target) = next.change else {
    if is_own { (@undo_numbers, @still_undone) = (Map(), SortedMap()) }
    return
  }

  if @undo_numbers.get(target) is some(number) { _ = @still_undone.remove(number) }
  if is_own and revision is :undo { @undo_numbers[target] = next.stamp.number }
  if @undo_numbers.get(target) is some(number) and verdicts.is_undone(target) {
    _ = @still_undone.put(number, target)
  }
}
