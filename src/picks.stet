// The edits that a device's plain `undo` and `redo` would pick. They're kept in order, so that a
// long run of undos doesn't search past those that came before.
import sorted { SortedMap }
import ./edits { DeviceId, Edit, Revision, Stamp }
import ./numbering { comes_after, numbers_match }
import ./verdicts { Verdicts }

pub type Picks {
  pub readonly owner: DeviceId,
  standing: SortedMap<Int, Stamp> = SortedMap(),  // The owner's drawing edits, by number.

  // What the owner has undone since its last drawing edit, with the number of its last undo of
  // each.
  undo_numbers: Map<Stamp, Int> = Map(),
  still_undone: SortedMap<Int, Stamp> = SortedMap(),  // Those that are undone now, by that number.
}
  claim @standing.is_valid() and @still_undone.is_valid()
  claim every method { @owner == old @owner }

pub spec fn is_own_standing(known: Edit, owner: DeviceId, verdicts: Verdicts) -> Bool {
  known.stamp.author == owner and known.is_drawing() and not verdicts.is_undone(known.stamp)
}

// It's an undo of that target, which the owner has made since its last drawing edit.
pub spec fn is_recent_undo(undo: Edit, target: Stamp, owner: DeviceId, log: [Edit]) -> Bool {
  undo.stamp.author == owner and undo.change == :revise(:undo, target) and every known in log {
    if known.stamp.author == owner and known.is_drawing() { known.stamp.number < undo.stamp.number }
  }
}

pub spec fn is_redoable(undo: Edit, owner: DeviceId, log: [Edit], verdicts: Verdicts) -> Bool {
  undo.change is :revise(_, target)
    and is_recent_undo(undo, target, owner, log)
    and verdicts.is_undone(target)
}

pub spec fn is_last_redoable(undo: Edit, owner: DeviceId, log: [Edit], verdicts: Verdicts) -> Bool {
  is_redoable(undo, owner, log, verdicts) and every other in log {
    if is_redoable(other, owner, log, verdicts) { other.stamp.number <= undo.stamp.number }
  }
}

pub spec fn Picks.has_standing_from(self, log: [Edit], verdicts: Verdicts) -> Bool {
  (every known in log {
    if is_own_standing(known, @owner, verdicts) { @standing.get(known.stamp.number) == known.stamp }
  })
    and every number: Int {
      if @standing.get(number) is some(stamp) {
        stamp.number == number and any known in log {
          known.stamp == stamp and is_own_standing(known, @owner, verdicts)
        }
      }
    }
}

pub spec fn Picks.has_undos_from(self, log: [Edit], verdicts: Verdicts) -> Bool {
  (every undo in log {
    if undo.change is :revise(_, target) and is_recent_undo(undo, target, @owner, log) {
      @undo_numbers.get(target) is some(number) and undo.stamp.number <= number
    }
  })
    and (every target, number in @undo_numbers {
      any undo in log {
        undo.stamp.number == number and is_recent_undo(undo, target, @owner, log)
      }
    })
    and every number: Int, target: Stamp {
      (@still_undone.get(number) == target)
        == (@undo_numbers.get(target) == number and verdicts.is_undone(target))
    }
}

pub fn Picks.new(owner: DeviceId) -> Picks { Picks { owner } }

pub fn Picks.next(self, revision: Revision) -> Stamp? {
  spec choices = if revision is :undo { @standing } else { @still_undone }
  claim (result is none) == every number: Int { choices.get(number) is none }
  claim if result is some(picked) {
    any last: Int {
      choices.get(last) == picked
        and every number: Int { number <= last or choices.get(number) is none }
    }
  }

  prove if choices.last() is some(entry) { choices.get(entry.key) == entry.value }
  match revision {
    :undo => @standing.last()?.value
    :redo => @still_undone.last()?.value
  }
}

// A drawing edit has arrived, or been undone or redone.
pub fn Picks.set_standing(edit self, drawn: Stamp, stands: Bool) {
  claim identical(self, Picks { ..old self, standing: @standing })
  claim every number: Int {
    if drawn.author != @owner or number != drawn.number {
      @standing.get(number) == (old @standing).get(number)
    } else if stands {
      @standing.get(number) == drawn
    } else {
      @standing.get(number) is none
    }
  }

  if drawn.author != @owner { return }
  _ = if stands { @standing.put(drawn.number, drawn) } else { @standing.remove(drawn.number) }
}

// Takes in any device's edit, after the verdicts have.
pub fn Picks.note(
  edit self,
  next: Edit,
  verdicts: Verdicts,
  earlier: ProofOnly<List<Edit>>,
  earlier_verdicts: ProofOnly<Verdicts>,
) {
  proved require numbers_match(earlier, earlier) and comes_after(next, earlier)
  proved require @has_undos_from(earlier, earlier_verdicts)
  proved require verdicts.differ_only_by(next, earlier_verdicts)
  claim @has_undos_from(earlier + [next], verdicts) and identical(@standing, old @standing)

  is_own = next.stamp.author == @owner
  :revise(revision, target) = next.change else {
    if is_own { (@undo_numbers, @still_undone) = (Map(), SortedMap()) }
    return
  }

  if @undo_numbers.get(target) is some(number) { _ = @still_undone.remove(number) }
  if is_own and revision is :undo { @undo_numbers[target] = next.stamp.number }
  if @undo_numbers.get(target) is some(number) and verdicts.is_undone(target) {
    _ = @still_undone.put(number, target)
  }
}

proof fn redo_misses_none(picks: Picks, undo: Edit, log: [Edit], verdicts: Verdicts) {
  require picks.has_undos_from(log, verdicts), log.has(undo)
  require is_redoable(undo, picks.owner, log, verdicts)
  claim picks.next(:redo) is some(picked)
    and picks.undo_numbers.get(picked) is some(last)
    and undo.stamp.number <= last

  prove undo.change is :revise(_, drawn)
    and picks.undo_numbers.get(drawn) is some(number)
    and picks.still_undone.get(number) == drawn
}

pub proof fn redo_picks_the_last_undo(picks: Picks, log: [Edit], verdicts: Verdicts) {
  require picks.has_undos_from(log, verdicts)
  claim match picks.next(:redo) {
    some(picked) => any undo in log {
      undo.revises(picked) and is_last_redoable(undo, picks.owner, log, verdicts)
    }
    none => every undo in log { not is_redoable(undo, picks.owner, log, verdicts) }
  }

  prove every undo in log {
    if is_redoable(undo, picks.owner, log, verdicts) {
      picks.next(:redo) is some(picked)
        and picks.undo_numbers.get(picked) is some(last)
        and undo.stamp.number <= last
    }
  } by {
    redo_misses_none(picks, undo, log, verdicts)
  }
}
