// Decides which drawing edits stand. Among the undos and redos of one edit, the highest ranked
// decides, so neither their order nor their repetition matters.
import ./edits { Edit, Revision, Stamp }
import ./numbering { numbers_match }

data Verdict { revision: Revision, stamp: Stamp }

pub type Verdicts { highest: Map<Stamp, Verdict> = Map() }

pub fn Verdicts.new() -> Verdicts { Verdicts {} }

// An undo always outranks its edit, which its author had seen. One that doesn't is ignored, so that
// nothing a device has received can cancel an edit that it has yet to make.
pub fn Verdicts.is_undone(self, target: Stamp) -> Bool {
  @highest.get(target) is some(verdict) and verdict.revision is :undo and verdict.stamp > target
}

// The edit that it names needn't have arrived yet.
pub fn Verdicts.note(edit self, next: Edit, earlier: ProofOnly<List<Edit>>) {
  proved require @are_from(earlier)
  claim @are_from(earlier + [next]) and @differ_only_by(next, old self)

  :revise(revision, target) = next.change else return
  if @highest.get(target) is some(held) and held.stamp >= next.stamp { return }
  @highest[target] = Verdict { revision, stamp: next.stamp }
}

pub spec fn Verdicts.differ_only_by(self, next: Edit, was: Verdicts) -> Bool {
  every stamp: Stamp {
    next.revises(stamp) or @is_undone(stamp) == was.is_undone(stamp)
  }
}

// The rule itself: the log has an undo of the edit, and no redo of it that's ranked as high.
pub spec fn is_undone_in(log: [Edit], target: Stamp) -> Bool {
  any undo in log {
    undo.change == :revise(:undo, target) and undo.stamp > target and every redo in log {
      if redo.change == :revise(:redo, target) { redo.stamp < undo.stamp }
    }
  }
}

pub spec fn Verdicts.are_from(self, log: [Edit]) -> Bool {
  (every known in log {
    if known.change is :revise(_, target) {
      @highest.get(target) is some(verdict) and known.stamp <= verdict.stamp
    }
  })
    and every target, verdict in @highest {
      any known in log {
        known.stamp == verdict.stamp and known.change == :revise(verdict.revision, target)
      }
    }
}

pub proof fn follow_the_rule(verdicts: Verdicts, log: [Edit]) {
  require verdicts.are_from(log), numbers_match(log, log)
  claim every target: Stamp { verdicts.is_undone(target) == is_undone_in(log, target) }
}
