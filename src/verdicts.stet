// Decides which drawing edits stand. Among the undos and redos of one edit, the highest ranked
// decides, so neither their order nor their repetition matters.
import ./edits { Edit, Revision, Stamp }

data Verdict { revision: Revision, stamp: Stamp }

pub type Verdicts { highest: Map<Stamp, Verdict> = Map() }

pub fn Verdicts.new() -> Verdicts { Verdicts {} }

// An undo always outranks its edit, which its author had seen. One that doesn't is ignored, so that
// nothing a device has received can cancel an edit that it has yet to make.
pub fn Verdicts.is_undone(self, target: Stamp) -> Bool {
  @highest.get(target) is some(verdict) and verdict.revision is :undo and verdict.stamp > target
}

// The edit that it names needn't have arrived yet.
pub fn Verdicts.note(edit self, next: Edit) {
  :revise(revision, target) = next.change else return
  if @highest.get(target) is some(held) and held.stamp >= next.stamp { return }
  @highest[target] = Verdict { revision, stamp: next.stamp }
}
