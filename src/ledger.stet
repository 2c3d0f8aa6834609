// Keeps a picture in step with a log, so that it shows just the edits that stand. An undo or a redo
// only visits what its own edit sets, and nothing is ever drawn again from the start.
import ./edits { DeviceId, Edit }
import ./geometry { Frame }
import ./layers { Layers }
import ./picture { Picture }
import ./verdicts { Verdicts }

pub type Ledger {
  pub readonly verdicts: Verdicts = Verdicts(),
  positions: Map<DeviceId, List<Size>> = Map(),  // Where each author's edits are in the log.
  layers: Layers = Layers(),
}

pub fn Ledger.new() -> Ledger { Ledger {} }

pub fn Ledger.find(self, log: [Edit], author: DeviceId, number: Int) -> read Edit? {
  from log

  log[try (try @positions.get(author)).get(number - 1)]
}

// Takes in the log's last edit. It has had all of the others.
pub fn Ledger.enter(edit self, log: [Edit], edit picture: Picture, canvas: Frame) {
  next = log[log.size - 1]
  @positions.get_or_insert(next.stamp.author, []).push(log.size - 1)
  @verdicts.note(next)
  :revise(_, target) = next.change else {
    if not @verdicts.is_undone(next.stamp) { picture.apply(next) }
    return
  }

  known = @find(log, target.author, target.number) else return
  if known.stamp != target { return }
  if @verdicts.is_undone(target) {
    @layers.catch_up(log, @verdicts)
    for part in known.change.parts() {
      if picture.holder(part) != target { continue }
      picture.hand_over(part, @layers.uncover(part, @verdicts), canvas)
    }
  } else {
    @layers.add(known)
    picture.apply(known)
  }
}
