// Keeps a picture in step with a log, so that it shows just the edits that stand. An undo or a redo
// only visits what its own edit sets, and nothing is ever drawn again from the start.
import ./edits { DeviceId, Edit }
import ./geometry { Frame }
import ./layers { Layers }
import ./picks { Picks }
import ./picture { Picture }
import ./verdicts { Verdicts }

pub type Ledger {
  pub readonly verdicts: Verdicts = Verdicts(),
  pub readonly picks: Picks,
  positions: Map<DeviceId, List<Size>> = Map(),  // Where each author's edits are in the log.
  layers: Layers = Layers(),
}

pub fn Ledger.new(owner: DeviceId) -> Ledger { Ledger { picks: Picks(owner) } }

pub fn Ledger.find(self, log: [Edit], author: DeviceId, number: Int) -> read Edit? {
  from log

  log[try (try @positions.get(author)).get(number - 1)]
}

// Returns the drawing edit that an edit is, or that it undoes or redoes, unless that's yet to come.
fn Ledger.subject_of(self, next: Edit, log: [Edit]) -> read Edit? {
  from next, log

  :revise(_, target) = next.change else return next
  known = try @find(log, target.author, target.number)
  if known.stamp == target and known.is_drawing() { known } else { none }
}

// Takes in the log's last edit. It has had all of the others.
pub fn Ledger.enter(edit self, log: [Edit], edit picture: Picture, canvas: Frame) {
  next = log[log.size - 1]
  @positions.get_or_insert(next.stamp.author, []).push(log.size - 1)
  @verdicts.note(next)
  @picks.note(next, @verdicts)

  drawn = @subject_of(next, log) else return
  stands = not @verdicts.is_undone(drawn.stamp)
  @picks.set_standing(drawn.stamp, stands)
  if stands {
    picture.apply(drawn)
    if not next.is_drawing() { @layers.add(drawn) }  // Its undo may have taken it off its piles.
  } else {
    @layers.catch_up(log, @verdicts)
    for part in drawn.change.parts() {
      if picture.holder(part) != drawn.stamp { continue }
      picture.hand_over(part, @layers.uncover(part, @verdicts), canvas)
    }
  }
}
