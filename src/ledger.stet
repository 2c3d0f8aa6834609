// Keeps a picture in step with a log, so that it shows just the edits that stand. An undo or a redo
// only visits what its own edit sets, and nothing is ever drawn again from the start.
import ./edits { DeviceId, Edit, Part }
import ./geometry { Frame }
import ./layers { Layers }
import ./numbering { count_by, has_each_number, is_numbered, numbers_are_unique }
import ./picks { Picks }
import ./picture { Picture }
import ./verdicts { Verdicts }

pub type Ledger {
  pub readonly verdicts: Verdicts = Verdicts(),
  pub readonly picks: Picks,
  positions: Map<DeviceId, List<Size>> = Map(),  // Where each author's edits are in the log.
  pub readonly layers: Layers = Layers(),
}

pub fn Ledger.new(owner: DeviceId) -> Ledger { Ledger { picks: Picks(owner) } }

pub spec fn Ledger.is_from(self, log: [Edit]) -> Bool {
  @verdicts.are_from(log)
    and @picks.has_standing_from(log, @verdicts)
    and @picks.has_undos_from(log, @verdicts)
    and @has_positions_from(log)
    and @layers.are_from(log, @verdicts)
}

pub spec fn Ledger.has_positions_from(self, log: [Edit]) -> Bool {
  (every author: DeviceId {
    (@positions.get(author)?.size else 0) == count_by(author, log)
  })
    and (every at, known in log { @position_of(known.stamp.author, known.stamp.number) == at })
    and every author: DeviceId, number: Size {
      if @position_of(author, number) is some(at) {
        at < log.size and log[at].stamp.author == author and log[at].stamp.number == number
      }
    }
}

fn Ledger.position_of(self, author: DeviceId, number: Size) -> Size? {
  try (try @positions.get(author)).get(number - 1)
}

pub fn Ledger.find(self, log: [Edit], author: DeviceId, number: Size) -> read Edit? {
  from log
  proved require @has_positions_from(log)
  claim if result is some(found) {
    log.has(found) and found.stamp.author == author and found.stamp.number == number
  }

  claim every known in log {
    if known.stamp.author == author and known.stamp.number == number { result == known }
  }

  log[try @position_of(author, number)]
}

// Returns the drawing edit that an edit is, or that it undoes or redoes, unless that's yet to come.
fn Ledger.subject_of(self, next: Edit, log: [Edit]) -> read Edit? {
  from next, log
  proved require @has_positions_from(log) and log.has(next)
  claim if result is some(drawn) { log.has(drawn) and is_subject(drawn, next) }
  claim every known in log {
    if is_subject(known, next) { result == known }
  }

  :revise(_, target) = next.change else return next
  known = try @find(log, target.author, target.number)
  if known.stamp == target and known.is_drawing() { known } else { none }
}

spec fn is_subject(drawn: Edit, next: Edit) -> Bool {
  drawn.is_drawing() and (drawn == next or next.revises(drawn.stamp))
}

// Takes in the log's last edit. It has had all of the others.
pub fn Ledger.enter(edit self, log: [Edit], edit picture: Picture, canvas: Frame) {
  spec earlier = log[..log.size - 1]
  proved require log.size > 0 and is_numbered(log)
  proved require @is_from(earlier) and picture.is_merge_of(canvas, earlier, @verdicts)
  claim @is_from(log) and picture.is_merge_of(canvas, log, @verdicts)
  claim @picks.owner == old @picks.owner

  next = log[log.size - 1]
  spec was = @verdicts
  proof numbers_are_unique(log)
  proof numbering.stamps_are_distinct(log)
  prove log == earlier + [next]
  prove every known in earlier {
    known.stamp.author != next.stamp.author or known.stamp.number < next.stamp.number
  } by {
    has_each_number(earlier, known.stamp.author, known.stamp.number)
  }

  @positions.get_or_insert(next.stamp.author, []).push(log.size - 1)
  prove @has_positions_from(log)
  @verdicts.note(next, proof_only(earlier))
  @picks.note(next, @verdicts, proof_only(earlier), proof_only(was))
  prove @verdicts.are_from(log) and @picks.has_undos_from(log, @verdicts)

  drawn = @subject_of(next, log) else return
  stands = not @verdicts.is_undone(drawn.stamp)
  @picks.set_standing(drawn.stamp, stands)
  prove @picks.has_standing_from(log, @verdicts)
  if not stands {
    return withdraw(drawn, log, @verdicts, edit @layers, edit picture, canvas)
  }

  picture.apply(drawn)

  // While an edit was undone, piles may have gone without it, so its redo has to fill those gaps. A
  // new edit has none, and isn't piled until an undo needs it.
  if next.change is :revise(:redo, _) { @layers.restore(drawn, proof_only(log)) }
}

// Gives each part that an undone edit holds to the standing edit beneath it.
fn withdraw(
  undone: Edit,
  log: [Edit],
  verdicts: Verdicts,
  edit layers: Layers,
  edit picture: Picture,
  canvas: Frame,
) {
  proved require log.all_distinct(known => known.stamp)
  proved require layers.are_from(log, verdicts) and verdicts.is_undone(undone.stamp)
  proved require every part: Part {
    picture.is_merged_at(part, canvas, log, verdicts)
      or (picture.holder(part) == undone.stamp and undone.change.sets(part))
  }

  claim layers.are_from(log, verdicts) and picture.is_merge_of(canvas, log, verdicts)

  layers.catch_up(log, verdicts)
  parts = undone.change.parts()
  for at, part in parts {
    invariant layers.are_from(log, verdicts) and layers.piled_count == log.size
    invariant every other: Part {
      picture.is_merged_at(other, canvas, log, verdicts)
        or (picture.holder(other) == undone.stamp and parts[at..].has(other))
    }

    if picture.holder(part) != undone.stamp { continue }
    picture.hand_over(part, layers.uncover(part, verdicts, proof_only(log)), canvas)
  }
}
