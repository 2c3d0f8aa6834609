// One device's copy of the drawing: the edits that it knows, and the picture that they make.
//
// The picture is on the disk too, and an edit is only drawn as it's saved. So a crash has nothing
// to take back or redraw, and only drops the end of the log.
import ./edits { Change, DeviceId, Edit, Part, Stamp }
import ./geometry { Frame }
import ./ledger { Ledger }
import ./numbering { count_by, has_each_number, has_edit, is_numbered, numbers_match }
import ./picture { Picture }

part laws/replica

// A version vector: how many edits a replica has from each author. They're always the first ones.
pub data Version { counts: Map<DeviceId, Size> = Map() }

pub fn Version.count_from(self, author: DeviceId) -> Size { @counts.get(author) else 0 }

pub spec fn Version.includes(self, stamp: Stamp) -> Bool {
  stamp.number <= @count_from(stamp.author)
}

pub type Replica {
  pub readonly canvas: Frame,         // The blank frame that every device began with.
  pub readonly log: List<Edit> = [],  // In the order that they were accepted.
  pub readonly version: Version = Version {},

  // These describe the part of the log that's on the disk.
  pub readonly saved_count: Size = 0,
  saved_version: Version = Version {},
  pub readonly picture: Picture,
  pub readonly ledger: Ledger,
  clock: Size = 0,
}
  claim @saved_count <= @log.size
  claim every known in @disk() { known.stamp.time <= @clock }
  claim every known in @log {
    known.stamp.number <= @version.count_from(known.stamp.author)
  }
  claim every one in @log {
    every other in @log {
      if one.stamp == other.stamp { one == other }
    }
  }
  claim is_numbered(@log)
  claim every author: DeviceId { @version.count_from(author) == count_by(author, @log) }
  claim every author: DeviceId {
    @saved_version.count_from(author) == count_by(author, @disk())
  }
  claim @ledger.is_from(@disk())
  claim @picture.is_merge_of(@canvas, @disk(), @ledger.verdicts)
  claim every method {
    @canvas == old @canvas and (old self).disk().is_prefix_of(@disk())
  }
  claim every method { @ledger.picks.owner == old @ledger.picks.owner }

pub fn Replica.new(owner: DeviceId, canvas: Frame) -> Replica {
  Replica { canvas, picture: Picture(canvas), ledger: Ledger(owner) }
}

pub fn Replica.disk(self) -> [Edit] { @log[..@saved_count] }

pub fn Replica.is_undone(self, drawn: Stamp) -> Bool { @ledger.verdicts.is_undone(drawn) }

pub spec fn Replica.has_standing(self, known: Edit) -> Bool {
  @disk().has(known) and known.is_drawing() and not @is_undone(known.stamp)
}

pub fn Replica.has_saved_all(self) -> Bool { @saved_count == @log.size }

pub fn Replica.save(edit self) {
  claim @log == old @log and identical(@version, old @version) and @disk() == @log

  for at in @saved_count..@log.size {
    // The ledger and the picture follow the log one edit at a time.
    invariant @ledger.is_from(@log[..at])
      and @picture.is_merge_of(@canvas, @log[..at], @ledger.verdicts)
    invariant every known in @log[..at] { known.stamp.time <= @clock }

    @ledger.enter(@log[..at + 1], edit @picture, @canvas)
    @clock = max(@clock, @log[at].stamp.time)
  }

  @saved_count = @log.size
  @saved_version = @version
}

pub fn Replica.drop_unsaved(edit self) {
  claim @log == (old self).disk() and @disk() == @log

  @log.truncate(@saved_count)
  @version = @saved_version
}

// Makes an edit of this device's own, and saves it.
pub fn Replica.record(edit self, author: DeviceId, take change: Change) {
  claim @log.size == old @log.size + 1 and (old @log).is_prefix_of(@log)
  claim @log[@log.size - 1].change == old change and @log[@log.size - 1].stamp.author == author
  claim @disk() == @log

  // It beats every edit that its author had seen.
  claim every known in old @log { known.stamp < @log[@log.size - 1].stamp }
  claim @picture.reflects(old change)
  claim if old change is :revise(:redo, target) { not @is_undone(target) }
  claim every known in old @log {
    if old change == :revise(:undo, known.stamp) { @is_undone(known.stamp) }
  }

  @save()  // This brings the clock up to date.
  stamp = Stamp { time: @clock + 1, author, number: @version.count_from(author) + 1 }
  @accept(Edit { stamp, change })

  // This can't wait for a tick. If a peer got the edit and a crash then lost it here, this device
  // would give its number to a different edit, and the two would never agree.
  @save()

  // No undo outranks the new edit, so it stands, and it holds all that it sets.
  spec made = @log[@log.size - 1]
  prove @disk().has(made) and every known in @disk() { known == made or known.stamp < stamp }
  prove not @is_undone(stamp)
  prove every part: Part {
    if made.change.sets(part) { @picture.is_set_by(part, made) }
  } by {
    prove @picture.is_merged_at(part, @canvas, @disk(), @ledger.verdicts)
  }

  proof the_highest_revision_decides(self)
  proof picture.reflects_what_it_holds(@picture, made)
}

// Takes an edit only if it's the next from its author. An earlier one is a duplicate, and a later
// one will be sent again, since this replica's version doesn't count it.
pub fn Replica.accept(edit self, next: Edit) {
  claim @log == if (old self).awaits(next.stamp) { old @log + [next] } else { old @log }
  claim @disk() == (old self).disk()

  if not @awaits(next.stamp) { return }
  @version.counts[next.stamp.author] = next.stamp.number
  @log.push(next)
}

pub fn Replica.accept_all(edit self, batch: [Edit]) {
  claim @disk() == (old self).disk() and (old @log).is_prefix_of(@log)
  claim every known in @log { (old @log).has(known) or batch.has(known) }
  claim if leaves_no_gap(old @version, batch) {
    every sent in batch { @version.includes(sent.stamp) }
  }

  for at, next in batch {
    invariant @canvas == old @canvas and (old @log).is_prefix_of(@log)
    invariant @saved_count == old @saved_count
    invariant every known in @log { (old @log).has(known) or batch.has(known) }
    invariant every author: DeviceId {
      (old @version).count_from(author) <= @version.count_from(author)
    }

    invariant if leaves_no_gap(old @version, batch) {
      every sent in batch[..at] { @version.includes(sent.stamp) }
    }

    @accept(next)
  }
}

// Each edit comes after its author's previous one, unless the receiver has that already.
pub spec fn leaves_no_gap(have: Version, batch: [Edit]) -> Bool {
  every at, sent in batch {
    sent.stamp.number <= have.count_from(sent.stamp.author) + 1
      or has_edit(batch[..at], sent.stamp.author, sent.stamp.number - 1)
  }
}

fn Replica.awaits(self, stamp: Stamp) -> Bool {
  stamp.number == @version.count_from(stamp.author) + 1
}

// Returns what a peer lacks, in an order that it can accept.
pub fn Replica.edits_beyond(self, theirs: Version) -> List<Edit> {
  claim every known: Edit {
    result.has(known) == (@log.has(known) and not theirs.includes(known.stamp))
  }

  claim leaves_no_gap(theirs, result)

  start = @start_of_news(theirs)
  proof filtering_leaves_no_gap(@log, theirs)
  proof filtering_can_skip(@log, start, theirs)
  @log[start..].filter(known => known.stamp.number > theirs.count_from(known.stamp.author))
}

// Returns where the first edit that a peer lacks is in the log, or the log's size if it lacks none.
// It searches from the end, since a peer nearly always has the old edits.
fn Replica.start_of_news(self, theirs: Version) -> Size {
  claim result <= @log.size and every known in @log[..result] { theirs.includes(known.stamp) }

  var unfound = Set<DeviceId>(), start = @log.size
  for author, count in @version.counts {
    if count > theirs.count_from(author) { unfound.add(author) }
  }

  while not unfound.is_empty() {
    invariant every author: DeviceId {
      unfound.has(author) == (count_by(author, @log[..start]) > theirs.count_from(author))
    }

    start -= 1
    stamp = @log[start].stamp
    if stamp.number == theirs.count_from(stamp.author) + 1 { _ = unfound.swap_remove(stamp.author) }
  }

  // Each author's edits are numbered in order, so a peer that has as many has the same ones.
  prove every known in @log[..start] { theirs.includes(known.stamp) } by {
    has_each_number(@log[..start], known.stamp.author, known.stamp.number)
  }

  start
}

pub proof fn version_grows_with_log(earlier: Replica, later: Replica) {
  require earlier.log.is_prefix_of(later.log)
  claim every author: DeviceId {
    earlier.version.count_from(author) <= later.version.count_from(author)
  }
}

pub proof fn has_what_it_counts(own: Replica, peer: Replica) {
  require numbers_match(peer.log, own.log)
  claim every known in peer.log {
    if own.version.includes(known.stamp) { own.log.has(known) }
  } by {
    has_each_number(own.log, known.stamp.author, known.stamp.number)
  }
}

proof fn filtering_leaves_no_gap(log: [Edit], have: Version) {
  require is_numbered(log)
  claim leaves_no_gap(
    have,
    log.filter(known => known.stamp.number > have.count_from(known.stamp.author)),
  )

  if log.last() is some(last) {
    filtering_leaves_no_gap(log[..log.size - 1], have)
    has_each_number(log[..log.size - 1], last.stamp.author, last.stamp.number - 1)
  }
}

proof fn filtering_can_skip(log: [Edit], start: Size, have: Version) {
  require start <= log.size, every known in log[..start] { have.includes(known.stamp) }
  claim log[start..].filter(known => known.stamp.number > have.count_from(known.stamp.author))
    == log.filter(known => known.stamp.number > have.count_from(known.stamp.author))

  if start < log.size { filtering_can_skip(log[..log.size - 1], start, have) }
}
