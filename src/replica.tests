import ./edits { Revision }
import ./sketches { corner, dab }

fn empty() -> Replica { Replica(0, Frame.of_size(2, 2)) }

test "a duplicate is ignored, and an edit that comes too soon is asked for again" {
  var phone = empty(), tablet = empty()
  for _ in 0..3 { phone.record(0, dab(:filled)) }
  for at in [0, 0, 2] { tablet.accept(phone.log[at]) }
  expect tablet.log == phone.log[..1]
  expect phone.edits_beyond(tablet.version) == phone.log[1..]
}

test "a device's first edit beats the many that it has received" {
  var phone = empty(), tablet = empty()
  for _ in 0..3 { tablet.record(1, dab(:filled)) }
  for next in tablet.log { phone.accept(next) }
  phone.record(0, dab(:blank))
  for next in phone.edits_beyond(tablet.version) { tablet.accept(next) }
  tablet.save()
  expect tablet.picture.ink_at(corner) == :blank
  expect tablet.picture == phone.picture
}

test "a peer is sent just what it lacks, however the authors' edits are interleaved" {
  var phone = empty()
  for author in [0, 1, 1, 2, 0, 1] { phone.record(author, dab(:filled)) }
  counts = [each(0..=3), each(0..=4), each(0..=2)]
  theirs = Version { counts: Map.of_pairs([(0, counts[0]), (1, counts[1]), (2, counts[2])]) }
  lacking = phone.log.filter(known => known.stamp.number > counts[known.stamp.author])
  expect phone.edits_beyond(theirs) == lacking
  expect phone.start_of_news(theirs) == if lacking == [] { 6 } else { phone.log.find(lacking[0]) }
}

type Step = make(Change) | hear(change: Change, author: Peer, time: u8) | save | crash
type Peer = Int where 1 <= it <= 2

// A ledger has heaps, which `==` can't compare, so it's compared by its answers.
fn expect_alike(a: Replica, b: Replica) {
  expect (a.canvas, a.log, a.version, a.picture) == (b.canvas, b.log, b.version, b.picture)
  expect (a.saved_count, a.saved_version, a.clock) == (b.saved_count, b.saved_version, b.clock)
  expect a.ledger.verdicts == b.ledger.verdicts
  for revision in Revision.all {
    expect a.ledger.picks.next(revision) == b.ledger.picks.next(revision)
  }

  for known in b.log {
    expect a.ledger.find(a.log, known.stamp.author, known.stamp.number) == known
  }
}

test "a crash leaves just what a new replica would make of the disk" (steps: List<Step>) {
  var phone = empty(), disk = List<Edit>()
  for step in steps + [:crash] {
    match step {
      :make(change) => {
        phone.record(0, change)
        disk = phone.log
      }
      :hear(change, author, time) => {
        stamp = Stamp { time, author, number: phone.version.count_from(author) + 1 }
        phone.accept(Edit { stamp, change })
      }
      :save => {
        phone.save()
        disk = phone.log
      }
      :crash => {
        phone.drop_unsaved()
        var rebuilt = empty()
        rebuilt.accept_all(disk)
        rebuilt.save()
        expect_alike(phone, rebuilt)
      }
    }
  }
}
