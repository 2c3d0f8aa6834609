// The rules that each device follows to save and exchange edits.
//
// A node keeps asking its peers for what it lacks, and remembers nothing about them. So no message
// needs an acknowledgment, and whatever the network or a crash loses is simply asked for again.
import ./edits { Change, DeviceId, Edit, Revision }
import ./geometry { Frame }
import ./gestures { Gesture }
import ./replica { Replica, Version, leaves_no_gap }
import ./revisions { EditName }

part laws/node

pub type Message = request(have: Version) | reply(missing: List<Edit>)

pub data Packet { from: DeviceId, to: DeviceId, message: Message }

pub spec fn Packet.carries(self, known: Edit) -> Bool {
  @message is :reply(sent) and sent.has(known)
}

pub type Node {
  pub readonly id: DeviceId,
  pub readonly device_count: Size,
  pub readonly replica: Replica,
}
  claim @replica.ledger.picks.owner == @id
  claim every method { (old self).disk().is_prefix_of(@disk()) }
  claim every method {
    @id == old @id and @device_count == old @device_count and @replica.canvas == old @replica.canvas
  }

pub fn Node.new(id: DeviceId, device_count: Size, canvas: Frame) -> Node {
  Node { id, device_count, replica: Replica(id, canvas) }
}

pub fn Node.disk(self) -> [Edit] { @replica.disk() }

// It has added one edit of its own, with that change, and has saved it.
pub spec fn Node.has_recorded(self, change: Change, was: Node) -> Bool {
  @disk() == @replica.log
    and @disk().size == was.replica.log.size + 1
    and @disk()[@disk().size - 1].change == change
    and @disk()[@disk().size - 1].stamp.author == @id
}

pub fn Node.perform(edit self, gesture: Gesture) {
  claim succeeds == (gestures.translate(gesture, old @replica.picture) succeeds)
  claim if fails { identical(self, old self) }
  claim (old @replica.log).is_prefix_of(@replica.log)

  // The artist sees her gesture take effect, whatever this device has received from others.
  claim if succeeds {
    match gestures.translate(gesture, old @replica.picture) {
      some(change) => @has_recorded(change, old self) and @replica.picture.reflects(change)
      none => identical(self, old self)
    }
  }

  // A fit suits the paint that the device has, and changes nothing but the frame.
  claim if gesture is :fit and succeeds and (old @replica).has_saved_all() {
    @replica.picture.is_fit_of(old @replica.picture)
  }

  change = gestures.translate(gesture, @replica.picture) else return
  spec before = @replica
  @replica.record(@id, change)
  prove if gesture is :fit and before.has_saved_all() {
    @replica.picture.agrees_on_all_but_frame(before.picture)
  } by {
    replica.a_crop_changes_only_the_frame(before, @replica, @replica.log[before.log.size])
  }
}

pub fn Node.revise(edit self, revision: Revision, named: EditName?) {
  claim succeeds == (revisions.target(revision, named, old @replica) succeeds)
  claim if fails { identical(self, old self) }
  claim (old @replica.log).is_prefix_of(@replica.log)

  // It's an edit like any other, and takes effect at once, whatever this device has received.
  claim if revisions.target(revision, named, old @replica) returns target {
    @has_recorded(:revise(revision, target), old self)
      and @replica.is_undone(target) == (revision is :undo)
  }

  @replica.record(@id, :revise(revision, revisions.target(revision, named, @replica)))
}

// Returns the answer to send, if there is one. Received edits aren't saved until the next tick,
// which is safe because their authors have saved them.
pub fn Node.receive(edit self, packet: Packet) -> Packet? {
  claim @disk() == (old self).disk() and (old @replica.log).is_prefix_of(@replica.log)

  // A request changes nothing here, and its sender is sent exactly the edits that it lacks.
  claim if packet.message is :request(have) {
    identical(self, old self) and match result {
      some(answer) => answer.from == @id
        and answer.to == packet.from
        and answer.message is :reply(sent)
        and sent == @replica.edits_beyond(have)
      none => every known in @replica.log { have.includes(known.stamp) }
    }
  }

  // A reply adds no edits but its own, and none of those is dropped unless there's a gap before it.
  claim if packet.message is :reply(missing) {
    result is none
      and (every known in @replica.log { (old @replica.log).has(known) or missing.has(known) })
      and if leaves_no_gap(old @replica.version, missing) {
        every sent in missing { @replica.version.includes(sent.stamp) }
      }
  }

  match packet.message {
    :request(have) => {
      missing = @replica.edits_beyond(have)
      if missing.is_empty() { return none }
      Packet { from: @id, to: packet.from, message: :reply(missing) }
    }
    :reply(missing) => {
      @replica.accept_all(missing)
      none
    }
  }
}

// Saves what has arrived, and returns a request for the peer whose turn it is.
pub fn Node.tick(edit self, now: Size) -> Packet? {
  claim @replica.log == old @replica.log and @disk() == @replica.log
  claim identical(@replica.version, old @replica.version)
  claim (result is none) == (@device_count < 2)
  claim if result is some(request) {
    request.from == @id
      and request.to == @peer_to_ask(now)
      and request.message is :request(have)
      and identical(have, @replica.version)
  }

  @replica.save()
  if @device_count < 2 { return none }
  Packet { from: @id, to: @peer_to_ask(now), message: :request(@replica.version) }
}

fn Node.peer_to_ask(self, now: Size) -> DeviceId {
  require @device_count >= 2
  claim result < @device_count and result != @id

  (@id + 1 + now % (@device_count - 1)) % @device_count
}

// Throws away what was only in memory, as a crash does, and goes on from the disk.
pub fn Node.reboot(edit self) {
  claim @replica.log == (old self).disk() and @disk() == (old self).disk()

  @replica.drop_unsaved()
}
