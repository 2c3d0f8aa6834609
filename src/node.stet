// The rules that each device follows to save and exchange edits.
//
// A node keeps asking its peers for what it lacks, and remembers nothing about them. So no message
// needs an acknowledgment, and whatever the network or a crash loses is simply asked for again.
import ./edits { DeviceId, Edit }
import ./geometry { Frame }
import ./gestures { Gesture }
import ./replica { Replica, Version }

pub type Message = request(have: Version) | reply(missing: List<Edit>)

pub data Packet { from: DeviceId, to: DeviceId, message: Message }

pub type Node {
  id: DeviceId,
  device_count: Size,
  pub readonly replica: Replica,  // In memory, so a crash loses it.
  pub readonly disk: List<Edit> = [],
}
  claim @disk.is_prefix_of(@replica.log)
  claim every method { (old @disk).is_prefix_of(@disk) }

pub fn Node.new(id: DeviceId, device_count: Size, canvas: Frame) -> Node {
  Node { id, device_count, replica: Replica(canvas) }
}

pub fn Node.perform(edit self, gesture: Gesture) {
  claim if fails { identical(self, old self) }
  claim if succeeds {
    @disk == @replica.log and @disk.size == old @replica.log.size + 1
  }

  claim if succeeds {
    @disk[@disk.size - 1].change == gestures.translate(gesture, old @replica.picture)
  }

  @replica.record(@id, gestures.translate(gesture, @replica.picture))

  // This can't wait for a tick. If a peer got the edit and a crash then lost it here, this node
  // would give its number to a different edit, and the two would never agree.
  @save()
}

// Returns the answer to send, if there is one. Received edits aren't saved until the next tick,
// which is safe because their authors have saved them.
pub fn Node.receive(edit self, packet: Packet) -> Packet? {
  match packet.message {
    :request(have) => {
      missing = @replica.edits_beyond(have)
      if missing.is_empty() { return none }
      Packet { from: @id, to: packet.from, message: :reply(missing) }
    }
    :reply(missing) => {
      @replica.accept_all(missing)
      none
    }
  }
}

// Saves what has arrived, and returns a request for the peer whose turn it is.
pub fn Node.tick(edit self, now: Size) -> Packet? {
  @save()
  if @device_count < 2 { return none }
  peer = (@id + 1 + now % (@device_count - 1)) % @device_count
  Packet { from: @id, to: peer, message: :request(@replica.version) }
}

// Throws away what was in memory, as a crash does, and starts again from the disk.
pub fn Node.reboot(edit self) {
  claim @replica.log == old @disk and @disk == old @disk

  @replica = Replica.replay(@replica.canvas, @disk)
}

pub fn Node.has_saved_all(self) -> Bool { @disk.size == @replica.log.size }

fn Node.save(edit self) {
  claim @disk == @replica.log

  @disk.extend(@replica.log[@disk.size..])
}
