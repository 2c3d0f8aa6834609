// A simulated network that loses, duplicates, delays and reorders packets. Time is in ticks.
import random
import ./edits { Edit }
import ./node { Packet }

// It stops short of 100, so that a sync can always finish.
pub type Percent = Int where 0 <= it <= 99
pub type Ticks = u32

pub data Faults {
  loss: Percent = 20,
  duplicate: Percent = 10,
  delay: Ticks = 4,    // The most that a packet is held up, beyond the tick that each takes.
  crash: Percent = 2,  // The chance that a device crashes and reboots in any one tick.
}

pub type Network {
  pub faults: Faults = Faults {},
  pub readonly now: Size = 0,
  pub readonly sent: Size = 0,
  pub readonly lost: Size = 0,
  pub readonly duplicated: Size = 0,
  due_at: Map<Int, List<Packet>> = Map(),
}

pub fn Network.new() -> Network { Network {} }

pub spec fn Network.carries(self, known: Edit) -> Bool {
  any _, packets in @due_at {
    any packet in packets { packet.carries(known) }
  }
}

pub fn happens(chance: Percent, edit rng: random.Rng) -> Bool { rng.below(100) < chance }

pub fn Network.send(edit self, packet: Packet, edit rng: random.Rng) {
  claim every known: Edit {
    if @carries(known) { (old self).carries(known) or packet.carries(known) }
  }

  @sent += 1
  if happens(@faults.loss, edit rng) {
    @lost += 1
    return
  }

  @schedule(packet, edit rng)
  if happens(@faults.duplicate, edit rng) {
    @duplicated += 1
    @schedule(packet, edit rng)
  }
}

fn Network.schedule(edit self, packet: Packet, edit rng: random.Rng) {
  claim every known: Edit {
    if @carries(known) { (old self).carries(known) or packet.carries(known) }
  }

  arrival = @now + 1 + rng.between(0, @faults.delay)
  @due_at.get_or_insert(arrival, []).push(packet)
}

// Moves on by one tick, and returns the packets that arrive in it.
pub fn Network.advance(edit self) -> List<Packet> {
  claim every known: Edit {
    if @carries(known) { (old self).carries(known) }
  }

  claim every packet in result {
    every known: Edit {
      if packet.carries(known) { (old self).carries(known) }
    }
  }

  @now += 1
  @due_at.swap_remove(@now) else []
}
