// The whole simulation: the artist's devices and the network between them. A seed fixes each run.
import random
import ./edits { DeviceId, Edit, Revision }
import ./geometry { Frame }
import ./gestures { Gesture }
import ./network { Faults, Network, Ticks, happens }
import ./node { Node, Packet }
import ./numbering { numbers_are_unique, numbers_match }
import ./replica
import ./revisions { EditName }

pub type Event =
  | perform(Gesture)
  | revise(Revision, EditName?)  // With no name, the device picks the edit.
  | go_offline
  | go_online
  | crash
  | restart

pub type Action =
  | on(DeviceId, Event)
  | set_faults(Faults)
  | wait(Ticks)
  | sync  // Waits until the connected devices have the same edits, and have saved them.

pub table DeviceRefusal | message: Str {
  device_is_down        | "that device has crashed, so restart it first"
  device_is_running     | "that device is already running"
}

pub data Device { name: Text, node: Node, is_running: Bool = true, is_online: Bool = true }

pub fn Device.is_connected(self) -> Bool { @is_running and @is_online }

pub type Studio {
  pub readonly devices: List<Device>,
  pub readonly network: Network,
  pub readonly crashes: Size = 0,
  rng: random.Rng,
}
  claim every id, device in @devices {
    device.node.id == id
      and device.node.device_count == @devices.size
      and device.node.replica.canvas == @devices[0].node.replica.canvas
  }

  // No edit is made up, altered or lost: every copy is also on its author's disk, which only grows.
  claim every device in @devices {
    every known in device.node.replica.log { is_saved_by_author(known, @devices) }
  }
  claim every known: Edit {
    if @network.carries(known) { is_saved_by_author(known, @devices) }
  }
  claim every method { keeps_every_disk(old @devices, @devices) }

pub spec fn is_saved_by_author(known: Edit, devices: [Device]) -> Bool {
  known.stamp.author < devices.size and devices[known.stamp.author].node.disk().has(known)
}

pub spec fn keeps_every_disk(was: [Device], now: [Device]) -> Bool {
  now.size == was.size
    and every id, device in was { device.node.disk().is_prefix_of(now[id].node.disk()) }
}

pub fn Studio.new(names: [Text], canvas: Frame, seed: Int) -> Studio {
  claim have_saved_all(result.devices)

  devices =
    List.filled_by(names.size, id => Device { name: names[id], node: Node(id, names.size, canvas) })
  Studio { devices, network: Network(), rng: random.new(seed) }
}

pub fn Studio.run(edit self, action: Action) {
  // Each crash that's counted is a real reboot, and each reboot is counted.
  claim Node.reboot.calls.size == @crashes - old @crashes

  // No step ends with an edit that's received but not yet drawn, so a report shows them all.
  claim if have_saved_all(old @devices) { have_saved_all(@devices) }

  // When a sync ends, each connected device has saved all that any of them has, and they agree.
  claim if action is :sync { succeeds and have_converged(@devices) }

  // It can't get there by cutting a device off.
  claim if action is not :on(_, _) { keeps_connections(old @devices, @devices) }

  // A fill or a clear that changes nothing on its own screen leaves no trace, so every later step
  // and report is as it would be without it.
  claim if action is :on(id, :perform(:flood(_, _))) {
    if @devices[id].node.replica.picture.shows_same_grid((old @devices)[id].node.replica.picture) {
      identical(self, old self)
    }
  }

  // After a fit, the screen has all of the device's filled cells and no blank margin. The paint and
  // the orientation are as they were.
  claim if action is :on(id, :perform(:fit)) and succeeds and have_saved_all(old @devices) {
    @devices[id].node.replica.picture.is_fit_of((old @devices)[id].node.replica.picture)
  }

  match action {
    :on(id, event) => @handle(id, event)
    :set_faults(faults) => @network.faults = faults
    :wait(ticks) => for _ in 0..ticks { @tick() }
    :sync => while not @is_synced() { @tick() }
  }
}

pub spec fn have_saved_all(devices: [Device]) -> Bool {
  every device in devices { device.node.replica.has_saved_all() }
}

pub spec fn keeps_connections(was: [Device], now: [Device]) -> Bool {
  now.size == was.size and every id, device in was {
    now[id].is_running == device.is_running and now[id].is_online == device.is_online
  }
}

pub spec fn have_converged(devices: [Device]) -> Bool {
  every one in devices {
    every other in devices {
      if one.is_running and one.is_online and other.is_running and other.is_online {
        has_caught_up(one.node, other.node)
      }
    }
  }
}

pub spec fn has_caught_up(node: Node, peer: Node) -> Bool {
  (every known in peer.replica.log { node.disk().has(known) })
    and node.replica.picture.agrees_on_all(peer.replica.picture)
}

fn Studio.handle(edit self, id: DeviceId, event: Event) {
  edit device = @devices[id]
  match event {
    :perform(_) | :revise(_, _) | :crash if not device.is_running =>
      fail DeviceRefusal.device_is_down
    :restart if device.is_running => fail DeviceRefusal.device_is_running
    :perform(gesture) => device.node.perform(gesture)
    :revise(revision, named) => device.node.revise(revision, named)
    :go_offline => device.is_online = false
    :go_online => device.is_online = true
    :restart => device.is_running = true
    :crash => {
      device.node.reboot()
      device.is_running = false
      @crashes += 1
    }
  }
}

fn Studio.tick(edit self) {
  claim Node.reboot.calls.size == @crashes - old @crashes
  claim keeps_connections(old @devices, @devices)
  claim if have_saved_all(old @devices) { have_saved_all(@devices) }

  for packet in @network.advance() {
    invariant if have_saved_all(old @devices) {
      every device in @devices { device.is_running or device.node.replica.has_saved_all() }
    }

    @deliver(packet)
  }

  for id in 0..@devices.size {
    invariant if have_saved_all(old @devices) {
      every at, device in @devices {
        (device.is_running and at >= id) or device.node.replica.has_saved_all()
      }
    }

    @tick_device(id)
  }
}

fn Studio.deliver(edit self, packet: Packet) {
  proved require every known: Edit {
    if packet.carries(known) { is_saved_by_author(known, @devices) }
  }

  edit device = @devices[packet.to]
  if not device.is_connected() { return }
  if device.node.receive(packet) is some(reply) { @network.send(reply, edit @rng) }
}

fn Studio.tick_device(edit self, id: DeviceId) {
  edit device = @devices[id]
  if not device.is_running { return }

  // A crash comes at the worst time, between receiving edits and saving them.
  if happens(@network.faults.crash, edit @rng) {
    device.node.reboot()
    @crashes += 1
  }

  if device.node.tick(@network.now) is some(request) and device.is_online {
    @network.send(request, edit @rng)
  }
}

fn Studio.is_synced(self) -> Bool {
  claim if result { have_converged(@devices) }

  prove every one in @devices {
    every other in @devices {
      if look_synced(one.node, other.node) { has_caught_up(one.node, other.node) }
    }
  } by {
    equal_versions_suffice(self, one.node.id, other.node.id)
  }

  first = @devices.first_where(device => device.is_connected()) else return true
  @devices.all(
    device => not device.is_connected()
      or (device.node.replica.has_saved_all()
        and device.node.replica.version == first.node.replica.version)
  )
}

spec fn look_synced(node: Node, peer: Node) -> Bool {
  node.replica.has_saved_all()
    and peer.replica.has_saved_all()
    and node.replica.version == peer.replica.version
}

// A version only counts edits, but each author's disk has just one edit for each number.
proof fn equal_versions_suffice(studio: Studio, id: DeviceId, peer_id: DeviceId) {
  require id < studio.devices.size, peer_id < studio.devices.size

  spec node = studio.devices[id].node
  spec peer = studio.devices[peer_id].node
  claim if look_synced(node, peer) { has_caught_up(node, peer) }

  prove every author in studio.devices {
    numbers_match(author.node.replica.log, author.node.replica.log)
  } by {
    numbers_are_unique(author.node.replica.log)
  }

  prove numbers_match(node.replica.log, peer.replica.log)
  replica.has_what_it_counts(node.replica, peer.replica)
  replica.has_what_it_counts(peer.replica, node.replica)
  if look_synced(node, peer) {
    replica.same_edits_make_the_same_picture(node.replica, peer.replica)
  }
}

// Offline and crashed devices count too.
pub fn Studio.replicas_agree(self) -> Bool {
  claim result == every one in @devices {
    every other in @devices {
      one.node.replica.picture.agrees_on_all(other.node.replica.picture)
    }
  }

  @devices.all(device => device.node.replica.picture == @devices[0].node.replica.picture)
}
