// The whole simulation: the artist's devices and the network between them. A seed fixes each run.
import random
import ./edits { DeviceId }
import ./geometry { Frame }
import ./gestures { Gesture }
import ./network { Faults, Network, Ticks, happens }
import ./node { Node }

pub type Event = perform(Gesture) | go_offline | go_online | crash | restart

pub type Action =
  | on(DeviceId, Event)
  | set_faults(Faults)
  | wait(Ticks)
  | sync  // Waits until the connected devices have the same edits, and have saved them.

pub table Mistake   | message: Str {
  device_is_down    | "that device has crashed, so restart it first"
  device_is_running | "that device is already running"
}

pub data Device { name: Text, node: Node, is_running: Bool = true, is_online: Bool = true }

pub fn Device.is_connected(self) -> Bool { @is_running and @is_online }

pub type Studio {
  pub readonly devices: List<Device>,
  pub readonly network: Network,
  pub readonly crashes: Size = 0,
  rng: random.Rng,
}

pub fn Studio.new(names: [Text], canvas: Frame, seed: Int) -> Studio {
  devices =
    List.filled_by(names.size, id => Device { name: names[id], node: Node(id, names.size, canvas) })
  Studio { devices, network: Network(), rng: random.new(seed) }
}

pub fn Studio.run(edit self, action: Action) {
  // Each crash that's counted is a real reboot, and each reboot is counted.
  claim Node.reboot.calls.size == @crashes - old @crashes

  match action {
    :on(id, event) => @handle(id, event)
    :set_faults(faults) => @network.faults = faults
    :wait(ticks) => for _ in 0..ticks { @tick() }
    :sync => while not @is_synced() { @tick() }
  }
}

fn Studio.handle(edit self, id: DeviceId, event: Event) {
  edit device = @devices[id]
  match event {
    :perform(_) | :crash if not device.is_running => fail Mistake.device_is_down
    :restart if device.is_running => fail Mistake.device_is_running
    :perform(gesture) => device.node.perform(gesture)
    :go_offline => device.is_online = false
    :go_online => device.is_online = true
    :restart => device.is_running = true
    :crash => {
      device.node.reboot()
      device.is_running = false
      @crashes += 1
    }
  }
}

fn Studio.tick(edit self) {
  for packet in @network.advance() {
    edit device = @devices[packet.to]
    if not device.is_connected() { continue }
    if device.node.receive(packet) is some(reply) { @network.send(reply, edit @rng) }
  }

  for edit device in @devices {
    if not device.is_running { continue }

    // A crash comes at the worst time, between receiving edits and saving them.
    if happens(@network.faults.crash, edit @rng) {
      device.node.reboot()
      @crashes += 1
    }

    if device.node.tick(@network.now) is some(request) and device.is_online {
      @network.send(request, edit @rng)
    }
  }
}

fn Studio.is_synced(self) -> Bool {
  first = @devices.first_where(device => device.is_connected()) else return true
  @devices.all(
    device => not device.is_connected()
      or (device.node.has_saved_all() and device.node.replica.version == first.node.replica.version)
  )
}

// Offline and crashed devices count too.
pub fn Studio.replicas_agree(self) -> Bool {
  claim result == every one in @devices {
    every other in @devices {
      one.node.replica.picture.agrees_with(other.node.replica.picture)
    }
  }

  @devices.all(device => device.node.replica.picture == @devices[0].node.replica.picture)
}
