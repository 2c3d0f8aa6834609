import ./blocks { Block }
import ./geometry { Spot }

const calm = Faults { loss: 0, duplicate: 0, delay: 0, crash: 0 }

fn three_devices(seed: Int) -> Studio {
  Studio(["phone", "tablet", "laptop"], Frame.of_size(3, 8), seed)
}

fn paint(spot: Spot) -> Event { :perform(:draw(:filled, [Block { from: spot, to: spot }])) }

fn Studio.saved_counts(self) -> List<Int> { @devices.map(device => Int(device.node.disk().size)) }

test "devices that all paint at once in a storm lose nothing" {
  var studio = three_devices(each(0..20))
  studio.run(:set_faults(Faults { loss: 60, duplicate: 40, delay: 9, crash: 40 }))
  for column in 1..=8 {
    for id in 0..3 { studio.run(:on(id, paint(Spot { row: id + 1, column }))) }
    studio.run(:wait(5))
  }

  studio.run(:sync)
  expect studio.crashes > 0 and studio.network.lost > 0 and studio.network.duplicated > 0
  expect studio.saved_counts() == [24, 24, 24]
  expect studio.devices.all(device => device.node.replica.picture.marks.size == 24)
}

// Each device has made an edit and asked a peer, whose answer brings one more in the next tick.
fn awaiting_answers(seed: Int) -> Studio {
  var studio = three_devices(seed)
  for id in 0..3 { studio.run(:on(id, paint(Spot { row: 1, column: 1 }))) }
  studio.run(:set_faults(calm))
  studio.run(:wait(2))
  studio
}

test "a random crash loses the edits that arrived in its tick" {
  var studio = awaiting_answers(each(0..20))
  studio.run(:set_faults(Faults { ..calm, crash: each(0, 50, 99) }))
  studio.run(:wait(1))
  expect studio.saved_counts().sorted()
    == List.filled(studio.crashes, 1) + List.filled(3 - studio.crashes, 2)

  studio.run(:sync)
  expect studio.saved_counts() == [3, 3, 3]
}

test "running devices crash at the rate that was set, even offline" {
  var studio = three_devices(1)
  studio.run(:set_faults(Faults { ..calm, crash: 30 }))
  studio.run(:on(0, :crash))
  studio.run(:on(1, :go_offline))
  studio.run(:wait(1000))
  expect 540 < studio.crashes < 660
  expect studio.network.now == 1000 and studio.network.sent == 1000
}

test "a device that's cut off neither sends nor receives, and catches up later" {
  (leave, come_back) = each((Event.go_offline, Event.go_online), (Event.crash, Event.restart))
  var studio = three_devices(1)
  for id in 0..3 { studio.run(:on(id, paint(Spot { row: 1, column: 1 }))) }
  studio.run(:on(2, leave))
  studio.run(:wait(100))
  studio.run(:sync)
  expect studio.saved_counts() == [2, 2, 1]

  studio.run(:on(2, come_back))
  studio.run(:sync)
  expect studio.saved_counts() == [3, 3, 3]
}

test "when a device leaves, its packets still arrive, and those for it are dropped uncounted" {
  var studio = awaiting_answers(1)
  studio.run(:on(0, each(Event.go_offline, Event.crash)))
  studio.run(:wait(1))
  expect studio.devices.map(device => Int(device.node.replica.log.size)) == [1, 2, 2]
  expect studio.network.lost == 0
}

test "restarting a device and reconnecting it are separate steps" {
  (first, second) = each((Event.restart, Event.go_online), (Event.go_online, Event.restart))
  var studio = three_devices(1)
  for event in [Event.go_offline, :crash, first] { studio.run(:on(0, event)) }
  expect not studio.devices[0].is_connected()
  studio.run(:on(0, second))
  expect studio.devices[0].is_connected()
}

test "a sync ends at once if no two devices are connected" {
  var studio = three_devices(1)
  studio.run(:on(2, paint(Spot { row: 1, column: 1 })))
  for id in 0..each(2, 3) { studio.run(:on(id, :go_offline)) }
  studio.run(:sync)
  expect studio.network.now == 0 and studio.saved_counts() == [0, 0, 1]
}

test "any two of many devices can sync in a storm while the rest are away" {
  count = each(2..=6)
  pair = [each(0..count), each(0..count)]
  var studio = Studio(List.filled_by(count, id => "device{id}"), Frame.of_size(1, 1), 1)
  studio.run(:set_faults(Faults { loss: 60, duplicate: 40, delay: 9, crash: 40 }))
  for id in 0..count {
    if not pair.has(id) { studio.run(:on(id, :go_offline)) }
  }

  for id in pair { studio.run(:on(id, paint(Spot { row: 1, column: 1 }))) }
  studio.run(:sync)
  expect studio.saved_counts() == List.filled_by(count, id => if pair.has(id) { 2 } else { 0 })
}

test "a crashed device does nothing until it's restarted" {
  var studio = three_devices(1)
  expect studio.run(:on(0, :restart)) fails DeviceRefusal.device_is_running
  studio.run(:on(0, :crash))
  expect studio.run(:on(0, :crash)) fails DeviceRefusal.device_is_down
  expect studio.run(:on(0, paint(Spot { row: 1, column: 1 }))) fails DeviceRefusal.device_is_down
}
