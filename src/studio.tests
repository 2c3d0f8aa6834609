import ./geometry { Spot }
import ./gestures { Block }

fn three_devices(seed: Int) -> Studio {
  Studio(["phone", "tablet", "laptop"], Frame.of_size(3, 8), seed)
}

fn dab(spot: Spot) -> Event { :perform(:draw(:filled, [Block { from: spot, to: spot }])) }

fn Studio.saved_counts(self) -> List<Int> { @devices.map(device => Int(device.node.disk.size)) }

test "devices that all paint at once in a storm lose nothing" {
  var studio = three_devices(each(0..20))
  studio.run(:set_faults(Faults { loss: 60, duplicate: 40, delay: 9, crash: 40 }))
  for column in 1..=8 {
    for id in 0..3 { studio.run(:on(id, dab(Spot { row: id + 1, column }))) }
    studio.run(:wait(5))
  }

  studio.run(:sync)
  expect studio.crashes > 0 and studio.network.lost > 0 and studio.network.duplicated > 0
  expect studio.saved_counts() == [24, 24, 24]
  expect studio.devices.all(device => device.node.replica.picture.marks.size == 24)
}

test "a device that's cut off neither sends nor receives, and catches up later" {
  (leave, come_back) = each((Event.go_offline, Event.go_online), (Event.crash, Event.restart))
  var studio = three_devices(1)
  for id in 0..3 { studio.run(:on(id, dab(Spot { row: 1, column: 1 }))) }
  studio.run(:on(2, leave))
  studio.run(:wait(100))
  studio.run(:sync)
  expect studio.saved_counts() == [2, 2, 1]

  studio.run(:on(2, come_back))
  studio.run(:sync)
  expect studio.saved_counts() == [3, 3, 3]
}

test "a crashed device does nothing until it's restarted" {
  var studio = three_devices(1)
  expect studio.run(:on(0, :restart)) fails Mistake.device_is_running
  studio.run(:on(0, :crash))
  expect studio.run(:on(0, :crash)) fails Mistake.device_is_down
  expect studio.run(:on(0, dab(Spot { row: 1, column: 1 }))) fails Mistake.device_is_down
}
