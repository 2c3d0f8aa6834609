// Sends a thousand packets, numbered by their senders, and returns the numbers as they arrive.
fn arrivals(faults: Faults) -> List<Int> {
  var network = Network { faults }, rng = random.new(1), numbers = List<Int>()
  for from in 0..1000 {
    network.send(Packet { from, to: 0, message: :reply([]) }, edit rng)
  }

  for _ in 0..=faults.delay {
    for packet in network.advance() { numbers.push(packet.from) }
  }

  expect numbers.size == network.sent - network.lost + network.duplicated
  numbers
}

const perfect = Faults { loss: 0, duplicate: 0, delay: 0 }

expect arrivals(perfect) == List.filled_by(1000, number => number)
expect 650 < arrivals(Faults { ..perfect, loss: 30 }).size < 750
expect 1250 < arrivals(Faults { ..perfect, duplicate: 30 }).size < 1350

test "delays reorder packets and lose none" {
  numbers = arrivals(Faults { ..perfect, delay: 5 })
  expect not numbers.is_sorted()
  expect numbers.sorted() == arrivals(perfect)
}

test "a packet takes one tick, and any number more up to the delay" {
  var network = Network { faults: Faults { ..perfect, delay: 3 } }, rng = random.new(1)
  for _ in 0..100 {
    network.send(Packet { from: 1, to: 0, message: :reply([]) }, edit rng)
  }

  for tick in 1..10 { expect network.advance().is_empty() == (tick > 4) }
}

expect Network().faults == Faults { loss: 20, duplicate: 10, delay: 4, crash: 2 }
