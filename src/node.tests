import ./geometry { Extent }

fn one_of_three(id: DeviceId) -> Node { Node(id, 3, Frame.of_size(2, 3)) }

fn pull(edit asker: Node, edit peer: Node) {
  request = Packet { from: asker.id, to: peer.id, message: :request(asker.replica.version) }
  if peer.receive(request) is some(reply) { expect asker.receive(reply) is none }
}

test "a node's own edit survives a crash, and its next one still gets through" {
  var phone = one_of_three(0), tablet = one_of_three(1)
  for _ in 0..2 {
    phone.perform(:turn(:rotate_right))
    pull(edit tablet, edit phone)
    phone.reboot()
  }

  expect tablet.replica.log.size == 2
  _ = tablet.tick(0)
  expect tablet.replica.picture == phone.replica.picture
}

test "a crash loses what was received and not saved, and it's fetched again" {
  var phone = one_of_three(0), tablet = one_of_three(1)
  phone.perform(:resize(Extent { rows: 5, columns: 5 }))
  pull(edit tablet, edit phone)
  tablet.reboot()
  expect tablet.replica.log.is_empty()

  pull(edit tablet, edit phone)
  _ = tablet.tick(0)
  tablet.reboot()
  expect tablet.replica.picture == phone.replica.picture
}

test "an edit is passed on by a node that didn't make it" {
  var phone = one_of_three(0), tablet = one_of_three(1), laptop = one_of_three(2)
  phone.perform(:resize(Extent { rows: 5, columns: 5 }))
  pull(edit tablet, edit phone)
  pull(edit laptop, edit tablet)
  _ = laptop.tick(0)
  expect laptop.replica.picture == phone.replica.picture
}

test "an answer still brings every edit if it comes late, twice and after a crash" {
  var phone = one_of_three(0), tablet = one_of_three(1)
  phone.perform(:resize(Extent { rows: 5, columns: 5 }))
  pull(edit tablet, edit phone)
  request = tablet.tick(1) else panic("the tablet has peers")
  for _ in 0..2 { phone.perform(:turn(:rotate_right)) }
  answer = phone.receive(request) else panic("the tablet lacks two edits")
  expect answer == Packet { from: 0, to: 1, message: :reply(phone.disk()[1..]) }

  tablet.reboot()
  for _ in 0..2 {
    expect tablet.receive(answer) is none
    expect tablet.replica.log == phone.disk()
  }
}

test "a node asks each of its peers in turn, if it has any" {
  var tablet = one_of_three(1), alone = Node(0, 1, Frame.of_size(1, 1))
  for now, peer in [2, 0, 2] { expect tablet.tick(now)?.to == peer }
  expect alone.tick(0) is none
}
