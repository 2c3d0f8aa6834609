// What's proved about several steps of a node. Nothing here runs, and no device calls it. A lemma
// can't edit a node, so two of these laws are plain functions that take the steps and claim the
// outcome.
part of node

import ../numbering { numbers_are_unique, numbers_match }
import ../picks

// Each round has as many ticks as a node has peers, and in it the node asks every one of them.
pub proof fn every_peer_is_asked(node: Node, peer: DeviceId, round_start: Size) {
  require node.id < node.device_count, peer < node.device_count, peer != node.id
  require round_start % (node.device_count - 1) == 0
  require round_start + node.device_count <= Size.largest()
  claim any now in round_start..round_start + node.device_count - 1 {
    node.peer_to_ask(now) == peer
  }

  spec turn = if peer > node.id {
    peer - node.id - 1
  } else {
    node.device_count + peer - node.id - 1
  }

  prove node.peer_to_ask(round_start + turn) == peer
}

// A node asks, a peer answers, and the answer arrives at any later time, even after more edits,
// other replies and crashes. The asker then has every edit that the peer had, unchanged.
pub fn one_answer_brings_every_edit(
  edit asker: Node,
  now: Size,
  edit peer: Node,
  edit asker_later: Node,
) {
  proved require asker.device_count >= 2

  // Asking saves the whole log, and a disk only grows.
  proved require asker.replica.log.is_prefix_of(asker_later.disk())

  // In a Studio this holds because every edit is on its author's disk.
  proved require numbers_match(peer.replica.log, asker_later.replica.log)
  claim every known in old peer.replica.log { asker_later.replica.log.has(known) }

  proof replica.version_grows_with_log(asker.replica, asker_later.replica)
  spec have = asker_later.replica.version
  if asker.tick(now) is some(request) and peer.receive(request) is some(answer) {
    prove answer.message is :reply(sent) and leaves_no_gap(have, sent)
    _ = asker_later.receive(answer)
  }

  proof replica.version_grows_with_log(asker.replica, asker_later.replica)
  prove every known in peer.replica.log { asker_later.replica.version.includes(known.stamp) }
  proof numbers_are_unique(peer.replica.log)
  proof replica.has_what_it_counts(asker_later.replica, peer.replica)
}

// After an undo, its redo at once is never refused, and puts everything back. The redo may be
// plain, or name the same edit.
pub fn a_redo_reverses_its_undo(edit node: Node, named: EditName?, named_again: EditName?) -> Bool {
  proved require node.replica.has_saved_all()  // That's so after each step of a Studio.
  proved require if named_again is some(name)
      and revisions.target(:undo, named, node.replica) returns target {
    name.author == target.author and name.number == target.number
  }

  claim result and node.replica.picture.agrees_on_all(old node.replica.picture)

  spec before = node.replica
  node.revise(:undo, named) catch _ { return true }
  spec between = node.replica
  spec undo = between.disk()[between.disk().size - 1]
  spec target = revisions.target(:undo, named, before)
  proof replica.other_verdicts_stay(before, between, undo)
  proof numbers_are_unique(between.log)
  prove picks.is_last_redoable(undo, node.id, between.disk(), between.ledger.verdicts)
  prove revisions.target(:redo, named_again, between) == target
  node.revise(:redo, named_again) catch _ { return false }
  proof replica.other_verdicts_stay(between, node.replica, node.disk()[node.disk().size - 1])
  proof replica.only_standing_edits_count(node.replica, before)
  true
}
