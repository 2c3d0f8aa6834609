// Finds the edit that takes over a part of the picture when the one that held it is undone.
import ./edits { Edit, Part, Stamp }
import ./verdicts { Verdicts }

// Each part has a pile of the edits that set it, with the highest ranked on top. An undone edit is
// left in a pile until it comes to the top, so its redo has to know which piles lack it.
pub type Layers {
  piles: Map<Part, Heap<Frozen<Edit>>> = Map(),
  pub readonly piled_count: Size = 0,  // How much of the log is in the piles.
  skipped: Set<Stamp> = Set(),  // Edits that were undone when their turn came, and still are.

  // The piles that each undone edit was dropped from. A position in `piles` takes a sixth of the
  // room of a Part, and never changes, since no pile is removed.
  dropped: Map<Stamp, List<u32>> = Map(),
}
  claim every _, pile in @piles { is_heap(pile.items(), is_above) }
  claim every stamp: Stamp, at: Int {
    if notes(@dropped, stamp, at) { at < @piles.size }
  }

pub spec fn Layers.holds(self, part: Part, known: Edit) -> Bool {
  @piles.get(part) is some(pile) and any layer in pile.items() { layer.value == known }
}

spec fn Layers.is_among(self, part: Part, positions: [u32]) -> Bool {
  any at in positions { @piles.position(part) == Int(at) }
}

spec fn Layers.has_dropped(self, part: Part, stamp: Stamp) -> Bool {
  @piles.position(part) is some(at) and notes(@dropped, stamp, at)
}

// It's noted that a redo of the edit has to put it on that pile.
pub spec fn Layers.lacks(self, part: Part, stamp: Stamp) -> Bool {
  @skipped.has(stamp) or @has_dropped(part, stamp)
}

// The piles have just the edits that they've caught up with, but for those that they lack.
pub spec fn Layers.are_piled_from(self, log: [Edit]) -> Bool {
  @piled_count <= log.size
    and (every part: Part, known: Edit {
      @holds(part, known)
        == (log[..@piled_count].has(known)
          and known.change.sets(part)
          and not @lacks(part, known.stamp))
    })
    and (every stamp in @skipped {
      any known in log[..@piled_count] { known.stamp == stamp }
    })
    and every part: Part, stamp: Stamp {
      if @has_dropped(part, stamp) {
        not @skipped.has(stamp)
          and any known in log[..@piled_count] { known.stamp == stamp and known.change.sets(part) }
      }
    }
}

// And they lack no standing edit.
pub spec fn Layers.are_from(self, log: [Edit], verdicts: Verdicts) -> Bool {
  @are_piled_from(log) and every known in log[..@piled_count] {
    every part: Part {
      if known.change.sets(part) and not verdicts.is_undone(known.stamp) { @holds(part, known) }
    }
  }
}

pub fn Layers.new() -> Layers { Layers {} }

fn is_above(a: Frozen<Edit>, b: Frozen<Edit>) -> Bool { a.stamp > b.stamp }

// Piles take memory for every cell of every stroke, so edits are only piled once an undo needs
// them.
pub fn Layers.catch_up(edit self, log: [Edit], verdicts: Verdicts) {
  proved require @are_from(log, verdicts) and log.all_distinct(known => known.stamp)
  claim @are_from(log, verdicts) and @piled_count == log.size

  while @piled_count < log.size {
    invariant @are_from(log, verdicts)

    known = log[@piled_count]
    if verdicts.is_undone(known.stamp) { @skipped.add(known.stamp) } else { @add(known) }

    @piled_count += 1
  }
}

// Puts an edit that stands again on the piles that lack it, if there are any.
pub fn Layers.restore(edit self, known: Edit, log: ProofOnly<List<Edit>>) {
  proved require @are_piled_from(log) and log.has(known) and log.all_distinct(other => other.stamp)
  claim @are_piled_from(log)
  claim every part: Part, stamp: Stamp {
    @lacks(part, stamp) == (stamp != known.stamp and (old self).lacks(part, stamp))
  }

  if @skipped.swap_remove(known.stamp) {
    @add(known)
  } else if @dropped.swap_remove(known.stamp) is some(positions) {
    prove every at in positions { notes(old @dropped, known.stamp, at) and at < @piles.size }
    @put_back(known, positions)
  }
}

fn Layers.add(edit self, known: Edit) {
  // No edit is put on a pile that has it already.
  proved require every part: Part { not @holds(part, known) }
  claim @piled_count == old @piled_count and identical(@skipped, old @skipped)
  claim every part: Part, stamp: Stamp {
    @has_dropped(part, stamp) == (old self).has_dropped(part, stamp)
  }

  claim every part: Part, other: Edit {
    @holds(part, other)
      == ((old self).holds(part, other) or (other == known and known.change.sets(part)))
  }

  layer = Frozen.of(known)
  parts = known.change.parts()
  for at, part in parts {
    invariant every _, pile in @piles { is_heap(pile.items(), is_above) }
    invariant every place: Part, other: Edit {
      @holds(place, other)
        == ((old self).holds(place, other) or (other == known and parts[..at].has(place)))
    }

    @piles.get_or_insert(part, Heap()).push(layer, is_above)
  }
}

fn Layers.put_back(edit self, known: Edit, positions: [u32]) {
  proved require every at in positions { at < @piles.size }
  proved require every part: Part {
    if @is_among(part, positions) { not @holds(part, known) }
  }

  claim @piled_count == old @piled_count and identical(@skipped, old @skipped)
  claim every part: Part, stamp: Stamp {
    @has_dropped(part, stamp) == (old self).has_dropped(part, stamp)
  }

  claim every part: Part, other: Edit {
    @holds(part, other)
      == ((old self).holds(part, other)
        or (other == known and (old self).is_among(part, positions)))
  }

  layer = Frozen.of(known)
  for done, at in positions {
    invariant every _, pile in @piles { is_heap(pile.items(), is_above) }
    invariant @piles.size == old @piles.size
    invariant every part: Part { @piles.position(part) == (old @piles).position(part) }
    invariant every part: Part, other: Edit {
      @holds(part, other)
        == ((old self).holds(part, other)
          or (other == known and (old self).is_among(part, positions[..done])))
    }

    @piles.value_at(at).push(layer, is_above)
  }
}

// Returns the highest ranked standing edit that sets the part.
pub fn Layers.uncover(
  edit self,
  part: Part,
  verdicts: Verdicts,
  log: ProofOnly<List<Edit>>,
) -> Frozen<Edit>? {
  proved require @are_from(log, verdicts) and log.all_distinct(known => known.stamp)
  claim if result is some(top) {
    @holds(part, top.value) and not verdicts.is_undone(top.stamp)
  }

  claim every known: Edit {
    if @holds(part, known) { result is some(top) and known.stamp <= top.stamp }
  }

  // Only undone edits are dropped.
  claim @piled_count == old @piled_count
  claim every place: Part, known: Edit {
    if @holds(place, known) {
      (old self).holds(place, known)
    } else {
      verdicts.is_undone(known.stamp) or not (old self).holds(place, known)
    }
  }

  claim @are_from(log, verdicts)

  at = try @piles.position(part)
  drop_undone(edit @piles.value_at(at), u32(at), edit @dropped, verdicts)
  prove every place: Part { (@piles.position(place) == at) == (place == part) }

  prove every place: Part, known: Edit {
    place == part or @holds(place, known) == (old self).holds(place, known)
  }

  prove every known: Edit {
    @holds(part, known) == ((old self).holds(part, known) and not @has_dropped(part, known.stamp))
  }

  prove every stamp: Stamp {
    if @has_dropped(part, stamp) and not (old self).has_dropped(part, stamp) {
      any known in log[..@piled_count] { known.stamp == stamp and (old self).holds(part, known) }
    }
  }

  try @piles.value_at(at).peek()
}

// Takes undone edits off the top of the pile at that position, and notes each.
fn drop_undone(
  edit pile: Heap<Frozen<Edit>>,
  at: u32,
  edit dropped: Map<Stamp, List<u32>>,
  verdicts: Verdicts,
) {
  proved require is_heap(pile.items(), is_above)
  claim is_heap(pile.items(), is_above)
  claim if pile.peek() is some(top) { not verdicts.is_undone(top.stamp) }
  claim has_lost_its_top(pile.items(), (old pile).items(), at, dropped, old dropped, verdicts)

  while pile.peek() is some(top) and verdicts.is_undone(top.stamp) {
    invariant is_heap(pile.items(), is_above)
    invariant has_lost_its_top(pile.items(), (old pile).items(), at, dropped, old dropped, verdicts)

    dropped.get_or_insert(top.stamp, []).push(at)
    pile.pop(is_above)
  }
}

// Only undone edits have gone from the top, and `dropped` has gained a note for just those.
spec fn has_lost_its_top(
  pile: [Frozen<Edit>],
  was: [Frozen<Edit>],
  at: Int,
  dropped: Map<Stamp, List<u32>>,
  before: Map<Stamp, List<u32>>,
  verdicts: Verdicts,
) -> Bool {
  (every layer in pile { was.has(layer) })
    and (every layer in was {
      pile.has(layer) or (verdicts.is_undone(layer.stamp) and notes(dropped, layer.stamp, at))
    })
    and every stamp: Stamp, other: Int {
      if notes(dropped, stamp, other) != notes(before, stamp, other) {
        notes(dropped, stamp, other)
          and other == at
          and verdicts.is_undone(stamp)
          and (any layer in was { layer.stamp == stamp })
          and every layer in pile { layer.stamp <= stamp }
      }
    }
}

spec fn notes(dropped: Map<Stamp, List<u32>>, stamp: Stamp, position: Int) -> Bool {
  dropped.get(stamp) is some(positions) and any at in positions { at == position }
}
