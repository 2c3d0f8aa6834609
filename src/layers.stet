// Finds the edit that takes over a part of the picture when the one that held it is undone.
import ./edits { Edit, Part, Stamp }
import ./verdicts { Verdicts }

// Each part has a pile of the edits that set it, with the highest ranked on top. An undone edit is
// left in a pile until it comes to the top, so its redo has to know which piles lack it.
pub type Layers {
  piles: Map<Part, Heap<Frozen<Edit>>> = Map(),
  pub readonly piled_count: Size = 0,  // How much of the log is in the piles.
  gaps: Map<Stamp, Gap> = Map(),
}
  claim every _, pile in @piles { is_heap(pile.items(), is_above) }
  claim every stamp: Stamp, at: Int {
    if @gaps.get(stamp) is some(gap) and gap.lists(at) { at < @piles.size }
  }

// The piles that lack an undone edit. A position in `piles` takes a sixth of the room of a Part,
// and never changes, since no pile is removed.
type Gap =
  | every_pile           // It was undone when its turn came, so no pile was made for it.
  | piles_at(List<u32>)  // It was dropped from the top of these.

spec fn Gap.lists(self, position: Int) -> Bool {
  self is :piles_at(positions) and any at in positions { at == position }
}

spec fn has_gap_at(gaps: Map<Stamp, Gap>, stamp: Stamp, position: Int?) -> Bool {
  gaps.get(stamp) is some(gap) and (gap is :every_pile or (position is some(at) and gap.lists(at)))
}

// A redo of the edit has to put it on that part's pile, if it sets the part.
pub spec fn Layers.lacks(self, part: Part, stamp: Stamp) -> Bool {
  has_gap_at(@gaps, stamp, @piles.position(part))
}

// The edit is anywhere in that part's pile.
pub spec fn Layers.has_piled(self, part: Part, known: Edit) -> Bool {
  @piles.get(part) is some(pile) and any layer in pile.items() { layer.value == known }
}

spec fn Layers.pile_is_at_one_of(self, part: Part, positions: [u32]) -> Bool {
  any at in positions { @piles.position(part) == Int(at) }
}

// The piles have just the edits that they've caught up with, but for those that they lack.
pub spec fn Layers.are_piled_from(self, log: [Edit]) -> Bool {
  @piled_count <= log.size
    and (every part: Part, known: Edit {
      @has_piled(part, known)
        == (log[..@piled_count].has(known)
          and known.change.sets(part)
          and not @lacks(part, known.stamp))
    })
    and every part: Part, stamp: Stamp {
      if @lacks(part, stamp) {
        any known in log[..@piled_count] {
          known.stamp == stamp and (known.change.sets(part) or @gaps[stamp] is :every_pile)
        }
      }
    }
}

// And they lack no standing edit.
pub spec fn Layers.are_from(self, log: [Edit], verdicts: Verdicts) -> Bool {
  @are_piled_from(log) and every known in log[..@piled_count] {
    every part: Part {
      if known.change.sets(part) and not verdicts.is_undone(known.stamp) { @has_piled(part, known) }
    }
  }
}

pub fn Layers.new() -> Layers { Layers {} }

fn is_above(a: Frozen<Edit>, b: Frozen<Edit>) -> Bool { a.stamp > b.stamp }

// Piles take memory for every cell of every stroke, so edits are only piled once an undo needs
// them.
pub fn Layers.catch_up(edit self, log: [Edit], verdicts: Verdicts) {
  proved require @are_from(log, verdicts) and log.all_distinct(known => known.stamp)
  claim @are_from(log, verdicts) and @piled_count == log.size

  while @piled_count < log.size {
    invariant @are_from(log, verdicts)

    known = log[@piled_count]
    if verdicts.is_undone(known.stamp) {
      @gaps[known.stamp] = :every_pile
    } else {
      @add(known, @piles_for(known))
    }

    @piled_count += 1
  }
}

// Puts an edit that stands again on the piles that lack it, if there are any.
pub fn Layers.restore(edit self, known: Edit, log: ProofOnly<List<Edit>>) {
  proved require @are_piled_from(log) and log.has(known) and log.all_distinct(other => other.stamp)
  claim @are_piled_from(log)
  claim every part: Part, stamp: Stamp {
    @lacks(part, stamp) == (stamp != known.stamp and (old self).lacks(part, stamp))
  }

  match @gaps.swap_remove(known.stamp) {
    some(:every_pile) => @add(known, @piles_for(known))
    some(:piles_at(positions)) => {
      prove every at in positions { (old @gaps)[known.stamp].lists(at) and at < @piles.size }
      @add(known, positions)
    }
    none => {}
  }
}

// Returns the positions of the piles for all that an edit sets, and makes those that are new.
fn Layers.piles_for(edit self, known: Edit) -> List<u32> {
  claim every at in result { at < @piles.size }
  claim every part: Part { @pile_is_at_one_of(part, result) == known.change.sets(part) }
  claim every part: Part, other: Edit {
    @has_piled(part, other) == (old self).has_piled(part, other)
  }

  claim @has_same_gaps(old self)

  parts = known.change.parts()
  var positions = List<u32>()
  positions.reserve(parts.size)
  for done, part in parts {
    invariant every place: Part {
      @pile_is_at_one_of(place, positions) == parts[..done].has(place)
    }

    invariant every place: Part, other: Edit {
      @has_piled(place, other) == (old self).has_piled(place, other)
    }

    positions.push(u32(@piles.position_or_insert(part, Heap())))
  }

  positions
}

// Puts an edit on the piles at those positions, none of which has it already.
fn Layers.add(edit self, known: Edit, positions: [u32]) {
  proved require every at in positions { at < @piles.size }
  proved require every part: Part {
    if @pile_is_at_one_of(part, positions) { not @has_piled(part, known) }
  }

  claim @has_same_gaps(old self)
  claim every part: Part, other: Edit {
    @has_piled(part, other)
      == ((old self).has_piled(part, other)
        or (other == known and (old self).pile_is_at_one_of(part, positions)))
  }

  layer = Frozen.of(known)
  for done, at in positions {
    invariant every _, pile in @piles { is_heap(pile.items(), is_above) }
    invariant @piles.size == old @piles.size
    invariant every part: Part { @piles.position(part) == (old @piles).position(part) }
    invariant every part: Part, other: Edit {
      @has_piled(part, other)
        == ((old self).has_piled(part, other)
          or (other == known and (old self).pile_is_at_one_of(part, positions[..done])))
    }

    @piles.value_at(at).push(layer, is_above)
  }
}

// It has come as far through the log, and the same piles are noted to lack the same edits.
spec fn Layers.has_same_gaps(self, was: Layers) -> Bool {
  @piled_count == was.piled_count
    and identical(@gaps, was.gaps)
    and every part: Part, stamp: Stamp { @lacks(part, stamp) == was.lacks(part, stamp) }
}

// Returns the highest ranked standing edit that sets the part.
pub fn Layers.uncover(
  edit self,
  part: Part,
  verdicts: Verdicts,
  log: ProofOnly<List<Edit>>,
) -> Frozen<Edit>? {
  proved require @are_from(log, verdicts) and log.all_distinct(known => known.stamp)
  claim if result is some(top) {
    @has_piled(part, top.value) and not verdicts.is_undone(top.stamp)
  }

  claim every known: Edit {
    if @has_piled(part, known) { result is some(top) and known.stamp <= top.stamp }
  }

  // Only undone edits are dropped.
  claim @piled_count == old @piled_count
  claim every place: Part, known: Edit {
    if @has_piled(place, known) {
      (old self).has_piled(place, known)
    } else {
      verdicts.is_undone(known.stamp) or not (old self).has_piled(place, known)
    }
  }

  claim @are_from(log, verdicts)

  at = try @piles.position(part)
  drop_undone(edit @piles.value_at(at), u32(at), edit @gaps, verdicts)
  prove every place: Part { (@piles.position(place) == at) == (place == part) }

  prove every place: Part, known: Edit {
    place == part or @has_piled(place, known) == (old self).has_piled(place, known)
  }

  prove every known: Edit {
    @has_piled(part, known) == ((old self).has_piled(part, known) and not @lacks(part, known.stamp))
  }

  prove every stamp: Stamp {
    if @lacks(part, stamp) and not (old self).lacks(part, stamp) {
      any known in log[..@piled_count] {
        known.stamp == stamp and (old self).has_piled(part, known)
      }
    }
  }

  try @piles.value_at(at).peek()
}

// Takes undone edits off the top of the pile at that position, and adds the position to their gaps.
fn drop_undone(
  edit pile: Heap<Frozen<Edit>>,
  at: u32,
  edit gaps: Map<Stamp, Gap>,
  verdicts: Verdicts,
) {
  proved require is_heap(pile.items(), is_above)
  claim is_heap(pile.items(), is_above)
  claim if pile.peek() is some(top) { not verdicts.is_undone(top.stamp) }
  claim undone_edits_became_gaps(pile.items(), (old pile).items(), at, gaps, old gaps, verdicts)

  while pile.peek() is some(top) and verdicts.is_undone(top.stamp) {
    invariant is_heap(pile.items(), is_above)
    invariant undone_edits_became_gaps(
      pile.items(),
      (old pile).items(),
      at,
      gaps,
      old gaps,
      verdicts,
    )

    if edit gaps.get_or_insert(top.stamp, :piles_at([])) is :piles_at(positions) {
      positions.push(at)
    }

    pile.pop(is_above)
  }
}

// Only undone edits have gone from the top of the pile, and only their gaps have grown, by that
// pile.
spec fn undone_edits_became_gaps(
  pile: [Frozen<Edit>],
  pile_before: [Frozen<Edit>],
  at: Int,
  gaps: Map<Stamp, Gap>,
  gaps_before: Map<Stamp, Gap>,
  verdicts: Verdicts,
) -> Bool {
  (every layer in pile { pile_before.has(layer) })
    and (every layer in pile_before {
      pile.has(layer) or (verdicts.is_undone(layer.stamp) and has_gap_at(gaps, layer.stamp, at))
    })
    and every stamp: Stamp, other: Int? {
      if has_gap_at(gaps, stamp, other) != has_gap_at(gaps_before, stamp, other) {
        has_gap_at(gaps, stamp, other)
          and other == at
          and verdicts.is_undone(stamp)
          and (any layer in pile_before { layer.stamp == stamp })
          and every layer in pile { layer.stamp <= stamp }
      }
    }
}
