// Finds the edit that takes over a part of the picture when the one that held it is undone.
import ./edits { Edit, Part }
import ./verdicts { Verdicts }

// Each part has a pile of the edits that set it, with the highest ranked on top. An undone edit is
// left in a pile until it comes to the top.
pub type Layers {
  piles: Map<Part, Heap<Frozen<Edit>>> = Map(),
  pub readonly piled_count: Size = 0,  // How much of the log is in the piles.
}
  claim every _, pile in @piles { is_heap(pile.items(), is_above) }

pub spec fn Layers.holds(self, part: Part, known: Edit) -> Bool {
  @piles.get(part) is some(pile) and any layer in pile.items() { layer.value == known }
}

// The piles have only the log's edits, and lack no standing one that they've caught up with.
pub spec fn Layers.are_from(self, log: [Edit], verdicts: Verdicts) -> Bool {
  @piled_count <= log.size
    and (every part: Part, known: Edit {
      if @holds(part, known) { log.has(known) and known.change.sets(part) }
    })
    and every known in log[..@piled_count] {
      every part: Part {
        if known.change.sets(part) and not verdicts.is_undone(known.stamp) { @holds(part, known) }
      }
    }
}

pub fn Layers.new() -> Layers { Layers {} }

fn is_above(a: Frozen<Edit>, b: Frozen<Edit>) -> Bool { a.stamp > b.stamp }

// Piles take memory for every cell of every stroke, so edits are only piled once an undo needs
// them.
pub fn Layers.catch_up(edit self, log: [Edit], verdicts: Verdicts) {
  proved require @are_from(log, verdicts)
  claim @are_from(log, verdicts) and @piled_count == log.size

  while @piled_count < log.size {
    known = log[@piled_count]
    if not verdicts.is_undone(known.stamp) { @add(known) }
    @piled_count += 1
  }
}

pub fn Layers.add(edit self, known: Edit) {
  // No edit is put on a pile that has it already.
  proved require every part: Part { not @holds(part, known) }
  claim @piled_count == old @piled_count
  claim every part: Part, other: Edit {
    @holds(part, other)
      == ((old self).holds(part, other) or (other == known and known.change.sets(part)))
  }

  layer = Frozen.of(known)
  parts = known.change.parts()
  for at, part in parts {
    invariant every _, pile in @piles { is_heap(pile.items(), is_above) }
    invariant every place: Part, other: Edit {
      @holds(place, other)
        == ((old self).holds(place, other) or (other == known and parts[..at].has(place)))
    }

    @piles.get_or_insert(part, Heap()).push(layer, is_above)
  }
}

// Returns the highest ranked standing edit that sets the part.
pub fn Layers.uncover(edit self, part: Part, verdicts: Verdicts) -> Frozen<Edit>? {
  claim if result is some(top) {
    @holds(part, top.value) and not verdicts.is_undone(top.stamp)
  }

  claim every known: Edit {
    if @holds(part, known) { result is some(top) and known.stamp <= top.stamp }
  }

  // Only undone edits are dropped.
  claim @piled_count == old @piled_count
  claim every place: Part, known: Edit {
    if @holds(place, known) {
      (old self).holds(place, known)
    } else {
      verdicts.is_undone(known.stamp) or not (old self).holds(place, known)
    }
  }

  edit pile = @piles.get(part) else return none
  while pile.peek() is some(top) and verdicts.is_undone(top.stamp) {
    invariant is_heap(pile.items(), is_above)

    pile.pop(is_above)
  }

  try pile.peek()
}
