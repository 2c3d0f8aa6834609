// Finds the edit that takes over a part of the picture when the one that held it is undone.
import ./edits { Edit, Part }
import ./verdicts { Verdicts }

// Each part has a pile of the edits that set it, with the highest ranked on top. An undone edit is
// left in a pile until it comes to the top.
pub type Layers {
  piles: Map<Part, Heap<Frozen<Edit>>> = Map(),
  piled_count: Size = 0,  // How much of the log is in the piles.
}

pub fn Layers.new() -> Layers { Layers {} }

fn is_above(a: Frozen<Edit>, b: Frozen<Edit>) -> Bool { a.stamp > b.stamp }

// Piles take memory for every cell of every stroke, so edits are only piled once an undo needs
// them.
pub fn Layers.catch_up(edit self, log: [Edit], verdicts: Verdicts) {
  for known in log[@piled_count..] {
    if not verdicts.is_undone(known.stamp) { @add(known) }
  }

  @piled_count = log.size
}

pub fn Layers.add(edit self, known: Edit) {
  layer = Frozen.of(known)
  for part in known.change.parts() { @piles.get_or_insert(part, Heap()).push(layer, is_above) }
}

// Returns the highest ranked standing edit that sets the part.
pub fn Layers.uncover(edit self, part: Part, verdicts: Verdicts) -> Frozen<Edit>? {
  edit pile = @piles.get(part) else return none
  while pile.peek() is some(top) and verdicts.is_undone(top.stamp) { pile.pop(is_above) }
  try pile.peek()
}
