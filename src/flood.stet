// Works out what a flood fill covers. Only the fill's author does this, on the picture that it
// sees.
import ./edits { Ink }
import ./geometry { Cell, Frame }
import ./picture { Picture }

pub spec fn share_a_side(a: Cell, b: Cell) -> Bool {
  (a.y == b.y and (a.x == b.x + 1 or b.x == a.x + 1))
    or (a.x == b.x and (a.y == b.y + 1 or b.y == a.y + 1))
}

// Returns the visible cells that `start` is joined to by visible cells of its own ink.
pub fn region(picture: Picture, start: Cell) -> List<Cell> {
  require picture.view.frame.has(start)

  // It covers only visible cells of that ink, once each.
  claim result.size > 0 and result[0] == start and result.all_distinct(cell => cell)
  claim every cell in result { shows_ink(picture, cell, picture.ink_at(start)) }

  // It never jumps a line, and never stops short of one.
  claim is_joined(result)
  claim every cell in result {
    has_spread_from(cell, result, picture, picture.ink_at(start))
  }

  ink = picture.ink_at(start)
  var covered: List<Cell> = [start], seen = Set.of([start]), done = 0
  while done < covered.size {
    invariant 0 <= done <= covered.size and covered.size > 0 and covered[0] == start
    invariant every cell: Cell { seen.has(cell) == covered.has(cell) }
    invariant every cell in covered { shows_ink(picture, cell, ink) }
    invariant is_joined(covered) and covered.all_distinct(cell => cell)
    invariant every at in 0..done { has_spread_from(covered[at], covered, picture, ink) }

    found = neighbors(picture.view.frame, covered[done])
      .filter(cell => not seen.has(cell) and picture.ink_at(cell) == ink)
    seen.extend(found)
    covered.extend(found)
    done += 1
  }

  covered
}

fn neighbors(frame: Frame, cell: Cell) -> List<Cell> {
  require frame.has(cell)
  claim every other: Cell {
    result.has(other) == (frame.has(other) and share_a_side(cell, other))
  }

  claim result.all_distinct(other => other)

  var beside = List<Cell>()
  if cell.x > frame.left { beside.push(Cell { ..cell, x: cell.x - 1 }) }
  if cell.x < frame.right { beside.push(Cell { ..cell, x: cell.x + 1 }) }
  if cell.y > frame.top { beside.push(Cell { ..cell, y: cell.y - 1 }) }
  if cell.y < frame.bottom { beside.push(Cell { ..cell, y: cell.y + 1 }) }
  beside
}

pub spec fn shows_ink(picture: Picture, cell: Cell, ink: Ink) -> Bool {
  picture.view.frame.has(cell) and picture.ink_at(cell) == ink
}

// Each cell touches an earlier one, so a path leads from it back to the first.
pub spec fn is_joined(cells: [Cell]) -> Bool {
  every at in 1..cells.size {
    any earlier in 0..at { share_a_side(cells[earlier], cells[at]) }
  }
}

pub spec fn has_spread_from(cell: Cell, covered: [Cell], picture: Picture, ink: Ink) -> Bool {
  every other: Cell {
    if share_a_side(cell, other) and shows_ink(picture, other, ink) { covered.has(other) }
  }
}
