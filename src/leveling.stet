// Levels the columns between each forced break and the next, which are called a part.
//
// No column can take lines from across a forced break. So a short column in one part is no reason
// for another to be uneven, though it settles how tall the shortest of them all can be.

import ./forcing
import ./search { Row }

// Moves the breaks within each part whose shortest column could be taller, and leaves the others.
pub fn level_parts(rows: [Row], take breaks: List<Size>, height: Int) -> List<Size> {
  // With one column or two, a part is either a single column or the whole, which is level already.
  if breaks.size <= 3 { return breaks }

  is_forced = forcing.forced_breaks(rows, height)
  var leveled = breaks, left: Size = 0
  for right in 1..leveled.size {
    if not is_forced[leveled[right]] { continue }

    level_part(rows, edit leveled, left, right, height)
    left = right
  }

  leveled
}

// The part has the columns from `left` up to `right`.
fn level_part(rows: [Row], edit breaks: List<Size>, left: Size, right: Size, height: Int) {
  start = breaks[left]
  part = rows[start..breaks[right]]
  column_count = right - left
  if column_count == 1 { return }

  var shortest = height
  for at in left..right {
    shortest = min(shortest, rows[breaks[at + 1] - 1].bottom - rows[breaks[at]].top)
  }

  if shortest == height or not search.fills(part, column_count, shortest + 1, height) { return }

  least = search.best_shortest_column(part, column_count, height)
  better = search.choose_breaks(part, column_count, least, height)
  for at in 1..column_count { breaks[left + at] = start + better[at] }
}
