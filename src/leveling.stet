// Levels the columns between each forced break and the next, which are called a part.
//
// No column can take lines from across a forced break. So a short column in one part is no reason
// for another to be uneven, though it settles how tall the shortest of them all can be.

part proofs/leveling

import ./forcing { can_skip }
import ./search { Row, can_fill, has_ordered_minimums, is_tall_run, runs_down }
import ./sharing
import ./proofs/column_counts { shorter_columns_fill }

// Moves the breaks within each part whose shortest column could be taller, and leaves the others.
// The shortest of all the columns is already as tall as it can be, which is `shortest`.
pub fn level_parts(
  rows: [Row],
  take breaks: List<Size>,
  shortest: ProofOnly<Int>,
  height: Int,
) -> List<Size> {
  proved require is_division(rows, breaks, shortest, height)
  proved require not can_fill(rows, 0, breaks.size - 1, shortest + 1, height)
  claim result.size == breaks.size and is_division(rows, result, shortest, height)
  claim are_level(rows, result, result.size - 1, height)
  claim never panics

  // With one column or two, a part is either a single column or the whole, which is level already.
  if breaks.size <= 3 {
    proof few_columns_are_level(rows, breaks, shortest, height)
    return breaks
  }

  proof divided_rows_are_held(rows, breaks, 0, Int.max_value(), shortest, height)
  is_forced = forcing.forced_breaks(rows, height)
  var leveled = breaks, left: Size = 0
  for right in 1..leveled.size {
    // No column has become shorter than `shortest`.
    invariant leveled.size == (old breaks).size and is_division(rows, leveled, shortest, height)

    // The parts so far are level.
    invariant left < right and are_level(rows, leveled, left, height)

    // The last forced break is at `left`.
    invariant leveled[left] <= rows.size and not can_skip(rows, 0, leveled[left], height)
    invariant every row in leveled[left] + 1..leveled[right - 1] + 1 {
      can_skip(rows, 0, row, height)
    }

    proof column_skips_its_rows(rows, leveled, right, shortest, height)
    if not is_forced[leveled[right]] { continue }

    spec before = leveled
    level_part(rows, edit leveled, left, right, shortest, height)
    proof one_more_is_level(rows, before, leveled, left, right, shortest, height)
    left = right
  }

  leveled
}

// The part has the columns from `left` up to `right`.
fn level_part(
  rows: [Row],
  edit breaks: List<Size>,
  left: Size,
  right: Size,
  shortest: ProofOnly<Int>,
  height: Int,
) {
  proved require is_division(rows, breaks, shortest, height) and left < right < breaks.size
  claim differ_between(old breaks, breaks, left, right)
  claim is_division(rows, breaks, shortest, height)
  claim is_level(rows, breaks, left, right, height)
  claim never panics

  proof breaks_ascend(rows, breaks, shortest, height)
  column_count = right - left
  if column_count == 1 {
    proof one_column_is_level(rows, breaks, left, shortest, height)
    return
  }

  var own_shortest = height
  for at in left..right {
    invariant shortest <= own_shortest <= height
    invariant every done in left..at {
      own_shortest <= column_height(rows, breaks[done], breaks[done + 1])
    }

    prove is_tall_run(rows, breaks[at], breaks[at + 1], shortest, height)
    own_shortest = min(own_shortest, rows[breaks[at + 1] - 1].bottom - rows[breaks[at]].top)
  }

  start = breaks[left]
  part = rows[start..breaks[right]]
  prove runs_down(part) and has_ordered_minimums(part)

  // One pass shows whether there's anything to gain, where the search takes many.
  if own_shortest == height or not search.fills(part, column_count, own_shortest + 1, height) {
    proof best_is_level(rows, breaks, left, right, own_shortest, height)
    return
  }

  proof shorter_columns_fill(part, 0, column_count, own_shortest + 1, 0, height)
  best = search.best_shortest_column(part, column_count, height)
  proof shorter_columns_fill(part, 0, column_count, own_shortest + 1, best + 1, height)
  better = sharing.choose_breaks(part, column_count, best, height)
  proof breaks_ascend(part, better, best, height)
  for at in 1..column_count {
    invariant differ_between(old breaks, breaks, left, right)
    invariant every done in left..left + at { breaks[done] == start + better[done - left] }

    breaks[left + at] = start + better[at]
  }

  proof new_breaks_divide(rows, old breaks, breaks, better, left, right, shortest, best, height)
  proof best_is_level(rows, breaks, left, right, best, height)
}
