// Levels the columns between each forced break and the next, which are called a part.
//
// No column can take lines from across a forced break. So a short column in one part is no reason
// for another to be uneven, though it settles how tall the shortest of them all can be.

import ./forcing { can_skip }
import ./search { Row, are_breaks, can_fill, has_ordered_minimums, is_full_run, runs_down }
import ./proofs/column_counts

// The breaks get all the rows into columns that are from `least` to `height` high.
pub spec fn is_division(rows: [Row], breaks: [Size], least: Int, height: Int) -> Bool {
  runs_down(rows)
    and has_ordered_minimums(rows)
    and breaks.size > 1
    and are_breaks(rows, breaks, least, height)
    and breaks[breaks.size - 1] == rows.size
}

pub spec fn column_height(rows: [Row], start: Int, end: Int) -> Int {
  if 0 <= start < end <= rows.size { rows[end - 1].bottom - rows[start].top } else { 0 }
}

// The columns from `left` up to `right` run from one forced break to the next.
pub spec fn is_part(rows: [Row], breaks: [Size], left: Int, right: Int, height: Int) -> Bool {
  0 <= left < right < breaks.size
    and every at in left..right + 1 { can_skip(rows, 0, breaks[at], height) == (left < at < right) }
}

// Their rows can't fill as many columns that are all taller than one of them.
pub spec fn is_level(rows: [Row], breaks: [Size], left: Int, right: Int, height: Int) -> Bool {
  0 <= left < right < breaks.size
    and breaks[left] <= breaks[right] <= rows.size
    and every at in left..right {
      not can_fill(
        rows[breaks[left]..breaks[right]],
        0,
        right - left,
        column_height(rows, breaks[at], breaks[at + 1]) + 1,
        height,
      )
    }
}

// Each part among the first `count` columns is level.
pub spec fn are_level(rows: [Row], breaks: [Size], count: Int, height: Int) -> Bool {
  every right in 0..count + 1 {
    every left in 0..right {
      if is_part(rows, breaks, left, right, height) { is_level(rows, breaks, left, right, height) }
    }
  }
}

// Moves the breaks within each part whose shortest column could be taller, and leaves the others.
// The shortest of all the columns is already as tall as it can be, which is `least`.
pub fn level_parts(
  rows: [Row],
  take breaks: List<Size>,
  least: ProofOnly<Int>,
  height: Int,
) -> List<Size> {
  proved require is_division(rows, breaks, least, height)
  proved require not can_fill(rows, 0, breaks.size - 1, least + 1, height)
  claim result.size == breaks.size and is_division(rows, result, least, height)
  claim are_level(rows, result, result.size - 1, height)
  claim never panics

  // With one column or two, a part is either a single column or the whole, which is level already.
  if breaks.size <= 3 {
    proof few_columns_are_level(rows, breaks, least, height)
    return breaks
  }

  proof divided_rows_are_held(rows, breaks, 0, Int.max_value(), least, height)
  is_forced = forcing.forced_breaks(rows, height)
  var leveled = breaks, left: Size = 0
  for right in 1..leveled.size {
    // The parts so far are level, and no column has become shorter than `least`.
    invariant leveled.size == (old breaks).size and is_division(rows, leveled, least, height)
    invariant left < right and are_level(rows, leveled, left, height)

    // The last forced break is at `left`.
    invariant leveled[left] <= rows.size and not can_skip(rows, 0, leveled[left], height)
    invariant every row in leveled[left] + 1..leveled[right - 1] + 1 {
      can_skip(rows, 0, row, height)
    }

    proof column_skips_its_rows(rows, leveled, right, least, height)
    if not is_forced[leveled[right]] { continue }

    spec before = leveled
    level_part(rows, edit leveled, left, right, least, height)
    proof one_more_is_level(rows, before, leveled, left, right, least, height)
    left = right
  }

  leveled
}

// The part has the columns from `left` up to `right`.
fn level_part(
  rows: [Row],
  edit breaks: List<Size>,
  left: Size,
  right: Size,
  least: ProofOnly<Int>,
  height: Int,
) {
  proved require is_division(rows, breaks, least, height) and left < right < breaks.size
  claim differ_between(old breaks, breaks, left, right)
  claim is_division(rows, breaks, least, height)
  claim is_level(rows, breaks, left, right, height)
  claim never panics

  proof breaks_ascend(rows, breaks, least, height)
  column_count = right - left
  if column_count == 1 {
    proof one_column_is_level(rows, breaks, left, least, height)
    return
  }

  var shortest = height
  for at in left..right {
    invariant least <= shortest <= height
    invariant every done in left..at {
      shortest <= column_height(rows, breaks[done], breaks[done + 1])
    }

    prove is_full_run(rows, breaks[at], breaks[at + 1], least, height)
    shortest = min(shortest, rows[breaks[at + 1] - 1].bottom - rows[breaks[at]].top)
  }

  start = breaks[left]
  part = rows[start..breaks[right]]
  prove runs_down(part) and has_ordered_minimums(part)

  // One pass shows whether there's anything to gain, where the search takes many.
  if shortest == height or not search.fills(part, column_count, shortest + 1, height) {
    proof best_is_level(rows, breaks, left, right, shortest, height)
    return
  }

  proof column_counts.lower_least_is_filled(part, 0, column_count, shortest + 1, 0, height)
  best = search.best_shortest_column(part, column_count, height)
  proof column_counts.lower_least_is_filled(part, 0, column_count, shortest + 1, best + 1, height)
  better = search.choose_breaks(part, column_count, best, height)
  proof breaks_ascend(part, better, best, height)
  for at in 1..column_count {
    invariant differ_between(old breaks, breaks, left, right)
    invariant every done in left..left + at { breaks[done] == start + better[done - left] }

    breaks[left + at] = start + better[at]
  }

  proof new_breaks_divide(rows, old breaks, breaks, better, left, right, least, best, height)
  proof best_is_level(rows, breaks, left, right, best, height)
}

spec fn differ_between(before: [Size], breaks: [Size], left: Int, right: Int) -> Bool {
  breaks.size == before.size
    and every at in 0..breaks.size { left < at < right or breaks[at] == before[at] }
}

pub proof fn breaks_ascend(rows: [Row], breaks: [Size], least: Int, height: Int) {
  require are_breaks(rows, breaks, least, height)
  claim every later in 0..breaks.size {
    every at in 0..later { breaks[at] < breaks[later] }
  }
}

proof fn divided_rows_are_held(
  rows: [Row],
  breaks: [Size],
  at: Int,
  column_count: Int,
  least: Int,
  height: Int,
) {
  require is_division(rows, breaks, least, height), 0 <= at < breaks.size <= at + column_count
  claim search.can_hold(rows, breaks[at], column_count, height)
  decreases breaks.size - at

  if at + 1 < breaks.size {
    divided_rows_are_held(rows, breaks, at + 1, column_count - 1, least, height)
  }
}

// The breaks themselves show that no row within one of their columns is forced.
proof fn column_skips_its_rows(rows: [Row], breaks: [Size], right: Int, least: Int, height: Int) {
  require is_division(rows, breaks, least, height), 0 < right < breaks.size
  claim every row in breaks[right - 1] + 1..breaks[right] { can_skip(rows, 0, row, height) } by {
    breaks_ascend(rows, breaks, least, height)
    breaks_skip(rows, breaks, 0, row, least, height)
  }
}

proof fn breaks_skip(rows: [Row], breaks: [Size], at: Int, row: Int, least: Int, height: Int) {
  require is_division(rows, breaks, least, height), 0 <= at < breaks.size
  require every other in 0..breaks.size { breaks[other] != row }
  claim can_skip(rows, breaks[at], row, height)
  decreases breaks.size - at

  if at + 1 < breaks.size { breaks_skip(rows, breaks, at + 1, row, least, height) }
}

// No column is shorter than `best`, and they can't all be taller.
proof fn best_is_level(rows: [Row], breaks: [Size], left: Int, right: Int, best: Int, height: Int) {
  require 0 <= left < right < breaks.size, breaks[left] < breaks[right] <= rows.size

  spec part = rows[breaks[left]..breaks[right]]

  require best >= height or not can_fill(part, 0, right - left, best + 1, height)
  require every at in left..right { best <= column_height(rows, breaks[at], breaks[at + 1]) }

  claim is_level(rows, breaks, left, right, height)

  prove every at in left..right {
    not can_fill(part, 0, right - left, column_height(rows, breaks[at], breaks[at + 1]) + 1, height)
  } by {
    taller = column_height(rows, breaks[at], breaks[at + 1]) + 1
    column_counts.lower_least_is_filled(part, 0, right - left, taller, best + 1, height)
  }
}

proof fn one_column_is_level(rows: [Row], breaks: [Size], left: Int, least: Int, height: Int) {
  require is_division(rows, breaks, least, height), 0 <= left < breaks.size - 1
  claim is_level(rows, breaks, left, left + 1, height)
}

proof fn few_columns_are_level(rows: [Row], breaks: [Size], least: Int, height: Int) {
  require is_division(rows, breaks, least, height), breaks.size <= 3
  require not can_fill(rows, 0, breaks.size - 1, least + 1, height)
  claim are_level(rows, breaks, breaks.size - 1, height)

  if breaks.size == 3 { best_is_level(rows, breaks, 0, 2, least, height) }
}

// A column of a part's rows is a column of all the rows.
proof fn new_breaks_divide(
  rows: [Row],
  before: [Size],
  breaks: [Size],
  better: [Size],
  left: Int,
  right: Int,
  least: Int,
  best: Int,
  height: Int,
) {
  require is_division(rows, before, least, height), differ_between(before, breaks, left, right)
  require 0 <= left < right < breaks.size, before[left] < before[right] <= rows.size, least <= best
  require are_breaks(rows[before[left]..before[right]], better, best, height)
  require better.size == right - left + 1
  require every at in left..right + 1 { breaks[at] == before[left] + better[at - left] }
  claim every at in left..right { best <= column_height(rows, breaks[at], breaks[at + 1]) }
  claim is_division(rows, breaks, least, height)

  part = rows[before[left]..before[right]]
  prove is_full_run(rows, before[right - 1], before[right], least, height)
  prove every at in left + 1..right + 1 {
    is_full_run(rows, breaks[at - 1], breaks[at], best, height)
  } by {
    prove is_full_run(part, better[at - left - 1], better[at - left], best, height)
  }
}

// The new breaks aren't forced, so the only part that they're in is the one that was leveled.
proof fn one_more_is_level(
  rows: [Row],
  before: [Size],
  breaks: [Size],
  left: Int,
  right: Int,
  least: Int,
  height: Int,
) {
  require are_level(rows, before, left, height), is_level(rows, breaks, left, right, height)
  require differ_between(before, breaks, left, right), are_breaks(rows, breaks, least, height)
  require not can_skip(rows, 0, breaks[left], height)
  require every row in breaks[left] + 1..breaks[right] { can_skip(rows, 0, row, height) }
  claim are_level(rows, breaks, right, height)

  breaks_ascend(rows, breaks, least, height)
}
