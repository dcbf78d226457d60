// The terms of the claims in src/leveling.stet, and the lemmas that prove them.

part of leveling

import ../forcing { can_skip }
import ../search { Row, are_breaks, can_fill, has_ordered_minimums, is_tall_run, runs_down }
import ./column_counts

// The breaks get all the rows into columns that are from `shortest` to `height` high.
pub spec fn is_division(rows: [Row], breaks: [Size], shortest: Int, height: Int) -> Bool {
  runs_down(rows)
    and has_ordered_minimums(rows)
    and breaks.size > 1
    and are_breaks(rows, breaks, shortest, height)
    and breaks[breaks.size - 1] == rows.size
}

pub spec fn column_height(rows: [Row], start: Int, end: Int) -> Int {
  if 0 <= start < end <= rows.size { rows[end - 1].bottom - rows[start].top } else { 0 }
}

// The columns from `left` up to `right` run from one forced break to the next.
pub spec fn is_part(rows: [Row], breaks: [Size], left: Int, right: Int, height: Int) -> Bool {
  0 <= left < right < breaks.size
    and every at in left..right + 1 { can_skip(rows, 0, breaks[at], height) == (left < at < right) }
}

// Their rows can't fill as many columns that are all taller than one of them.
spec fn is_level(rows: [Row], breaks: [Size], left: Int, right: Int, height: Int) -> Bool {
  0 <= left < right < breaks.size
    and breaks[left] <= breaks[right] <= rows.size
    and every at in left..right {
      not can_fill(
        rows[breaks[left]..breaks[right]],
        0,
        right - left,
        column_height(rows, breaks[at], breaks[at + 1]) + 1,
        height,
      )
    }
}

// Each part among the first `count` columns is level.
pub spec fn are_level(rows: [Row], breaks: [Size], count: Int, height: Int) -> Bool {
  every right in 0..count + 1 {
    every left in 0..right {
      if is_part(rows, breaks, left, right, height) { is_level(rows, breaks, left, right, height) }
    }
  }
}

spec fn differ_between(before: [Size], breaks: [Size], left: Int, right: Int) -> Bool {
  breaks.size == before.size
    and every at in 0..breaks.size { left < at < right or breaks[at] == before[at] }
}

pub proof fn breaks_ascend(rows: [Row], breaks: [Size], shortest: Int, height: Int) {
  require are_breaks(rows, breaks, shortest, height)
  claim every later in 0..breaks.size {
    every at in 0..later { breaks[at] < breaks[later] }
  }
}

proof fn divided_rows_are_held(
  rows: [Row],
  breaks: [Size],
  at: Int,
  column_count: Int,
  shortest: Int,
  height: Int,
) {
  require is_division(rows, breaks, shortest, height), 0 <= at < breaks.size <= at + column_count
  claim search.can_hold(rows, breaks[at], column_count, height)
  decreases breaks.size - at

  if at + 1 < breaks.size {
    divided_rows_are_held(rows, breaks, at + 1, column_count - 1, shortest, height)
  }
}

// The breaks themselves show that no row within one of their columns is forced.
proof fn column_skips_its_rows(
  rows: [Row],
  breaks: [Size],
  right: Int,
  shortest: Int,
  height: Int,
) {
  require is_division(rows, breaks, shortest, height), 0 < right < breaks.size
  claim every row in breaks[right - 1] + 1..breaks[right] { can_skip(rows, 0, row, height) } by {
    breaks_ascend(rows, breaks, shortest, height)
    breaks_skip(rows, breaks, 0, row, shortest, height)
  }
}

proof fn breaks_skip(rows: [Row], breaks: [Size], at: Int, row: Int, shortest: Int, height: Int) {
  require is_division(rows, breaks, shortest, height), 0 <= at < breaks.size
  require every other in 0..breaks.size { breaks[other] != row }
  claim can_skip(rows, breaks[at], row, height)
  decreases breaks.size - at

  if at + 1 < breaks.size { breaks_skip(rows, breaks, at + 1, row, shortest, height) }
}

// No column is shorter than `best`, and they can't all be taller.
proof fn best_is_level(rows: [Row], breaks: [Size], left: Int, right: Int, best: Int, height: Int) {
  require 0 <= left < right < breaks.size, breaks[left] < breaks[right] <= rows.size

  spec part = rows[breaks[left]..breaks[right]]

  require best >= height or not can_fill(part, 0, right - left, best + 1, height)
  require every at in left..right { best <= column_height(rows, breaks[at], breaks[at + 1]) }

  claim is_level(rows, breaks, left, right, height)

  prove every at in left..right {
    not can_fill(part, 0, right - left, column_height(rows, breaks[at], breaks[at + 1]) + 1, height)
  } by {
    taller = column_height(rows, breaks[at], breaks[at + 1]) + 1
    column_counts.shorter_columns_fill(part, 0, right - left, taller, best + 1, height)
  }
}

proof fn one_column_is_level(rows: [Row], breaks: [Size], left: Int, shortest: Int, height: Int) {
  require is_division(rows, breaks, shortest, height), 0 <= left < breaks.size - 1
  claim is_level(rows, breaks, left, left + 1, height)
}

proof fn few_columns_are_level(rows: [Row], breaks: [Size], shortest: Int, height: Int) {
  require is_division(rows, breaks, shortest, height), breaks.size <= 3
  require not can_fill(rows, 0, breaks.size - 1, shortest + 1, height)
  claim are_level(rows, breaks, breaks.size - 1, height)

  if breaks.size == 3 { best_is_level(rows, breaks, 0, 2, shortest, height) }
}

// A column of a part's rows is a column of all the rows.
proof fn new_breaks_divide(
  rows: [Row],
  before: [Size],
  breaks: [Size],
  better: [Size],
  left: Int,
  right: Int,
  shortest: Int,
  best: Int,
  height: Int,
) {
  require is_division(rows, before, shortest, height), differ_between(before, breaks, left, right)
  require 0 <= left < right < breaks.size,
    before[left] < before[right] <= rows.size,
    shortest <= best
  require are_breaks(rows[before[left]..before[right]], better, best, height)
  require better.size == right - left + 1
  require every at in left..right + 1 { breaks[at] == before[left] + better[at - left] }
  claim every at in left..right { best <= column_height(rows, breaks[at], breaks[at + 1]) }
  claim is_division(rows, breaks, shortest, height)

  prove is_tall_run(rows, before[right - 1], before[right], shortest, height)
  prove every at in left + 1..right + 1 {
    is_tall_run(rows, breaks[at - 1], breaks[at], best, height)
  }
}

// The new breaks aren't forced, so the only part that they're in is the one that was leveled.
proof fn one_more_is_level(
  rows: [Row],
  before: [Size],
  breaks: [Size],
  left: Int,
  right: Int,
  shortest: Int,
  height: Int,
) {
  require are_level(rows, before, left, height), is_level(rows, breaks, left, right, height)
  require differ_between(before, breaks, left, right), are_breaks(rows, breaks, shortest, height)
  require not can_skip(rows, 0, breaks[left], height)
  require every row in breaks[left] + 1..breaks[right] { can_skip(rows, 0, row, height) }
  claim are_level(rows, breaks, right, height)

  breaks_ascend(rows, breaks, shortest, height)
}
