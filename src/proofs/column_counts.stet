// Shows that the numbers of columns which some rows can fill have no gaps between them, and follow
// from the first column's soonest and furthest ends.

import ../search { Row, can_fill, can_hold, has_ordered_minimums, is_tall_run, runs_down }

pub proof fn held_rows_fill(rows: [Row], start: Int, column_count: Int, height: Int) {
  require runs_down(rows), can_hold(rows, start, column_count, height)
  claim any count in 0..column_count + 1 { can_fill(rows, start, count, 0, height) }
  decreases max(column_count, 0)

  if start != rows.size {
    prove every end in 0..rows.size + 1 {
      if search.is_run(rows, start, end, height) and can_hold(rows, end, column_count - 1, height) {
        any count in 0..column_count + 1 { can_fill(rows, start, count, 0, height) }
      }
    } by {
      held_rows_fill(rows, end, column_count - 1, height)
      prove every count in 0..column_count {
        if can_fill(rows, end, count, 0, height) { can_fill(rows, start, count + 1, 0, height) }
      }
    }
  }
}

pub proof fn shorter_columns_fill(
  rows: [Row],
  start: Int,
  column_count: Int,
  shortest: Int,
  lower: Int,
  height: Int,
) {
  claim if lower <= shortest and can_fill(rows, start, column_count, shortest, height) {
    can_fill(rows, start, column_count, lower, height)
  }

  decreases max(column_count, 0)

  if column_count > 0 and lower <= shortest {
    prove every end in 0..rows.size + 1 {
      if can_fill(rows, end, column_count - 1, shortest, height) {
        can_fill(rows, end, column_count - 1, lower, height)
      }
    } by {
      shorter_columns_fill(rows, end, column_count - 1, shortest, lower, height)
    }
  }
}

proof fn minimums_are_ordered(rows: [Row], start: Int, later: Int) {
  require has_ordered_minimums(rows), 0 <= start <= later < rows.size
  claim start + rows[start].min_rows <= later + rows[later].min_rows
  decreases later - start

  if start < later { minimums_are_ordered(rows, start, later - 1) }
}

// If the later of two starts fills more columns, then somewhere one of its columns lies within one
// of the other's. The two can swap their ends there, so each can fill any number in between.
proof fn fill_between(
  rows: [Row],
  start: Int,
  fewer: Int,
  later: Int,
  more: Int,
  count: Int,
  shortest: Int,
  height: Int,
) {
  require runs_down(rows), has_ordered_minimums(rows)
  require start <= later, fewer <= count <= more
  require can_fill(rows, start, fewer, shortest, height),
    can_fill(rows, later, more, shortest, height)

  spec both_fill = can_fill(rows, start, count, shortest, height)
    and can_fill(rows, later, count, shortest, height)
  claim both_fill

  decreases max(more, 0)

  if fewer < more {
    minimums_are_ordered(rows, start, later)
    prove every end in 0..rows.size + 1 {
      if is_tall_run(rows, start, end, shortest, height)
          and can_fill(rows, end, fewer - 1, shortest, height) {
        both_fill
      }
    } by {
      prove every next in 0..rows.size + 1 {
        if is_tall_run(rows, later, next, shortest, height)
            and can_fill(rows, next, more - 1, shortest, height) {
          both_fill
        }
      } by {
        if end <= next {
          fill_between(rows, end, fewer - 1, next, more - 1, count - 1, shortest, height)
        } else {
          // The later column lies within the other, so either can take the other's end.
          prove is_tall_run(rows, start, next, shortest, height)
            and is_tall_run(rows, later, end, shortest, height)
          if count > fewer {
            fill_between(rows, later, fewer, next, more - 1, count - 1, shortest, height)
          }
        }
      }
    }
  }
}

// A start can fill from one more than its furthest end's fewest columns, up to one more than its
// soonest end's most.
pub proof fn ends_decide(
  rows: [Row],
  shortest: Int,
  height: Int,
  counts: [search.Counts?],
  start: Int,
  soonest: Int,
  furthest: Int,
) {
  require runs_down(rows), has_ordered_minimums(rows)
  require search.are_counts(rows, shortest, height, counts, start + 1)
  require is_tall_run(rows, start, soonest, shortest, height)
  require is_tall_run(rows, start, furthest, shortest, height)
  require counts[soonest] is not none, counts[furthest] is not none
  require every end in start + 1..rows.size + 1 {
    if is_tall_run(rows, start, end, shortest, height) and counts[end] is not none {
      soonest <= end <= furthest
    }
  }

  spec far = counts[furthest] else never
  spec near = counts[soonest] else never
  claim far.fewest <= near.most
  claim every count: Int {
    can_fill(rows, start, count, shortest, height) == (far.fewest < count <= near.most + 1)
  }

  prove can_fill(rows, start, far.fewest + 1, shortest, height)
  prove every count: Int {
    if can_fill(rows, start, count, shortest, height) { far.fewest < count <= near.most + 1 }
  } by {
    prove every end in start + 1..rows.size + 1 {
      if is_tall_run(rows, start, end, shortest, height)
          and can_fill(rows, end, count - 1, shortest, height) {
        far.fewest < count <= near.most + 1
      }
    } by {
      if count <= far.fewest {
        fill_between(rows, end, count - 1, furthest, far.fewest, count - 1, shortest, height)
      } else if count > near.most + 1 {
        fill_between(rows, soonest, near.most, end, count - 1, count - 1, shortest, height)
      }
    }
  }

  prove every count in far.fewest + 1..near.most + 2 {
    can_fill(rows, start, count, shortest, height)
  } by {
    fill_between(rows, start, far.fewest + 1, start, near.most + 1, count, shortest, height)
  }
}
