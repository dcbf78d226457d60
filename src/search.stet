// Finds the least height that holds a list of rows, and how many columns they can fill.
//
// Filling each column as far as it goes isn't enough. Nine lines that need three on each side of a
// split fit in three columns of four, but not once the first column has taken four. So the search
// works back from the last row, and only ends a column where the rest is known to fit.
//
// A second search, at that height, finds how tall the shortest column can be.

part proofs/search

import ./proofs/column_counts

// A line of a block, with all that the search needs to know about it.
pub data Row {
  block: Size,
  line: Size,

  // Where the line would be if everything were in one column. A column's height is its last row's
  // bottom less its first row's top, which leaves out the margins at both ends.
  top: Int,
  bottom: Int,

  // The fewest rows in a column that starts with this one.
  min_rows: Int,
  can_break_after: Bool,
}

// The best way on from a row that starts a column: the fewest columns that hold it and the rows
// after it, and the furthest that the first of them can reach.
data Step { columns: Size, end: Size }

// The numbers of columns that a row and those after it can fill. There are no gaps between these.
pub data Counts { fewest: Size, most: Size }

// The least height at which `column_count` columns, or fewer, hold the rows.
pub fn least_height(rows: [Row], column_count: Int) -> Int {
  require rows.size > 0, column_count > 0
  proved require runs_down(rows) and rows[0].min_rows <= rows.size
  claim result >= 0 and can_hold(rows, 0, column_count, result)
  claim not can_hold(rows, 0, column_count, result - 1)
  claim result <= rows[rows.size - 1].bottom - rows[0].top

  var low = 0, high = rows[rows.size - 1].bottom - rows[0].top
  while low < high {
    // The rows fit at `high`, and don't just below `low`.
    invariant can_hold(rows, 0, column_count, high) and not can_hold(rows, 0, column_count, low - 1)

    middle = low + (high - low) / 2
    if fits(rows, column_count, middle) { high = middle } else { low = middle + 1 }
  }

  high
}

// Whether `column_count` columns of this height, or fewer, can hold the rows.
pub fn fits(rows: [Row], column_count: Int, height: Int) -> Bool {
  proved require runs_down(rows)
  claim result == can_hold(rows, 0, column_count, height)

  steps = plan(rows, height)
  proof plan_decides(rows, height, steps, 0, column_count)
  steps[0] is some(step) and step.columns <= column_count
}

// Says for each row, and for the end, whether a column can start there and the rest can follow, in
// any number of columns.
pub fn possible_starts(rows: [Row], height: Int) -> List<Bool> {
  proved require runs_down(rows)
  claim are_starts(rows, height, result)
  claim result[0] == can_hold(rows, 0, Int.max_value(), height)

  steps = plan(rows, height)
  proof plan_decides(rows, height, steps, 0, Int.max_value())
  steps.map(step => step is not none)
}

// The most columns that the rows can fill, up to `column_count`. The rows have to fit.
pub fn usable_columns(rows: [Row], column_count: Int, height: Int) -> Int {
  proved require runs_down(rows) and has_ordered_minimums(rows)
  proved require can_hold(rows, 0, column_count, height)
  claim result <= column_count and can_fill(rows, 0, result, 0, height)
  claim every more in result + 1..column_count + 1 { not can_fill(rows, 0, more, 0, height) }

  proof column_counts.held_rows_fill(rows, 0, column_count, height)
  counts = count_columns(rows, 0, height)[0] else never
  min(column_count, counts.most)
}

// The search for the shortest column first tries this many rows, of average height, under an equal
// share. Any number gives the same answer. With fewer that guess is more often too high, and with
// more there's a wider range left to search.
const rows_under_share = 16

// The tallest that the shortest column can be, where the rows fill just this many.
pub fn best_shortest_column(rows: [Row], column_count: Int, height: Int) -> Int {
  proved require runs_down(rows) and has_ordered_minimums(rows) and rows.size > 0
  proved require can_fill(rows, 0, column_count, 0, height)
  claim can_fill(rows, 0, column_count, result, height)
  claim not can_fill(rows, 0, column_count, result + 1, height)

  // Unless a tall block is in the way, the answer is within a few rows of an equal share. To try
  // both sides of that first saves about half the passes over a long list.
  total = rows[rows.size - 1].bottom - rows[0].top
  share = total / column_count
  just_under = share - total / rows.size.ceil_div(rows_under_share)
  var low = 0, high = height
  while low < high {
    // Every column can reach `low`, and they can't all get past `high`.
    invariant 0 <= low <= high
      and can_fill(rows, 0, column_count, low, height)
      and not can_fill(rows, 0, column_count, high + 1, height)

    middle = if low < just_under <= high {
      just_under
    } else if low <= share < high {
      share + 1
    } else {
      high - (high - low) / 2
    }

    if fills(rows, column_count, middle, height) { low = middle } else { high = middle - 1 }
  }

  low
}

// Whether the rows can fill just this many columns, each of them from `shortest` to `height` high.
pub fn fills(rows: [Row], column_count: Int, shortest: Int, height: Int) -> Bool {
  proved require runs_down(rows) and has_ordered_minimums(rows)
  claim result == can_fill(rows, 0, column_count, shortest, height)

  allows(count_columns(rows, shortest, height)[0], column_count)
}

pub fn allows(counts: Counts?, column_count: Int) -> Bool {
  counts is some(found) and found.fewest <= column_count <= found.most
}

// A column of the rows from `start` up to `end` has the lines and the height that it needs.
inline fn is_long_enough(rows: [Row], start: Size, end: Size, shortest: Int) -> Bool {
  end - start >= rows[start].min_rows and rows[end - 1].bottom - rows[start].top >= shortest
}

// Returns a step for each row and one for the end, or none where no column can start. It takes one
// pass, since a column that starts earlier never reaches further.
fn plan(rows: [Row], height: Int) -> List<Step?> {
  proved require runs_down(rows)
  claim is_plan(rows, height, result, 0)
  claim never panics

  var steps = List<Step?>.filled(rows.size + 1, none), end = rows.size
  steps[end] = Step { columns: 0, end }
  for start in reverse 0..rows.size {
    invariant start <= end <= rows.size and is_plan(rows, height, steps, start)
    invariant every at in 0..steps.size {
      if steps[at] is some(step) { step.columns <= rows.size - at }
    }

    // A later start never needs more columns, which is why the furthest end is the best.
    invariant every later in 0..steps.size {
      every at in 0..later {
        if steps[at] is some(step) and steps[later] is some(rest) { rest.columns <= step.columns }
      }
    }

    row = rows[start]
    while end > start and (steps[end] is none or rows[end - 1].bottom - row.top > height) {
      invariant every at in end + 1..steps.size {
        steps[at] is none or rows[at - 1].bottom - row.top > height
      }

      end -= 1
    }

    is_after_break = start == 0 or rows[start - 1].can_break_after
    if is_after_break and end - start >= row.min_rows and steps[end] is some(rest) {
      steps[start] = Step { columns: rest.columns + 1, end }
    }
  }

  steps
}

// Returns the counts for each row and for the end, or none where no column can start. The soonest
// end leads to the most columns, and the furthest to the fewest. It takes one pass, since neither
// is ever later for a column that starts earlier.
pub fn count_columns(rows: [Row], shortest: Int, height: Int) -> List<Counts?> {
  proved require runs_down(rows) and has_ordered_minimums(rows)
  claim are_counts(rows, shortest, height, result, 0)
  claim never panics

  var counts = List<Counts?>.filled(rows.size + 1, none)
  counts[rows.size] = Counts { fewest: 0, most: 0 }

  // `long_end` is the first that makes a column long enough, whether or not the rest can go on.
  var furthest = rows.size, soonest = rows.size, long_end = rows.size
  for start in reverse 0..rows.size {
    invariant are_counts(rows, shortest, height, counts, start)
    invariant every at in 0..counts.size {
      counts[at] is none or (at >= start and is_break(rows, at))
    }

    invariant start <= furthest <= rows.size and every at in furthest + 1..counts.size {
      counts[at] is none or rows[at - 1].bottom - rows[start].top > height
    }

    invariant start <= long_end <= soonest <= rows.size
      and counts[soonest] is not none
      and every at in long_end..soonest { counts[at] is none }
    invariant long_end == rows.size
      or (start < long_end and is_long_enough(rows, start, long_end, shortest))

    if start > 0 and not rows[start - 1].can_break_after { continue }

    top = rows[start].top
    while furthest > start
        and (counts[furthest] is none or rows[furthest - 1].bottom - top > height) {
      invariant start <= furthest <= rows.size and every at in furthest + 1..counts.size {
        counts[at] is none or rows[at - 1].bottom - top > height
      }

      furthest -= 1
    }

    while is_long_enough(rows, start, long_end - 1, shortest) {
      invariant start < long_end <= soonest <= rows.size
        and counts[soonest] is not none
        and every at in long_end..soonest { counts[at] is none }
      invariant long_end == rows.size or is_long_enough(rows, start, long_end, shortest)

      long_end -= 1
      if counts[long_end] is not none { soonest = long_end }
    }

    if is_long_enough(rows, start, furthest, shortest)
        and counts[furthest] is some(far)
        and counts[soonest] is some(near) {
      proof column_counts.ends_decide(rows, shortest, height, counts, start, soonest, furthest)
      counts[start] = Counts { fewest: far.fewest + 1, most: near.most + 1 }
    }
  }

  counts
}
