// Chooses where the columns break, once the search has settled their number and their heights.

import ./search {
  Counts, Row, are_breaks, are_counts, can_fill, has_ordered_minimums, is_tall_run, runs_down,
}

// Returns the row at which each column starts, and then the number of rows.
pub fn choose_breaks(rows: [Row], column_count: Int, shortest: Int, height: Int) -> List<Size> {
  proved require runs_down(rows) and has_ordered_minimums(rows)
  proved require can_fill(rows, 0, column_count, shortest, height)
  claim are_breaks(rows, result, shortest, height) and result[result.size - 1] == rows.size
  claim result.size - 1 == column_count

  counts = search.count_columns(rows, shortest, height)
  var breaks: List<Size> = [0], start: Size = 0, columns_left = column_count
  while start < rows.size {
    invariant are_breaks(rows, breaks, shortest, height) and breaks[breaks.size - 1] == start

    // The rest can always fill just the columns that are left.
    invariant start <= rows.size and can_fill(rows, start, columns_left, shortest, height)

    start = choose_end(rows, counts, start, columns_left, shortest, height)
    breaks.push(start)
    columns_left -= 1
  }

  breaks
}

// Picks an end that keeps this column and the rest from `shortest` to `height` high. Where there
// are several, the column ends as soon as it has its share of what's left.
fn choose_end(
  rows: [Row],
  counts: [Counts?],
  start: Size,
  columns_left: Int,
  shortest: Int,
  height: Int,
) -> Size {
  proved require runs_down(rows) and are_counts(rows, shortest, height, counts, 0)
  proved require start < rows.size and can_fill(rows, start, columns_left, shortest, height)
  claim is_tall_run(rows, start, result, shortest, height)
  claim can_fill(rows, result, columns_left - 1, shortest, height)

  goal = rows[start].top + (break_offset(rows, rows.size) - rows[start].top).ceil_div(columns_left)
  row_goal = start + (rows.size - start).ceil_div(columns_left)
  var chosen = start, last_gain = 0, last_break = start
  for end in start + 1..rows.size + 1 {
    invariant if chosen == start {
      every at in start + 1..end {
        not (is_tall_run(rows, start, at, shortest, height)
          and can_fill(rows, at, columns_left - 1, shortest, height))
      }
    } else {
      chosen < end
        and is_tall_run(rows, start, chosen, shortest, height)
        and can_fill(rows, chosen, columns_left - 1, shortest, height)
    }

    // Rows of no height are shared out by number, so a column that's just at its goal goes on to
    // take those.
    if chosen > start and break_offset(rows, chosen) == goal {
      if chosen >= row_goal or rows[end - 1].bottom > rows[end - 1].top { break }
    }

    if end < rows.size and not rows[end - 1].can_break_after { continue }

    // This is what the column gained since the break before, even if it couldn't have ended there.
    own_gain = break_offset(rows, end) - break_offset(rows, last_break)
    last_break = end
    if counts[end] is none { continue }

    is_allowed = search.is_long_enough(rows, start, end, shortest)
      and rows[end - 1].bottom - rows[start].top <= height
      and search.allows(counts[end], columns_left - 1)
    if not is_allowed {
      // No later end would do either, and to look at them all for each column would be quadratic.
      if chosen > start { break }
      continue
    }

    // A block that's taller than the one before it goes to the side of the goal that has most of
    // it. Others round up, so that a list of equal items has its longer columns first.
    gain = break_offset(rows, end) - break_offset(rows, chosen)
    shortfall = goal - break_offset(rows, chosen)
    is_too_far = gain > last_gain and gain - shortfall >= shortfall
    if chosen > start and is_too_far { break }

    chosen = end
    last_gain = own_gain
    if gain > shortfall { break }
  }

  chosen
}

// How far down the one long column a break is.
fn break_offset(rows: [Row], at: Size) -> Int {
  proved require rows.size > 0

  if at < rows.size { rows[at].top } else { rows[rows.size - 1].bottom }
}
