// Chooses where the columns break, once the search has settled their number and their heights.
//
// `is_allowed_end` says where a column may end, and is all that the proofs rely on. Among those
// ends a rule of thumb, `should_go_on`, gives each column about an equal share of what's left.

import ./search {
  Counts, Row, are_breaks, are_counts, can_fill, has_ordered_minimums, is_tall_run, runs_down,
}

// Where a column would end if it took an equal share of what's left, rounded up. `offset` goes by
// height, as `break_offset` measures it, and `row` by the number of rows.
data Share { offset: Int, row: Int }

// Returns the row at which each column starts, and then the number of rows.
pub fn choose_breaks(rows: [Row], column_count: Int, shortest: Int, height: Int) -> List<Size> {
  proved require runs_down(rows) and has_ordered_minimums(rows)
  proved require can_fill(rows, 0, column_count, shortest, height)
  claim are_breaks(rows, result, shortest, height) and result[result.size - 1] == rows.size
  claim result.size - 1 == column_count

  counts = search.count_columns(rows, shortest, height)
  var breaks: List<Size> = [0], start: Size = 0, columns_left = column_count
  while start < rows.size {
    invariant are_breaks(rows, breaks, shortest, height) and breaks[breaks.size - 1] == start

    // The rest can always fill just the columns that are left.
    invariant start <= rows.size and can_fill(rows, start, columns_left, shortest, height)

    start = choose_end(rows, counts, start, columns_left, shortest, height)
    breaks.push(start)
    columns_left -= 1
  }

  breaks
}

// Starts from the column's soonest allowed end, and moves on while the rule of thumb says to.
fn choose_end(
  rows: [Row],
  counts: [Counts?],
  start: Size,
  columns_left: Int,
  shortest: Int,
  height: Int,
) -> Size {
  proved require runs_down(rows) and are_counts(rows, shortest, height, counts, 0)
  proved require start < rows.size and can_fill(rows, start, columns_left, shortest, height)
  claim is_tall_run(rows, start, result, shortest, height)
  claim can_fill(rows, result, columns_left - 1, shortest, height)

  // Some end is allowed, since the rows from `start` on can fill the columns that are left.
  var end = start + 1
  while not is_allowed_end(rows, counts, start, end, columns_left, shortest, height) { end += 1 }

  share = equal_share(rows, start, columns_left)
  for next in end + 1..rows.size + 1 {
    // No column can start here, so this is no place to end.
    if counts[next] is none { continue }

    // If this end isn't allowed, no later one is, and to look at them all would be quadratic.
    is_better = is_allowed_end(rows, counts, start, next, columns_left, shortest, height)
      and should_go_on(rows, start, end, next, share)
    if not is_better { break }
    end = next
  }

  end
}

// The column keeps the rules and is from `shortest` to `height` high, and the rows after it can
// fill the other columns in the same way.
fn is_allowed_end(
  rows: [Row],
  counts: [Counts?],
  start: Size,
  end: Size,
  columns_left: Int,
  shortest: Int,
  height: Int,
) -> Bool {
  proved require runs_down(rows) and are_counts(rows, shortest, height, counts, 0)
  proved require start < end <= rows.size and can_fill(rows, start, columns_left, shortest, height)
  claim result
    == (is_tall_run(rows, start, end, shortest, height)
      and can_fill(rows, end, columns_left - 1, shortest, height))

  search.allows(counts[end], columns_left - 1)
    and end - start >= rows[start].min_rows
    and shortest <= rows[end - 1].bottom - rows[start].top <= height
}

fn equal_share(rows: [Row], start: Size, columns_left: Int) -> Share {
  proved require runs_down(rows) and start < rows.size and columns_left > 0
  claim result.offset >= 0

  top = rows[start].top
  Share {
    offset: top + (break_offset(rows, rows.size) - top).ceil_div(columns_left),
    row: start + (rows.size - start).ceil_div(columns_left),
  }
}

// The rule of thumb: whether a column that could end at `end` should take the rows up to `next`.
fn should_go_on(rows: [Row], start: Size, end: Size, next: Size, share: Share) -> Bool {
  proved require runs_down(rows) and start < end < next <= rows.size and share.offset >= 0

  // A column with more than its share stops.
  shortfall = share.offset - break_offset(rows, end)
  if shortfall < 0 { return false }

  // One with just its share takes only rows of no height, which are shared out by number.
  if shortfall == 0 and (end >= share.row or rows[end..next].any(row => row.bottom > row.top)) {
    return false
  }

  // It takes rows that bring it nearer to its share. It also takes those that add no more height
  // than its last ones did, so that a list of equal items has its longer columns first.
  excess = break_offset(rows, next) - share.offset
  excess < shortfall
    or height_between(rows, end, next) <= height_between(rows, break_before(rows, start, end), end)
}

// The column's last break before `end`, even if it couldn't have ended there, or else its start.
fn break_before(rows: [Row], start: Size, end: Size) -> Size {
  proved require start < end <= rows.size
  claim result < end

  var at = end - 1
  while at > start and not rows[at - 1].can_break_after { at -= 1 }

  at
}

// How much further down one break is than another, with the margin that's above the second.
fn height_between(rows: [Row], from: Size, to: Size) -> Int {
  proved require runs_down(rows) and from < to <= rows.size

  break_offset(rows, to) - break_offset(rows, from)
}

// How far down the one long column a break is.
fn break_offset(rows: [Row], at: Size) -> Int {
  proved require rows.size > 0

  if at < rows.size { rows[at].top } else { rows[rows.size - 1].bottom }
}
