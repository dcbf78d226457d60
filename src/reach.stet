// Finds how far some columns can get through a list of rows, where they needn't hold them all.
//
// More rows may fit where fewer don't: six lines that need three on each side of a split fit in two
// columns of three, and five don't. So this answers for every end, and not just for the furthest.

part proofs/reach

import ./flow
import ./search { Row, can_hold, has_ordered_minimums, runs_down }
import ./proofs/bounds { largest_int }
import ./proofs/fewer_blocks { holds_before, rows_before }

// Returns the fewest columns that hold the rows before each end, or none where `column_count`
// columns can't end there. The list stops where they can get no further, so that a page doesn't
// cost a pass over all the rows after it.
pub fn columns_needed(rows: [Row], column_count: Int, height: Int) -> List<Size?> {
  proved require runs_down(rows) and has_ordered_minimums(rows) and column_count > 0
  claim is_reach(rows, column_count, height, result)
  claim are_fewest_needed(rows, column_count, height, result)
  claim never panics

  var needed: List<Size?> = [0], start: Size = 0
  for end in 1..rows.size + 1 {
    invariant needed.size == end and start < end

    // The counts so far are right and never fall, and no start that was passed is of any more use.
    invariant are_fewest_needed(rows, column_count, height, needed)
      and never_fall(needed)
      and are_passed(rows, height, needed, start, end - 1)
    invariant every at in 0..end {
      every later in start..end {
        if needed[at] is some(count) and needed[later] is some(other) { count <= other + 1 }
      }
    }

    // An earlier start never needs more columns before it, so the earliest that fits is the best.
    while start < end
        and (needed[start] is none or rows[end - 1].bottom - rows[start].top > height) {
      start += 1
    }

    if start == end or (needed[start] else never) >= column_count {
      proof nothing_is_further(rows, column_count, height, needed, start)
      break
    }

    proof start_decides(rows, column_count, height, needed, start)
    before = needed[start] else never
    can_break = end == rows.size or rows[end - 1].can_break_after
    needed.push(
      if can_break and end - start >= rows[start].min_rows { some(before + 1) } else { none }
    )
  }

  proof counts_decide(rows, column_count, height, needed)
  needed
}

// Says for each row, and for the end, whether any number of columns can hold the rows before it and
// end there. The rows have to fit.
pub fn possible_ends(rows: [Row], height: Int) -> List<Bool> {
  proved require runs_down(rows) and has_ordered_minimums(rows)
  proved require can_hold(rows, 0, largest_int, height)
  claim are_ends(rows, height, result) and result[rows.size]
  claim never panics

  needed = columns_needed(rows, Int.max_value(), height)
  proof counts_lead_on(rows, height, needed)
  needed.map(count => count is not none)
}

// The first block that doesn't fit in these columns along with those before it.
pub fn first_misfit(rows: [Row], column_count: Int, height: Int) -> Size {
  proved require runs_down(rows) and has_ordered_minimums(rows) and column_count > 0
  proved require flow.is_in_order(rows) and flow.has_minimums_in_blocks(rows) and rows.size > 0
  proved require not can_hold(rows, 0, column_count, height)
  claim rows[0].block <= result <= rows[rows.size - 1].block
  claim not holds_before(rows, result + 1, column_count, height)
  claim result == rows[0].block or holds_before(rows, result, column_count, height)
  claim never panics

  // A column that gets to the end of a block has all the lines that it needs, so the blocks before
  // the first row that no column gets to do fit. If they get to every row, it's the last piece
  // that's short of lines.
  reached = columns_needed(rows, column_count, height).size - 1
  block = rows[min(reached, rows.size - 1)].block
  prove rows_before(rows, block + 1) > min(reached, rows.size - 1)
  prove is_clean_end(rows, rows_before(rows, block))
  block
}
