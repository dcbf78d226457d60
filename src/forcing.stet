// Finds the breaks that every way of getting some rows into columns of one height has.
//
// A break is usable if columns can hold both the rows before it and those after. It's forced if the
// rows from the usable break before it to the one after are too tall for one column.

part proofs/forcing

import ./reach
import ./search { Row, can_hold, has_ordered_minimums, runs_down }
import ./proofs/bounds { largest_int }

// Says for each row, and for the end, whether the break before it is forced. The rows have to fit.
pub fn forced_breaks(rows: [Row], height: Int) -> List<Bool> {
  proved require runs_down(rows) and has_ordered_minimums(rows) and rows.size > 0
  proved require can_hold(rows, 0, largest_int, height)
  claim result.size == rows.size + 1 and result[0] and result[rows.size]
  claim every at in 0..result.size { result[at] == not can_skip(rows, 0, at, height) }
  claim never panics

  can_start = search.possible_starts(rows, height)
  can_end = reach.possible_ends(rows, height)
  proof unusable_are_skipped(rows, height, can_start, can_end, 0)
  var is_forced = List.filled(rows.size + 1, false), before: Size = 0, at: Size = 0
  for after in 1..rows.size + 1 {
    // These are the last two usable breaks, and all is settled but for the second.
    invariant at < after and (at == 0 or before < at) and is_forced.size == rows.size + 1
    invariant can_start[before] and can_end[before] and can_start[at] and can_end[at]
    invariant every row in before + 1..after { row == at or not (can_start[row] and can_end[row]) }
    invariant before <= at
    invariant every row in 0..is_forced.size {
      is_forced[row] == (row < at and not can_skip(rows, 0, row, height))
    }

    if not (can_start[after] and can_end[after]) { continue }

    proof if at > 0 {
      neighbors_decide(rows, height, can_start, can_end, before, at, after)
    }

    is_forced[at] = at == 0 or rows[after - 1].bottom - rows[before].top > height
    before = at
    at = after
  }

  proof end_is_forced(rows, 0, height)
  is_forced[rows.size] = true
  is_forced
}
