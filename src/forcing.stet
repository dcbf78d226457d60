// Finds the breaks that every way of getting some rows into columns of one height has.
//
// A break is usable if columns can hold both the rows before it and those after. It's forced if the
// rows from the usable break before it to the one after are too tall for one column.

import ./reach
import ./search { Row }

// Says for each row, and for the end, whether the break before it is forced. The rows have to fit.
pub fn forced_breaks(rows: [Row], height: Int) -> List<Bool> {
  can_start = search.possible_starts(rows, height)
  needed = reach.columns_needed(rows, Int.max_value(), height)
  var is_forced = List.filled(rows.size + 1, false), before: Size = 0, at: Size = 0
  for after in 1..rows.size + 1 {
    if needed[after] is none or not can_start[after] { continue }

    is_forced[at] = at == 0 or rows[after - 1].bottom - rows[before].top > height
    before = at
    at = after
  }

  is_forced[rows.size] = true
  is_forced
}
