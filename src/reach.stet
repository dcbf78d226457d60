// Finds how far some columns can get through a list of rows, where they needn't hold them all.
//
// More rows may fit where fewer don't: six lines that need three on each side of a split fit in two
// columns of three, and five don't. So this answers for every end, and not just for the furthest.

import ./search { Row }

// Returns the fewest columns that hold the rows before each end, or none where `column_count`
// columns can't end there. The list stops where they can get no further, so that a page doesn't
// cost a pass over all the rows after it.
pub fn columns_needed(rows: [Row], column_count: Int, height: Int) -> List<Size?> {
  var needed: List<Size?> = [0], start: Size = 0
  for end in 1..rows.size + 1 {
    // An earlier start never needs more columns before it, so the earliest that fits is the best.
    while start < end
        and (needed[start] is none or rows[end - 1].bottom - rows[start].top > height) {
      start += 1
    }

    if start == end { break }
    before = needed[start] else never
    if before >= column_count { break }

    is_break = end == rows.size or rows[end - 1].can_break_after
    needed.push(
      if is_break and end - start >= rows[start].min_rows { some(before + 1) } else { none }
    )
  }

  needed
}
