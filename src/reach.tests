import ./flow
import ./input { Block }

// A paragraph whose lines are 1 high, and which needs `min_lines` of them on each side of a split.
fn paragraph_rows(size: Size, min_lines: Int) -> List<Row> {
  lines = List.filled(size, 1)
  flow.rows_of(
    [Block { lines, splits: :anywhere, min_lines_before: min_lines, min_lines_after: min_lines }],
    0,
    1,
  )
}

test "more rows may fit where fewer don't" {
  expect columns_needed(paragraph_rows(6, 3), 2, 3) == [0, none, none, 1, none, none, 2]
  expect columns_needed(paragraph_rows(13, 3), 2, 4) == [0, none, none, 1, 1, none, 2, 2, 2]
}

test "the search stops where the columns are full, or a row is too tall" {
  expect columns_needed(paragraph_rows(1000, 1), 2, 2) == [0, 1, 1, 2, 2]
  expect columns_needed(paragraph_rows(1000, 1), Int.max_value(), 0) == [0]
}

test "the columns get to just those breaks whose rows would fit by themselves" {
  rows = paragraph_rows(12, each(1..=4))
  column_count = each(1..=4)
  height = each(0..=6)
  needed = columns_needed(rows, column_count, height)
  for end in 1..=rows.size {
    is_reached = end < needed.size and needed[end] is not none
    expect is_reached
      == (rows[end - 1].can_break_after and search.fits(rows[..end], column_count, height))
  }
}
