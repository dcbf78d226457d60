import ./sharing

// A paragraph whose lines are 1 high, and which needs `min_lines` of them on each side of a split.
fn paragraph_rows(size: Size, min_lines: Int) -> List<Row> {
  List.filled_by(size, at => Row {
    block: 0,
    line: at,
    top: at,
    bottom: at + 1,
    min_rows: min_lines,
    can_break_after: min_lines <= at + 1 <= size - min_lines,
  })
}

test "rows that can break anywhere are shared out" {
  size = each(1..=12)
  column_count = each(1..=5)
  expect least_height(paragraph_rows(size, 1), column_count) == size.ceil_div(column_count)
}

test "a column stops short where filling it would strand the rest" {
  rows = paragraph_rows(9, 3)
  expect least_height(rows, 3) == 3
  expect fits(rows, 3, 4)
  expect sharing.choose_breaks(rows, 3, 0, 4) == [0, 3, 6, 9]
}

test "more columns don't help rows that can't break" {
  rows = paragraph_rows(5, 3)
  expect least_height(rows, Int.max_value()) == 5
  expect usable_columns(rows, Int.max_value(), 5) == 1
  expect sharing.choose_breaks(rows, 1, 5, 5) == [0, 5]
}
