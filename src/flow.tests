const wide = Block { lines: [10, 10], margin_top: 3, margin_bottom: 2, spans_columns: true }
const narrow = Block { lines: [10], margin_top: 5, margin_bottom: 4 }

test "only a block that isn't full-width drops its top margin beneath one that is" {
  rows = rows_of([narrow, wide, wide, narrow, narrow], 0, 5)
  expect rows.map(row => row.top) == [0, 14, 24, 37, 47, 59, 74]
}

test "a full-width block has no break within it, and none after it if it stays with the next" {
  blocks = [
    Block { ..wide, splits: each(:anywhere, :after([1])) },
    Block { ..wide, keep_with_next: true },
  ]
  expect rows_of(blocks, 0, 2).map(row => row.can_break_after) == [false, true, false, false]
}
