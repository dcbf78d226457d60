import ./stretches { Piece }

// A paragraph of twelve lines that needs three on each side of a split, and a picture.
const blocks: List<Block> = [
  Block { lines: List.filled(12, 10), splits: :anywhere, min_lines_before: 3, min_lines_after: 3 },
  Block { lines: [20] },
]

test "some lines of a paragraph are poured with their own numbers and minimums" {
  rows = flow.rows_of(blocks, 0, 2)
  expect pour(blocks, rows[3..9], 3, 5).columns == [
    [Piece { block: 0, first_line: 3, end_line: 6, top: 5, height: 30 }],
    [Piece { block: 0, first_line: 6, end_line: 9, top: 5, height: 30 }],
  ]
  expect pour(blocks, rows[4..9], 3, 5).height == 50
}

test "the limiting block counts only the lines that are poured" {
  rows = flow.rows_of(blocks, 0, 2)
  expect pour(blocks, rows, 2, 0).limiting_block == 1
  expect pour(blocks, rows[7..], 2, 0).limiting_block == 0
}
