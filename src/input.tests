const plain = Block { lines: [10, 10, 10] }

test "there has to be a column" {
  check_input([plain], 1)
  expect check_input([plain], each(0, -1)) fails :no_columns
}

test "a block needs a line, though it may have no height" {
  check_input([Block { lines: [0] }], 2)
  expect check_input([plain, Block { lines: [] }], 2) fails :no_lines(1)
}

test "no number may be negative" {
  bad = each(
    Block { lines: [10, -1] },
    Block { ..plain, margin_top: -1 },
    Block { ..plain, margin_bottom: -1 },
    Block { ..plain, min_lines_before: -1 },
    Block { ..plain, min_lines_after: -1 },
  )
  expect check_input([plain, bad], 2) fails :negative_number(1)
}

test "split points lie between lines, in any order" {
  check_input([Block { ..plain, splits: :after([2, 1, 2]) }], 2)
  bad = Block { ..plain, splits: :after([1, each(-1, 0, 3)]) }
  expect check_input([bad], 2) fails :split_outside_block(0)
}

test "the lengths may add up to the largest Int, and no more" {
  huge = Block { lines: [Int.max_value() - 30] }
  check_input([huge, plain], 2)
  extra = each(
    Block { lines: [31] },
    Block { ..plain, margin_top: 31 },
    Block { ..plain, margin_bottom: 1 },
  )
  expect check_input([huge, extra], 2) fails :too_tall
}

test "of several problems, the first is reported" {
  outside = Block { ..plain, splits: :after([3]) }
  negative = Block { ..outside, margin_top: -1 }
  empty = Block { ..negative, lines: [] }
  expect check_input([empty], 0) fails :no_columns
  expect check_input([plain, empty, negative, outside], 2) fails :no_lines(1)
  expect check_input([plain, negative, empty], 2) fails :negative_number(1)
  expect check_input([plain, outside, negative, empty], 2) fails :split_outside_block(1)
}

test "a negative length doesn't make up for the blocks before it being too tall" {
  huge = Block { lines: [Int.max_value()] }
  negative = Block { lines: [50, -100] }
  expect check_input([huge, plain, negative], 2) fails :too_tall
  expect check_input([huge, negative, plain], 2) fails :negative_number(1)
}

test "each problem's message says what's wrong, and with which block" {
  expect "{Problem.no_columns}" == "there has to be at least one column"
  expect "{Problem.no_lines(4)}" == "block 4 has no lines"
  expect "{Problem.negative_number(5)}"
    == "block 5 has a negative height, margin or number of lines"
  expect "{Problem.split_outside_block(6)}"
    == "block 6 has a split point that isn't between two of its lines"
  expect "{Problem.too_tall}" == "the heights and margins add up to more than an Int holds"
}
