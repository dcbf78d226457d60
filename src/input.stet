// The blocks that a caller gives, and the check that they make sense.

// A heading, a picture, a paragraph or anything else that takes up height. Lengths are whole
// numbers in any one unit, and can't be negative.
pub data Block {
  // The height of each line. Something solid, such as a picture, is one line.
  lines: List<Int>,
  margin_top: Int = 0,
  margin_bottom: Int = 0,
  splits: Splits = :nowhere,

  // The fewest lines in the piece before a split and in the piece after it, which CSS calls orphans
  // and widows.
  min_lines_before: Int = 1,
  min_lines_after: Int = 1,

  // Keeps this block's last line in the same column as the next block's first, or on the same page
  // if either is full-width.
  keep_with_next: Bool = false,

  // Runs across all the columns, which start again beneath it. Such a block is never split.
  spans_columns: Bool = false,

  // Begins at the top of a page, so the block before it can't stay with it. A layout with no pages
  // ignores this.
  starts_page: Bool = false,
}

// Where a block may be split. `:after([2, 5])` allows it after the second line and after the fifth.
pub type Splits = nowhere | anywhere | after(List<Int>)

// Why the input was refused. A number is the index of the block at fault.
pub type Problem =
  | no_columns
  | no_lines(Int)
  | negative_number(Int)
  | split_outside_block(Int)
  | too_tall

Problem is Shown {
  fn text(self) -> Text {
    match self {
      :no_columns => "there has to be at least one column"
      :no_lines(at) => "block {at} has no lines"
      :negative_number(at) => "block {at} has a negative height, margin or number of lines"
      :split_outside_block(at) => "block {at} has a split point that isn't between two of its lines"
      :too_tall => "the heights and margins add up to more than an Int holds"
    }
  }
}

// Once this has passed, no sum of the blocks' lengths can overflow.
pub fn check_input(blocks: [Block], column_count: Int) fails Problem {
  claim succeeds == is_acceptable(blocks, column_count)
  claim if fails Problem(problem) { is_first_problem(blocks, column_count, problem) }

  if column_count < 1 { fail :no_columns }

  var total = 0
  for at, block in blocks {
    invariant total >= 0 and total == blocks[..at].sum(each => outer_height(each))

    check_block(block, at)
    total = add_lengths(total, block) else fail :too_tall
  }
}

fn check_block(block: Block, at: Int) fails Problem {
  claim succeeds == is_well_formed(block)
  claim if fails Problem(problem) { is_problem_of(block, at, problem) }

  if block.lines.is_empty() { fail :no_lines(at) }

  is_negative = block.lines.any(height => height < 0)
    or min(block.margin_top, block.margin_bottom) < 0
    or min(block.min_lines_before, block.min_lines_after) < 0
  if is_negative { fail :negative_number(at) }

  if block.splits is :after(points) and not points.all(point => 0 < point < block.lines.size) {
    fail :split_outside_block(at)
  }
}

// Adds a block's margins and lines to a total, or returns none if that overflows.
fn add_lengths(total: Int, block: Block) -> Int? {
  proved require total >= 0 and is_well_formed(block)
  claim if result is some(added) {
    added == total + outer_height(block)
  } else {
    total + outer_height(block) > Int.max_value()
  }

  var sum = try total.checked_add(block.margin_top)
  for height in block.lines { sum = try sum.checked_add(height) }

  sum.checked_add(block.margin_bottom)
}

// ## The refusals, as the claims on `balance` and `paginate` state them

pub spec fn is_well_formed(block: Block) -> Bool {
  block.lines.size > 0
    and (every height in block.lines { height >= 0 })
    and block.margin_top >= 0
    and block.margin_bottom >= 0
    and block.min_lines_before >= 0
    and block.min_lines_after >= 0
    and if block.splits is :after(points) {
      every point in points { 0 < point < block.lines.size }
    } else {
      true
    }
}

pub spec fn are_well_formed(blocks: [Block]) -> Bool {
  every block in blocks { is_well_formed(block) }
}

pub spec fn outer_height(block: Block) -> Int {
  block.margin_top + block.lines.sum() + block.margin_bottom
}

pub spec fn is_acceptable(blocks: [Block], column_count: Int) -> Bool {
  column_count > 0
    and are_well_formed(blocks)
    and blocks.sum(block => outer_height(block)) <= Int.max_value()
}

// The input really has this problem, and no earlier block has any.
pub spec fn is_first_problem(blocks: [Block], column_count: Int, problem: Problem) -> Bool {
  match problem {
    :no_columns => column_count < 1
    :no_lines(at) | :negative_number(at) | :split_outside_block(at) => 0 <= at < blocks.size
      and is_acceptable(blocks[..at], column_count)
      and is_problem_of(blocks[at], at, problem)

    // A later block may be at fault too, but a negative length there doesn't make up for these.
    :too_tall => column_count > 0 and any end in 0..=blocks.size {
      are_well_formed(blocks[..end])
        and blocks[..end].sum(block => outer_height(block)) > Int.max_value()
    }
  }
}

spec fn is_problem_of(block: Block, index: Int, problem: Problem) -> Bool {
  match problem {
    :no_columns | :too_tall => false
    :no_lines(at) => at == index and block.lines.size == 0
    :negative_number(at) => at == index and has_negative_number(block)
    :split_outside_block(at) => at == index
      and block.splits is :after(points)
      and any point in points { point <= 0 or point >= block.lines.size }
  }
}

spec fn has_negative_number(block: Block) -> Bool {
  (any height in block.lines { height < 0 })
    or block.margin_top < 0
    or block.margin_bottom < 0
    or block.min_lines_before < 0
    or block.min_lines_after < 0
}
