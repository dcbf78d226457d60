// Turns blocks into rows, as if they all stood in one long column. Full-width blocks can be among
// them, and are as far from their neighbors as in a layout of one column.

part proofs/flow

import ./input { Block, is_well_formed }
import ./rules { block_start }
import ./search { Row }
import ./proofs/bounds { largest_int }

// Returns a row for each line of the blocks from `first` up to `end`.
pub fn rows_of(blocks: [Block], first: Size, end: Size) -> List<Row> {
  require first < end <= blocks.size
  proved require bounds.fit_an_int(blocks)
  claim are_rows_between(blocks, block_start(first), block_start(end), result)
    and result[0].top == 0
  claim result[0].min_rows <= result.size
  claim never panics

  proof bounds.depth_grows(blocks)
  var rows = List<Row>()
  for at in first..end {
    invariant if at == first {
      rows.size == 0
    } else {
      are_rows_between(blocks, block_start(first), block_start(at), rows) and rows[0].top == 0
    }

    proof if at > first {
      bounds.rows_are_within(blocks, rows)
      rows_run_down(blocks, rows)
    }

    top = if rows.last() is some(above) {
      above.bottom + gap(blocks[at - 1], blocks[at])
    } else {
      0
    }

    add_rows(edit rows, blocks[at], at, top)
  }

  rows
}

// The space between two blocks in one column. `rules.gap` says the same, and is kept apart from
// this so that one slip can't change both.
pub fn gap(above: Block, below: Block) -> Int {
  if above.spans_columns and not below.spans_columns { return above.margin_bottom }
  max(above.margin_bottom, below.margin_top)
}

fn add_rows(edit rows: List<Row>, block: Block, at: Size, block_top: Int) {
  proved require is_well_formed(block)
  proved require block_top >= 0 and block_top + block.lines.sum() <= largest_int
  claim has_added(old rows, rows, block, at, block_top, block.lines.size)
  claim never panics

  is_split_point = split_points(block)
  var top = block_top
  for line, height in block.lines {
    invariant top == if line == 0 { block_top } else { rows[rows.size - 1].bottom }
    invariant top == block_top + block.lines[..line].sum()

    before = line + 1
    after = block.lines.size - before
    can_break_after = if after == 0 {
      not block.keep_with_next
    } else {
      is_split_point[before] and before >= block.min_lines_before and after >= block.min_lines_after
    }

    min_rows = fewest_lines(block, line)
    rows.push(Row { block: at, line, top, bottom: top + height, min_rows, can_break_after })
    top += height
  }
}

// Says for each line whether the block allows a split just above it.
fn split_points(block: Block) -> List<Bool> {
  claim result.size == block.lines.size
  claim every line in 0..result.size { result[line] == rules.is_split_point(block, line) }

  if block.spans_columns { return List.filled(block.lines.size, false) }

  var is_split_point = List.filled(block.lines.size, block.splits is :anywhere)
  if block.splits is :after(points) {
    for point in points { is_split_point[point] = true }
  }

  is_split_point
}

// The fewest lines in a piece that starts at this one. Unless it finishes the block, it comes
// before a split, and it may come after one as well.
fn fewest_lines(block: Block, line: Size) -> Int {
  after_split = if line > 0 { block.min_lines_after } else { 0 }
  min(max(1, max(block.min_lines_before, after_split)), block.lines.size - line)
}
