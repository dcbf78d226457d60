// Turns blocks into rows, as if they all stood in one long column. Full-width blocks can be among
// them, and are as far from their neighbors as in a layout of one column.

import ./input { Block, are_well_formed, is_well_formed }
import ./rules { Place, block_start, is_before }
import ./search { Row, runs_down }
import ./proofs/bounds { largest_int }

// The block can be split after this many lines, and has enough on each side.
pub spec fn can_split(block: Block, lines_before: Int) -> Bool {
  rules.is_split_point(block, lines_before)
    and lines_before >= block.min_lines_before
    and block.lines.size - lines_before >= block.min_lines_after
}

// The row says what its block does about its line.
spec fn is_row_of(block: Block, row: Row) -> Bool {
  lines_left = block.lines.size - row.line
  least = max(block.min_lines_before, if row.line > 0 { block.min_lines_after } else { 0 })

  lines_left > 0
    and row.bottom == row.top + block.lines[row.line]
    and row.min_rows == min(max(least, 1), lines_left)
    and row.can_break_after
      == if lines_left == 1 { not block.keep_with_next } else { can_split(block, row.line + 1) }
}

spec fn is_next_row(blocks: [Block], above: Row, row: Row) -> Bool {
  if above.block >= blocks.size or row.block >= blocks.size { return false }
  if above.line + 1 < blocks[above.block].lines.size {
    return row.block == above.block and row.line == above.line + 1 and row.top == above.bottom
  }

  row.block == above.block + 1
    and row.line == 0
    and row.top == above.bottom + rules.gap(blocks[above.block], blocks[row.block])
}

// The rows are some of the blocks' lines, in order and with none left out.
pub spec fn are_rows_of(blocks: [Block], rows: [Row]) -> Bool {
  rows.size > 0
    and rows[0].top >= 0
    and (every at in 0..rows.size {
      rows[at].block < blocks.size and is_row_of(blocks[rows[at].block], rows[at])
    })
    and every at in 1..rows.size { is_next_row(blocks, rows[at - 1], rows[at]) }
}

pub spec fn place_above(row: Row) -> Place { Place { block: row.block, line: row.line } }

pub spec fn place_below(blocks: [Block], row: Row) -> Place {
  if row.block < blocks.size and row.line + 1 == blocks[row.block].lines.size {
    return block_start(row.block + 1)
  }

  Place { block: row.block, line: row.line + 1 }
}

// They're the lines from `first` up to `end`.
pub spec fn are_rows_between(blocks: [Block], first: Place, end: Place, rows: [Row]) -> Bool {
  are_rows_of(blocks, rows)
    and place_above(rows[0]) == first
    and place_below(blocks, rows[rows.size - 1]) == end
}

// A run of lines can start or end here, since it's between blocks or where one can be split.
pub spec fn can_cut(blocks: [Block], place: Place) -> Bool {
  place.line == 0 or (blocks.get(place.block) is some(block) and can_split(block, place.line))
}

// Returns a row for each line of the blocks from `first` up to `end`.
pub fn rows_of(blocks: [Block], first: Size, end: Size) -> List<Row> {
  require first < end <= blocks.size
  proved require bounds.fit_an_int(blocks)
  claim are_rows_between(blocks, block_start(first), block_start(end), result)
    and result[0].top == 0
  claim result[0].min_rows <= result.size
  claim never panics

  proof bounds.depth_grows(blocks)
  var rows = List<Row>()
  for at in first..end {
    invariant if at == first {
      rows.size == 0
    } else {
      are_rows_between(blocks, block_start(first), block_start(at), rows) and rows[0].top == 0
    }

    proof if at > first {
      bounds.rows_are_within(blocks, rows)
      rows_run_down(blocks, rows)
    }

    top = if rows.last() is some(above) {
      above.bottom + gap(blocks[at - 1], blocks[at])
    } else {
      0
    }

    add_rows(edit rows, blocks[at], at, top)
  }

  rows
}

pub fn gap(above: Block, below: Block) -> Int {
  if above.spans_columns and not below.spans_columns { return above.margin_bottom }
  max(above.margin_bottom, below.margin_top)
}

// `rows` is `before` and then the block's first `line_count` lines.
spec fn has_added(
  before: [Row],
  rows: [Row],
  block: Block,
  index: Int,
  top: Int,
  line_count: Int,
) -> Bool {
  rows.size == before.size + line_count
    and line_count >= 0
    and (every at in 0..before.size { rows[at] == before[at] })
    and every at in before.size..rows.size {
      rows[at].block == index
        and rows[at].line == at - before.size
        and rows[at].top == (if at == before.size { top } else { rows[at - 1].bottom })
        and is_row_of(block, rows[at])
    }
}

fn add_rows(edit rows: List<Row>, block: Block, at: Size, block_top: Int) {
  proved require is_well_formed(block)
  proved require block_top >= 0 and block_top + block.lines.sum() <= largest_int
  claim has_added(old rows, rows, block, at, block_top, block.lines.size)
  claim never panics

  is_split_point = split_points(block)
  var top = block_top
  for line, height in block.lines {
    invariant top == if line == 0 { block_top } else { rows[rows.size - 1].bottom }
    invariant top == block_top + block.lines[..line].sum()

    before = line + 1
    after = block.lines.size - before
    can_break_after = if after == 0 {
      not block.keep_with_next
    } else {
      is_split_point[before] and before >= block.min_lines_before and after >= block.min_lines_after
    }

    min_rows = shortest_piece(block, line)
    rows.push(Row { block: at, line, top, bottom: top + height, min_rows, can_break_after })
    top += height
  }
}

// Says for each line whether the block allows a split just above it.
fn split_points(block: Block) -> List<Bool> {
  claim result.size == block.lines.size
  claim every line in 0..result.size { result[line] == rules.is_split_point(block, line) }

  if block.spans_columns { return List.filled(block.lines.size, false) }

  var is_split_point = List.filled(block.lines.size, block.splits is :anywhere)
  if block.splits is :after(points) {
    for point in points { is_split_point[point] = true }
  }

  is_split_point
}

// The fewest lines in a piece that starts at this one. Unless it finishes the block, it comes
// before a split, and it may come after one as well.
fn shortest_piece(block: Block, line: Size) -> Int {
  after_split = if line > 0 { block.min_lines_after } else { 0 }
  min(max(1, max(block.min_lines_before, after_split)), block.lines.size - line)
}

pub spec fn is_in_order(rows: [Row]) -> Bool {
  every later in 0..rows.size {
    every at in 0..later { is_before(place_above(rows[at]), place_above(rows[later])) }
  }
}

// A row never needs one of a later block to be in its column.
pub spec fn has_minimums_in_blocks(rows: [Row]) -> Bool {
  every later in 0..rows.size {
    every at in 0..later {
      rows[at].block == rows[later].block or at + rows[at].min_rows <= later
    }
  }
}

pub proof fn rows_run_down(blocks: [Block], rows: [Row]) {
  require are_well_formed(blocks), are_rows_of(blocks, rows)
  claim runs_down(rows)
  claim search.has_ordered_minimums(rows)
  claim is_in_order(rows)
  claim has_minimums_in_blocks(rows)

  blocks_take_their_rows(blocks, rows)
}

pub proof fn rows_are_in_order(blocks: [Block], rows: [Row]) {
  require are_rows_of(blocks, rows)
  claim every later in 0..rows.size {
    every at in 0..later { is_before(place_above(rows[at]), place_above(rows[later])) }
  }
}

proof fn blocks_take_their_rows(blocks: [Block], rows: [Row]) {
  require are_rows_of(blocks, rows)
  claim every later in 0..rows.size {
    every at in 0..later {
      if rows[at].block == rows[later].block {
        later - at == rows[later].line - rows[at].line
      } else {
        rows[at].block < rows[later].block
          and later - at >= blocks[rows[at].block].lines.size - rows[at].line
      }
    }
  }
}

// The next `line_count` lines of a row's block are the next rows, if the rows go that far.
pub proof fn lines_are_rows(blocks: [Block], rows: [Row], at: Int, line_count: Int) {
  require are_rows_of(blocks, rows), 0 <= at < rows.size
  require 0 < line_count <= blocks[rows[at].block].lines.size - rows[at].line

  spec row = rows[at]
  spec last = at + line_count - 1

  require last < rows.size or not is_before(place_below(blocks, rows[rows.size - 1]), Place {
    block: row.block,
    line: row.line + line_count,
  })

  claim last < rows.size
    and rows[last].block == row.block
    and rows[last].line == row.line + line_count - 1
    and rows[last].bottom - row.top
      == blocks[row.block].lines[row.line..row.line + line_count].sum()

  decreases line_count

  if line_count > 1 { lines_are_rows(blocks, rows, at, line_count - 1) }
}
