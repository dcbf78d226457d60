// The terms of the claims in src/flow.stet, and the lemmas that prove them.

part of flow

import ../input { Block, are_well_formed }
import ../rules { Place, block_start, is_before }
import ../search { Row, runs_down }

// The block can be split after this many lines, and has enough on each side.
spec fn can_split(block: Block, lines_before: Int) -> Bool {
  rules.is_split_point(block, lines_before)
    and lines_before >= block.min_lines_before
    and block.lines.size - lines_before >= block.min_lines_after
}

// The row says what its block does about its line.
spec fn is_row_of(block: Block, row: Row) -> Bool {
  lines_left = block.lines.size - row.line
  min_lines = max(block.min_lines_before, if row.line > 0 { block.min_lines_after } else { 0 })

  lines_left > 0
    and row.bottom == row.top + block.lines[row.line]
    and row.min_rows == min(max(min_lines, 1), lines_left)
    and row.can_break_after
      == if lines_left == 1 { not block.keep_with_next } else { can_split(block, row.line + 1) }
}

spec fn is_next_row(blocks: [Block], above: Row, row: Row) -> Bool {
  if above.block >= blocks.size or row.block >= blocks.size { return false }
  if above.line + 1 < blocks[above.block].lines.size {
    return row.block == above.block and row.line == above.line + 1 and row.top == above.bottom
  }

  row.block == above.block + 1
    and row.line == 0
    and row.top == above.bottom + rules.gap(blocks[above.block], blocks[row.block])
}

// The rows are some of the blocks' lines, in order and with none left out.
pub spec fn are_rows_of(blocks: [Block], rows: [Row]) -> Bool {
  rows.size > 0
    and rows[0].top >= 0
    and (every at in 0..rows.size {
      rows[at].block < blocks.size and is_row_of(blocks[rows[at].block], rows[at])
    })
    and every at in 1..rows.size { is_next_row(blocks, rows[at - 1], rows[at]) }
}

pub spec fn place_above(row: Row) -> Place { Place { block: row.block, line: row.line } }

pub spec fn place_below(blocks: [Block], row: Row) -> Place {
  if row.block < blocks.size and row.line + 1 == blocks[row.block].lines.size {
    return block_start(row.block + 1)
  }

  Place { block: row.block, line: row.line + 1 }
}

// The place just above a row, or else just below the last.
pub spec fn place_at(blocks: [Block], rows: [Row], at: Int) -> Place {
  if rows.get(at) is some(row) { return place_above(row) }
  if rows.last() is some(last) { place_below(blocks, last) } else { block_start(0) }
}

// They're the lines from `first` up to `end`.
pub spec fn are_rows_between(blocks: [Block], first: Place, end: Place, rows: [Row]) -> Bool {
  are_rows_of(blocks, rows)
    and place_above(rows[0]) == first
    and place_below(blocks, rows[rows.size - 1]) == end
}

// A run of lines can start or end here, since it's between blocks or where one can be split.
pub spec fn can_cut(blocks: [Block], place: Place) -> Bool {
  place.line == 0 or (blocks.get(place.block) is some(block) and can_split(block, place.line))
}

// `rows` is `before` and then the block's first `line_count` lines.
spec fn has_added(
  before: [Row],
  rows: [Row],
  block: Block,
  index: Int,
  top: Int,
  line_count: Int,
) -> Bool {
  rows.size == before.size + line_count
    and line_count >= 0
    and (every at in 0..before.size { rows[at] == before[at] })
    and every at in before.size..rows.size {
      rows[at].block == index
        and rows[at].line == at - before.size
        and rows[at].top == (if at == before.size { top } else { rows[at - 1].bottom })
        and is_row_of(block, rows[at])
    }
}

pub spec fn is_in_order(rows: [Row]) -> Bool {
  every later in 0..rows.size {
    every at in 0..later { is_before(place_above(rows[at]), place_above(rows[later])) }
  }
}

// A row never needs one of a later block to be in its column.
pub spec fn has_minimums_in_blocks(rows: [Row]) -> Bool {
  every later in 0..rows.size {
    every at in 0..later {
      rows[at].block == rows[later].block or at + rows[at].min_rows <= later
    }
  }
}

pub proof fn rows_run_down(blocks: [Block], rows: [Row]) {
  require are_well_formed(blocks), are_rows_of(blocks, rows)
  claim runs_down(rows)
  claim search.has_ordered_minimums(rows)
  claim is_in_order(rows)
  claim has_minimums_in_blocks(rows)

  blocks_take_their_rows(blocks, rows)
}

pub proof fn rows_are_in_order(blocks: [Block], rows: [Row]) {
  require are_rows_of(blocks, rows)
  claim is_in_order(rows)
}

proof fn blocks_take_their_rows(blocks: [Block], rows: [Row]) {
  require are_rows_of(blocks, rows)
  claim every later in 0..rows.size {
    every at in 0..later {
      if rows[at].block == rows[later].block {
        later - at == rows[later].line - rows[at].line
      } else {
        rows[at].block < rows[later].block
          and later - at >= blocks[rows[at].block].lines.size - rows[at].line
      }
    }
  }
}

// The next `line_count` lines of a row's block are the next rows, if the rows go that far.
pub proof fn lines_are_rows(blocks: [Block], rows: [Row], at: Int, line_count: Int) {
  require are_rows_of(blocks, rows), 0 <= at < rows.size
  require 0 < line_count <= blocks[rows[at].block].lines.size - rows[at].line

  spec row = rows[at]
  spec last = at + line_count - 1

  require last < rows.size or not is_before(place_below(blocks, rows[rows.size - 1]), Place {
    block: row.block,
    line: row.line + line_count,
  })

  claim last < rows.size
    and rows[last].block == row.block
    and rows[last].line == row.line + line_count - 1
    and rows[last].bottom - row.top
      == blocks[row.block].lines[row.line..row.line + line_count].sum()

  decreases line_count

  if line_count > 1 { lines_are_rows(blocks, rows, at, line_count - 1) }
}

// Some of the rows are the lines between the places at their ends.
pub proof fn slice_is_rows(blocks: [Block], rows: [Row], start: Int, end: Int) {
  require are_rows_of(blocks, rows), runs_down(rows), 0 <= start < end <= rows.size

  spec slice = rows[start..end]
  spec first = place_at(blocks, rows, start)
  spec last = place_at(blocks, rows, end)
  claim are_rows_between(blocks, first, last, slice) and is_before(first, last)
  claim runs_down(slice)
  claim if search.has_ordered_minimums(rows) { search.has_ordered_minimums(slice) }

  rows_are_in_order(blocks, rows)
}
