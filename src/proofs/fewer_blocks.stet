// Shows what follows when the blocks from some point on are left out. That's what makes a limiting
// block, or the one that a refusal names, the first that doesn't fit.

import ../cutting
import ../flow { are_rows_between, can_cut }
import ../input { Block }
import ../rules { Place, block_start, can_arrange, cut_before, is_arrangement }
import ../search { Row }
import ../stretches { Piece }
import ./arrangements
import ./bounds

pub spec fn rows_before(rows: [Row], block: Int) -> Int {
  rows.find_where(row => row.block >= block) else rows.size
}

pub spec fn holds_before(rows: [Row], block: Int, column_count: Int, height: Int) -> Bool {
  search.can_hold(rows[..rows_before(rows, block)], 0, column_count, height)
}

// Searching the rows before a block is as good as searching the blocks before it by themselves.
pub proof fn prefix_decides(
  blocks: [Block],
  first: Place,
  end: Place,
  rows: [Row],
  block: Int,
  column_count: Int,
  top: Int,
  height: Int,
) {
  require bounds.fit_an_int(blocks), 0 <= top <= bounds.depth(blocks, first.block)
  require cutting.fit_runtime_limits(blocks, rows, top, height)
  require are_rows_between(blocks, first, end, rows), flow.is_in_order(rows)
  require can_cut(blocks, first), can_cut(blocks, end)

  spec sooner = cut_before(end, block)
  claim if block > first.block {
    holds_before(rows, block, column_count, height)
      == can_arrange(blocks, first, sooner, column_count, top, height)
  }

  if block > first.block {
    prefix = rows[..rows_before(rows, block)]

    // No row depends on a later block.
    prove are_rows_between(blocks, first, sooner, prefix)
    arrangements.search_misses_nothing(blocks, first, sooner, prefix, column_count, top, height)
    if search.can_hold(prefix, 0, column_count, height) {
      flow.rows_run_down(blocks, prefix)
      bounds.rows_are_within(blocks, prefix)
      cutting.arrange_rest(blocks, prefix, [], 0, column_count, top, height)
    }
  }
}

// The same goes for the galley's rows, and the blocks before one as a caller would give them.
pub proof fn first_blocks_decide(blocks: [Block], rows: [Row], block: Int, height: Int) {
  require bounds.fit_an_int(blocks),
    cutting.fit_runtime_limits(blocks, rows, 0, height),
    0 <= block <= blocks.size
  require are_rows_between(blocks, block_start(0), block_start(blocks.size), rows),
    flow.is_in_order(rows)
  claim (block == 0 or holds_before(rows, block, Int.max_value(), height))
    == rules.fit_single_columns(blocks[..block], height)

  if block > 0 {
    fewer = blocks[..block]
    prefix = rows[..rows_before(rows, block)]
    bounds.depth_grows(blocks)
    prove fewer[..fewer.size] == fewer and bounds.fit_an_int(fewer)
    prove are_rows_between(blocks, block_start(0), block_start(block), prefix)
    prove every row in prefix { row.block < block }
    prove are_rows_between(fewer, block_start(0), block_start(block), prefix)
    prefix_decides(
      fewer,
      block_start(0),
      block_start(block),
      prefix,
      block,
      Int.max_value(),
      0,
      height,
    )
    prove prefix[..rows_before(prefix, block)] == prefix
  }
}

// If the galley's rows before a block fit, so do those before an earlier one.
pub proof fn fewer_blocks_are_held(
  blocks: [Block],
  rows: [Row],
  sooner: Int,
  block: Int,
  height: Int,
) {
  spec first = block_start(0)
  spec end = block_start(blocks.size)

  require bounds.fit_an_int(blocks),
    cutting.fit_runtime_limits(blocks, rows, 0, height),
    sooner <= block <= blocks.size
  require are_rows_between(blocks, first, end, rows), flow.is_in_order(rows)

  claim if sooner > 0 and holds_before(rows, block, Int.max_value(), height) {
    holds_before(rows, sooner, Int.max_value(), height)
  }

  prefix_decides(blocks, first, end, rows, block, Int.max_value(), 0, height)
  prefix_decides(blocks, first, end, rows, sooner, Int.max_value(), 0, height)
  fewer_blocks_fit(blocks, first, block_start(block), Int.max_value(), 0, height)
}

pub proof fn more_blocks_need_the_height(
  blocks: [Block],
  first: Place,
  end: Place,
  block: Int,
  column_count: Int,
  top: Int,
  height: Int,
) {
  require first.block < block
  require not can_arrange(blocks, first, cut_before(end, block), column_count, top, height - 1)
  claim every later in block..=end.block + 1 {
    every shorter in 0..height {
      not can_arrange(blocks, first, cut_before(end, later), column_count, top, shorter)
    }
  } by {
    // If they fit, so would the lines before `block`.
    fewer_blocks_fit(blocks, first, cut_before(end, later), column_count, top, shorter)

    // And so they would at one unit less than `height`.
    taller_columns_arrange(
      blocks,
      first,
      cut_before(end, block),
      column_count,
      top,
      shorter,
      height - 1,
    )
  }
}

pub proof fn fewer_blocks_fit(
  blocks: [Block],
  first: Place,
  end: Place,
  column_count: Int,
  top: Int,
  height: Int,
) {
  claim every sooner in first.block + 1..=end.block {
    if can_arrange(blocks, first, end, column_count, top, height) {
      can_arrange(blocks, first, block_start(sooner), column_count, top, height)
    }
  } by {
    prove every columns: List<List<Piece>> {
      if columns.size <= column_count and is_arrangement(blocks, first, end, columns, top, height) {
        can_arrange(blocks, first, block_start(sooner), column_count, top, height)
      }
    } by {
      cut_short(blocks, first, end, columns, column_count, top, height, sooner, 0, 0)
    }
  }
}

// Reads on from a piece to the one that ends the blocks before `sooner`, and drops the rest.
proof fn cut_short(
  blocks: [Block],
  first: Place,
  end: Place,
  columns: [List<Piece>],
  column_count: Int,
  top: Int,
  height: Int,
  sooner: Int,
  column: Int,
  at: Int,
) {
  require is_arrangement(blocks, first, end, columns, top, height), sooner <= end.block
  require columns.size <= min(column_count, Size.max_items()),
    every pieces in columns { pieces.size <= Size.max_items() }
  require 0 <= column < columns.size, 0 <= at < columns[column].size
  require every left in 0..column {
    every piece in columns[left] { piece.block < sooner }
  }

  require every index in 0..=at { columns[column][index].block < sooner }
  claim can_arrange(blocks, first, block_start(sooner), column_count, top, height)
  decreases (columns.size - column, columns[column].size - at)

  pieces = columns[column]
  if rules.ends_block(blocks, pieces[at], sooner - 1) {
    kept = columns[..column] + [pieces[..at + 1]]
    prove kept.size <= column_count
      and is_arrangement(blocks, first, block_start(sooner), kept, top, height)
  } else if at + 1 < pieces.size {
    cut_short(blocks, first, end, columns, column_count, top, height, sooner, column, at + 1)
  } else {
    cut_short(blocks, first, end, columns, column_count, top, height, sooner, column + 1, 0)
  }
}

// The rules only say that one unit less won't do. This is why no smaller height will.
proof fn taller_columns_arrange(
  blocks: [Block],
  first: Place,
  end: Place,
  column_count: Int,
  top: Int,
  height: Int,
  taller: Int,
) {
  require height <= taller
  claim if can_arrange(blocks, first, end, column_count, top, height) {
    can_arrange(blocks, first, end, column_count, top, taller)
  }
}
