// Balances one stretch of blocks.

import ./cutting
import ./flow { are_rows_between, are_rows_of, can_cut, place_above, place_below }
import ./input { Block }
import ./leveling
import ./output { Stretch }
import ./reach
import ./rules { Place, block_start, cut_before }
import ./search { Row }
import ./proofs/arrangements
import ./proofs/bounds
import ./proofs/stretch_parts

// Pours the rows into columns that start at `top`. They may begin and end within a paragraph.
pub fn pour(blocks: [Block], rows: [Row], column_count: Int, top: Int) -> Stretch {
  proved require are_rows_of(blocks, rows) and rows[0].min_rows <= rows.size

  spec first = place_above(rows[0])
  spec end = place_below(blocks, rows[rows.size - 1])
  spec depth = bounds.depth(blocks, rows[rows.size - 1].block + 1)
  proved require can_cut(blocks, first) and can_cut(blocks, end)
  proved require bounds.fit_an_int(blocks) and column_count > 0
  proved require 0 <= top <= bounds.depth(blocks, first.block)
  claim result.height >= 0 and top + result.height <= depth
  claim every pieces in result.columns { bounds.are_pieces_within(blocks, pieces) }
  claim not search.can_hold(rows, 0, column_count, result.height - 1)
  claim result.top == top and rules.is_balanced(blocks, first, end, column_count, result)
  claim never panics

  proof flow.rows_run_down(blocks, rows)
  proof bounds.rows_are_within(blocks, rows)
  height = search.least_height(rows, column_count)
  used = search.usable_columns(rows, column_count, height)
  least = search.best_shortest_column(rows, used, height)
  chosen = search.choose_breaks(rows, used, least, height)
  breaks = leveling.level_parts(rows, chosen, proof_only(least), height)
  columns = cutting.cut_columns(blocks, rows, breaks, top, proof_only(least), proof_only(height))

  // The foot of the tallest column won't do, since that column may only be full because a tall
  // block elsewhere gave it the room.
  limiting_block = if height > 0 {
    some(first_misfit(rows, column_count, height - 1))
  } else {
    none
  }

  proof arrangements.search_misses_nothing(blocks, first, end, rows, column_count, top, height - 1)
  proof arrangements.arrangements_fill(blocks, first, end, rows, top, 0, height)
  proof arrangements.arrangements_fill(blocks, first, end, rows, top, least + 1, height)
  spec limit = limiting_block else first.block
  proof prefix_decides(blocks, first, end, rows, limit, column_count, top, height - 1)
  proof prefix_decides(blocks, first, end, rows, limit + 1, column_count, top, height - 1)

  stretch = Stretch { top, height, columns, limiting_block }
  proof arrangements.least_height_is_reached(blocks, first, end, column_count, stretch)
  proof stretch_parts.parts_are_level(blocks, first, end, rows, breaks, least, stretch)
  stretch
}

// The first block that doesn't fit in these columns along with those before it.
pub fn first_misfit(rows: [Row], column_count: Int, height: Int) -> Size {
  proved require search.runs_down(rows) and search.has_ordered_minimums(rows) and column_count > 0
  proved require flow.is_in_order(rows) and flow.has_minimums_in_blocks(rows) and rows.size > 0
  proved require not search.can_hold(rows, 0, column_count, height)
  claim rows[0].block <= result <= rows[rows.size - 1].block
  claim not holds_before(rows, result + 1, column_count, height)
  claim result == rows[0].block or holds_before(rows, result, column_count, height)
  claim never panics

  // A column that gets to the end of a block has all the lines that it needs, so the blocks before
  // the first row that no column gets to do fit. If they get to every row, it's the last piece
  // that's short of lines.
  reached = reach.columns_needed(rows, column_count, height).size - 1
  block = rows[min(reached, rows.size - 1)].block
  prove rows_before(rows, block + 1) > min(reached, rows.size - 1)
  prove reach.is_clean_end(rows, rows_before(rows, block))
  block
}

pub spec fn rows_before(rows: [Row], block: Int) -> Int {
  rows.find_where(row => row.block >= block) else rows.size
}

pub spec fn holds_before(rows: [Row], block: Int, column_count: Int, height: Int) -> Bool {
  search.can_hold(rows[..rows_before(rows, block)], 0, column_count, height)
}

// Searching the rows before a block is as good as searching the blocks before it by themselves.
proof fn prefix_decides(
  blocks: [Block],
  first: Place,
  end: Place,
  rows: [Row],
  block: Int,
  column_count: Int,
  top: Int,
  height: Int,
) {
  require bounds.fit_an_int(blocks), 0 <= top <= bounds.depth(blocks, first.block)
  require cutting.suit_code(blocks, rows, top, height)
  require are_rows_between(blocks, first, end, rows), flow.is_in_order(rows)
  require can_cut(blocks, first), can_cut(blocks, end)

  spec sooner = cut_before(end, block)
  claim if block > first.block {
    holds_before(rows, block, column_count, height)
      == rules.can_arrange(blocks, first, sooner, column_count, top, height)
  }

  if block > first.block {
    prefix = rows[..rows_before(rows, block)]

    // No row depends on a later block.
    prove are_rows_between(blocks, first, sooner, prefix)
    arrangements.search_misses_nothing(blocks, first, sooner, prefix, column_count, top, height)
    if search.can_hold(prefix, 0, column_count, height) {
      flow.rows_run_down(blocks, prefix)
      bounds.rows_are_within(blocks, prefix)
      cutting.arrange_rest(blocks, prefix, [], 0, column_count, top, height)
    }
  }
}

// The same goes for the galley's rows, and the blocks before one as a caller would give them.
pub proof fn first_blocks_decide(blocks: [Block], rows: [Row], block: Int, height: Int) {
  require bounds.fit_an_int(blocks),
    cutting.suit_code(blocks, rows, 0, height),
    0 <= block <= blocks.size
  require are_rows_between(blocks, block_start(0), block_start(blocks.size), rows),
    flow.is_in_order(rows)
  claim (block == 0 or holds_before(rows, block, Int.max_value(), height))
    == rules.fit_single_columns(blocks[..block], height)

  if block > 0 {
    fewer = blocks[..block]
    prefix = rows[..rows_before(rows, block)]
    bounds.depth_grows(blocks)
    prove fewer[..fewer.size] == fewer and bounds.fit_an_int(fewer)
    prove are_rows_between(blocks, block_start(0), block_start(block), prefix)
    prove every row in prefix { row.block < block }
    prove are_rows_between(fewer, block_start(0), block_start(block), prefix)
    prefix_decides(
      fewer,
      block_start(0),
      block_start(block),
      prefix,
      block,
      Int.max_value(),
      0,
      height,
    )
    prove prefix[..rows_before(prefix, block)] == prefix
  }
}

// If the galley's rows before a block fit, so do those before an earlier one.
pub proof fn fewer_blocks_are_held(
  blocks: [Block],
  rows: [Row],
  sooner: Int,
  block: Int,
  height: Int,
) {
  spec first = block_start(0)
  spec end = block_start(blocks.size)

  require bounds.fit_an_int(blocks),
    cutting.suit_code(blocks, rows, 0, height),
    sooner <= block <= blocks.size
  require are_rows_between(blocks, first, end, rows), flow.is_in_order(rows)

  claim if sooner > 0 and holds_before(rows, block, Int.max_value(), height) {
    holds_before(rows, sooner, Int.max_value(), height)
  }

  prefix_decides(blocks, first, end, rows, block, Int.max_value(), 0, height)
  prefix_decides(blocks, first, end, rows, sooner, Int.max_value(), 0, height)
  arrangements.fewer_blocks_fit(blocks, first, block_start(block), Int.max_value(), 0, height)
}
