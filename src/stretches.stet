// Balances one stretch of blocks.

import ./flow { are_rows_between, are_rows_of, can_cut, place_above, place_below }
import ./forcing { can_skip }
import ./input { Block }
import ./leveling
import ./output { Piece, Stretch }
import ./reach
import ./rules { Place, block_start, cut_before, is_before }
import ./search { Row }
import ./proofs/arrangements
import ./proofs/bounds
import ./proofs/stretch_parts

// Pours the rows into columns that start at `top`. They may begin and end within a paragraph.
pub fn pour(blocks: [Block], rows: [Row], column_count: Int, top: Int) -> Stretch {
  proved require are_rows_of(blocks, rows) and rows[0].min_rows <= rows.size

  spec first = place_above(rows[0])
  spec end = place_below(blocks, rows[rows.size - 1])
  spec depth = bounds.depth(blocks, rows[rows.size - 1].block + 1)
  proved require can_cut(blocks, first) and can_cut(blocks, end)
  proved require bounds.fit_an_int(blocks) and column_count > 0
  proved require 0 <= top <= bounds.depth(blocks, first.block)
  claim result.height >= 0 and top + result.height <= depth
  claim every pieces in result.columns { bounds.are_pieces_within(blocks, pieces) }
  claim not search.can_hold(rows, 0, column_count, result.height - 1)
  claim result.top == top and rules.is_balanced(blocks, first, end, column_count, result)
  claim never panics

  proof flow.rows_run_down(blocks, rows)
  proof bounds.rows_are_within(blocks, rows)
  height = search.least_height(rows, column_count)
  used = search.usable_columns(rows, column_count, height)
  least = search.best_shortest_column(rows, used, height)
  chosen = search.choose_breaks(rows, used, least, height)
  breaks = leveling.level_parts(rows, chosen, proof_only(least), height)
  columns = cut_columns(blocks, rows, breaks, top, proof_only(least), proof_only(height))

  // The foot of the tallest column won't do, since that column may only be full because a tall
  // block elsewhere gave it the room.
  limiting_block = if height > 0 {
    some(first_misfit(rows, column_count, height - 1))
  } else {
    none
  }

  proof arrangements.search_misses_nothing(blocks, first, end, rows, column_count, top, height - 1)
  proof arrangements.arrangements_fill(blocks, first, end, rows, top, 0, height)
  proof arrangements.arrangements_fill(blocks, first, end, rows, top, least + 1, height)
  spec limit = limiting_block else first.block
  proof prefix_decides(blocks, first, end, rows, limit, column_count, top, height - 1)
  proof prefix_decides(blocks, first, end, rows, limit + 1, column_count, top, height - 1)

  stretch = Stretch { top, height, columns, limiting_block }
  proof arrangements.least_height_is_reached(blocks, first, end, column_count, stretch)
  proof stretch_parts.parts_are_level(blocks, first, end, rows, breaks, least, stretch)
  stretch
}

// The first block that doesn't fit in these columns along with those before it.
pub fn first_misfit(rows: [Row], column_count: Int, height: Int) -> Size {
  proved require search.runs_down(rows) and search.has_ordered_minimums(rows) and column_count > 0
  proved require flow.is_in_order(rows) and flow.has_minimums_in_blocks(rows) and rows.size > 0
  proved require not search.can_hold(rows, 0, column_count, height)
  claim rows[0].block <= result <= rows[rows.size - 1].block
  claim not holds_before(rows, result + 1, column_count, height)
  claim result == rows[0].block or holds_before(rows, result, column_count, height)
  claim never panics

  // A column that gets to the end of a block has all the lines that it needs, so the blocks before
  // the first row that no column gets to do fit. If they get to every row, it's the last piece
  // that's short of lines.
  reached = reach.columns_needed(rows, column_count, height).size - 1
  block = rows[min(reached, rows.size - 1)].block
  prove rows_before(rows, block + 1) > min(reached, rows.size - 1)
  prove reach.is_clean_end(rows, rows_before(rows, block))
  block
}

fn cut_columns(
  blocks: [Block],
  rows: [Row],
  breaks: [Size],
  top: Int,
  least: ProofOnly<Int>,
  height: ProofOnly<Int>,
) -> List<List<Piece>> {
  proved require is_flow(blocks, rows, top)
  proved require search.are_breaks(rows, breaks, least, height)
    and breaks[breaks.size - 1] == rows.size
  claim every pieces in result { bounds.are_pieces_within(blocks, pieces) }
  claim result.size == breaks.size - 1 and are_cut_at(rows, breaks, result, top)
  claim every pieces in result { rules.column_height(pieces, top) >= least }
  claim rules.is_arrangement(
    blocks,
    place_above(rows[0]),
    place_below(blocks, rows[rows.size - 1]),
    result,
    top,
    height,
  )
  claim never panics

  var columns = List<List<Piece>>()
  for at in 0..breaks.size - 1 {
    invariant if at > 0 {
      starts_at(columns[0], rows, 0) and ends_at(columns[at - 1], rows, breaks[at])
    }

    column = cut_pieces(blocks, rows, breaks[at], breaks[at + 1], top, height)
    prove if at > 0 { rules.follows_across(blocks, columns[at - 1], column) }
    columns.push(column)
  }

  columns
}

// Returns the pieces of the column that holds the rows from `start` up to `end`.
fn cut_pieces(
  blocks: [Block],
  rows: [Row],
  start: Size,
  end: Size,
  top: Int,
  height: ProofOnly<Int>,
) -> List<Piece> {
  proved require is_flow(blocks, rows, top) and search.is_run(rows, start, end, height)
  claim result.size <= end - start and bounds.are_pieces_within(blocks, result)
  claim terminates
  claim rules.is_column(blocks, result, top, height)
  claim starts_at(result, rows, start) and ends_at(result, rows, end)
  claim rules.column_height(result, top) == rows[end - 1].bottom - rows[start].top
  claim end_within(blocks, result, rows)
  claim never panics

  proof bounds.depth_grows(blocks)
  var pieces = List<Piece>(), at = start
  while at < end {
    invariant start <= at <= end and bounds.are_pieces_within(blocks, pieces)
    invariant if at == start {
      pieces.size == 0
    } else {
      rules.is_column(blocks, pieces, top, height)
        and starts_at(pieces, rows, start)
        and ends_at(pieces, rows, at)
        and pieces[pieces.size - 1].top + pieces[pieces.size - 1].height
          == top + rows[at - 1].bottom - rows[start].top
        and (at == end or rows[at].line == 0)
    }

    row = rows[at]
    line_count = min(blocks[row.block].lines.size - row.line, end - at)
    proof flow.lines_are_rows(blocks, rows, at, line_count)
    next = Piece {
      block: row.block,
      first_line: row.line,
      end_line: row.line + line_count,
      top: top + (row.top - rows[start].top),
      height: rows[at + line_count - 1].bottom - row.top,
    }

    prove rules.is_piece(blocks, next)
    prove if at > start { rules.follows_down(blocks, pieces[pieces.size - 1], next) }
    pieces.push(next)
    at += line_count
  }

  pieces
}

pub spec fn is_flow(blocks: [Block], rows: [Row], top: Int) -> Bool {
  are_rows_of(blocks, rows)
    and can_cut(blocks, place_above(rows[0]))
    and can_cut(blocks, place_below(blocks, rows[rows.size - 1]))
    and search.runs_down(rows)
    and flow.is_in_order(rows)
    and bounds.fit_an_int(blocks)
    and top >= 0
    and bounds.are_rows_within(blocks, rows, top)
}

// Each column starts at its break, and is as tall as the rows up to the next.
pub spec fn are_cut_at(rows: [Row], breaks: [Size], columns: [List<Piece>], top: Int) -> Bool {
  columns.size < breaks.size and every at in 0..columns.size {
    starts_at(columns[at], rows, breaks[at])
      and rules.column_height(columns[at], top)
        == leveling.column_height(rows, breaks[at], breaks[at + 1])
  }
}

spec fn starts_at(pieces: [Piece], rows: [Row], start: Int) -> Bool {
  pieces.size > 0
    and 0 <= start < rows.size
    and pieces[0].block == rows[start].block
    and pieces[0].first_line == rows[start].line
}

spec fn ends_at(pieces: [Piece], rows: [Row], end: Int) -> Bool {
  pieces.size > 0
    and 0 < end <= rows.size
    and pieces[pieces.size - 1].block == rows[end - 1].block
    and pieces[pieces.size - 1].end_line == rows[end - 1].line + 1
}

// No piece goes on past the last row.
spec fn end_within(blocks: [Block], pieces: [Piece], rows: [Row]) -> Bool {
  rows.last() is some(last) and every piece in pieces {
    not is_before(place_below(blocks, last), rules.end_of(blocks, piece))
  }
}

pub spec fn rows_before(rows: [Row], block: Int) -> Int {
  rows.find_where(row => row.block >= block) else rows.size
}

pub spec fn holds_before(rows: [Row], block: Int, column_count: Int, height: Int) -> Bool {
  search.can_hold(rows[..rows_before(rows, block)], 0, column_count, height)
}

// A proof's lists and numbers have no limits. These are small enough to pass to `cut_pieces`.
pub spec fn suit_code(blocks: [Block], rows: [Row], top: Int, height: Int) -> Bool {
  max(blocks.size, rows.size) <= Size.max_items()
    and top <= Int.max_value()
    and Int.min_value() <= height <= Int.max_value()
}

// Searching the rows before a block is as good as searching the blocks before it by themselves.
proof fn prefix_decides(
  blocks: [Block],
  first: Place,
  end: Place,
  rows: [Row],
  block: Int,
  column_count: Int,
  top: Int,
  height: Int,
) {
  require bounds.fit_an_int(blocks), 0 <= top <= bounds.depth(blocks, first.block)
  require suit_code(blocks, rows, top, height)
  require are_rows_between(blocks, first, end, rows), flow.is_in_order(rows)
  require can_cut(blocks, first), can_cut(blocks, end)

  spec sooner = cut_before(end, block)
  claim if block > first.block {
    holds_before(rows, block, column_count, height)
      == rules.can_arrange(blocks, first, sooner, column_count, top, height)
  }

  if block > first.block {
    prefix = rows[..rows_before(rows, block)]

    // No row depends on a later block.
    prove are_rows_between(blocks, first, sooner, prefix)
    arrangements.search_misses_nothing(blocks, first, sooner, prefix, column_count, top, height)
    if search.can_hold(prefix, 0, column_count, height) {
      flow.rows_run_down(blocks, prefix)
      bounds.rows_are_within(blocks, prefix)
      arrange_rest(blocks, prefix, [], 0, column_count, top, height)
    }
  }
}

// The same goes for the galley's rows, and the blocks before one as a caller would give them.
pub proof fn first_blocks_decide(blocks: [Block], rows: [Row], block: Int, height: Int) {
  require bounds.fit_an_int(blocks), suit_code(blocks, rows, 0, height), 0 <= block <= blocks.size
  require are_rows_between(blocks, block_start(0), block_start(blocks.size), rows),
    flow.is_in_order(rows)
  claim (block == 0 or holds_before(rows, block, Int.max_value(), height))
    == rules.fit_single_columns(blocks[..block], height)

  if block > 0 {
    fewer = blocks[..block]
    prefix = rows[..rows_before(rows, block)]
    bounds.depth_grows(blocks)
    prove fewer[..fewer.size] == fewer and bounds.fit_an_int(fewer)
    prove are_rows_between(blocks, block_start(0), block_start(block), prefix)
    prove every row in prefix { row.block < block }
    prove are_rows_between(fewer, block_start(0), block_start(block), prefix)
    prefix_decides(
      fewer,
      block_start(0),
      block_start(block),
      prefix,
      block,
      Int.max_value(),
      0,
      height,
    )
    prove prefix[..rows_before(prefix, block)] == prefix
  }
}

// If the galley's rows before a block fit, so do those before an earlier one.
pub proof fn fewer_blocks_are_held(
  blocks: [Block],
  rows: [Row],
  sooner: Int,
  block: Int,
  height: Int,
) {
  spec first = block_start(0)
  spec end = block_start(blocks.size)

  require bounds.fit_an_int(blocks),
    suit_code(blocks, rows, 0, height),
    sooner <= block <= blocks.size
  require are_rows_between(blocks, first, end, rows), flow.is_in_order(rows)

  claim if sooner > 0 and holds_before(rows, block, Int.max_value(), height) {
    holds_before(rows, sooner, Int.max_value(), height)
  }

  prefix_decides(blocks, first, end, rows, block, Int.max_value(), 0, height)
  prefix_decides(blocks, first, end, rows, sooner, Int.max_value(), 0, height)
  arrangements.fewer_blocks_fit(blocks, first, block_start(block), Int.max_value(), 0, height)
}

// The columns follow the rules, and hold the rows before `end`.
spec fn hold_rows(
  blocks: [Block],
  rows: [Row],
  columns: [List<Piece>],
  end: Int,
  top: Int,
  height: Int,
) -> Bool {
  if columns.size == 0 { return end == 0 }

  columns.size <= end
    and starts_at(columns[0], rows, 0)
    and ends_at(columns[columns.size - 1], rows, end)
    and (every pieces in columns {
      pieces.size <= rows.size
        and rules.is_column(blocks, pieces, top, height)
        and end_within(blocks, pieces, rows)
    })
    and every at in 1..columns.size { rules.follows_across(blocks, columns[at - 1], columns[at]) }
}

// If the search can hold the rows from `start` on, cutting them at its breaks finishes an
// arrangement.
proof fn arrange_rest(
  blocks: [Block],
  rows: [Row],
  columns: [List<Piece>],
  start: Int,
  column_count: Int,
  top: Int,
  height: Int,
) {
  require is_flow(blocks, rows, top), hold_rows(blocks, rows, columns, start, top, height)
  require search.can_hold(rows, start, column_count - columns.size, height)
  require suit_code(blocks, rows, top, height)

  spec first = place_above(rows[0])
  spec end = place_below(blocks, rows[rows.size - 1])
  claim rules.can_arrange(blocks, first, end, column_count, top, height)

  decreases rows.size - start

  if start < rows.size {
    prove every next in 0..rows.size + 1 {
      if search.is_run(rows, start, next, height)
          and search.can_hold(rows, next, column_count - columns.size - 1, height) {
        rules.can_arrange(blocks, first, end, column_count, top, height)
      }
    } by {
      // The code that cuts a real column also cuts the one that shows an arrangement to exist.
      column = cut_pieces(blocks, rows, start, next, top, proof_only(height))
      arrange_rest(blocks, rows, columns + [column], next, column_count, top, height)
    }
  }
}

// So does cutting them at breaks that skip the row at `at`, and then no column starts with it.
pub proof fn arrange_without(
  blocks: [Block],
  rows: [Row],
  columns: [List<Piece>],
  start: Int,
  at: Int,
  top: Int,
  height: Int,
) {
  require is_flow(blocks, rows, top), hold_rows(blocks, rows, columns, start, top, height)
  require 0 <= at < rows.size, can_skip(rows, start, at, height)
  require suit_code(blocks, rows, top, height)
  require every pieces in columns { not starts_at(pieces, rows, at) }

  spec first = place_above(rows[0])
  spec end = place_below(blocks, rows[rows.size - 1])
  spec is_forced = rules.is_forced(blocks, first, end, top, height, place_above(rows[at]))
  claim not is_forced

  decreases rows.size - start

  if start < rows.size {
    prove every next in 0..rows.size + 1 {
      if search.is_run(rows, start, next, height) and can_skip(rows, next, at, height) {
        not is_forced
      }
    } by {
      column = cut_pieces(blocks, rows, start, next, top, proof_only(height))
      arrange_without(blocks, rows, columns + [column], next, at, top, height)
    }
  } else {
    prove rules.is_arrangement(blocks, first, end, columns, top, height)
    prove not rules.has_break(columns, end, place_above(rows[at]))
  }
}
