// Shows that the search over rows considers every arrangement that the rules allow, and what
// follows from that about a stretch's height and its limiting block.

import ../flow { are_rows_between }
import ../forcing { can_skip }
import ../input { Block }
import ../output { Piece, Stretch }
import ../rules { Place, block_start, can_arrange, cut_before, is_arrangement }
import ../search { Row, can_fill, can_hold }
import ../stretches
import ./bounds
import ./no_overlap

pub proof fn search_misses_nothing(
  blocks: [Block],
  first: Place,
  end: Place,
  rows: [Row],
  column_count: Int,
  top: Int,
  height: Int,
) {
  require are_rows_between(blocks, first, end, rows)
  claim if can_arrange(blocks, first, end, column_count, top, height) {
    can_hold(rows, 0, column_count, height)
  }

  prove every columns: List<List<Piece>> {
    if columns.size <= column_count and is_arrangement(blocks, first, end, columns, top, height) {
      can_hold(rows, 0, column_count, height)
    }
  } by {
    follow_pieces(blocks, first, end, rows, columns, column_count, top, 0, height, Cursor {
      column: 0,
      piece: 0,
      start: 0,
      row: 0,
    })
  }
}

// Every column is at least this high.
spec fn all_reach(columns: [List<Piece>], top: Int, least: Int) -> Bool {
  least <= 0 or every pieces in columns { rules.column_height(pieces, top) >= least }
}

pub proof fn arrangements_fill(
  blocks: [Block],
  first: Place,
  end: Place,
  rows: [Row],
  top: Int,
  least: Int,
  height: Int,
) {
  require are_rows_between(blocks, first, end, rows), search.runs_down(rows)
  claim every columns: List<List<Piece>> {
    if is_arrangement(blocks, first, end, columns, top, height) and all_reach(columns, top, least) {
      can_fill(rows, 0, columns.size, least, height)
    }
  } by {
    head = Cursor { column: 0, piece: 0, start: 0, row: 0 }
    follow_pieces(blocks, first, end, rows, columns, columns.size, top, least, height, head)
  }
}

pub proof fn arrangements_skip(
  blocks: [Block],
  first: Place,
  end: Place,
  rows: [Row],
  top: Int,
  height: Int,
  row: Int,
) {
  require are_rows_between(blocks, first, end, rows), 0 <= row < rows.size
  claim every columns: List<List<Piece>> {
    if is_arrangement(blocks, first, end, columns, top, height)
        and not rules.has_break(columns, end, flow.place_above(rows[row])) {
      can_skip(rows, 0, row, height)
    }
  } by {
    head = Cursor { column: 0, piece: 0, start: 0, row: 0 }
    follow_pieces(blocks, first, end, rows, columns, columns.size, top, 0, height, head)
  }
}

// A piece of an arrangement, with the rows at which its column starts and at which it does.
spec data Cursor { column: Int, piece: Int, start: Int, row: Int }

spec fn is_cursor(rows: [Row], columns: [List<Piece>], top: Int, at: Cursor) -> Bool {
  if not (0 <= at.column < columns.size and 0 <= at.piece < columns[at.column].size) {
    return false
  }

  piece = columns[at.column][at.piece]

  0 <= at.start <= at.row < rows.size
    and search.is_break(rows, at.start)
    and (at.row == at.start or at.row - at.start >= rows[at.start].min_rows)
    and rules.start_of(columns[at.column][0]) == flow.place_above(rows[at.start])
    and piece.block == rows[at.row].block
    and piece.first_line == rows[at.row].line
    and piece.top - top == rows[at.row].top - rows[at.start].top
}

// Reads the arrangement a piece at a time, and finds each of its columns to be a run of rows.
proof fn follow_pieces(
  blocks: [Block],
  first: Place,
  end: Place,
  rows: [Row],
  columns: [List<Piece>],
  column_count: Int,
  top: Int,
  least: Int,
  height: Int,
  at: Cursor,
) {
  require are_rows_between(blocks, first, end, rows), is_cursor(rows, columns, top, at)
  require is_arrangement(blocks, first, end, columns, top, height), columns.size <= column_count
  claim can_hold(rows, at.start, column_count - at.column, height)
  claim if search.runs_down(rows) and all_reach(columns, top, least) {
    can_fill(rows, at.start, columns.size - at.column, least, height)
  }

  claim every skipped in 0..rows.size {
    rules.has_break(columns, end, flow.place_above(rows[skipped]))
      or can_skip(rows, at.start, skipped, height)
  }

  decreases rows.size - at.row

  pieces = columns[at.column]
  piece = pieces[at.piece]
  line_count = piece.end_line - piece.first_line
  row = at.row + line_count
  prove rules.is_column(blocks, pieces, top, height) and rules.is_piece(blocks, piece)
  flow.lines_are_rows(blocks, rows, at.row, line_count)
  flow.rows_are_in_order(blocks, rows)
  prove row - at.start >= rows[at.start].min_rows
  prove rules.has_break(columns, end, flow.place_above(rows[at.start]))
  if at.piece + 1 < pieces.size {
    next = Cursor { ..at, piece: at.piece + 1, row }
    follow_pieces(blocks, first, end, rows, columns, column_count, top, least, height, next)
  } else if at.column + 1 < columns.size {
    prove rules.is_piece(blocks, columns[at.column + 1][0])
    next = Cursor { column: at.column + 1, piece: 0, start: row, row }
    follow_pieces(blocks, first, end, rows, columns, column_count, top, least, height, next)
  } else {
    prove search.is_run(rows, at.start, row, height)
  }
}

// If no column reached the bottom, the same pieces would fit in shorter columns.
pub proof fn least_height_is_reached(
  blocks: [Block],
  first: Place,
  end: Place,
  column_count: Int,
  stretch: Stretch,
) {
  require input.are_well_formed(blocks), stretch.columns.size <= column_count
  require is_arrangement(blocks, first, end, stretch.columns, stretch.top, stretch.height)
  require not can_arrange(blocks, first, end, column_count, stretch.top, stretch.height - 1)
  claim rules.reaches_bottom(stretch)

  prove every pieces in stretch.columns {
    every piece in pieces {
      piece.top + piece.height <= pieces[pieces.size - 1].top + pieces[pieces.size - 1].height
    }
  } by {
    no_overlap.column_runs_down(blocks, pieces, stretch.top, stretch.height)
  }
}

pub proof fn shorter_before_limiting_block(
  blocks: [Block],
  first: Size,
  end: Size,
  column_count: Int,
  stretch: Stretch,
) {
  require bounds.fit_an_int(blocks),
    0 <= stretch.top <= bounds.depth(blocks, first),
    rules.is_balanced(blocks, block_start(first), block_start(end), column_count, stretch)
  claim if stretch.limiting_block is some(block) and block > first {
    if stretches.pour(
      blocks,
      flow.rows_of(blocks, first, block),
      column_count,
      stretch.top,
    ) returns before {
      before.height < stretch.height
    }
  }

  if stretch.limiting_block is some(block) and block > first {
    if stretches.pour(
      blocks,
      flow.rows_of(blocks, first, block),
      column_count,
      stretch.top,
    ) returns before {
      if before.height >= stretch.height {
        taller_columns_hold(
          blocks,
          block_start(first),
          block_start(block),
          column_count,
          stretch.top,
          stretch.height - 1,
          before.height - 1,
        )
      }
    }
  }
}

// The rules only say that one unit less won't do. This is why no smaller height will.
pub proof fn taller_columns_hold(
  blocks: [Block],
  first: Place,
  end: Place,
  column_count: Int,
  top: Int,
  height: Int,
  taller: Int,
) {
  require height <= taller
  claim if can_arrange(blocks, first, end, column_count, top, height) {
    can_arrange(blocks, first, end, column_count, top, taller)
  }
}

pub proof fn more_blocks_need_the_height(
  blocks: [Block],
  first: Place,
  end: Place,
  block: Int,
  column_count: Int,
  top: Int,
  height: Int,
) {
  require first.block < block
  require not can_arrange(blocks, first, cut_before(end, block), column_count, top, height - 1)
  claim every later in block..=end.block + 1 {
    every shorter in 0..height {
      not can_arrange(blocks, first, cut_before(end, later), column_count, top, shorter)
    }
  } by {
    // If they fit, so would the lines before `block`.
    fewer_blocks_fit(blocks, first, cut_before(end, later), column_count, top, shorter)

    // And so they would at one unit less than `height`.
    taller_columns_hold(
      blocks,
      first,
      cut_before(end, block),
      column_count,
      top,
      shorter,
      height - 1,
    )
  }
}

pub proof fn fewer_blocks_fit(
  blocks: [Block],
  first: Place,
  end: Place,
  column_count: Int,
  top: Int,
  height: Int,
) {
  claim every sooner in first.block + 1..=end.block {
    if can_arrange(blocks, first, end, column_count, top, height) {
      can_arrange(blocks, first, block_start(sooner), column_count, top, height)
    }
  } by {
    prove every columns: List<List<Piece>> {
      if columns.size <= column_count and is_arrangement(blocks, first, end, columns, top, height) {
        can_arrange(blocks, first, block_start(sooner), column_count, top, height)
      }
    } by {
      cut_short(blocks, first, end, columns, column_count, top, height, sooner, 0, 0)
    }
  }
}

// Reads on from a piece to the one that ends the blocks before `sooner`, and drops the rest.
proof fn cut_short(
  blocks: [Block],
  first: Place,
  end: Place,
  columns: [List<Piece>],
  column_count: Int,
  top: Int,
  height: Int,
  sooner: Int,
  column: Int,
  at: Int,
) {
  require is_arrangement(blocks, first, end, columns, top, height), sooner <= end.block
  require columns.size <= min(column_count, Size.max_items()),
    every pieces in columns { pieces.size <= Size.max_items() }
  require 0 <= column < columns.size, 0 <= at < columns[column].size
  require every left in 0..column {
    every piece in columns[left] { piece.block < sooner }
  }

  require every place in 0..=at { columns[column][place].block < sooner }
  claim can_arrange(blocks, first, block_start(sooner), column_count, top, height)
  decreases (columns.size - column, columns[column].size - at)

  pieces = columns[column]
  if rules.ends_block(blocks, pieces[at], sooner - 1) {
    kept = columns[..column] + [pieces[..at + 1]]
    prove kept.size <= column_count
      and is_arrangement(blocks, first, block_start(sooner), kept, top, height)
  } else if at + 1 < pieces.size {
    cut_short(blocks, first, end, columns, column_count, top, height, sooner, column, at + 1)
  } else {
    cut_short(blocks, first, end, columns, column_count, top, height, sooner, column + 1, 0)
  }
}
