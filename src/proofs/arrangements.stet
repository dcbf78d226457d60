// Shows that the search over rows considers every arrangement that the rules allow, and what
// follows from that about a stretch's height.

import ../flow { are_rows_between }
import ../forcing { can_skip }
import ../input { Block }
import ../rules { Place, can_arrange, is_arrangement }
import ../search { Row, can_fill, can_hold }
import ../stretches { Piece, Stretch }
import ./no_overlap

pub proof fn search_misses_nothing(
  blocks: [Block],
  first: Place,
  end: Place,
  rows: [Row],
  column_count: Int,
  top: Int,
  height: Int,
) {
  require are_rows_between(blocks, first, end, rows)
  claim if can_arrange(blocks, first, end, column_count, top, height) {
    can_hold(rows, 0, column_count, height)
  }

  prove every columns: List<List<Piece>> {
    if columns.size <= column_count and is_arrangement(blocks, first, end, columns, top, height) {
      can_hold(rows, 0, column_count, height)
    }
  } by {
    follow_pieces(blocks, first, end, rows, columns, column_count, top, 0, height, Cursor {
      column: 0,
      piece: 0,
      start: 0,
      row: 0,
    })
  }
}

// Every column is at least this high.
spec fn all_reach(columns: [List<Piece>], top: Int, shortest: Int) -> Bool {
  shortest <= 0 or every pieces in columns { rules.column_height(pieces, top) >= shortest }
}

pub proof fn arrangements_fill(
  blocks: [Block],
  first: Place,
  end: Place,
  rows: [Row],
  top: Int,
  shortest: Int,
  height: Int,
) {
  require are_rows_between(blocks, first, end, rows), search.runs_down(rows)
  claim every columns: List<List<Piece>> {
    if is_arrangement(blocks, first, end, columns, top, height)
        and all_reach(columns, top, shortest) {
      can_fill(rows, 0, columns.size, shortest, height)
    }
  } by {
    head = Cursor { column: 0, piece: 0, start: 0, row: 0 }
    follow_pieces(blocks, first, end, rows, columns, columns.size, top, shortest, height, head)
  }
}

pub proof fn arrangements_skip(
  blocks: [Block],
  first: Place,
  end: Place,
  rows: [Row],
  top: Int,
  height: Int,
  row: Int,
) {
  require are_rows_between(blocks, first, end, rows), 0 <= row < rows.size
  claim every columns: List<List<Piece>> {
    if is_arrangement(blocks, first, end, columns, top, height)
        and not rules.has_break(columns, end, flow.place_above(rows[row])) {
      can_skip(rows, 0, row, height)
    }
  } by {
    head = Cursor { column: 0, piece: 0, start: 0, row: 0 }
    follow_pieces(blocks, first, end, rows, columns, columns.size, top, 0, height, head)
  }
}

// A piece of an arrangement, with the rows at which its column starts and at which it does.
spec data Cursor { column: Int, piece: Int, start: Int, row: Int }

spec fn is_cursor(rows: [Row], columns: [List<Piece>], top: Int, at: Cursor) -> Bool {
  if not (0 <= at.column < columns.size and 0 <= at.piece < columns[at.column].size) {
    return false
  }

  piece = columns[at.column][at.piece]

  0 <= at.start <= at.row < rows.size
    and search.is_break(rows, at.start)
    and (at.row == at.start or at.row - at.start >= rows[at.start].min_rows)
    and rules.start_of(columns[at.column][0]) == flow.place_above(rows[at.start])
    and piece.block == rows[at.row].block
    and piece.first_line == rows[at.row].line
    and piece.top - top == rows[at.row].top - rows[at.start].top
}

// Reads the arrangement a piece at a time, and finds each of its columns to be a run of rows.
proof fn follow_pieces(
  blocks: [Block],
  first: Place,
  end: Place,
  rows: [Row],
  columns: [List<Piece>],
  column_count: Int,
  top: Int,
  shortest: Int,
  height: Int,
  at: Cursor,
) {
  require are_rows_between(blocks, first, end, rows), is_cursor(rows, columns, top, at)
  require is_arrangement(blocks, first, end, columns, top, height), columns.size <= column_count
  claim can_hold(rows, at.start, column_count - at.column, height)
  claim if search.runs_down(rows) and all_reach(columns, top, shortest) {
    can_fill(rows, at.start, columns.size - at.column, shortest, height)
  }

  claim every skipped in 0..rows.size {
    rules.has_break(columns, end, flow.place_above(rows[skipped]))
      or can_skip(rows, at.start, skipped, height)
  }

  decreases rows.size - at.row

  pieces = columns[at.column]
  piece = pieces[at.piece]
  line_count = piece.end_line - piece.first_line
  row = at.row + line_count
  prove rules.is_column(blocks, pieces, top, height) and rules.is_piece(blocks, piece)
  flow.lines_are_rows(blocks, rows, at.row, line_count)
  flow.rows_are_in_order(blocks, rows)
  prove row - at.start >= rows[at.start].min_rows
  prove rules.has_break(columns, end, flow.place_above(rows[at.start]))
  if at.piece + 1 < pieces.size {
    next = Cursor { ..at, piece: at.piece + 1, row }
    follow_pieces(blocks, first, end, rows, columns, column_count, top, shortest, height, next)
  } else if at.column + 1 < columns.size {
    prove rules.is_piece(blocks, columns[at.column + 1][0])
    next = Cursor { column: at.column + 1, piece: 0, start: row, row }
    follow_pieces(blocks, first, end, rows, columns, column_count, top, shortest, height, next)
  } else {
    prove search.is_run(rows, at.start, row, height)
  }
}

// If no column reached the bottom, the same pieces would fit in shorter columns.
pub proof fn least_height_is_reached(
  blocks: [Block],
  first: Place,
  end: Place,
  column_count: Int,
  stretch: Stretch,
) {
  require input.are_well_formed(blocks), stretch.columns.size <= column_count
  require is_arrangement(blocks, first, end, stretch.columns, stretch.top, stretch.height)
  require not can_arrange(blocks, first, end, column_count, stretch.top, stretch.height - 1)
  claim rules.reaches_bottom(stretch)

  prove every pieces in stretch.columns {
    every piece in pieces {
      piece.top + piece.height <= pieces[pieces.size - 1].top + pieces[pieces.size - 1].height
    }
  } by {
    no_overlap.column_runs_down(blocks, pieces, stretch.top, stretch.height)
  }
}
