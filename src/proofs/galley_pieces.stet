// Shows how the pieces of any layout that follows the rules lie along the galley.

import ../flow { place_at }
import ../galleys { are_all_rows }
import ../input { Block }
import ../rules { Place, end_of, is_before, start_of }
import ../search { Row }
import ../stretches { Piece, Stretch }

// The first row that isn't before this place.
pub spec fn row_at(rows: [Row], place: Place) -> Int {
  opaque

  claim 0 <= result <= rows.size
  claim every at in 0..result { is_before(flow.place_above(rows[at]), place) }
  claim result == rows.size or not is_before(flow.place_above(rows[result]), place)

  rows.find_where(row => not is_before(flow.place_above(row), place)) else rows.size
}

pub proof fn row_is_found(blocks: [Block], rows: [Row], at: Int) {
  require are_all_rows(blocks, rows), 0 <= at <= rows.size
  claim row_at(rows, place_at(blocks, rows, at)) == at
}

// A piece is a run of rows.
pub proof fn piece_is_rows(blocks: [Block], rows: [Row], piece: Piece) {
  require are_all_rows(blocks, rows), rules.is_piece(blocks, piece)

  spec start = row_at(rows, start_of(piece))
  spec end = row_at(rows, end_of(blocks, piece))
  claim start < end and end - start >= rows[start].min_rows
  claim place_at(blocks, rows, start) == start_of(piece)
  claim place_at(blocks, rows, end) == end_of(blocks, piece)
  claim rows[end - 1].block == piece.block and rows[end - 1].line + 1 == piece.end_line
  claim piece.height == rows[end - 1].bottom - rows[start].top

  spec line_count = piece.end_line - piece.first_line

  prove flow.place_above(rows[start]) == start_of(piece)
  flow.lines_are_rows(blocks, rows, start, line_count)
  prove place_at(blocks, rows, start + line_count) == end_of(blocks, piece)
  row_is_found(blocks, rows, start + line_count)
}

// No piece of a stretch is lower than it would be if the stretch were one column.
proof fn piece_is_no_lower(
  blocks: [Block],
  rows: [Row],
  first: Place,
  end: Place,
  stretch: Stretch,
  column: Int,
  at: Int,
) {
  require are_all_rows(blocks, rows)
  require rules.is_arrangement(blocks, first, end, stretch.columns, stretch.top, stretch.height)
  require 0 <= column < stretch.columns.size, 0 <= at < stretch.columns[column].size

  spec pieces = stretch.columns[column]
  spec start = row_at(rows, first)
  spec row = row_at(rows, start_of(pieces[at]))
  claim start <= row < rows.size and pieces[at].top - stretch.top <= rows[row].top - rows[start].top

  decreases (column, at)

  piece_is_rows(blocks, rows, pieces[at])
  if at > 0 {
    piece_is_no_lower(blocks, rows, first, end, stretch, column, at - 1)
    piece_is_rows(blocks, rows, pieces[at - 1])
    prove rules.follows_down(blocks, pieces[at - 1], pieces[at])
    prove end_of(blocks, pieces[at - 1]) == start_of(pieces[at])
  } else if column > 0 {
    left = stretch.columns[column - 1]
    piece_is_no_lower(blocks, rows, first, end, stretch, column - 1, left.size - 1)
    piece_is_rows(blocks, rows, left[left.size - 1])
  }
}

// Nor is the full-width block beneath it, whichever way its columns are broken.
pub proof fn columns_push_nothing_down(
  blocks: [Block],
  rows: [Row],
  start: Int,
  end: Int,
  stretch: Stretch,
) {
  require are_all_rows(blocks, rows), 0 <= start < end < rows.size
  require rows[end].line == 0, galleys.is_full_width(blocks, rows[end])

  spec first = place_at(blocks, rows, start)
  spec last = place_at(blocks, rows, end)

  require rules.is_arrangement(blocks, first, last, stretch.columns, stretch.top, stretch.height)

  claim every column, pieces in stretch.columns {
    rules.clearance(blocks, pieces[pieces.size - 1], blocks[rows[end].block])
      <= stretch.top + rows[end].top - rows[start].top
  } by {
    foot = pieces[pieces.size - 1]
    piece_is_no_lower(blocks, rows, first, last, stretch, column, pieces.size - 1)
    piece_is_rows(blocks, rows, foot)
    after = row_at(rows, end_of(blocks, foot))
    prove foot.top + foot.height <= stretch.top + rows[after - 1].bottom - rows[start].top
    prove rows[end - 1].bottom + blocks[rows[end].block].margin_top <= rows[end].top
    prove if rules.ends_block(blocks, foot, foot.block) {
      rows[after - 1].bottom + blocks[foot.block].margin_bottom <= rows[after].top
    }
  }
}
