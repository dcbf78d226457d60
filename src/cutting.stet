// Cuts rows at their breaks, into the pieces of each column.

part proofs/cutting

import ./flow { place_above, place_below }
import ./input { Block }
import ./rules
import ./search { Row }
import ./stretches { Piece }
import ./proofs/bounds

// Returns the pieces of each column, with the top of every column at `top`.
pub fn cut_columns(
  blocks: [Block],
  rows: [Row],
  breaks: [Size],
  top: Int,
  shortest: ProofOnly<Int>,
  height: ProofOnly<Int>,
) -> List<List<Piece>> {
  proved require is_flow(blocks, rows, top)
  proved require search.are_breaks(rows, breaks, shortest, height)
    and breaks[breaks.size - 1] == rows.size
  claim every pieces in result { bounds.are_pieces_within(blocks, pieces) }
  claim result.size == breaks.size - 1 and are_cut_at(rows, breaks, result, top)
  claim every pieces in result { rules.column_height(pieces, top) >= shortest }
  claim rules.is_arrangement(
    blocks,
    place_above(rows[0]),
    place_below(blocks, rows[rows.size - 1]),
    result,
    top,
    height,
  )
  claim never panics

  var columns = List<List<Piece>>()
  for at in 0..breaks.size - 1 {
    invariant if at > 0 {
      starts_at(columns[0], rows, 0) and ends_at(columns[at - 1], rows, breaks[at])
    }

    column = cut_pieces(blocks, rows, breaks[at], breaks[at + 1], top, height)
    prove if at > 0 { rules.follows_across(blocks, columns[at - 1], column) }
    columns.push(column)
  }

  columns
}

// Returns the pieces of the column that holds the rows from `start` up to `end`.
fn cut_pieces(
  blocks: [Block],
  rows: [Row],
  start: Size,
  end: Size,
  top: Int,
  height: ProofOnly<Int>,
) -> List<Piece> {
  proved require is_flow(blocks, rows, top) and search.is_run(rows, start, end, height)
  claim result.size <= end - start and bounds.are_pieces_within(blocks, result)
  claim terminates
  claim rules.is_column(blocks, result, top, height)
  claim starts_at(result, rows, start) and ends_at(result, rows, end)
  claim rules.column_height(result, top) == rows[end - 1].bottom - rows[start].top
  claim end_within(blocks, result, rows)
  claim never panics

  proof bounds.depth_grows(blocks)
  var pieces = List<Piece>(), at = start
  while at < end {
    invariant start <= at <= end and bounds.are_pieces_within(blocks, pieces)
    invariant if at == start {
      pieces.size == 0
    } else {
      rules.is_column(blocks, pieces, top, height)
        and starts_at(pieces, rows, start)
        and ends_at(pieces, rows, at)
        and pieces[pieces.size - 1].top + pieces[pieces.size - 1].height
          == top + rows[at - 1].bottom - rows[start].top
        and (at == end or rows[at].line == 0)
    }

    row = rows[at]
    line_count = min(blocks[row.block].lines.size - row.line, end - at)
    proof flow.lines_are_rows(blocks, rows, at, line_count)
    next = Piece {
      block: row.block,
      first_line: row.line,
      end_line: row.line + line_count,
      top: top + (row.top - rows[start].top),
      height: rows[at + line_count - 1].bottom - row.top,
    }

    prove rules.is_piece(blocks, next)
    prove if at > start { rules.follows_down(blocks, pieces[pieces.size - 1], next) }
    pieces.push(next)
    at += line_count
  }

  pieces
}
