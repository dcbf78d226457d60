// Balances one stretch of blocks.

import ./flow { are_rows_of }
import ./input { Block, are_well_formed }
import ./search { Row }

// A block, or the part of one that's in one column. It has the lines from `first_line` up to but
// not including `end_line`. Its top is measured from the top of the whole layout.
pub data Piece { block: Size, first_line: Size, end_line: Size, top: Int, height: Int }

pub fn Piece.bottom(self) -> Int { @top + @height }

// A run of blocks with no full-width one among them, which flow through one set of columns.
pub data Stretch {
  top: Int,
  height: Int,

  // The pieces in each column. None is empty, so there may be fewer columns than were asked for.
  columns: List<List<Piece>>,

  // The block that prevents a shorter result: the stretch's blocks before it would fit in shorter
  // columns, but with it they don't. It's none if the height is 0.
  limiting_block: Size?,
}

// Pours the blocks from `first` up to `end` into columns that start at `top`.
pub fn pour(blocks: [Block], first: Size, end: Size, column_count: Int, top: Int) -> Stretch {
  proved require are_well_formed(blocks)

  rows = flow.rows_of(blocks, first, end)
  proof flow.rows_run_down(blocks, first, end, rows)
  height = search.least_height(rows, column_count)
  breaks = search.choose_breaks(rows, column_count, height)
  columns = cut_columns(blocks, rows, breaks, top)
  limiting_block = find_limiting_block(rows, first, end, column_count, height)
  Stretch { top, height, columns, limiting_block }
}

// The foot of the tallest column won't do, since that column may only be full because a tall block
// elsewhere gave it the room.
fn find_limiting_block(
  rows: [Row],
  first: Size,
  end: Size,
  column_count: Int,
  height: Int,
) -> Size? {
  proved require search.runs_down(rows)

  if height == 0 { return none }

  var low = first, high = end - 1
  while low < high {
    middle = (low + high) / 2
    row_count = rows.partition_point(row => row.block <= middle)
    if search.fits(rows[..row_count], column_count, height - 1) {
      low = middle + 1
    } else {
      high = middle
    }
  }

  high
}

fn cut_columns(blocks: [Block], rows: [Row], breaks: [Size], top: Int) -> List<List<Piece>> {
  var columns = List<List<Piece>>()
  for at in 0..breaks.size - 1 {
    columns.push(cut_pieces(blocks, rows, breaks[at], breaks[at + 1], top))
  }

  columns
}

// Returns the pieces of the column that holds the rows from `start` up to `end`.
fn cut_pieces(blocks: [Block], rows: [Row], start: Size, end: Size, top: Int) -> List<Piece> {
  var pieces = List<Piece>(), at = start
  while at < end {
    row = rows[at]
    line_count = min(blocks[row.block].lines.size - row.line, end - at)
    pieces.push(Piece {
      block: row.block,
      first_line: row.line,
      end_line: row.line + line_count,
      top: top + (row.top - rows[start].top),
      height: rows[at + line_count - 1].bottom - row.top,
    })

    at += line_count
  }

  pieces
}
