// Balances one stretch of blocks. It settles the height first, then the number of columns, then how
// tall the shortest can be, and last where they break.

import ./cutting
import ./flow { are_rows_of, can_cut, place_above, place_below }
import ./input { Block }
import ./leveling
import ./reach
import ./rules
import ./search { Row }
import ./sharing
import ./stretches { Stretch }
import ./proofs/arrangements
import ./proofs/bounds
import ./proofs/fewer_blocks { prefix_decides }
import ./proofs/stretch_parts

// Pours the rows into columns that start at `top`. They may begin and end within a paragraph.
pub fn pour(blocks: [Block], rows: [Row], column_count: Int, top: Int) -> Stretch {
  proved require are_rows_of(blocks, rows) and rows[0].min_rows <= rows.size

  spec first = place_above(rows[0])
  spec end = place_below(blocks, rows[rows.size - 1])
  spec depth = bounds.depth(blocks, rows[rows.size - 1].block + 1)
  proved require can_cut(blocks, first) and can_cut(blocks, end)
  proved require bounds.fit_an_int(blocks) and column_count > 0
  proved require 0 <= top <= bounds.depth(blocks, first.block)
  claim result.height >= 0 and top + result.height <= depth
  claim every pieces in result.columns { bounds.are_pieces_within(blocks, pieces) }
  claim not search.can_hold(rows, 0, column_count, result.height - 1)
  claim result.top == top and rules.is_balanced(blocks, first, end, column_count, result)
  claim never panics

  proof flow.rows_run_down(blocks, rows)
  proof bounds.rows_are_within(blocks, rows)
  height = search.least_height(rows, column_count)
  used = search.usable_columns(rows, column_count, height)
  shortest = search.best_shortest_column(rows, used, height)
  chosen = sharing.choose_breaks(rows, used, shortest, height)
  breaks = leveling.level_parts(rows, chosen, proof_only(shortest), height)
  columns = cutting.cut_columns(blocks, rows, breaks, top, proof_only(shortest), proof_only(height))

  // The foot of the tallest column won't do, since that column may only be full because a tall
  // block elsewhere gave it the room.
  limiting_block = if height > 0 {
    some(reach.first_misfit(rows, column_count, height - 1))
  } else {
    none
  }

  proof arrangements.search_misses_nothing(blocks, first, end, rows, column_count, top, height - 1)
  proof arrangements.arrangements_fill(blocks, first, end, rows, top, 0, height)
  proof arrangements.arrangements_fill(blocks, first, end, rows, top, shortest + 1, height)
  spec limit = limiting_block else first.block
  proof prefix_decides(blocks, first, end, rows, limit, column_count, top, height - 1)
  proof prefix_decides(blocks, first, end, rows, limit + 1, column_count, top, height - 1)

  stretch = Stretch { top, height, columns, limiting_block }
  proof arrangements.least_height_is_reached(blocks, first, end, column_count, stretch)
  proof stretch_parts.parts_are_level(blocks, first, end, rows, breaks, shortest, stretch)
  stretch
}
