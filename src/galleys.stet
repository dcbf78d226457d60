// Sets all the blocks in one long column, and finds where it may be cut into pages.
//
// Whether the rest can be laid out doesn't depend on the number of columns. Any break between
// columns could end a page instead, and balancing one column into several never moves what's
// beneath it down. So one pass over all the rows, as if each page were a single column, finds every
// place where a page may end.
//
// Nor does it depend on which blocks start a page, unless the one before stays with such a block.
// Otherwise a page can be cut in two there, and both new pages still fit.

part proofs/galleys

import ./flow
import ./input { Block }
import ./search { Row }
import ./proofs/bounds

pub data Galley {
  rows: List<Row>,

  // Whether a page can start at each row, and all the rest can follow. So these are the rows before
  // which a page may end. There's one more for the end of the last page.
  can_start: List<Bool>,

  // For each row, the next one at which a page can start, and the next one before which a stretch
  // has to end, as it's full-width or starts a page. If there's none, it's the number of rows.
  next_start: List<Size>,
  stretch_end: List<Size>,
}

pub fn galley_of(blocks: [Block], page_height: Int) -> Galley {
  proved require bounds.fit_an_int(blocks) and blocks.size > 0
  claim is_galley(blocks, result, page_height)
  claim result.can_start[0] == search.can_hold(result.rows, 0, Int.max_value(), page_height)
  claim never panics

  rows = flow.rows_of(blocks, 0, blocks.size)
  proof flow.rows_run_down(blocks, rows)
  can_start = search.possible_starts(rows, page_height)
  next_start = next_true(can_start[..rows.size])
  stretch_end =
    next_true(rows.map(row => blocks[row.block].spans_columns or starts_page(blocks, row)))
  Galley { rows, can_start, next_start, stretch_end }
}

pub inline fn starts_page(blocks: [Block], row: Row) -> Bool {
  proved require row.block < blocks.size

  row.line == 0 and blocks[row.block].starts_page
}

// For each index, the next one whose flag is true, or else the size.
fn next_true(flags: [Bool]) -> List<Size> {
  claim are_next_true(flags, result)
  claim never panics

  var next = List<Size>.filled(flags.size, flags.size)
  for at in reverse 1..flags.size {
    invariant every done in max(at - 1, 0)..flags.size { is_next_true(flags, done, next[done]) }

    next[at - 1] = if flags[at] { at } else { next[at] }
  }

  next
}
