// The terms of the claims in src/galleys.stet, and the lemmas that prove them.

part of galleys

import ../cutting
import ../flow { place_at }
import ../input { Block }
import ../reach
import ../rules { block_start, extent }
import ../search { Row }
import ../stacking { Section }
import ./bounds
import ./fewer_blocks

// The rows are the lines of all the blocks.
pub spec fn are_all_rows(blocks: [Block], rows: [Row]) -> Bool {
  bounds.fit_an_int(blocks)
    and flow.are_rows_between(blocks, block_start(0), block_start(blocks.size), rows)
    and search.runs_down(rows)
    and search.has_ordered_minimums(rows)
    and flow.is_in_order(rows)
    and flow.has_minimums_in_blocks(rows)
}

pub spec fn is_galley(blocks: [Block], galley: Galley, page_height: Int) -> Bool {
  rows = galley.rows

  are_all_rows(blocks, rows)
    and search.are_starts(rows, page_height, galley.can_start)
    and are_next_true(galley.can_start[..rows.size], galley.next_start)
    and are_next_true(
      rows.map(row => is_full_width(blocks, row) or row_starts_page(blocks, row)),
      galley.stretch_end,
    )
}

pub spec fn is_full_width(blocks: [Block], row: Row) -> Bool {
  row.block < blocks.size and blocks[row.block].spans_columns
}

// It's the first line of a block that's marked to start a page. This is the spec of `starts_page`.
pub spec fn row_starts_page(blocks: [Block], row: Row) -> Bool {
  row.line == 0 and row.block < blocks.size and blocks[row.block].starts_page
}

pub spec fn can_start_at_page_marks(blocks: [Block], galley: Galley) -> Bool {
  galley.rows.size < galley.can_start.size and every at in 0..galley.rows.size {
    if row_starts_page(blocks, galley.rows[at]) { galley.can_start[at] }
  }
}

spec fn are_next_true(flags: [Bool], next: [Size]) -> Bool {
  next.size == flags.size and every at in 0..flags.size { is_next_true(flags, at, next[at]) }
}

spec fn is_next_true(flags: [Bool], at: Int, next: Int) -> Bool {
  0 <= at < next <= flags.size
    and (next == flags.size or flags[next])
    and every between in at + 1..next { not flags[between] }
}

// The section follows the rules, and holds the rows from `start` up to `end` from `top` down.
pub spec fn section_holds_rows(
  blocks: [Block],
  galley: Galley,
  column_count: Int,
  section: Section,
  start: Int,
  end: Int,
  top: Int,
) -> Bool {
  0 <= start < end <= galley.rows.size
    and rules.is_section(blocks, column_count, section)
    and extent(blocks, section).first == place_at(blocks, galley.rows, start)
    and extent(blocks, section).end == place_at(blocks, galley.rows, end)
    and extent(blocks, section).top == top
}

// If this row is put at `top`, one column can get from it to a place where the page can end.
pub spec fn has_room(galley: Galley, page_height: Int, start: Int, top: Int) -> Bool {
  any end in 0..galley.can_start.size { is_room(galley, page_height, start, top, end) }
}

pub spec fn is_room(galley: Galley, page_height: Int, start: Int, top: Int, end: Int) -> Bool {
  0 <= start < end <= galley.rows.size < galley.can_start.size
    and galley.can_start[end]
    and end - start >= galley.rows[start].min_rows
    and top + galley.rows[end - 1].bottom - galley.rows[start].top <= page_height
}

pub spec fn soonest_room(galley: Galley, page_height: Int, start: Int, top: Int) -> Int {
  opaque

  claim if has_room(galley, page_height, start, top) {
    is_room(galley, page_height, start, top, result)
  }

  for end in 0..galley.can_start.size {
    invariant every sooner in 0..end { not is_room(galley, page_height, start, top, sooner) }

    if is_room(galley, page_height, start, top, end) { return end }
  }

  0
}

// The page could end with the whole stretch that starts at this row, or its columns could be short
// enough for the page to go on beneath them, if they had no bottom margins.
pub spec fn could_take_whole(
  blocks: [Block],
  galley: Galley,
  column_count: Int,
  page_height: Int,
  start: Int,
  top: Int,
) -> Bool {
  end = galley.stretch_end.get(start) else return false
  if galley.can_start.get(end) == true { return true }

  row = galley.rows.get(end) else return false
  wide = blocks.get(row.block) else return false
  page_end = galley.next_start.get(end) else return false
  last = galley.rows.get(page_end - 1) else return false
  height = page_height - top - wide.margin_top - (last.bottom - row.top)
  0 <= start <= end and search.can_hold(galley.rows[start..end], 0, column_count, height)
}

// There's no row from `end` on, or they start a page, or there's no room beneath the section.
pub spec fn leaves_no_room(
  blocks: [Block],
  galley: Galley,
  page_height: Int,
  above: Section,
  end: Int,
) -> Bool {
  row = galley.rows.get(end) else return true
  if row_starts_page(blocks, row) { return true }

  blocks.get(row.block) is some(next) and any top: Int {
    rules.is_top_beneath(blocks, above, next, top) and not has_room(galley, page_height, end, top)
  }
}

// What it means that a page can start at this row.
pub proof fn starts_are_breaks(blocks: [Block], galley: Galley, page_height: Int, at: Int) {
  require is_galley(blocks, galley, page_height), 0 <= at <= galley.rows.size, galley.can_start[at]

  spec place = place_at(blocks, galley.rows, at)
  claim search.is_break(galley.rows, at)
  claim flow.can_cut(blocks, place) and not rules.separates_kept_blocks(blocks, place)
  claim at == galley.rows.size or has_room(galley, page_height, at, 0)
}

// All the lengths add up to an Int, so the blocks before any one fit in a single column that tall.
pub proof fn tallest_page_holds(blocks: [Block], rows: [Row], block: Int) {
  spec tallest = Int.max_value()

  require are_all_rows(blocks, rows), cutting.fit_runtime_limits(blocks, rows, 0, tallest)
  require 0 < block <= blocks.size

  claim rules.fit_single_columns(blocks[..block], tallest)

  flow.lines_are_rows(blocks, rows, 0, blocks[0].lines.size)

  // One column holds every row.
  prove search.is_run(rows, 0, rows.size, tallest)
  fewer_blocks.fewer_blocks_are_held(blocks, rows, block, blocks.size, tallest)
  fewer_blocks.first_blocks_decide(blocks, rows, block, tallest)
}

// A stretch that goes no further than the galley says has no block that would interrupt it. Where
// it has to end, there is one, unless the rows have run out.
pub proof fn stretch_is_unbroken(
  blocks: [Block],
  galley: Galley,
  page_height: Int,
  start: Int,
  end: Int,
) {
  spec rows = galley.rows

  require is_galley(blocks, galley, page_height), 0 <= start < rows.size
  require not is_full_width(blocks, rows[start]), start < end <= galley.stretch_end[start]

  spec first = place_at(blocks, rows, start)
  spec last = place_at(blocks, rows, end)
  claim end <= rows.size
  claim rules.are_narrow(blocks, first, last) and rules.passes_no_page_mark(blocks, first, last)
  claim every at in start..end { not is_full_width(blocks, rows[at]) }
  claim if end == galley.stretch_end[start] and end < rows.size {
    (is_full_width(blocks, rows[end]) or row_starts_page(blocks, rows[end]))
      and rows[end].line == 0
      and rows[end].block == rows[end - 1].block + 1
  }

  prove every block in rows[start].block + 1..=rows[end - 1].block {
    not blocks[block].spans_columns and not blocks[block].starts_page
  } by {
    block_has_a_row(blocks, rows, start, end - 1, block)
  }
}

proof fn block_has_a_row(blocks: [Block], rows: [Row], start: Int, last: Int, block: Int) {
  require flow.are_rows_of(blocks, rows), 0 <= start <= last < rows.size
  require rows[start].block <= block <= rows[last].block
  claim any at in start..last + 1 {
    rows[at].block == block and (at == start or rows[at].line == 0)
  }

  decreases last

  if start < last and block <= rows[last - 1].block {
    block_has_a_row(blocks, rows, start, last - 1, block)
  }
}

// The next place where a page can end is the one that needs the least room.
pub proof fn next_start_decides(
  blocks: [Block],
  galley: Galley,
  page_height: Int,
  start: Int,
  top: Int,
) {
  spec rows = galley.rows

  require is_galley(blocks, galley, page_height), 0 <= start < rows.size, rows[start].line == 0

  spec end = galley.next_start[start]
  claim start < end <= rows.size
  claim has_room(galley, page_height, start, top)
    == (top + rows[end - 1].bottom - rows[start].top <= page_height)

  prove is_next_true(galley.can_start[..rows.size], start, end)
  flow.lines_are_rows(blocks, rows, start, min(end - start, blocks[rows[start].block].lines.size))
  prove end - start >= rows[start].min_rows
}

// A block on the way to `end` has room too, if it's no lower than in the one column.
pub proof fn room_is_left(
  blocks: [Block],
  galley: Galley,
  page_height: Int,
  start: Int,
  top: Int,
  middle: Int,
  end: Int,
) {
  spec rows = galley.rows

  require is_galley(blocks, galley, page_height), is_room(galley, page_height, start, top, end)
  require start < middle < end, rows[middle].line == 0

  claim every higher: Int {
    if higher <= top + rows[middle].top - rows[start].top {
      has_room(galley, page_height, middle, higher)
    }
  } by {
    next_start_decides(blocks, galley, page_height, middle, higher)
  }
}

// A stretch's first column can get to a place where the page can end, or else to the stretch's end.
pub proof fn one_column_reaches(
  blocks: [Block],
  galley: Galley,
  column_count: Int,
  page_height: Int,
  start: Int,
  top: Int,
  needed: [Size?],
) {
  spec rows = galley.rows

  require is_galley(blocks, galley, page_height), has_room(galley, page_height, start, top)
  require 0 <= start < galley.stretch_end[start] <= rows.size,
    not is_full_width(blocks, rows[start]),
    column_count > 0
  require can_start_at_page_marks(blocks, galley)

  spec rest = rows[start..galley.stretch_end[start]]
  spec soonest = soonest_room(galley, page_height, start, top)
  spec size = min(soonest - start, rest.size)

  require reach.is_reach(rest, column_count, page_height - top, needed)

  claim 0 < size < needed.size and needed[size] is not none
  claim if size == rest.size {
    could_take_whole(blocks, galley, column_count, page_height, start, top)
  }

  stretch_is_unbroken(blocks, galley, page_height, start, galley.stretch_end[start])
  starts_are_breaks(blocks, galley, page_height, soonest)
  prove size >= rows[start].min_rows
  prove search.is_run(rest[..size], 0, size, page_height - top)
  prove search.can_hold(rest[..size], size, column_count - 1, page_height - top)
  prove search.is_break(rest, size)

  end = start + rest.size
  if soonest > end and not galley.can_start[end] {
    beneath = top + rows[end].top - rows[start].top
    room_is_left(blocks, galley, page_height, start, top, end, soonest)
    next_start_decides(blocks, galley, page_height, end, beneath)
    height_needed = rows[galley.next_start[end] - 1].bottom - rows[end].top
    height = page_height - top - blocks[rows[end].block].margin_top - height_needed
    prove search.is_run(rest, 0, size, height)
      and search.can_hold(rest, size, column_count - 1, height)
    prove search.can_hold(rest, 0, column_count, height)
  }
}
