// Divides blocks into pages. The galley says where a page may end, so they're made in turn, and
// none is taken back.

part proofs/paging

import ./flow { place_at }
import ./galleys {
  Galley, is_full_width, is_galley, is_room, section_holds_rows, stretch_is_unbroken,
}
import ./input { Block }
import ./pouring
import ./reach
import ./rules { block_start, extent }
import ./search { can_hold }
import ./stacking { Layout, Section }
import ./proofs/bounds { largest_int }
import ./proofs/fewer_blocks { first_blocks_decide }
import ./proofs/full_pages
import ./proofs/galley_pieces
import ./proofs/page_ends
import ./proofs/page_marks

// Why sound blocks can't be put on pages. A number is the index of the block at fault.
pub type PageProblem =
  | no_page_height

  // Taller pages would hold this block and all those before it.
  | does_not_fit(Int)

  // This block is marked to start a page, but the one before stays with it, so no height will do.
  | cannot_start_page(Int)

PageProblem is Shown {
  fn text(self) -> Text {
    match self {
      :no_page_height => "the page height has to be at least 1"
      :does_not_fit(at) => "block {at} can't be placed on pages of this height"
      :cannot_start_page(at) =>
        "block {at} starts a page, but block {i128(at) - 1} has to stay with it"
    }
  }
}

// A section with the row that it ends before. `next_top` is where the next one starts, or none if
// the page ends here.
data Placed { section: Section, end: Size, next_top: Int? }

// Lays out sound blocks on pages. This is the work of `paginate`.
pub fn make_pages(blocks: [Block], column_count: Int, page_height: Int) -> List<Layout>
    fails PageProblem {
  proved require bounds.fit_an_int(blocks) and column_count > 0
  claim succeeds == (page_height > 0 and rules.can_paginate(blocks, column_count, page_height))
  claim succeeds == (page_height > 0 and rules.fit_pages(blocks, page_height))
  claim if fails PageProblem(problem) { is_page_problem(blocks, page_height, problem) }
  claim if succeeds {
    rules.are_pages(
      blocks,
      column_count,
      page_height,
      result,
      block_start(0),
      block_start(blocks.size),
    )
  }

  claim if succeeds {
    every page in result { rules.is_full(blocks, column_count, page_height, page) }
  }

  claim terminates
  claim never panics

  if page_height < 1 { fail :no_page_height }
  if blocks.is_empty() {
    proof page_ends.no_blocks_paginate(blocks, column_count, page_height, [])
    return []
  }

  galley = galleys.galley_of(blocks, page_height)
  proof page_ends.galley_misses_nothing(blocks, galley, column_count, page_height)
  proof page_marks.pages_need_free_marks(blocks, column_count, page_height)
  if first_page_problem(blocks, galley, page_height) is some(problem) { fail problem }

  proof page_marks.pages_can_start_at_marks(blocks, galley, page_height)
  var pages = List<Layout>(), start: Size = 0
  while start < galley.rows.size {
    // The rest can always be laid out.
    invariant start <= galley.rows.size and galley.can_start[start]
    invariant rules.are_pages(
      blocks,
      column_count,
      page_height,
      pages,
      block_start(0),
      place_at(blocks, galley.rows, start),
    )

    (page, end) = make_page(blocks, galley, start, column_count, page_height)
    pages.push(page)
    start = end
  }

  pages
}

// Finds the first block that can't be put on pages along with those before it. Either it starts a
// page and the one before has to stay with it, or else there's no room for it.
fn first_page_problem(blocks: [Block], galley: Galley, page_height: Int) -> PageProblem? {
  proved require is_galley(blocks, galley, page_height) and page_height > 0
  proved require galley.can_start[0] == can_hold(galley.rows, 0, largest_int, page_height)
  claim (result is none) == (galley.can_start[0] and rules.are_page_marks_free(blocks))
  claim (result is none) == rules.fit_pages(blocks, page_height)
  claim if result is some(problem) { is_page_problem(blocks, page_height, problem) }
  claim never panics

  proof first_blocks_decide(blocks, galley.rows, blocks.size, page_height)
  misfit = if galley.can_start[0] {
    blocks.size
  } else {
    reach.first_misfit(galley.rows, Int.max_value(), page_height)
  }

  proof first_blocks_decide(blocks, galley.rows, min(misfit + 1, blocks.size), page_height)
  prove every block in 0..=misfit { rules.fit_single_columns(blocks[..block], page_height) } by {
    fewer_blocks.fewer_blocks_are_held(blocks, galley.rows, block, misfit, page_height)
  }

  for at in 1..min(misfit + 1, blocks.size) {
    // The blocks so far have room, and none stays with a marked one, so they'd be accepted alone.
    invariant rules.are_page_marks_free(blocks[..at])

    if blocks[at].starts_page and blocks[at - 1].keep_with_next { return :cannot_start_page(at) }
  }

  if misfit == blocks.size { return none }

  proof galleys.tallest_page_holds(blocks, galley.rows, misfit + 1)
  :does_not_fit(misfit)
}

// Returns the page that starts at this row, and the row that it ends before.
fn make_page(
  blocks: [Block],
  galley: Galley,
  start: Size,
  column_count: Int,
  page_height: Int,
) -> (Layout, Size) {
  proved require is_galley(blocks, galley, page_height) and column_count > 0 and page_height > 0
  proved require galleys.can_start_at_page_marks(blocks, galley)
  proved require start < galley.rows.size and galley.can_start[start]
  claim start < result.1 <= galley.rows.size and galley.can_start[result.1]
  claim rules.is_page(blocks, column_count, page_height, result.0)
  claim rules.is_full(blocks, column_count, page_height, result.0)
  claim rules.page_start(blocks, result.0) == place_at(blocks, galley.rows, start)
  claim rules.page_end(blocks, result.0) == place_at(blocks, galley.rows, result.1)
  claim terminates
  claim never panics

  proof galleys.starts_are_breaks(blocks, galley, page_height, start)
  proof bounds.depth_grows(blocks)
  spec first = place_at(blocks, galley.rows, start)
  var sections = List<Section>(), at = start, top = 0, height = 0
  loop {
    invariant start + sections.size <= at and can_place(blocks, galley, page_height, at, top)
    invariant rules.are_stacked(blocks, sections, first, place_at(blocks, galley.rows, at), height)
    invariant every section in sections { rules.is_section(blocks, column_count, section) }
    invariant rules.passes_no_page_mark(blocks, first, place_at(blocks, galley.rows, at))
    invariant if sections.last() is some(above) {
      goes_beneath(blocks, galley, page_height, above, at, top)
    } else {
      top == 0
    }

    decreases galley.rows.size - at

    placed = if blocks[galley.rows[at].block].spans_columns {
      place_full_width(blocks, galley, at, top, proof_only(column_count), page_height)
    } else {
      place_stretch(blocks, galley, at, top, column_count, page_height)
    }

    Placed { section, end, next_top } = take placed
    prove if sections.last() is some(above) { rules.follows_beneath(blocks, above, section) }
    height = section.bottom()
    sections.push(section)
    top = next_top else {
      page = Layout { height, sections }
      proof galleys.starts_are_breaks(blocks, galley, page_height, end)
      proof full_pages.page_is_full(blocks, galley, column_count, page_height, page, at, end)
      return (page, end)
    }

    at = end
  }
}

fn place_full_width(
  blocks: [Block],
  galley: Galley,
  start: Size,
  top: Int,
  column_count: ProofOnly<Int>,
  page_height: Int,
) -> Placed {
  proved require is_galley(blocks, galley, page_height) and page_height > 0
  proved require can_place(blocks, galley, page_height, start, top)
    and is_full_width(blocks, galley.rows[start])
  proved require galleys.can_start_at_page_marks(blocks, galley)
  claim is_placed(blocks, galley, column_count, page_height, start, top, result)
  claim never panics

  spec rows = galley.rows
  spec block = blocks[rows[start].block]
  proof bounds.depth_grows(blocks)
  proof flow.lines_are_rows(blocks, rows, start, block.lines.size)
  piece = stacking.whole_piece(blocks, galley.rows[start].block, top)
  section: Section = :full_width(piece)
  end = start + piece.end_line
  proof flow.slice_is_rows(blocks, rows, start, end)
  next_top = room_beneath(blocks, galley, section, end, column_count, page_height)

  // The page can't end within the block, so it ends here or has room to go on.
  prove every later in 0..galley.can_start.size {
    if is_room(galley, page_height, start, top, later) {
      piece.top + piece.height <= page_height and (galley.can_start[end] or next_top is not none)
    }
  } by {
    galleys.starts_are_breaks(blocks, galley, page_height, later)
    flow.lines_are_rows(blocks, rows, start, min(later - start, block.lines.size))
    prove later >= end
    if later > end {
      galleys.room_is_left(blocks, galley, page_height, start, top, end, later)
    }
  }

  Placed { section, end, next_top }
}

// Takes as much of a stretch as the page can.
fn place_stretch(
  blocks: [Block],
  galley: Galley,
  start: Size,
  top: Int,
  column_count: Int,
  page_height: Int,
) -> Placed {
  proved require is_galley(blocks, galley, page_height) and column_count > 0 and page_height > 0
  proved require can_place(blocks, galley, page_height, start, top)
    and not is_full_width(blocks, galley.rows[start])
  proved require galleys.can_start_at_page_marks(blocks, galley)
  claim is_placed(blocks, galley, column_count, page_height, start, top, result)
  claim terminates
  claim never panics

  rest = galley.rows[start..galley.stretch_end[start]]
  needed = reach.columns_needed(rest, column_count, page_height - top)

  // One column gets to a place where the page can end, or else to the stretch's end.
  proof galleys.one_column_reaches(blocks, galley, column_count, page_height, start, top, needed)

  is_held = needed.size > rest.size and needed[rest.size] is not none
  if is_held {
    whole = place_whole_stretch(blocks, galley, start, top, column_count, page_height)
    if whole is some(placed) { return placed }
  }

  place_start_of_stretch(blocks, galley, start, top, column_count, page_height, needed)
}

// Takes all of a stretch that the columns can hold, unless the page can neither end after it nor go
// on beneath it.
fn place_whole_stretch(
  blocks: [Block],
  galley: Galley,
  start: Size,
  top: Int,
  column_count: Int,
  page_height: Int,
) -> Placed? {
  proved require is_galley(blocks, galley, page_height) and column_count > 0 and page_height > 0
  proved require can_place(blocks, galley, page_height, start, top)
    and not is_full_width(blocks, galley.rows[start])
  proved require galleys.can_start_at_page_marks(blocks, galley)
  proved require is_stretch_held(galley, column_count, page_height, start, top)
  claim if result is some(placed) {
    is_placed(blocks, galley, column_count, page_height, start, top, placed)
  } else {
    must_end_within(blocks, galley, column_count, page_height, start, top)
  }

  claim terminates
  claim never panics

  proof stretch_is_unbroken(blocks, galley, page_height, start, galley.stretch_end[start])
  if not is_worth_balancing(blocks, galley, start, top, column_count, page_height) { return none }

  // Only its real columns can say whether the full-width block beneath it fits.
  end = galley.stretch_end[start]
  section = pour_rows(blocks, galley, start, end, top, column_count, proof_only(page_height))
  next_top = room_beneath(blocks, galley, section, end, proof_only(column_count), page_height)
  if next_top is not none or galley.can_start[end] { return Placed { section, end, next_top } }

  // If one column had room to get past the stretch, these columns would have had too.
  spec soonest = galleys.soonest_room(galley, page_height, start, top)
  proof if soonest > end and section is :stretch(stretch) {
    galley_pieces.columns_push_nothing_down(blocks, galley.rows, start, end, stretch)
    galleys.room_is_left(blocks, galley, page_height, start, top, end, soonest)
  }

  none
}

// Ends the page within a stretch, at the furthest row that the columns can get to and another page
// can start at. `needed` is what `reach.columns_needed` says of the stretch's rows.
fn place_start_of_stretch(
  blocks: [Block],
  galley: Galley,
  start: Size,
  top: Int,
  column_count: Int,
  page_height: Int,
  needed: [Size?],
) -> Placed {
  proved require is_galley(blocks, galley, page_height) and column_count > 0 and page_height > 0
  proved require can_place(blocks, galley, page_height, start, top)
    and not is_full_width(blocks, galley.rows[start])
  proved require start < galley.stretch_end[start] <= galley.rows.size

  spec stretch_end = galley.stretch_end[start]
  spec rest = galley.rows[start..stretch_end]
  spec sure = galleys.soonest_room(galley, page_height, start, top) - start
  proved require reach.is_reach(rest, column_count, page_height - top, needed)
  proved require 0 < sure < min(needed.size, rest.size) and needed[sure] is not none
  proved require if is_stretch_held(galley, column_count, page_height, start, top) {
    must_end_within(blocks, galley, column_count, page_height, start, top)
  }

  claim is_placed(blocks, galley, column_count, page_height, start, top, result)
  claim terminates
  claim never panics

  var size = needed.size - 1
  while needed[size] is none or not galley.can_start[start + size] {
    invariant sure <= size < needed.size

    size -= 1
  }

  end = start + size
  proof galleys.starts_are_breaks(blocks, galley, page_height, end)
  prove every later in end + 1..stretch_end + 1 {
    if galley.can_start[later] {
      not can_hold(galley.rows[start..later], 0, column_count, page_height - top)
    }
  }

  section = pour_rows(blocks, galley, start, end, top, column_count, proof_only(page_height))
  Placed { section, end, next_top: none }
}

// Balancing takes many passes, which are wasted if the whole stretch fits, but has to stay with a
// block that doesn't. This finds that out in one, unless it's a bottom margin that decides.
fn is_worth_balancing(
  blocks: [Block],
  galley: Galley,
  start: Size,
  top: Int,
  column_count: Int,
  page_height: Int,
) -> Bool {
  proved require is_galley(blocks, galley, page_height) and 0 <= top <= page_height
  proved require start < galley.rows.size and not is_full_width(blocks, galley.rows[start])
  claim result == galleys.could_take_whole(blocks, galley, column_count, page_height, start, top)
  claim never panics

  end = galley.stretch_end[start]
  if galley.can_start[end] { return true }

  proof flow.slice_is_rows(blocks, galley.rows, start, end)
  proof galleys.next_start_decides(blocks, galley, page_height, end, top)
  beneath = blocks[galley.rows[end].block].margin_top + room_needed(galley, end)
  search.fits(galley.rows[start..end], column_count, page_height - top - beneath)
}

// Balances the rows from `start` up to `end`, which are known to fit beneath `top`.
fn pour_rows(
  blocks: [Block],
  galley: Galley,
  start: Size,
  end: Size,
  top: Int,
  column_count: Int,
  page_height: ProofOnly<Int>,
) -> Section {
  proved require is_galley(blocks, galley, page_height) and column_count > 0
  proved require can_place(blocks, galley, page_height, start, top)
    and not is_full_width(blocks, galley.rows[start])
  proved require start < end <= min(galley.stretch_end[start], galley.rows.size)
    and flow.can_cut(blocks, place_at(blocks, galley.rows, end))
  proved require can_hold(galley.rows[start..end], 0, column_count, page_height - top)
  claim result is :stretch(..) and bounds.is_section_within(blocks, result)
  claim section_holds_rows(blocks, galley, column_count, result, start, end, top)
  claim 0 <= extent(blocks, result).bottom <= page_height
  claim rules.passes_no_page_mark(blocks, extent(blocks, result).first, extent(blocks, result).end)
  claim terminates
  claim never panics

  proof stretch_is_unbroken(blocks, galley, page_height, start, end)
  proof flow.slice_is_rows(blocks, galley.rows, start, end)
  rows = galley.rows[start..end]
  stretch = pouring.pour(blocks, rows, column_count, top)
  proof if stretch.height > page_height - top {
    search.taller_columns_hold(rows, 0, column_count, page_height - top, stretch.height - 1)
  }

  :stretch(stretch)
}

// Where the next section starts, if the page may go on and has room to.
fn room_beneath(
  blocks: [Block],
  galley: Galley,
  above: Section,
  end: Size,
  column_count: ProofOnly<Int>,
  page_height: Int,
) -> Int? {
  proved require is_galley(blocks, galley, page_height)
    and page_height > 0
    and end <= galley.rows.size
  proved require rules.is_section(blocks, column_count, above)
    and bounds.is_section_within(blocks, above)
  proved require extent(blocks, above).end == place_at(blocks, galley.rows, end)
  proved require if galley.rows.get(end) is some(row) {
    row.line == 0
      and (above is :full_width(..)
        or is_full_width(blocks, row)
        or galleys.row_starts_page(blocks, row))
  }

  claim if result is some(top) {
    goes_beneath(blocks, galley, page_height, above, end, top)
  } else {
    galleys.leaves_no_room(blocks, galley, page_height, above, end)
  }

  claim never panics

  row = try galley.rows.get(end)
  if galleys.starts_page(blocks, row) { return none }

  top = stacking.top_beneath(blocks, above, blocks[row.block], column_count)
  proof galleys.next_start_decides(blocks, galley, page_height, end, top)
  if room_needed(galley, end) <= page_height - top { top } else { none }
}

// The height from this row to the next place where a page can end. What lies between has no usable
// break, so it's as tall on a page as in the galley.
inline fn room_needed(galley: Galley, start: Size) -> Int {
  galley.rows[galley.next_start[start] - 1].bottom - galley.rows[start].top
}

// ## The refusals, as the claims on `paginate` state them

// The blocks really have this problem. If it names one, those before it fit, and with it they
// don't.
pub spec fn is_page_problem(blocks: [Block], page_height: Int, problem: PageProblem) -> Bool {
  match problem {
    :no_page_height => page_height < 1
    :does_not_fit(at) => is_first_unplaced(blocks, page_height, at)
      and rules.fit_pages(blocks[..at + 1], Int.max_value())
    :cannot_start_page(at) => is_first_unplaced(blocks, page_height, at)
      and at > 0
      and blocks[at].starts_page
      and blocks[at - 1].keep_with_next
  }
}

spec fn is_first_unplaced(blocks: [Block], page_height: Int, at: Int) -> Bool {
  page_height > 0
    and 0 <= at < blocks.size
    and rules.fit_pages(blocks[..at], page_height)
    and not rules.fit_pages(blocks[..at + 1], page_height)
}
