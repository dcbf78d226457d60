// Divides blocks into pages.
//
// Whether the rest can be laid out doesn't depend on the number of columns. Any break between
// columns could end a page instead, and balancing one column into several never moves what's
// beneath it down. So one pass over all the rows, as if each page were a single column, finds every
// place where a page may end. The pages are then filled in turn, and none is taken back.

import ./flow
import ./input { Block }
import ./reach
import ./search { Row }
import ./stacking { Layout, Section }
import ./stretches

// Why sound blocks can't be put on pages. A number is the index of the block at fault.
pub type PageProblem = no_page_height | does_not_fit(Int)

PageProblem is Shown {
  fn text(self) -> Text {
    match self {
      :no_page_height => "the page height has to be at least 1"
      :does_not_fit(at) => "block {at} can't be placed on pages of this height"
    }
  }
}

// All the blocks in one long column, which is cut into pages.
data Galley {
  rows: List<Row>,

  // Whether a page may end before each row, and after the last, and leave a rest that can be laid
  // out.
  can_end: List<Bool>,

  // For each row, the next one before which a page can end, and the next one that's full-width. If
  // there's none, it's the number of rows.
  next_end: List<Size>,
  next_wide: List<Size>,
}

// A section with the row that it ends before. `next_top` is where the next one starts, or none if
// the page ends here.
data Placed { section: Section, end: Size, next_top: Int? }

pub fn fill_pages(blocks: [Block], column_count: Int, page_height: Int) -> List<Layout>
    fails PageProblem {
  if page_height < 1 { fail :no_page_height }
  if blocks.is_empty() { return [] }

  galley = galley_of(blocks, page_height)
  if not galley.can_end[0] {
    fail :does_not_fit(stretches.first_misfit(galley.rows, galley.rows.size, page_height))
  }

  var pages = List<Layout>(), start: Size = 0
  while start < galley.rows.size {
    (page, end) = fill_page(blocks, galley, start, column_count, page_height)
    pages.push(page)
    start = end
  }

  pages
}

fn galley_of(blocks: [Block], page_height: Int) -> Galley {
  rows = flow.rows_of(blocks, 0, blocks.size)
  can_end = search.possible_starts(rows, page_height)
  next_end = next_marked(can_end[..rows.size])
  next_wide = next_marked(rows.map(row => blocks[row.block].spans_columns))
  Galley { rows, can_end, next_end, next_wide }
}

// For each index, the next one that's marked, or else the size.
fn next_marked(marks: [Bool]) -> List<Size> {
  var next = List<Size>.filled(marks.size, marks.size)
  for at in reverse 1..marks.size {
    next[at - 1] = if marks[at] { at } else { next[at] }
  }

  next
}

// Returns the page that starts at this row, and the row that it ends before.
fn fill_page(
  blocks: [Block],
  galley: Galley,
  start: Size,
  column_count: Int,
  page_height: Int,
) -> (Layout, Size) {
  var sections = List<Section>(), at = start, top = 0
  loop {
    placed = if blocks[galley.rows[at].block].spans_columns {
      place_full_width(blocks, galley, at, top, proof_only(column_count), page_height)
    } else {
      place_stretch(blocks, galley, at, top, column_count, page_height)
    }

    height = placed.section.bottom()
    sections.push(take placed.section)
    at = placed.end
    top = placed.next_top else return (Layout { height, sections }, at)
  }
}

fn place_full_width(
  blocks: [Block],
  galley: Galley,
  start: Size,
  top: Int,
  column_count: ProofOnly<Int>,
  page_height: Int,
) -> Placed {
  piece = stacking.whole_piece(blocks, galley.rows[start].block, top)
  section: Section = :full_width(piece)
  end = start + piece.end_line
  next_top = room_beneath(blocks, galley, section, end, column_count, page_height)
  Placed { section, end, next_top }
}

// Takes as much of a stretch as the page can.
fn place_stretch(
  blocks: [Block],
  galley: Galley,
  start: Size,
  top: Int,
  column_count: Int,
  page_height: Int,
) -> Placed {
  stretch_end = galley.next_wide[start]
  rest = galley.rows[start..stretch_end]
  needed = reach.columns_needed(rest, column_count, page_height - top)

  // Only its real columns can say whether the full-width block beneath it fits.
  if needed.size > rest.size and needed[rest.size] is not none {
    section: Section = :stretch(stretches.pour(blocks, rest, column_count, top))
    next_top =
      room_beneath(blocks, galley, section, stretch_end, proof_only(column_count), page_height)
    if next_top is not none or galley.can_end[stretch_end] {
      return Placed { section, end: stretch_end, next_top }
    }
  }

  var size = needed.size - 1
  while needed[size] is none or not galley.can_end[start + size] { size -= 1 }

  section: Section = :stretch(stretches.pour(blocks, rest[..size], column_count, top))
  Placed { section, end: start + size, next_top: none }
}

// Where the next section starts, if the page has room from there to the next place where it can
// end. What lies between has no usable break, so it's as tall as in the galley.
fn room_beneath(
  blocks: [Block],
  galley: Galley,
  above: Section,
  end: Size,
  column_count: ProofOnly<Int>,
  page_height: Int,
) -> Int? {
  row = try galley.rows.get(end)
  top = stacking.top_beneath(blocks, above, blocks[row.block], column_count)
  least = galley.rows[galley.next_end[end] - 1].bottom - row.top
  if least <= page_height - top { top } else { none }
}
