// Shows that a page takes as many lines as it can, if its last section goes as far as the galley
// allows.

import ../flow { place_at }
import ../galleys { Galley, is_full_width, is_galley, leaves_no_room, section_holds_rows }
import ../input { Block }
import ../rules { block_start, extent, is_before, page_end, page_start }
import ../search { can_hold }
import ../stacking { Layout, Section }
import ./arrangements
import ./galley_pieces { row_at }
import ./no_overlap
import ./page_ends
import ./page_marks

// The section holds the rows from `start` up to `end`. A stretch can't get to a later place where a
// page can end, and there's no room to go on beneath all of it.
pub spec fn goes_furthest(
  blocks: [Block],
  galley: Galley,
  column_count: Int,
  page_height: Int,
  section: Section,
  start: Int,
  end: Int,
) -> Bool {
  if section is :full_width(..) {
    return leaves_no_room(blocks, galley, page_height, section, end)
  }

  stretch_end = galley.stretch_end.get(start) else return false
  top = extent(blocks, section).top

  0 <= start < end <= stretch_end <= galley.rows.size < galley.can_start.size
    and (every later in end + 1..stretch_end + 1 {
      not (galley.can_start[later]
        and can_hold(galley.rows[start..later], 0, column_count, page_height - top))
    })
    and if can_hold(galley.rows[start..stretch_end], 0, column_count, page_height - top)
        and galleys.could_take_whole(blocks, galley, column_count, page_height, start, top) {
          any whole: Section {
            whole is :stretch(..)
              and section_holds_rows(blocks, galley, column_count, whole, start, stretch_end, top)
              and (whole == section or end < stretch_end)
              and leaves_no_room(blocks, galley, page_height, whole, stretch_end)
          }
        }
}

pub proof fn page_is_full(
  blocks: [Block],
  galley: Galley,
  column_count: Int,
  page_height: Int,
  page: Layout,
  start: Int,
  end: Int,
) {
  require is_galley(blocks, galley, page_height),
    rules.is_page(blocks, column_count, page_height, page)

  spec last = page.sections.size - 1
  spec own = page.sections[last]

  require section_holds_rows(blocks, galley, column_count, own, start, end, extent(blocks, own).top)
  require goes_furthest(blocks, galley, column_count, page_height, own, start, end)

  claim rules.is_full(blocks, column_count, page_height, page)

  prove every others: List<Layout> {
    if rules.are_pages(
      blocks,
      column_count,
      page_height,
      others,
      page_start(blocks, page),
      block_start(blocks.size),
    )
        and others.first() is some(longer)
        and is_before(page_end(blocks, page), page_end(blocks, longer))
        and longer.sections.size > last
        and every at in 0..last { longer.sections[at] == page.sections[at] } {
      rules.is_squeezed(blocks, column_count, longer.sections, last, own)
    }
  } by {
    page_ends.pages_lead_on(
      blocks,
      galley,
      column_count,
      page_height,
      others,
      page_start(blocks, page),
      0,
    )
    if last > 0 {
      sections_start_alike(blocks, page.sections[last - 1], own, others[0].sections[last])
    }

    longer_is_squeezed(blocks, galley, column_count, page_height, others[0], last, own, start, end)
  }
}

proof fn sections_start_alike(blocks: [Block], above: Section, one: Section, other: Section) {
  require rules.follows_beneath(blocks, above, one), rules.follows_beneath(blocks, above, other)
  claim extent(blocks, one).first == extent(blocks, other).first
  claim extent(blocks, one).top == extent(blocks, other).top
}

proof fn top_margin_is_kept(blocks: [Block], column_count: Int, above: Section, below: Section) {
  require above is :stretch(..), rules.is_section(blocks, column_count, above)
  require rules.follows_beneath(blocks, above, below)

  spec next = extent(blocks, below)
  claim extent(blocks, above).bottom + blocks[next.first.block].margin_top <= next.top
}

// The longer page has a section that starts where `own` does.
proof fn longer_is_squeezed(
  blocks: [Block],
  galley: Galley,
  column_count: Int,
  page_height: Int,
  longer: Layout,
  at: Int,
  own: Section,
  start: Int,
  end: Int,
) {
  spec rows = galley.rows
  spec top = extent(blocks, own).top

  require is_galley(blocks, galley, page_height),
    rules.is_page(blocks, column_count, page_height, longer)
  require section_holds_rows(blocks, galley, column_count, own, start, end, top)
  require goes_furthest(blocks, galley, column_count, page_height, own, start, end)
  require 0 <= at < longer.sections.size

  spec theirs = longer.sections[at]

  require extent(blocks, theirs).first == extent(blocks, own).first,
    extent(blocks, theirs).top == top
  require is_before(extent(blocks, own).end, page_end(blocks, longer))
  require galley.can_start[row_at(rows, page_end(blocks, longer))]
  require every section in longer.sections {
    page_ends.leads_on(
      blocks,
      galley,
      page_height,
      extent(blocks, section).first,
      extent(blocks, section).top,
    )
  }

  claim rules.is_squeezed(blocks, column_count, longer.sections, at, own)

  spec their_end = row_at(rows, extent(blocks, theirs).end)
  no_overlap.sections_run_down(
    blocks,
    column_count,
    longer.sections,
    page_start(blocks, longer),
    page_end(blocks, longer),
    longer.height,
  )
  page_marks.sections_are_on_the_page(blocks, column_count, page_height, longer)
  prove rules.passes_no_page_mark(blocks, extent(blocks, theirs).first, extent(blocks, theirs).end)
  section_is_held(blocks, galley, column_count, page_height, theirs, start, page_height)
  section_is_held(blocks, galley, column_count, page_height, own, start, page_height)
  if their_end < end { flow.slice_is_rows(blocks, rows, their_end, end) }

  below = longer.sections[at + 1]
  prove rules.follows_beneath(blocks, theirs, below)
  prove their_end < rows.size and rows[their_end].block == extent(blocks, below).first.block
  prove not galleys.row_starts_page(blocks, rows[their_end])
  if own is :stretch(..) {
    galleys.stretch_is_unbroken(blocks, galley, page_height, start, galley.stretch_end[start])
    galleys.next_start_decides(blocks, galley, page_height, their_end, extent(blocks, below).top)
    height_needed = rows[galley.next_start[their_end] - 1].bottom - rows[their_end].top
    lowest = page_height - blocks[rows[their_end].block].margin_top - height_needed
    top_margin_is_kept(blocks, column_count, theirs, below)
    section_is_held(blocks, galley, column_count, page_height, theirs, start, lowest)

    prove every whole: Section {
      if whole is :stretch(..)
          and section_holds_rows(blocks, galley, column_count, whole, start, their_end, top)
          and (whole == own or end < their_end)
          and leaves_no_room(blocks, galley, page_height, whole, their_end) {
        rules.is_squeezed(blocks, column_count, longer.sections, at, own)
      }
    }
  }
}

// A section that starts with this row is of the row's kind, and a stretch is one that the search
// would have found room for, above any limit that it doesn't pass.
proof fn section_is_held(
  blocks: [Block],
  galley: Galley,
  column_count: Int,
  page_height: Int,
  section: Section,
  start: Int,
  lowest: Int,
) {
  spec rows = galley.rows
  spec area = extent(blocks, section)

  require is_galley(blocks, galley, page_height), rules.is_section(blocks, column_count, section)
  require 0 <= start < rows.size, area.first == place_at(blocks, rows, start)

  spec end = row_at(rows, area.end)
  claim start < end and place_at(blocks, rows, end) == area.end
  claim (section is :full_width(..)) == is_full_width(blocks, rows[start])
  claim if section is :stretch(..) and rules.passes_no_page_mark(blocks, area.first, area.end) {
    end <= galley.stretch_end[start]
  }

  claim if section is :stretch(..) and area.bottom <= lowest {
    can_hold(rows[start..end], 0, column_count, lowest - area.top)
  }

  galley_pieces.row_is_found(blocks, rows, start)
  match section {
    :full_width(piece) => galley_pieces.piece_is_rows(blocks, rows, piece)
    :stretch(stretch) => {
      last = stretch.columns[stretch.columns.size - 1]
      galley_pieces.piece_is_rows(blocks, rows, last[last.size - 1])
      galleys.stretch_is_unbroken(blocks, galley, page_height, start, galley.stretch_end[start])
      flow.slice_is_rows(blocks, rows, start, end)
      if area.bottom <= lowest {
        arrangements.search_misses_nothing(
          blocks,
          area.first,
          area.end,
          rows[start..end],
          column_count,
          area.top,
          stretch.height,
        )
        search.taller_columns_hold(
          rows[start..end],
          0,
          column_count,
          stretch.height,
          lowest - area.top,
        )
      }
    }
  }
}
