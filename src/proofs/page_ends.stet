// Shows that the galley misses no way of dividing the blocks into pages. It reads any pages that
// follow the rules from the last piece back, and finds room for one column at each.

import ../galleys { Galley, has_room, is_galley }
import ../input { Block }
import ../rules { Place, block_start, end_of, extent, start_of }
import ../search
import ../stacking { Layout, Section }
import ../stretches { Piece }
import ./galley_pieces { row_at }
import ./no_overlap

// A piece may start here at `top`, and has room to get to a place where the page can end.
pub spec fn leads_on(
  blocks: [Block],
  galley: Galley,
  page_height: Int,
  place: Place,
  top: Int,
) -> Bool {
  has_room(galley, page_height, row_at(galley.rows, place), top)
    and blocks.get(place.block) is some(block)
    and (place.line == 0 or block.lines.size - place.line >= block.min_lines_after)
}

// Nothing comes after this place, or a new page could take up from it.
spec fn can_turn(blocks: [Block], galley: Galley, page_height: Int, place: Place) -> Bool {
  place == block_start(blocks.size)
    or (not rules.separates_kept_blocks(blocks, place)
      and leads_on(blocks, galley, page_height, place, 0))
}

// The page could end after this piece, or the next block leads on from just beneath it.
spec fn is_followed(blocks: [Block], galley: Galley, page_height: Int, piece: Piece) -> Bool {
  bottom = piece.top + piece.height
  if bottom <= page_height and can_turn(blocks, galley, page_height, end_of(blocks, piece)) {
    return true
  }

  rules.ends_block(blocks, piece, piece.block)
    and blocks.get(piece.block + 1) is some(next)
    and leads_on(
      blocks,
      galley,
      page_height,
      end_of(blocks, piece),
      bottom + rules.gap(blocks[piece.block], next),
    )
}

proof fn higher_has_room(galley: Galley, page_height: Int, start: Int, top: Int, higher: Int) {
  require has_room(galley, page_height, start, top), higher <= top
  claim has_room(galley, page_height, start, higher)
}

// The pieces on the two sides of a split each see to their own minimum.
proof fn page_can_end(blocks: [Block], galley: Galley, page_height: Int, piece: Piece) {
  require is_galley(blocks, galley, page_height), rules.is_piece(blocks, piece)
  require can_turn(blocks, galley, page_height, end_of(blocks, piece))

  spec end = row_at(galley.rows, end_of(blocks, piece))
  claim galley.can_start[end]

  galley_pieces.piece_is_rows(blocks, galley.rows, piece)
  if end < galley.rows.size {
    prove search.is_break(galley.rows, end)
    prove search.is_run(
      galley.rows,
      end,
      galleys.soonest_room(galley, page_height, end, 0),
      page_height,
    )
  }
}

proof fn piece_leads_on(blocks: [Block], galley: Galley, page_height: Int, piece: Piece) {
  require is_galley(blocks, galley, page_height), rules.is_piece(blocks, piece)
  require is_followed(blocks, galley, page_height, piece)
  claim leads_on(blocks, galley, page_height, start_of(piece), piece.top)

  spec bottom = piece.top + piece.height
  galley_pieces.piece_is_rows(blocks, galley.rows, piece)
  if bottom <= page_height and can_turn(blocks, galley, page_height, end_of(blocks, piece)) {
    page_can_end(blocks, galley, page_height, piece)
  }
}

proof fn column_leads_on(
  blocks: [Block],
  galley: Galley,
  page_height: Int,
  pieces: [Piece],
  top: Int,
  height: Int,
  at: Int,
) {
  require is_galley(blocks, galley, page_height), rules.is_column(blocks, pieces, top, height)
  require 0 <= at < pieces.size, is_followed(blocks, galley, page_height, pieces[pieces.size - 1])
  claim leads_on(blocks, galley, page_height, start_of(pieces[at]), pieces[at].top)
  decreases pieces.size - at

  if at + 1 < pieces.size {
    column_leads_on(blocks, galley, page_height, pieces, top, height, at + 1)
  }

  piece_leads_on(blocks, galley, page_height, pieces[at])
}

// A break between columns could end a page instead.
proof fn columns_lead_on(
  blocks: [Block],
  galley: Galley,
  page_height: Int,
  first: Place,
  end: Place,
  columns: [List<Piece>],
  top: Int,
  height: Int,
  at: Int,
) {
  require is_galley(blocks, galley, page_height), 0 <= at < columns.size
  require rules.is_arrangement(blocks, first, end, columns, top, height),
    0 <= top,
    top + height <= page_height

  spec last = columns[columns.size - 1]

  require is_followed(blocks, galley, page_height, last[last.size - 1])

  claim leads_on(blocks, galley, page_height, start_of(columns[at][0]), top)

  decreases columns.size - at

  pieces = columns[at]
  if at + 1 < columns.size {
    head = columns[at + 1][0]
    columns_lead_on(blocks, galley, page_height, first, end, columns, top, height, at + 1)
    higher_has_room(galley, page_height, row_at(galley.rows, start_of(head)), top, 0)
    prove rules.follows_across(blocks, pieces, columns[at + 1]) and rules.is_piece(blocks, head)
    prove end_of(blocks, pieces[pieces.size - 1]) == start_of(head)
    prove can_turn(blocks, galley, page_height, start_of(head))
  }

  column_leads_on(blocks, galley, page_height, pieces, top, height, 0)
}

// The piece that's read last.
spec fn foot_of(section: Section) -> Piece? {
  match section {
    :full_width(piece) => piece
    :stretch(stretch) => if stretch.columns.last() is some(pieces) { pieces.last() } else { none }
  }
}

proof fn sections_lead_on(
  blocks: [Block],
  galley: Galley,
  column_count: Int,
  page_height: Int,
  page: Layout,
  at: Int,
) {
  require is_galley(blocks, galley, page_height),
    rules.is_page(blocks, column_count, page_height, page)
  require 0 <= at < page.sections.size,
    can_turn(blocks, galley, page_height, rules.page_end(blocks, page))

  spec section = page.sections[at]
  claim leads_on(
    blocks,
    galley,
    page_height,
    extent(blocks, section).first,
    extent(blocks, section).top,
  )

  decreases page.sections.size - at

  no_overlap.sections_run_down(
    blocks,
    column_count,
    page.sections,
    rules.page_start(blocks, page),
    rules.page_end(blocks, page),
    page.height,
  )
  if at + 1 < page.sections.size {
    sections_lead_on(blocks, galley, column_count, page_height, page, at + 1)
    foot_is_followed(blocks, galley, column_count, page_height, section, page.sections[at + 1])
  }

  section_leads_on(blocks, galley, column_count, page_height, section)
}

// The section beneath is no higher than it would be in one column.
proof fn foot_is_followed(
  blocks: [Block],
  galley: Galley,
  column_count: Int,
  page_height: Int,
  above: Section,
  below: Section,
) {
  require rules.is_section(blocks, column_count, above),
    rules.is_section(blocks, column_count, below)
  require rules.follows_beneath(blocks, above, below)

  spec next = extent(blocks, below)

  require leads_on(blocks, galley, page_height, next.first, next.top)

  claim foot_of(above) is some(foot) and is_followed(blocks, galley, page_height, foot)

  foot = foot_of(above) else never
  prove end_of(blocks, foot) == next.first and rules.is_piece(blocks, foot)
}

proof fn section_leads_on(
  blocks: [Block],
  galley: Galley,
  column_count: Int,
  page_height: Int,
  section: Section,
) {
  spec area = extent(blocks, section)

  require is_galley(blocks, galley, page_height), rules.is_section(blocks, column_count, section)
  require 0 <= area.top, area.bottom <= page_height
  require can_turn(blocks, galley, page_height, area.end)
    or (foot_of(section) is some(foot) and is_followed(blocks, galley, page_height, foot))

  claim leads_on(blocks, galley, page_height, area.first, area.top)

  match section {
    :full_width(piece) => piece_leads_on(blocks, galley, page_height, piece)
    :stretch(stretch) => columns_lead_on(
      blocks,
      galley,
      page_height,
      area.first,
      area.end,
      stretch.columns,
      stretch.top,
      stretch.height,
      0,
    )
  }
}

// Each page ends where the galley says that one can, and each of its sections has room.
pub proof fn pages_lead_on(
  blocks: [Block],
  galley: Galley,
  column_count: Int,
  page_height: Int,
  pages: [Layout],
  first: Place,
  at: Int,
) {
  require is_galley(blocks, galley, page_height), 0 <= at < pages.size
  require rules.are_pages(blocks, column_count, page_height, pages, first, block_start(blocks.size))

  spec page = pages[at]
  spec end = rules.page_end(blocks, page)
  claim galley.can_start[row_at(galley.rows, end)]
  claim every index, section in page.sections {
    leads_on(
      blocks,
      galley,
      page_height,
      extent(blocks, section).first,
      extent(blocks, section).top,
    )
  } by {
    sections_lead_on(blocks, galley, column_count, page_height, page, index)
  }

  decreases pages.size - at

  if at + 1 < pages.size {
    pages_lead_on(blocks, galley, column_count, page_height, pages, first, at + 1)
  }

  prove rules.is_page(blocks, column_count, page_height, page)
    and can_turn(blocks, galley, page_height, end)
  page_can_end(
    blocks,
    galley,
    page_height,
    foot_of(page.sections[page.sections.size - 1]) else never,
  )
}

pub proof fn galley_misses_nothing(
  blocks: [Block],
  galley: Galley,
  column_count: Int,
  page_height: Int,
) {
  require is_galley(blocks, galley, page_height)
  claim if rules.can_paginate(blocks, column_count, page_height) { galley.can_start[0] }

  prove every pages: List<Layout> {
    if rules.are_pages(
      blocks,
      column_count,
      page_height,
      pages,
      block_start(0),
      block_start(blocks.size),
    ) {
      galley.can_start[0]
    }
  } by {
    pages_lead_on(blocks, galley, column_count, page_height, pages, block_start(0), 0)
    galley_pieces.row_is_found(blocks, galley.rows, 0)
    prove rules.is_page(blocks, column_count, page_height, pages[0])
    prove extent(blocks, pages[0].sections[0]).first == block_start(0)
    prove search.is_run(
      galley.rows,
      0,
      galleys.soonest_room(galley, page_height, 0, 0),
      page_height,
    )
  }
}

// This only names the pages that show it.
pub proof fn no_blocks_paginate(
  blocks: [Block],
  column_count: Int,
  page_height: Int,
  pages: [Layout],
) {
  require blocks.size == 0, pages.size == 0
  claim rules.can_paginate(blocks, column_count, page_height)
}
