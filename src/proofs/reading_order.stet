// Shows that a layout which follows the rules reads as its blocks were given.

import ../input { Block }
import ../rules { Place, end_of, extent, start_of }
import ../stacking { Layout, Section }
import ../stretches { Piece }

pub spec data Line { block: Int, index: Int }

spec fn lines_of(block: Int, first: Int, end: Int) -> [Line] {
  range_list(first, end).map(index => Line { block, index })
}

// The lines of the blocks before `end`.
pub spec fn lines_given(blocks: [Block], end: Int) -> [Line] {
  last = blocks.get(end - 1) else return []
  lines_given(blocks, end - 1) + lines_of(end - 1, 0, last.lines.size)
}

// The lines that a reader meets, going down each column and then across, a section at a time.
pub spec fn lines_read(sections: [Section]) -> [Line] {
  sections.flat_map(section => read_section(section))
}

pub spec fn lines_on_pages(pages: [Layout]) -> [Line] {
  pages.flat_map(page => lines_read(page.sections))
}

spec fn read_section(section: Section) -> [Line] {
  match section {
    :full_width(piece) => read_piece(piece)
    :stretch(stretch) => read_across(stretch.columns)
  }
}

spec fn read_across(columns: [List<Piece>]) -> [Line] {
  columns.flat_map(pieces => read_down(pieces))
}

spec fn read_down(pieces: [Piece]) -> [Line] { pieces.flat_map(piece => read_piece(piece)) }

spec fn read_piece(piece: Piece) -> [Line] {
  lines_of(piece.block, piece.first_line, piece.end_line)
}

// The lines that were given before this place.
spec fn lines_before(blocks: [Block], place: Place) -> [Line] {
  lines_given(blocks, place.block) + lines_of(place.block, 0, place.line)
}

// Reading the first `count` pages gives the blocks as far as they go.
pub proof fn pages_read_in_order(
  blocks: [Block],
  column_count: Int,
  page_height: Int,
  pages: [Layout],
  end: Place,
  count: Int,
) {
  require rules.are_pages(blocks, column_count, page_height, pages, rules.block_start(0), end),
    0 <= count <= pages.size
  claim lines_on_pages(pages[..count]) == lines_before(
    blocks,
    if count > 0 { rules.page_end(blocks, pages[count - 1]) } else { rules.block_start(0) },
  )
  decreases count

  if count > 0 {
    page = pages[count - 1]
    pages_read_in_order(blocks, column_count, page_height, pages, end, count - 1)
    sections_read_in_order(
      blocks,
      column_count,
      page.sections,
      rules.page_start(blocks, page),
      rules.page_end(blocks, page),
      page.height,
      page.sections.size,
    )
  }
}

// Reading the first `count` sections gives the blocks as far as they go.
pub proof fn sections_read_in_order(
  blocks: [Block],
  column_count: Int,
  sections: [Section],
  first: Place,
  end: Place,
  height: Int,
  count: Int,
) {
  require rules.are_stacked(blocks, sections, first, end, height), 0 <= count <= sections.size
  require every section in sections { rules.is_section(blocks, column_count, section) }
  claim lines_before(blocks, first) + lines_read(sections[..count])
    == lines_before(blocks, if count > 0 { extent(blocks, sections[count - 1]).end } else { first })
  decreases count

  if count > 0 {
    sections_read_in_order(blocks, column_count, sections, first, end, height, count - 1)
    section_reads_in_order(blocks, column_count, sections[count - 1])
  }
}

proof fn section_reads_in_order(blocks: [Block], column_count: Int, section: Section) {
  require rules.is_section(blocks, column_count, section)

  spec first = extent(blocks, section).first
  spec end = extent(blocks, section).end
  claim lines_before(blocks, first) + read_section(section) == lines_before(blocks, end)

  if section is :stretch(stretch) {
    columns_read_in_order(
      blocks, first, end, stretch.columns, stretch.top, stretch.height, stretch.columns.size,
    )
  }
}

proof fn columns_read_in_order(
  blocks: [Block],
  first: Place,
  end: Place,
  columns: [List<Piece>],
  top: Int,
  height: Int,
  count: Int,
) {
  require rules.is_arrangement(blocks, first, end, columns, top, height), 0 < count <= columns.size

  spec pieces = columns[count - 1]
  spec foot = pieces[pieces.size - 1]
  claim lines_before(blocks, first) + read_across(columns[..count])
    == lines_before(blocks, end_of(blocks, foot))

  decreases count

  column_reads_in_order(blocks, pieces, top, height, pieces.size)
  if count > 1 {
    columns_read_in_order(blocks, first, end, columns, top, height, count - 1)
  }
}

proof fn column_reads_in_order(
  blocks: [Block],
  pieces: [Piece],
  top: Int,
  height: Int,
  count: Int,
) {
  require rules.is_column(blocks, pieces, top, height), 0 < count <= pieces.size

  spec head = pieces[0]
  spec foot = pieces[count - 1]
  claim lines_before(blocks, start_of(head)) + read_down(pieces[..count])
    == lines_before(blocks, end_of(blocks, foot))

  decreases count

  if count > 1 {
    column_reads_in_order(blocks, pieces, top, height, count - 1)
  }
}
