// The rules of a layout, which the claims are stated in. Nothing here runs, or calls code that
// does.

import ./input { Block }
import ./stacking { Layout, Section }
import ./stretches { Piece, Stretch }

// Where a run of lines starts or ends: just above this line of this block. One that ends with a
// whole block ends at the start of the next, even if there's none.
pub spec data Place { block: Int, line: Int }

pub spec fn block_start(block: Int) -> Place { Place { block, line: 0 } }

pub spec fn is_before(place: Place, later: Place) -> Bool {
  place.block < later.block or (place.block == later.block and place.line < later.line)
}

// Where the lines before `end` stop, if this block and those after it are left out.
pub spec fn cut_before(end: Place, block: Int) -> Place {
  if block <= end.block { block_start(block) } else { end }
}

pub spec fn is_split_point(block: Block, lines_before: Int) -> Bool {
  if block.spans_columns { return false }
  match block.splits {
    :nowhere => false
    :anywhere => true
    :after(points) => any point in points { point == lines_before }
  }
}

// Adjoining margins merge into the larger one. But columns keep the bottom margin of a full-width
// block, and drop their own top margins.
pub spec fn gap(above: Block, below: Block) -> Int {
  if above.spans_columns and not below.spans_columns { return above.margin_bottom }
  max(above.margin_bottom, below.margin_top)
}

// A piece has some lines of one block, and has enough of them beside each split.
pub spec fn is_piece(blocks: [Block], piece: Piece) -> Bool {
  if piece.block >= blocks.size { return false }
  block = blocks[piece.block]
  line_count = piece.end_line - piece.first_line
  starts_well = piece.first_line == 0
    or (is_split_point(block, piece.first_line) and line_count >= block.min_lines_after)
  ends_well = piece.end_line == block.lines.size
    or (is_split_point(block, piece.end_line) and line_count >= block.min_lines_before)

  piece.first_line < piece.end_line <= block.lines.size
    and piece.height == block.lines[piece.first_line..piece.end_line].sum()
    and starts_well
    and ends_well
}

pub spec fn start_of(piece: Piece) -> Place { Place { block: piece.block, line: piece.first_line } }

pub spec fn end_of(blocks: [Block], piece: Piece) -> Place {
  if ends_block(blocks, piece, piece.block) { return block_start(piece.block + 1) }
  Place { block: piece.block, line: piece.end_line }
}

pub spec fn ends_block(blocks: [Block], piece: Piece, block: Int) -> Bool {
  piece.block == block and block < blocks.size and piece.end_line == blocks[block].lines.size
}

// Within a column, one block follows another at their merged margin.
pub spec fn follows_down(blocks: [Block], above: Piece, below: Piece) -> Bool {
  below.block < blocks.size
    and ends_block(blocks, above, below.block - 1)
    and below.first_line == 0
    and below.top == above.top + above.height + gap(blocks[above.block], blocks[below.block])
}

// A column takes up where the one before it left off, and that isn't between two kept blocks.
pub spec fn follows_across(blocks: [Block], left: [Piece], right: [Piece]) -> Bool {
  if left.size == 0 or right.size == 0 { return false }
  foot = left[left.size - 1]
  head = right[0]
  if head.block == foot.block { return head.first_line == foot.end_line }

  ends_block(blocks, foot, head.block - 1)
    and head.first_line == 0
    and not blocks[foot.block].keep_with_next
}

// A column starts right at the top, with no margin, and nothing sticks out of it.
pub spec fn is_column(blocks: [Block], pieces: [Piece], top: Int, height: Int) -> Bool {
  pieces.size > 0
    and pieces[0].top == top
    and (every piece in pieces {
      is_piece(blocks, piece) and piece.top + piece.height <= top + height
    })
    and every at in 1..pieces.size { follows_down(blocks, pieces[at - 1], pieces[at]) }
}

// The columns hold just the lines from `first` up to `end`, in order and by all the rules.
pub spec fn is_arrangement(
  blocks: [Block],
  first: Place,
  end: Place,
  columns: [List<Piece>],
  top: Int,
  height: Int,
) -> Bool {
  if columns.size == 0 { return false }
  last = columns[columns.size - 1]

  (every pieces in columns { is_column(blocks, pieces, top, height) })
    and (every at in 1..columns.size { follows_across(blocks, columns[at - 1], columns[at]) })
    and (every pieces in columns {
      every piece in pieces { not is_before(end, end_of(blocks, piece)) }
    })
    and start_of(columns[0][0]) == first
    and end_of(blocks, last[last.size - 1]) == end
}

// There's some arrangement of these lines in `column_count` columns of this height, or in fewer.
pub spec fn can_arrange(
  blocks: [Block],
  first: Place,
  end: Place,
  column_count: Int,
  top: Int,
  height: Int,
) -> Bool {
  any columns: List<List<Piece>> {
    columns.size <= column_count and is_arrangement(blocks, first, end, columns, top, height)
  }
}

// No arrangement of the stretch's height uses more of the `column_count` columns than it does.
spec fn uses_most_columns(
  blocks: [Block],
  first: Place,
  end: Place,
  column_count: Int,
  stretch: Stretch,
) -> Bool {
  every columns: List<List<Piece>> {
    if stretch.columns.size < columns.size <= column_count {
      not is_arrangement(blocks, first, end, columns, stretch.top, stretch.height)
    }
  }
}

// A column's height runs from the stretch's top to the foot of its last piece.
pub spec fn column_height(pieces: [Piece], top: Int) -> Int {
  if pieces.last() is some(foot) { foot.top + foot.height - top } else { 0 }
}

// No arrangement with the stretch's height and number of columns has a taller shortest column: each
// has a column that's no taller than any of the stretch's.
pub spec fn is_level(blocks: [Block], first: Place, end: Place, stretch: Stretch) -> Bool {
  every columns: List<List<Piece>> {
    if columns.size == stretch.columns.size
        and is_arrangement(blocks, first, end, columns, stretch.top, stretch.height) {
      any short in columns {
        every pieces in stretch.columns {
          column_height(short, stretch.top) <= column_height(pieces, stretch.top)
        }
      }
    }
  }
}

// Where the column at `at` starts, or `end` for the one after the last.
pub spec fn break_at(columns: [List<Piece>], end: Place, at: Int) -> Place {
  if columns.get(at) is some(pieces) and pieces.first() is some(head) {
    start_of(head)
  } else {
    end
  }
}

pub spec fn has_break(columns: [List<Piece>], end: Place, place: Place) -> Bool {
  any at in 0..columns.size + 1 { break_at(columns, end, at) == place }
}

// Every arrangement of these lines within this height, in any number of columns, has a break at
// this place. That goes for both their ends.
pub spec fn is_forced(
  blocks: [Block],
  first: Place,
  end: Place,
  top: Int,
  height: Int,
  place: Place,
) -> Bool {
  every columns: List<List<Piece>> {
    if is_arrangement(blocks, first, end, columns, top, height) { has_break(columns, end, place) }
  }
}

// The stretch's columns from `left` up to `right` run from one forced break to the next.
pub spec fn is_part(
  blocks: [Block],
  first: Place,
  end: Place,
  stretch: Stretch,
  left: Int,
  right: Int,
) -> Bool {
  0 <= left < right <= stretch.columns.size and every at in left..right + 1 {
    is_forced(blocks, first, end, stretch.top, stretch.height, break_at(stretch.columns, end, at))
      == (at == left or at == right)
  }
}

// Each part is as level as just its own lines can be, within the stretch's height.
pub spec fn has_level_parts(blocks: [Block], first: Place, end: Place, stretch: Stretch) -> Bool {
  opaque

  every right in 0..stretch.columns.size + 1 {
    every left in 0..right {
      if is_part(blocks, first, end, stretch, left, right) {
        is_level(
          blocks,
          break_at(stretch.columns, end, left),
          break_at(stretch.columns, end, right),
          Stretch { ..stretch, columns: stretch.columns[left..right] },
        )
      }
    }
  }
}

// The stretch ends at the foot of its tallest column, with no margin beneath that.
pub spec fn reaches_bottom(stretch: Stretch) -> Bool {
  any pieces in stretch.columns {
    pieces.last() is some(foot) and foot.top + foot.height == stretch.top + stretch.height
  }
}

// The stretch follows the rules, none that does is shorter, and its limiting block is the reason.
// It leaves no column blank that could be used, and its shortest is as tall as it can be, as is the
// shortest between each forced break and the next.
pub spec fn is_balanced(
  blocks: [Block],
  first: Place,
  end: Place,
  column_count: Int,
  stretch: Stretch,
) -> Bool {
  shorter = stretch.height - 1

  stretch.columns.size <= column_count
    and is_arrangement(blocks, first, end, stretch.columns, stretch.top, stretch.height)
    and reaches_bottom(stretch)
    and not can_arrange(blocks, first, end, column_count, stretch.top, shorter)
    and uses_most_columns(blocks, first, end, column_count, stretch)
    and is_level(blocks, first, end, stretch)
    and has_level_parts(blocks, first, end, stretch)
    and if stretch.limiting_block is some(block) {
      stretch.height > 0
        and first.block <= block
        and is_before(block_start(block), end)
        and not can_arrange(
          blocks,
          first,
          cut_before(end, block + 1),
          column_count,
          stretch.top,
          shorter,
        )
        and (block == first.block
          or can_arrange(blocks, first, block_start(block), column_count, stretch.top, shorter))
    } else {
      stretch.height == 0
    }
}

// The lines that a section shows, from `first` up to `end`, and the room that it takes.
pub spec data Extent { first: Place, end: Place, top: Int, bottom: Int }

pub spec fn extent(blocks: [Block], section: Section) -> Extent {
  match section {
    :full_width(piece) => Extent {
      first: start_of(piece),
      end: end_of(blocks, piece),
      top: piece.top,
      bottom: piece.top + piece.height,
    }
    :stretch(stretch) => Extent {
      first: if stretch.columns.first() is some(left) and left.first() is some(head) {
        start_of(head)
      } else {
        block_start(0)
      },
      end: if stretch.columns.last() is some(right) and right.last() is some(foot) {
        end_of(blocks, foot)
      } else {
        block_start(0)
      },
      top: stretch.top,
      bottom: stretch.top + stretch.height,
    }
  }
}

// No line from `first` up to `end` belongs to a full-width block.
pub spec fn are_narrow(blocks: [Block], first: Place, end: Place) -> Bool {
  every at, block in blocks {
    if first.block <= at and is_before(block_start(at), end) { not block.spans_columns }
  }
}

// A section is the whole of a full-width block, or a balanced stretch of other lines.
pub spec fn is_section(blocks: [Block], column_count: Int, section: Section) -> Bool {
  first = extent(blocks, section).first
  end = extent(blocks, section).end
  match section {
    :full_width(piece) => is_piece(blocks, piece)
      and piece.first_line == 0
      and ends_block(blocks, piece, piece.block)
      and blocks[piece.block].spans_columns
    :stretch(stretch) => is_before(first, end)
      and are_narrow(blocks, first, end)
      and is_balanced(blocks, first, end, column_count, stretch)
  }
}

// The highest that the full-width block `wide` can be beneath a piece. A block has no bottom margin
// at a split.
pub spec fn clearance(blocks: [Block], piece: Piece, wide: Block) -> Int {
  is_last = ends_block(blocks, piece, piece.block)
  piece.top + piece.height + if is_last { gap(blocks[piece.block], wide) } else { wide.margin_top }
}

// The section that begins with the block `next` is just as far beneath the one above as the margins
// ask, if it starts at `top`.
pub spec fn is_top_beneath(blocks: [Block], above: Section, next: Block, top: Int) -> Bool {
  match above {
    :full_width(piece) if next.spans_columns => top == clearance(blocks, piece, next)

    // Columns keep the bottom margin of a full-width block, and drop their own top margins.
    :full_width(piece) => piece.block < blocks.size
      and top == piece.top + piece.height + blocks[piece.block].margin_bottom

    // A full-width block clears every column, and is no lower than one of them needs.
    :stretch(stretch) => (every pieces in stretch.columns {
      pieces.last() is some(foot) and top >= clearance(blocks, foot, next)
    })
      and any pieces in stretch.columns {
        pieces.last() is some(foot) and top == clearance(blocks, foot, next)
      }
  }
}

// A section takes up where the one above left off, and a stretch runs on to a full-width block.
pub spec fn follows_beneath(blocks: [Block], above: Section, below: Section) -> Bool {
  extent(blocks, below).first == extent(blocks, above).end
    and extent(blocks, below).top >= extent(blocks, above).bottom
    and blocks.get(extent(blocks, below).first.block) is some(next)
    and (above is :full_width(..) or next.spans_columns)
    and is_top_beneath(blocks, above, next, extent(blocks, below).top)
}

// The sections hold the lines from `first` up to `end` in order, one beneath another, from 0 down
// to `height`.
pub spec fn are_stacked(
  blocks: [Block],
  sections: [Section],
  first: Place,
  end: Place,
  height: Int,
) -> Bool {
  last = sections.last() else return first == end and height == 0

  extent(blocks, sections[0]).first == first
    and extent(blocks, sections[0]).top == 0
    and extent(blocks, last).end == end
    and extent(blocks, last).bottom == height
    and every at in 1..sections.size { follows_beneath(blocks, sections[at - 1], sections[at]) }
}

pub spec fn page_start(blocks: [Block], page: Layout) -> Place {
  if page.sections.first() is some(head) { extent(blocks, head).first } else { block_start(0) }
}

pub spec fn page_end(blocks: [Block], page: Layout) -> Place {
  if page.sections.last() is some(foot) { extent(blocks, foot).end } else { block_start(0) }
}

// The place is just after a block that stays with the next, and there is a next.
pub spec fn separates_kept_blocks(blocks: [Block], place: Place) -> Bool {
  place.line == 0 and 0 < place.block < blocks.size and blocks[place.block - 1].keep_with_next
}

// No block that's marked to start a page begins after `first` and before `end`.
pub spec fn passes_no_page_mark(blocks: [Block], first: Place, end: Place) -> Bool {
  every at, block in blocks {
    if is_before(first, block_start(at)) and is_before(block_start(at), end) {
      not block.starts_page
    }
  }
}

// A page is a layout of some lines that's no taller than was asked, and has no marked block's start
// but at its own. Its pieces see to it that a split at its top or its foot is allowed.
pub spec fn is_page(blocks: [Block], column_count: Int, page_height: Int, page: Layout) -> Bool {
  page.sections.size > 0
    and page.height <= page_height
    and are_stacked(
      blocks,
      page.sections,
      page_start(blocks, page),
      page_end(blocks, page),
      page.height,
    )
    and (every section in page.sections { is_section(blocks, column_count, section) })
    and not separates_kept_blocks(blocks, page_end(blocks, page))
    and passes_no_page_mark(blocks, page_start(blocks, page), page_end(blocks, page))
}

// The pages hold the lines from `first` up to `end`, and each takes up where the last left off.
pub spec fn are_pages(
  blocks: [Block],
  column_count: Int,
  page_height: Int,
  pages: [Layout],
  first: Place,
  end: Place,
) -> Bool {
  last = pages.last() else return first == end

  page_start(blocks, pages[0]) == first
    and page_end(blocks, last) == end
    and (every page in pages { is_page(blocks, column_count, page_height, page) })
    and every at in 1..pages.size {
      page_start(blocks, pages[at]) == page_end(blocks, pages[at - 1])
    }
}

// The section at `at` is a stretch that was arranged to squeeze in the block beneath it. That block
// would be lower beneath another arrangement of the same lines that's just as well balanced, which
// is `own` unless that stops short of them.
pub spec fn is_squeezed(
  blocks: [Block],
  column_count: Int,
  sections: [Section],
  at: Int,
  own: Section,
) -> Bool {
  section = sections.get(at) else return false
  below = sections.get(at + 1) else return false
  wide = blocks.get(extent(blocks, below).first.block) else return false

  section is :stretch(..) and any other: Section {
    other is :stretch(stretch)
      and is_section(blocks, column_count, other)
      and extent(blocks, other).first == extent(blocks, section).first
      and extent(blocks, other).end == extent(blocks, section).end
      and stretch.top == extent(blocks, section).top
      and (other == own or is_before(extent(blocks, own).end, extent(blocks, other).end))
      and any pieces in stretch.columns {
        pieces.last() is some(foot) and clearance(blocks, foot, wide) > extent(blocks, below).top
      }
  }
}

// With the same sections above its last, the page couldn't take more lines and leave a rest that
// can be laid out, unless it squeezed a full-width block in.
pub spec fn is_full(blocks: [Block], column_count: Int, page_height: Int, page: Layout) -> Bool {
  last = page.sections.size - 1

  last >= 0 and every others: List<Layout> {
    if are_pages(
      blocks,
      column_count,
      page_height,
      others,
      page_start(blocks, page),
      block_start(blocks.size),
    )
        and others.first() is some(longer)
        and is_before(page_end(blocks, page), page_end(blocks, longer))
        and longer.sections.size > last
        and every at in 0..last { longer.sections[at] == page.sections[at] } {
      is_squeezed(blocks, column_count, longer.sections, last, page.sections[last])
    }
  }
}

// There's some way of dividing all the blocks into such pages.
pub spec fn can_paginate(blocks: [Block], column_count: Int, page_height: Int) -> Bool {
  any pages: List<Layout> {
    are_pages(blocks, column_count, page_height, pages, block_start(0), block_start(blocks.size))
  }
}

// `paginate` claims that this is the same as `can_paginate`, for any number of columns.
pub spec fn fit_pages(blocks: [Block], page_height: Int) -> Bool {
  are_page_marks_free(blocks) and fit_single_columns(blocks, page_height)
}

// No block stays with one that's marked to start a page.
pub spec fn are_page_marks_free(blocks: [Block]) -> Bool {
  every at in 1..blocks.size {
    not (blocks[at].starts_page and blocks[at - 1].keep_with_next)
  }
}

// The blocks would fit on pages that were each one column, if none were marked.
pub spec fn fit_single_columns(blocks: [Block], page_height: Int) -> Bool {
  blocks.size == 0
    or can_arrange(
      blocks,
      block_start(0),
      block_start(blocks.size),
      Int.max_value(),
      0,
      page_height,
    )
}
