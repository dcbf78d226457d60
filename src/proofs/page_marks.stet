// Shows that a block which is marked to start a page does so on any pages that follow the rules,
// and that the galley lets a page end before it.

import ../galleys { Galley, is_galley, row_starts_page }
import ../input { Block }
import ../rules { block_start, extent, is_before, page_end, page_start }
import ../search
import ../stacking { Layout }

// It can't begin partway down a page, so if one of the first `count` pages gets past its start,
// one of them begins with it.
pub proof fn marked_block_starts_a_page(
  blocks: [Block],
  column_count: Int,
  page_height: Int,
  pages: [Layout],
  block: Int,
  count: Int,
) {
  require rules.are_pages(
    blocks,
    column_count,
    page_height,
    pages,
    block_start(0),
    block_start(blocks.size),
  )
  require 0 <= block < blocks.size, blocks[block].starts_page, 0 < count <= pages.size
  require is_before(block_start(block), page_end(blocks, pages[count - 1]))
  claim any at in 0..count { page_start(blocks, pages[at]) == block_start(block) }
  decreases count

  if is_before(block_start(block), page_start(blocks, pages[count - 1])) {
    marked_block_starts_a_page(blocks, column_count, page_height, pages, block, count - 1)
  }
}

// So the page before ends just after the block before, which can't be one that stays with the next.
pub proof fn pages_need_free_marks(blocks: [Block], column_count: Int, page_height: Int) {
  claim if rules.can_paginate(blocks, column_count, page_height) {
    rules.are_page_marks_free(blocks)
  }

  prove every pages: List<Layout> {
    if rules.are_pages(
      blocks,
      column_count,
      page_height,
      pages,
      block_start(0),
      block_start(blocks.size),
    ) {
      rules.are_page_marks_free(blocks)
    }
  } by {
    prove every block in 1..blocks.size {
      if blocks[block].starts_page { not blocks[block - 1].keep_with_next }
    } by {
      marked_block_starts_a_page(blocks, column_count, page_height, pages, block, pages.size)
    }
  }
}

// What holds between a page's two ends holds of each of its sections.
pub proof fn sections_are_on_the_page(
  blocks: [Block],
  column_count: Int,
  page_height: Int,
  page: Layout,
) {
  require rules.is_page(blocks, column_count, page_height, page)
  claim every section in page.sections {
    is_before(extent(blocks, section).first, extent(blocks, section).end)
  }

  claim every later in 0..page.sections.size {
    every at in 0..later {
      not is_before(
        extent(blocks, page.sections[later]).first,
        extent(blocks, page.sections[at]).end,
      )
    }
  }

  claim every section in page.sections {
    not is_before(extent(blocks, section).first, page_start(blocks, page))
      and not is_before(page_end(blocks, page), extent(blocks, section).end)
  }
}

pub proof fn pages_can_start_at_marks(blocks: [Block], galley: Galley, page_height: Int) {
  require is_galley(blocks, galley, page_height),
    galley.can_start[0],
    rules.are_page_marks_free(blocks)
  claim galleys.can_start_at_page_marks(blocks, galley)

  prove every at in 1..galley.rows.size {
    if row_starts_page(blocks, galley.rows[at]) { galley.can_start[at] }
  } by {
    page_can_be_cut(blocks, galley, page_height, 0, at)
  }
}

// Follows pages of one column from `start` to the one that holds the row at `mark`. What that has
// from there on fits on a page of its own.
proof fn page_can_be_cut(blocks: [Block], galley: Galley, page_height: Int, start: Int, mark: Int) {
  spec rows = galley.rows

  require is_galley(blocks, galley, page_height), 0 <= start <= mark < rows.size
  require galley.can_start[start], rows[mark].line == 0, search.is_break(rows, mark)

  claim galley.can_start[mark]

  decreases mark - start

  if start < mark {
    end = galleys.soonest_room(galley, page_height, start, 0)
    if end <= mark {
      page_can_be_cut(blocks, galley, page_height, end, mark)
    } else {
      galleys.room_is_left(blocks, galley, page_height, start, 0, mark, end)
      prove galleys.has_room(galley, page_height, mark, 0)
    }
  }
}
