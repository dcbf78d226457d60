// What a caller can count on, worded from their side. These follow from the claims on `balance` and
// `paginate`, so a slip in a rule of src/rules.stet that let a layout do such harm would show up
// here.

import ./columns { Block, Layout, PageProblem, Piece, Section, Stretch }
import ./src/rules { block_start, cut_before }
import ./src/proofs/bounds
import ./src/proofs/fewer_blocks
import ./src/proofs/no_overlap { bottom, columns_of, ends_by }
import ./src/proofs/page_marks
import ./src/proofs/reading_order
import ./src/proofs/stretch_parts

// Reading down and then across gives every line of every block once, in the order it was given.
pub proof fn reads_in_order(blocks: [Block], column_count: Int) {
  claim if columns.balance(blocks, column_count) returns layout {
    reading_order.lines_read(layout.sections) == reading_order.lines_given(blocks, blocks.size)
  }

  if columns.balance(blocks, column_count) returns layout {
    reading_order.sections_read_in_order(
      blocks,
      column_count,
      layout.sections,
      block_start(0),
      block_start(blocks.size),
      layout.height,
      layout.sections.size,
    )
  }
}

spec fn keep_clear(sections: [Section], height: Int) -> Bool {
  every at, section in sections {
    every pieces in columns_of(section) {
      every index, piece in pieces {
        0 <= piece.top <= bottom(piece) <= height
          and (every higher in 0..index { bottom(pieces[higher]) <= piece.top })
          and every above in 0..at { ends_by(sections[above], piece.top) }
      }
    }
  }
}

// Nothing is drawn over anything else, or outside the layout's height.
pub proof fn nothing_overlaps(blocks: [Block], column_count: Int) {
  claim if columns.balance(blocks, column_count) returns layout {
    keep_clear(layout.sections, layout.height)
  }

  if columns.balance(blocks, column_count) returns layout {
    no_overlap.sections_run_down(
      blocks,
      column_count,
      layout.sections,
      block_start(0),
      block_start(blocks.size),
      layout.height,
    )
  }
}

// No smaller height holds a stretch, or any prefix of it that includes the limiting block. Each
// prefix that ends before that block does fit in shorter columns, so no earlier one could be named
// instead.
pub proof fn nothing_is_shorter(
  blocks: [Block],
  column_count: Int,
  stretch: Stretch,
  limiting: Int,
) {
  spec first = rules.extent(blocks, :stretch(stretch)).first
  spec end = rules.extent(blocks, :stretch(stretch)).end

  // `balance` claims this of each stretch that it returns.
  require rules.is_section(blocks, column_count, :stretch(stretch))
  require stretch.limiting_block == limiting

  claim every prefix_end in limiting + 1..=end.block + 1 {
    every height in 0..stretch.height {
      not rules.can_arrange(
        blocks,
        first,
        cut_before(end, prefix_end),
        column_count,
        stretch.top,
        height,
      )
    }
  }

  claim every prefix_end in first.block + 1..=limiting {
    rules.can_arrange(
      blocks,
      first,
      block_start(prefix_end),
      column_count,
      stretch.top,
      stretch.height - 1,
    )
  }

  fewer_blocks.more_blocks_need_the_height(
    blocks,
    first,
    end,
    limiting + 1,
    column_count,
    stretch.top,
    stretch.height,
  )
  fewer_blocks.fewer_blocks_fit(
    blocks,
    first,
    block_start(limiting),
    column_count,
    stretch.top,
    stretch.height - 1,
  )
}

// No column is shorter than it needs to be because of a short one elsewhere. Each lies between two
// forced breaks, and any other layout of the lines between those, in as many columns, has one
// that's no taller than it.
pub proof fn no_column_is_overlooked(
  blocks: [Block],
  column_count: Int,
  stretch: Stretch,
  column: Int,
) {
  spec first = rules.extent(blocks, :stretch(stretch)).first
  spec end = rules.extent(blocks, :stretch(stretch)).end

  // `balance` and `paginate` claim this of each stretch that they return.
  require rules.is_section(blocks, column_count, :stretch(stretch))
  require 0 <= column < stretch.columns.size

  spec is_covered = any left in 0..column + 1 {
    any right in column + 1..stretch.columns.size + 1 {
      rules.is_part(blocks, first, end, stretch, left, right)
        and cannot_be_beaten(blocks, end, stretch, left, right, column)
    }
  }

  claim is_covered

  stretch_parts.column_is_in_a_part(blocks, first, end, stretch, column)
  prove every left in 0..column + 1 {
    every right in column + 1..stretch.columns.size + 1 {
      if rules.is_part(blocks, first, end, stretch, left, right) {
        cannot_be_beaten(blocks, end, stretch, left, right, column)
      }
    }
  }
}

spec fn cannot_be_beaten(
  blocks: [Block],
  end: rules.Place,
  stretch: Stretch,
  left: Int,
  right: Int,
  column: Int,
) -> Bool {
  from = rules.break_at(stretch.columns, end, left)
  to = rules.break_at(stretch.columns, end, right)
  own = stretch.columns.get(column) else return false

  every others: List<List<Piece>> {
    if others.size == right - left
        and rules.is_arrangement(blocks, from, to, others, stretch.top, stretch.height) {
      any pieces in others {
        rules.column_height(pieces, stretch.top) <= rules.column_height(own, stretch.top)
      }
    }
  }
}

// Reading page after page gives every line of every block once, in the order it was given.
pub proof fn pages_read_in_order(blocks: [Block], column_count: Int, page_height: Int) {
  claim if columns.paginate(blocks, column_count, page_height) returns pages {
    reading_order.lines_on_pages(pages) == reading_order.lines_given(blocks, blocks.size)
  }

  if columns.paginate(blocks, column_count, page_height) returns pages {
    reading_order.pages_read_in_order(
      blocks,
      column_count,
      page_height,
      pages,
      block_start(blocks.size),
      pages.size,
    )
  }
}

// Nothing is drawn over anything else on its page, or off the paper.
pub proof fn nothing_overlaps_on_a_page(blocks: [Block], column_count: Int, page_height: Int) {
  claim if columns.paginate(blocks, column_count, page_height) returns pages {
    every page in pages { keep_clear(page.sections, page_height) }
  }

  if columns.paginate(blocks, column_count, page_height) returns pages {
    prove every page in pages { keep_clear(page.sections, page_height) } by {
      no_overlap.sections_run_down(
        blocks,
        column_count,
        page.sections,
        rules.page_start(blocks, page),
        rules.page_end(blocks, page),
        page.height,
      )
    }
  }
}

// The first thing that's read on the page is this block's first line, and it's at the very top.
spec fn opens_with(page: Layout, block: Int) -> Bool {
  page.sections.first() is some(section)
    and columns_of(section).first() is some(pieces)
    and pieces.first() is some(piece)
    and piece.block == block
    and piece.first_line == 0
    and piece.top == 0
}

// Every marked block begins at the top of a page, with nothing before it. That never takes it away
// from a block that was to stay with it.
pub proof fn marked_blocks_open_pages(blocks: [Block], column_count: Int, page_height: Int) {
  claim if columns.paginate(blocks, column_count, page_height) returns pages {
    every at, block in blocks {
      if block.starts_page {
        (any page in pages { opens_with(page, at) })
          and (at == 0 or not blocks[at - 1].keep_with_next)
      }
    }
  }

  if columns.paginate(blocks, column_count, page_height) returns pages {
    prove every at, block in blocks {
      if block.starts_page {
        any page in pages { opens_with(page, at) }
      }
    } by {
      page_marks.marked_block_starts_a_page(
        blocks, column_count, page_height, pages, at, pages.size,
      )
      prove every page in pages {
        if rules.page_start(blocks, page) == block_start(at) { opens_with(page, at) }
      } by {
        prove rules.is_page(blocks, column_count, page_height, page)
        prove rules.is_section(blocks, column_count, page.sections[0])
      }
    }
  }
}

// Sound content is refused only if no pages could hold it, and the block that's named is the
// reason: the blocks before it are accepted, and with it they're refused.
pub fn refusal_is_fair(blocks: [Block], column_count: Int, page_height: Int) -> Bool {
  claim result
  claim never panics

  at = match refusal(blocks, column_count, page_height) {
    some(:does_not_fit(block) | :cannot_start_page(block)) => block
    else => return true
  }

  proof bounds.depth_grows(blocks)
  is_accepted(blocks[..at], column_count, page_height)
    and not is_accepted(blocks[..at + 1], column_count, page_height)
}

// A refusal that blames the page height never sends the caller after a height that doesn't exist:
// taller pages hold the block that it names, and all those before.
pub fn taller_pages_would_do(blocks: [Block], column_count: Int, page_height: Int) -> Bool {
  claim result
  claim never panics

  some(:does_not_fit(at)) = refusal(blocks, column_count, page_height) else return true
  proof bounds.depth_grows(blocks)
  page_height < Int.max_value() and is_accepted(blocks[..at + 1], column_count, Int.max_value())
}

fn refusal(blocks: [Block], column_count: Int, page_height: Int) -> PageProblem? {
  claim if result is some(:does_not_fit(_) | :cannot_start_page(_)) {
    not rules.can_paginate(blocks, column_count, page_height)
  }

  _ = columns.paginate(blocks, column_count, page_height) catch problem {
    return if problem is PageProblem(found) { found } else { none }
  }

  none
}

fn is_accepted(blocks: [Block], column_count: Int, page_height: Int) -> Bool {
  _ = columns.paginate(blocks, column_count, page_height) catch _ { return false }
  true
}
