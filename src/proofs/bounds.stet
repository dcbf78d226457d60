// Shows that no length overflows. Nothing is lower than it would be if all the blocks stood in one
// column with no margins merged, and the input check has found that to fit in an Int.

import ../flow { are_rows_of }
import ../input { Block, are_well_formed, outer_height }
import ../search { Row }
import ../stacking { Section }
import ../stretches { Piece }

// A `proved require` names this, and not `Int.max_value()`. AGENTS.md says why.
pub const largest_int = Int.max_value()

// Where the blocks before `end` would end in that one column.
pub spec fn depth(blocks: [Block], end: Int) -> Int {
  if 0 <= end <= blocks.size { blocks[..end].sum(block => outer_height(block)) } else { 0 }
}

pub spec fn fit_an_int(blocks: [Block]) -> Bool {
  are_well_formed(blocks) and depth(blocks, blocks.size) <= largest_int
}

// A piece of this block ends at `bottom`, and its margin still ends no lower than in the one
// column.
spec fn is_within(blocks: [Block], block: Int, bottom: Int) -> Bool {
  0 <= block < blocks.size
    and bottom >= 0
    and bottom + blocks[block].margin_bottom <= depth(blocks, block + 1)
}

// That holds of each row, if the first is put at `top`.
pub spec fn are_rows_within(blocks: [Block], rows: [Row], top: Int) -> Bool {
  every row in rows { is_within(blocks, row.block, top + row.bottom - rows[0].top) }
}

pub spec fn are_pieces_within(blocks: [Block], pieces: [Piece]) -> Bool {
  every piece in pieces { is_within(blocks, piece.block, piece.top + piece.height) }
}

pub spec fn is_section_within(blocks: [Block], section: Section) -> Bool {
  match section {
    :full_width(piece) =>
      piece.top >= 0 and is_within(blocks, piece.block, piece.top + piece.height)
    :stretch(stretch) => stretch.top >= 0
      and stretch.height >= 0
      and every pieces in stretch.columns { are_pieces_within(blocks, pieces) }
  }
}

pub proof fn lines_add_up(block: Block) {
  require input.is_well_formed(block)
  claim every line in 0..=block.lines.size { 0 <= block.lines[..line].sum() <= block.lines.sum() }
}

pub proof fn depth_grows(blocks: [Block]) {
  require are_well_formed(blocks)
  claim depth(blocks, 0) == 0
  claim every at in 0..blocks.size {
    blocks[at].lines.sum() >= 0
      and depth(blocks, at + 1) == depth(blocks, at) + outer_height(blocks[at])
  }

  claim every later in 0..=blocks.size {
    every at in 0..=later { 0 <= depth(blocks, at) <= depth(blocks, later) }
  }
}

pub proof fn rows_are_within(blocks: [Block], rows: [Row]) {
  require are_well_formed(blocks), are_rows_of(blocks, rows)
  claim are_rows_within(blocks, rows, depth(blocks, rows[0].block))

  prove every at in 0..rows.size {
    is_within(blocks, rows[at].block, depth(blocks, rows[0].block) + rows[at].bottom - rows[0].top)
  } by {
    row_is_within(blocks, rows, at)
  }
}

proof fn row_is_within(blocks: [Block], rows: [Row], at: Int) {
  require are_well_formed(blocks), are_rows_of(blocks, rows), 0 <= at < rows.size

  spec row = rows[at]
  spec block = blocks[row.block]
  claim row.bottom >= rows[0].top
    and depth(blocks, rows[0].block) + row.bottom - rows[0].top
      <= depth(blocks, row.block) + block.margin_top + block.lines[..row.line + 1].sum()
  claim is_within(blocks, row.block, depth(blocks, rows[0].block) + row.bottom - rows[0].top)

  decreases at

  if at > 0 { row_is_within(blocks, rows, at - 1) }
}
