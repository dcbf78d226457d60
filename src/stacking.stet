// Stacks stretches and full-width blocks, one beneath another.

import ./flow
import ./input { Block }
import ./pouring
import ./rules { block_start, extent }
import ./stretches { Piece, Stretch }
import ./proofs/bounds { largest_int }

// The sections are in order from the top, and the height ends at the bottom of the last one.
pub data Layout { height: Int, sections: List<Section> }

pub type Section = stretch(Stretch) | full_width(Piece)

internal fn Section.bottom(self) -> Int {
  proved require match self {
    :stretch(stretch) => 0 <= stretch.top + stretch.height <= largest_int
    :full_width(piece) => 0 <= piece.top + piece.height <= largest_int
  }

  match self {
    :stretch(stretch) => stretch.top + stretch.height
    :full_width(piece) => piece.bottom()
  }
}

// Lays out sound blocks with no pages. This is the work of `balance`.
pub fn stack(blocks: [Block], column_count: Int) -> Layout {
  proved require bounds.fit_an_int(blocks) and column_count > 0
  claim rules.are_stacked(
    blocks,
    result.sections,
    block_start(0),
    block_start(blocks.size),
    result.height,
  )
  claim every section in result.sections { rules.is_section(blocks, column_count, section) }
  claim never panics

  proof bounds.depth_grows(blocks)
  var sections = List<Section>(), height = 0, first: Size = 0
  while first < blocks.size {
    invariant first <= blocks.size
      and rules.are_stacked(blocks, sections, block_start(0), block_start(first), height)
    invariant if sections.last() is some(:stretch(_)) {
      first == blocks.size or blocks[first].spans_columns
    }

    invariant every section in sections { rules.is_section(blocks, column_count, section) }
    invariant if sections.last() is some(above) { bounds.is_section_within(blocks, above) }

    block = blocks[first]
    top = if sections.last() is some(above) {
      top_beneath(blocks, above, block, proof_only(column_count))
    } else {
      0
    }

    if block.spans_columns {
      proof bounds.lines_add_up(block)
      prove top + block.lines.sum() + block.margin_bottom <= bounds.depth(blocks, first + 1)
      piece = whole_piece(blocks, first, top)
      height = piece.bottom()
      prove rules.is_section(blocks, column_count, :full_width(piece))
      sections.push(:full_width(piece))
      first += 1
    } else {
      end = stretch_end(blocks, first)
      stretch = pouring.pour(blocks, flow.rows_of(blocks, first, end), column_count, top)
      height = top + stretch.height
      prove rules.is_section(blocks, column_count, :stretch(stretch))
      sections.push(:stretch(stretch))
      first = end
    }
  }

  Layout { height, sections }
}

pub fn whole_piece(blocks: [Block], block: Size, top: Int) -> Piece {
  proved require bounds.fit_an_int(blocks) and block < blocks.size
  claim never panics

  proof bounds.depth_grows(blocks)
  proof bounds.lines_add_up(blocks[block])
  lines = blocks[block].lines

  // A caller that says `must not panic` can't be released with the guard in `lines.sum()`.
  var height = 0
  for at, line in lines {
    invariant height == lines[..at].sum()

    height += line
  }

  Piece { block, first_line: 0, end_line: lines.size, top, height }
}

fn stretch_end(blocks: [Block], first: Size) -> Size {
  proved require first < blocks.size and not blocks[first].spans_columns
  claim first < result <= blocks.size and every at in first..result { not blocks[at].spans_columns }
  claim result == blocks.size or blocks[result].spans_columns

  for at in first..blocks.size {
    if blocks[at].spans_columns { return at }
  }

  blocks.size
}

// Where the section that begins with `next` starts.
pub fn top_beneath(
  blocks: [Block],
  above: Section,
  next: Block,
  column_count: ProofOnly<Int>,
) -> Int {
  spec end = extent(blocks, above).end.block
  spec kept_margin = if next.spans_columns { next.margin_top } else { 0 }
  proved require bounds.fit_an_int(blocks) and rules.is_section(blocks, column_count, above)
  proved require bounds.is_section_within(blocks, above)
    and extent(blocks, above).end.line == 0
    and 0 <= end < blocks.size
    and next == blocks[end]
  proved require above is :full_width(..) or next.spans_columns
  claim 0 <= result <= bounds.depth(blocks, end) + kept_margin
  claim result >= extent(blocks, above).bottom
  claim rules.is_top_beneath(blocks, above, next, result)
  claim never panics

  proof bounds.depth_grows(blocks)
  match above {
    :full_width(piece) if next.spans_columns => clear_of(blocks, piece, next)
    :full_width(piece) => piece.bottom() + blocks[piece.block].margin_bottom
    :stretch(stretch) => {
      prove every pieces in stretch.columns {
        every piece in pieces { piece.block < end }
      }

      var top = stretch.top + stretch.height
      for at, pieces in stretch.columns {
        invariant stretch.top + stretch.height <= top <= bounds.depth(blocks, end) + next.margin_top
        invariant every done in 0..at {
          stretch.columns[done].last() is some(foot) and top >= rules.clearance(blocks, foot, next)
        }

        invariant top == stretch.top + stretch.height or any done in 0..at {
          stretch.columns[done].last() is some(foot) and top == rules.clearance(blocks, foot, next)
        }

        top = max(top, clear_of(blocks, pieces[pieces.size - 1], next))
      }

      top
    }
  }
}

// The highest that `next` can be beneath a piece. There's no bottom margin at a split.
fn clear_of(blocks: [Block], piece: Piece, next: Block) -> Int {
  block = blocks[piece.block]
  is_split = piece.end_line < block.lines.size
  piece.bottom() + if is_split { next.margin_top } else { flow.gap(block, next) }
}
