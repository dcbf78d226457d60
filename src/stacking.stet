// Stacks stretches and full-width blocks down the page.

import ./flow { merged_margin }
import ./input { Block }
import ./rules
import ./stretches { Piece, Stretch }

// The sections are in order from the top, and the height ends at the bottom of the last one.
pub data Layout { height: Int, sections: List<Section> }

pub type Section = stretch(Stretch) | full_width(Piece)

pub fn stack(blocks: [Block], column_count: Int) -> Layout {
  proved require input.are_well_formed(blocks)
  claim rules.are_stacked(blocks, result.sections, blocks.size, result.height)
  claim every section in result.sections { rules.is_section(blocks, column_count, section) }

  var sections = List<Section>(), height = 0, first: Size = 0
  while first < blocks.size {
    invariant first <= blocks.size and rules.are_stacked(blocks, sections, first, height)
    invariant every section in sections { rules.is_section(blocks, column_count, section) }

    block = blocks[first]
    top = if sections.last() is some(above) {
      top_beneath(blocks, above, block, proof_only(column_count))
    } else {
      0
    }

    if block.spans_columns {
      piece = Piece {
        block: first,
        first_line: 0,
        end_line: block.lines.size,
        top,
        height: block.lines.sum(),
      }

      height = piece.bottom()
      prove rules.is_section(blocks, column_count, :full_width(piece))
      sections.push(:full_width(piece))
      first += 1
    } else {
      end = stretch_end(blocks, first)
      stretch = stretches.pour(blocks, first, end, column_count, top)
      height = top + stretch.height
      prove rules.is_section(blocks, column_count, :stretch(stretch))
      sections.push(:stretch(stretch))
      first = end
    }
  }

  Layout { height, sections }
}

fn stretch_end(blocks: [Block], first: Size) -> Size {
  for at in first..blocks.size {
    if blocks[at].spans_columns { return at }
  }

  blocks.size
}

// Where the section that begins with `next` starts.
fn top_beneath(blocks: [Block], above: Section, next: Block, column_count: ProofOnly<Int>) -> Int {
  proved require input.are_well_formed(blocks) and next.margin_top >= 0
  proved require rules.is_section(blocks, column_count, above)
  claim result >= rules.extent(above).bottom
  claim rules.is_top_beneath(blocks, above, next, result)

  match above {
    :full_width(piece) if next.spans_columns => clear_of(blocks, piece, next)
    :full_width(piece) => piece.bottom() + blocks[piece.block].margin_bottom
    :stretch(stretch) => {
      var top = stretch.top + stretch.height
      for at, pieces in stretch.columns {
        invariant top >= stretch.top + stretch.height
        invariant every done in 0..at {
          stretch.columns[done].last() is some(foot) and top >= rules.clearance(blocks, foot, next)
        }

        invariant top == stretch.top + stretch.height or any done in 0..at {
          stretch.columns[done].last() is some(foot) and top == rules.clearance(blocks, foot, next)
        }

        top = max(top, clear_of(blocks, pieces[pieces.size - 1], next))
      }

      top
    }
  }
}

// The highest that `next` can be beneath a piece. There's no bottom margin at a split.
fn clear_of(blocks: [Block], piece: Piece, next: Block) -> Int {
  block = blocks[piece.block]
  is_split = piece.end_line < block.lines.size
  piece.bottom() + if is_split { next.margin_top } else { merged_margin(block, next) }
}
