// Tries rules that need no model on drawn blocks. Most compare one call with another.

import columns { Block, Layout, Piece }
import random
import ./drawing { random_blocks, random_whole_block, with_page_marks }

// Says the same as `blocks[at]` in other words, and flips each setting that does nothing there.
fn reworded(blocks: [Block], at: Size) -> Block {
  var block = blocks[at]
  block.min_lines_before = max(block.min_lines_before, 1)
  block.min_lines_after = max(block.min_lines_after, 1)
  block.splits = match blocks[at].splits {
    :nowhere => if block.spans_columns { :anywhere } else { :after([]) }
    :anywhere => :after(List.filled_by(block.lines.size - 1, line => line + 1))
    :after(points) => :after(points.reversed() + points)
  }

  if block.spans_columns or at == blocks.size - 1 or blocks[at + 1].spans_columns {
    block.keep_with_next = not block.keep_with_next
  }

  block
}

fn first_piece(page: Layout) -> Piece {
  match page.sections[0] {
    :full_width(piece) => piece
    :stretch(stretch) => stretch.columns[0][0]
  }
}

// ## Layouts

test "identical whole blocks are shared out evenly, with the longer columns first" (seed: u64) {
  var rng = random.new(seed)
  for size in 1..=30 {
    blocks = List.filled(size, random_whole_block(edit rng, size))
    column_count = 1 + rng.below(size + 1)
    [:stretch(stretch)] = columns.balance(blocks, column_count).sections else panic("no stretch")
    counts = stretch.columns.map(pieces => pieces.size)
    expect counts.size == min(size, column_count) and counts.sum() == size
    expect counts.reversed().is_sorted() and counts[0] - counts[counts.size - 1] <= 1
  }
}

// The models accept any of the best layouts, so this and the next check that the choice among them
// is steady.
test "asking for more columns than can be used changes nothing" (seed: u64) {
  blocks = random_blocks(seed).map(block => Block { ..block, spans_columns: false })
  layout = columns.balance(blocks, Int.max_value())
  [:stretch(stretch)] = layout.sections else panic("expected one stretch")
  for column_count in stretch.columns.size..=11 {
    expect columns.balance(blocks, column_count) == layout
  }
}

test "settings that mean the same give the same layout" (seed: u64) {
  blocks = random_blocks(seed)
  others = List.filled_by(blocks.size, at => reworded(blocks, at))
  for column_count in 1..=5 {
    expect columns.balance(others, column_count) == columns.balance(blocks, column_count)
  }
}

test "a layout with no pages is the same whichever blocks are marked" (seed: u64) {
  blocks = with_page_marks(random_blocks(seed, 60), seed)
  unmarked = blocks.map(block => Block { ..block, starts_page: false })
  for column_count in 1..=5 {
    expect columns.balance(blocks, column_count) == columns.balance(unmarked, column_count)
  }
}

// ## Pages

test "a layout that fits comes back unchanged as the only page" (seed: u64) {
  blocks = random_blocks(seed, 60)
  for column_count in 1..=5 {
    layout = columns.balance(blocks, column_count)
    expect columns.paginate(blocks, column_count, max(layout.height, 1)) == [layout]
  }
}

test "marking blocks that would have started a page anyway changes nothing" (seed: u64) {
  blocks = random_blocks(seed, 60)
  for column_count in 1..=3 {
    for page_height in [20, 30, 45, 70, 200] {
      pages = columns.paginate(blocks, column_count, page_height) catch :does_not_fit(..) {
        continue
      }

      var marked = copy blocks
      for page in pages {
        if first_piece(page).first_line > 0 { continue }
        marked[first_piece(page).block].starts_page = true
        expect columns.paginate(marked, column_count, page_height) == pages
      }
    }
  }
}

test "if a refusal blames the page height, taller pages hold the blocks up to there" (seed: u64) {
  blocks = with_page_marks(random_blocks(seed, 60), seed)
  for page_height in [5, 10, 20, 45, 1000] {
    _ = columns.paginate(blocks, 2, page_height) catch problem {
      if problem is columns.PageProblem(:does_not_fit(at)) {
        height = columns.balance(blocks[..at + 1], 1).height
        expect height > page_height
        expect not columns.paginate(blocks[..at + 1], 2, height).is_empty()
      }
    }
  }
}
