// The blocks that large.stet and large_pages.stet both lay out.

import columns { Block }
import random

// The number of lines in each shape.
pub const size = 1_000_000

// A line of an index. Each after the first makes its column 20 taller.
pub const entry = Block { lines: [16], margin_top: 4 }

// A tenth of the lines, with heights up to `tallest`. About half stay with the next, but not the
// last. Such blocks, with no pattern, are the slowest.
pub fn drawn_column(tallest: Int) -> List<Block> {
  var rng = random.new(1), column = List<Block>()
  for at in 1..=size / 10 {
    is_kept = at < size / 10 and rng.below(2) == 0
    column.push(Block { lines: [1 + rng.below(tallest)], keep_with_next: is_kept })
  }

  column
}

// Repeats these blocks until there are `size` of them.
pub fn repeated(blocks: [Block]) -> List<Block> {
  List.filled_by(size, at => blocks[at % blocks.size])
}
