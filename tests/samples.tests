// The blocks that the examples are made of.

import columns { Block }

pub fn solid(height: Int) -> Block { Block { lines: [height] } }
pub fn wide(height: Int) -> Block { Block { lines: [height], spans_columns: true } }
pub fn kept(block: Block) -> Block { Block { ..block, keep_with_next: true } }
pub fn marked(block: Block) -> Block { Block { ..block, starts_page: true } }
pub fn links(count: Size) -> List<Block> { List.filled(count, solid(20)) }

// The first of these links starts a page.
pub fn chapter(link_count: Size) -> List<Block> { [marked(solid(20))] + links(link_count - 1) }

// Its lines are 10 high, and it may be split anywhere.
pub fn paragraph(line_count: Size, min_lines_before: Int = 1, min_lines_after: Int = 1) -> Block {
  Block { lines: List.filled(line_count, 10), splits: :anywhere, min_lines_before, min_lines_after }
}

// A paragraph as a real page might have it.
pub fn prose(line_count: Size) -> Block {
  Block { ..paragraph(line_count, 2, 2), lines: List.filled(line_count, 16), margin_bottom: 8 }
}

// A footer's groups of links, each of which is solid.
pub fn groups(heights: [Int], margin_bottom: Int) -> List<Block> {
  heights.map(height => Block { lines: [height], margin_bottom })
}

pub const banner = Block { lines: [20], margin_top: 5, margin_bottom: 3, spans_columns: true }
pub const subheading = Block { lines: [24], margin_bottom: 6, keep_with_next: true }
pub const picture = Block { lines: [400] }

pub const readme_blocks: List<Block> = [
  Block { lines: [30], margin_bottom: 10, spans_columns: true },
  Block { lines: [20], margin_bottom: 4, keep_with_next: true },
  Block { lines: List.filled(7, 16), splits: :anywhere, min_lines_before: 2, min_lines_after: 2 },
  Block { lines: [40], margin_top: 8 },
]
