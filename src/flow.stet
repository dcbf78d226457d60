// Turns blocks into rows, as if they all stood in one long column.

import ./input { Block }
import ./search { Row }

// Returns a row for each line of the blocks from `first` up to `end`.
pub fn rows_of(blocks: [Block], first: Size, end: Size) -> List<Row> {
  require first < end <= blocks.size

  var rows = List<Row>()
  for at in first..end {
    top = if rows.last() is some(above) {
      above.bottom + merged_margin(blocks[at - 1], blocks[at])
    } else {
      0
    }

    add_rows(edit rows, blocks[at], at, top)
  }

  rows
}

pub fn merged_margin(above: Block, below: Block) -> Int {
  max(above.margin_bottom, below.margin_top)
}

fn add_rows(edit rows: List<Row>, block: Block, at: Size, block_top: Int) {
  is_split_point = split_points(block)
  var top = block_top
  for line, height in block.lines {
    before = line + 1
    after = block.lines.size - before
    can_break_after = if after == 0 {
      not block.keep_with_next
    } else {
      is_split_point[before] and before >= block.min_lines_before and after >= block.min_lines_after
    }

    min_rows = shortest_piece(block, line)
    rows.push(Row { block: at, line, top, bottom: top + height, min_rows, can_break_after })
    top += height
  }
}

// Says for each line whether the block allows a split just above it.
fn split_points(block: Block) -> List<Bool> {
  var is_split_point = List.filled(block.lines.size, block.splits is :anywhere)
  if block.splits is :after(points) {
    for point in points { is_split_point[point] = true }
  }

  is_split_point
}

// The fewest lines in a piece that starts at this one. Unless it finishes the block, it comes
// before a split, and it may come after one as well.
fn shortest_piece(block: Block, line: Size) -> Int {
  after_split = if line > 0 { block.min_lines_after } else { 0 }
  min(max(1, max(block.min_lines_before, after_split)), block.lines.size - line)
}
