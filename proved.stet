// What a caller can count on, worded from their side and without the terms of src/rules.stet. These
// follow from the claims on `balance`, so a slip in one of those rules would show up here.

import ./columns { Block, Layout, Piece, Section }
import ./src/reading

// Reading down and then across gives every line of every block once, in the order it was given.
pub proof fn reads_in_order(blocks: [Block], column_count: Int) {
  claim if columns.balance(blocks, column_count) returns layout {
    reading.lines_read(layout.sections) == reading.lines_given(blocks, blocks.size)
  }

  if columns.balance(blocks, column_count) returns layout {
    reading.sections_read_in_order(
      blocks, column_count, layout.sections, blocks.size, layout.height, layout.sections.size,
    )
  }
}
