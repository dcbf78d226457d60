// What a caller can count on, worded from their side and without the terms of src/rules.stet. These
// follow from the claims on `balance`, so a slip in one of those rules would show up here.

import ./columns { Block }
import ./src/reading
import ./src/spacing { bottom, columns_of, ends_by }

// Reading down and then across gives every line of every block once, in the order it was given.
pub proof fn reads_in_order(blocks: [Block], column_count: Int) {
  claim if columns.balance(blocks, column_count) returns layout {
    reading.lines_read(layout.sections) == reading.lines_given(blocks, blocks.size)
  }

  if columns.balance(blocks, column_count) returns layout {
    reading.sections_read_in_order(
      blocks, column_count, layout.sections, blocks.size, layout.height, layout.sections.size,
    )
  }
}

// Nothing is drawn over anything else, or outside the layout's height.
pub proof fn nothing_overlaps(blocks: [Block], column_count: Int) {
  claim if columns.balance(blocks, column_count) returns layout {
    every at, section in layout.sections {
      every pieces in columns_of(section) {
        every place, piece in pieces {
          0 <= piece.top <= bottom(piece) <= layout.height
            and (every higher in 0..place { bottom(pieces[higher]) <= piece.top })
            and every above in 0..at { ends_by(layout.sections[above], piece.top) }
        }
      }
    }
  }

  if columns.balance(blocks, column_count) returns layout {
    spacing.sections_run_down(blocks, column_count, layout.sections, layout.height)
  }
}
