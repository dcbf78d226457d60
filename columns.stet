// Pours ordered blocks into side-by-side columns of the least possible height.

pub module

import ./src/input
import ./src/stretches

pub type Block = input.Block
pub type Splits = input.Splits
pub type Problem = input.Problem
pub type Piece = stretches.Piece
pub type Stretch = stretches.Stretch

// The sections are in order from the top. The height has no margin above the first or below the
// last.
pub data Layout { height: Int, sections: List<Section> }

pub type Section = stretch(Stretch)

// Lays the blocks out in at most `column_count` columns, as short as they can be.
pub fn balance(blocks: [Block], column_count: Int) -> Layout fails Problem {
  input.check_input(blocks, column_count)
  if blocks.is_empty() { return Layout { height: 0, sections: [] } }

  stretch = stretches.pour(blocks, 0, blocks.size, column_count, 0)
  Layout { height: stretch.height, sections: [:stretch(stretch)] }
}
