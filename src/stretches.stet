// A stretch and its pieces, as a caller gets them back.

// A run of blocks with no full-width one among them, which flow through one set of columns. On a
// page, it has just the lines that are on that page.
pub data Stretch {
  top: Int,
  height: Int,

  // The pieces in each column. None is empty, so there may be fewer columns than were asked for.
  columns: List<List<Piece>>,

  // The block that prevents a shorter result: the stretch's blocks before it would fit in shorter
  // columns, but with it they don't. It's none if the height is 0.
  limiting_block: Size?,
}

// A block, or as much of one as is in one column. It has the lines from `first_line` up to but not
// including `end_line`. Its top is measured from the top of its layout or page.
pub data Piece { block: Size, first_line: Size, end_line: Size, top: Int, height: Int }

// Only a piece that a caller made or moved can end beyond what an Int holds.
pub fn Piece.bottom(self) -> Int {
  require Int.min_value() <= @top + @height <= Int.max_value()

  @top + @height
}
