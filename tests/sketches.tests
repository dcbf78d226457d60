// Turns the package's answers into short texts and lists, for the examples to compare with.
//
// A piece is sketched as block@top, or as block[first_line..end_line]@top if it's split. Columns
// have a | between them, and sections a /.

import columns { Block, Piece, Section, Stretch }

pub fn only_stretch(blocks: [Block], column_count: Int) -> Stretch {
  [:stretch(stretch)] =
    columns.balance(blocks, column_count).sections else panic("expected one stretch")
  stretch
}

// Gives the height of the only stretch, and then its columns.
pub fn sketch(blocks: [Block], column_count: Int) -> Text {
  stretch = only_stretch(blocks, column_count)
  "{stretch.height}: {sketch_section(blocks, :stretch(stretch))}"
}

// Gives each page's height, and then its sections. The pages have two columns.
pub fn sketch_pages(blocks: [Block], page_height: Int = 100) -> List<Text> {
  columns.paginate(blocks, 2, page_height).map(page => {
    sections = page.sections.map(section => sketch_section(blocks, section))
    "{page.height}: {sections.join(" / ")}"
  })
}

pub fn sketch_section(blocks: [Block], section: Section) -> Text {
  match section {
    :full_width(piece) => sketch_piece(blocks, piece)
    :stretch(stretch) => stretch.columns
      .map(pieces => pieces.map(piece => sketch_piece(blocks, piece)).join(" "))
      .join(" | ")
  }
}

fn sketch_piece(blocks: [Block], piece: Piece) -> Text {
  is_whole = piece.first_line == 0 and piece.end_line == blocks[piece.block].lines.size
  lines = if is_whole { "" } else { "[{piece.first_line}..{piece.end_line}]" }
  "{piece.block}{lines}@{piece.top}"
}

// Gives where each section starts and ends, and then the layout's height.
pub fn outline(blocks: [Block], column_count: Int) -> Text {
  layout = columns.balance(blocks, column_count)
  drawn = layout.sections.map(section => match section {
    :stretch(stretch) => "stretch {stretch.top}..{stretch.top + stretch.height}"
    :full_width(piece) => "block {piece.block} {piece.top}..{piece.bottom()}"
  })

  "{drawn.join(", ")} = {layout.height}"
}

// How far beneath the stretch's top each column ends.
pub fn heights(stretch: Stretch) -> List<Int> {
  stretch.columns.map(pieces => pieces[pieces.size - 1].bottom() - stretch.top)
}

// How many pieces each column has.
pub fn counts(stretch: Stretch) -> List<Int> { stretch.columns.map(pieces => pieces.size) }

// The limiting block of each stretch that has one, on pages of two columns.
pub fn limiting_blocks(blocks: [Block], page_height: Int = 100) -> List<Size> {
  var found = List<Size>()
  for page in columns.paginate(blocks, 2, page_height) {
    for section in page.sections {
      if section is :stretch(stretch) and stretch.limiting_block is some(block) {
        found.push(block)
      }
    }
  }

  found
}

// The message with which pages of two columns are refused, if they are.
pub fn refusal(blocks: [Block], page_height: Int = 100) -> Text? {
  _ = columns.paginate(blocks, 2, page_height) catch problem { return "{problem}" }
  none
}

// The block that a refusal of `balance` names. This has no `else`, so it wouldn't compile if that
// call could fail in a new way.
pub fn block_at_fault(blocks: [Block]) -> Int? {
  _ = columns.balance(blocks, 2) catch problem {
    return match problem {
      :no_columns | :too_tall => none
      :no_lines(at) | :negative_number(at) | :split_outside_block(at) => at
    }
  }

  none
}
