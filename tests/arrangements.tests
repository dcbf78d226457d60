// Tries every way of breaking a stretch's lines into columns, for the models of layouts and of
// pages. It takes only types from the package, so that a slip there can't be in both.

import columns { Block, Piece }

pub data Line { block: Size, index: Size }
pub data Arrangement { height: Int, columns: List<List<Piece>> }

pub fn lines_of(blocks: [Block]) -> List<Line> {
  var lines = List<Line>()
  for block, each in blocks {
    for index in 0..each.lines.size { lines.push(Line { block, index }) }
  }

  lines
}

// The arrangements that the rules allow, in any number of columns. There may be none at all.
pub fn arrangements(blocks: [Block], lines: [Line], top: Int) -> List<Arrangement> {
  var found = List<Arrangement>()
  for breaks in 0..1 << (lines.size - 1) {
    arrangement = deal(blocks, lines, top, breaks)
    if is_allowed(blocks, arrangement.columns) { found.push(arrangement) }
  }

  found
}

// Deals the lines out one at a time. Each bit of `breaks` says whether a column ends after a line.
pub fn deal(blocks: [Block], lines: [Line], top: Int, breaks: Int) -> Arrangement {
  var dealt: List<List<Piece>> = [[]], y = top, height = 0
  for at, Line { block, index } in lines {
    edit pieces = dealt[dealt.size - 1]
    if index == 0 and not pieces.is_empty() {
      y += max(blocks[block - 1].margin_bottom, blocks[block].margin_top)
    }

    if index == 0 or pieces.is_empty() {
      pieces.push(Piece { block, first_line: index, end_line: index, top: y, height: 0 })
    }

    edit piece = pieces[pieces.size - 1]
    piece.end_line += 1
    piece.height += blocks[block].lines[index]
    y += blocks[block].lines[index]
    height = max(height, y - top)
    if (breaks >> at) % 2 == 1 {
      dealt.push([])
      y = top
    }
  }

  Arrangement { height, columns: dealt }
}

fn is_allowed(blocks: [Block], dealt: [List<Piece>]) -> Bool {
  dealt.all(pieces => pieces.all(piece => is_long_enough(blocks[piece.block], piece)))
    and dealt[1..].all(pieces => can_break_before(blocks, first_line(pieces)))
}

fn is_long_enough(block: Block, piece: Piece) -> Bool {
  line_count = piece.end_line - piece.first_line
  (piece.first_line == 0 or line_count >= block.min_lines_after)
    and (piece.end_line == block.lines.size or line_count >= block.min_lines_before)
}

// Whether a column or a page may end just before this line, if the pieces are long enough.
pub fn can_break_before(blocks: [Block], line: Line) -> Bool {
  if line.index == 0 { return not blocks[line.block - 1].keep_with_next }
  not blocks[line.block].spans_columns and is_split_point(blocks[line.block], line.index)
}

pub fn is_split_point(block: Block, lines_before: Int) -> Bool {
  match block.splits {
    :nowhere => false
    :anywhere => true
    :after(points) => points.has(lines_before)
  }
}

fn first_line(pieces: [Piece]) -> Line {
  Line { block: pieces[0].block, index: pieces[0].first_line }
}

pub fn foot(pieces: [Piece]) -> Piece { pieces[pieces.size - 1] }

pub fn bottom(piece: Piece) -> Int { piece.top + piece.height }

// Where the shortest of these columns ends.
pub fn highest_foot(dealt: [List<Piece>]) -> Int {
  dealt.map(pieces => bottom(foot(pieces))).min() else panic("a stretch has a column")
}

// None of `all` has a part with as many columns as that of `own`, and a taller shortest one.
pub fn has_level_parts(own: Arrangement, all: [Arrangement]) -> Bool {
  others = all.filter(other => other.height <= own.height)
  forced = own.columns
    .map(pieces => first_line(pieces))
    .filter(line => others.all(other => other.columns.any(pieces => first_line(pieces) == line)))
  own_parts = parts(own, forced)
  others.all(other => every at, part in parts(other, forced) {
    part.size != own_parts[at].size or highest_foot(part) <= highest_foot(own_parts[at])
  })
}

// Groups the columns, with a new group at each forced break.
fn parts(arrangement: Arrangement, forced: [Line]) -> List<List<List<Piece>>> {
  var found = List<List<List<Piece>>>()
  for pieces in arrangement.columns {
    if forced.has(first_line(pieces)) { found.push([]) }
    found[found.size - 1].push(pieces)
  }

  found
}

pub fn least_height(blocks: [Block], lines: [Line], column_count: Int) -> Int {
  allowed = arrangements(blocks, lines, 0).filter(each => each.columns.size <= column_count)
  allowed.map(each => each.height).min() else panic("these lines have no arrangement")
}

// The stretch's first block with which its lines need all its height.
pub fn limiting_block(blocks: [Block], lines: [Line], column_count: Int, height: Int) -> Size? {
  if height == 0 { return none }

  lines.map(line => line.block).first_where(block => {
    least_height(blocks, lines.filter(line => line.block <= block), column_count) >= height
  })
}

// Where a section that begins with `next` starts, beneath these pieces.
pub fn top_beneath(blocks: [Block], feet: [Piece], next: Block) -> Int {
  margin_top = if next.spans_columns { next.margin_top } else { 0 }
  tops = feet.map(piece => {
    block = blocks[piece.block]
    bottom(piece)
      + max(margin_top, if piece.end_line == block.lines.size { block.margin_bottom } else { 0 })
  })

  tops.max() else 0
}
