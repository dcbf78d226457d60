// Compares layouts with a model that tries every way of breaking a stretch into columns.

import columns { Block, Piece, Splits, Stretch }
import random
import ./drawing { random_blocks }

data Arrangement { height: Int, columns: List<List<Piece>> }

// Deals the lines out one at a time. Each bit of `breaks` says whether a column ends after a line.
fn deal(blocks: [Block], first: Size, end: Size, top: Int, breaks: Int) -> Arrangement {
  var dealt: List<List<Piece>> = [[]], bits = breaks, y = top, height = 0
  for at in first..end {
    for line, line_height in blocks[at].lines {
      edit pieces = dealt[dealt.size - 1]
      if line == 0 and not pieces.is_empty() {
        y += max(blocks[at - 1].margin_bottom, blocks[at].margin_top)
      }

      if line == 0 or pieces.is_empty() {
        pieces.push(Piece { block: at, first_line: line, end_line: line, top: y, height: 0 })
      }

      edit piece = pieces[pieces.size - 1]
      piece.end_line += 1
      piece.height += line_height
      y += line_height
      height = max(height, y - top)
      if bits % 2 == 1 {
        dealt.push([])
        y = top
      }

      bits /= 2
    }
  }

  Arrangement { height, columns: dealt }
}

pub fn is_split_point(block: Block, lines_before: Int) -> Bool {
  match block.splits {
    :nowhere => false
    :anywhere => true
    :after(points) => points.has(lines_before)
  }
}

fn is_allowed_break(blocks: [Block], before: Piece, after: Piece) -> Bool {
  block = blocks[before.block]
  if before.block != after.block { return not block.keep_with_next }

  is_split_point(block, before.end_line)
    and before.end_line - before.first_line >= block.min_lines_before
    and after.end_line - after.first_line >= block.min_lines_after
}

fn arrangements(
  blocks: [Block],
  first: Size,
  end: Size,
  column_count: Int,
  top: Int,
) -> List<Arrangement> {
  line_count = blocks[first..end].sum(block => block.lines.size)
  var found = List<Arrangement>()
  for breaks in 0..1 << (line_count - 1) {
    arrangement = deal(blocks, first, end, top, breaks)
    dealt = arrangement.columns
    is_allowed = dealt.size <= column_count and every at in 1..dealt.size {
      is_allowed_break(blocks, dealt[at - 1][dealt[at - 1].size - 1], dealt[at][0])
    }

    if is_allowed { found.push(arrangement) }
  }

  found
}

fn least_height(blocks: [Block], first: Size, end: Size, column_count: Int) -> Int {
  heights = arrangements(blocks, first, end, column_count, 0).map(each => each.height)
  heights.min() else panic("one column is always allowed")
}

pub fn shortest_column(dealt: [List<Piece>], top: Int) -> Int {
  heights = dealt.map(pieces => pieces[pieces.size - 1].bottom() - top)
  heights.min() else panic("a stretch has a column")
}

// The block and line at which each column starts.
fn heads(dealt: [List<Piece>]) -> List<(Size, Size)> {
  dealt.map(pieces => (pieces[0].block, pieces[0].first_line))
}

// Groups the columns, with a new group at each forced break.
fn parts(dealt: [List<Piece>], forced: [(Size, Size)]) -> List<List<List<Piece>>> {
  var found = List<List<List<Piece>>>()
  for at, head in heads(dealt) {
    if forced.has(head) { found.push([]) }
    found[found.size - 1].push(dealt[at])
  }

  found
}

fn check_parts(blocks: [Block], first: Size, end: Size, stretch: Stretch) {
  others = arrangements(blocks, first, end, Int.max_value(), stretch.top)
    .filter(each => each.height <= stretch.height)
  forced = heads(stretch.columns).filter(head => others.all(each => heads(each.columns).has(head)))
  own = parts(stretch.columns, forced)
  for other in others {
    for at, part in parts(other.columns, forced) {
      if part.size != own[at].size { continue }
      expect shortest_column(part, stretch.top) <= shortest_column(own[at], stretch.top)
    }
  }
}

fn check_stretch(blocks: [Block], first: Size, end: Size, column_count: Int, stretch: Stretch) {
  expect stretch.height == least_height(blocks, first, end, column_count)

  chosen = Arrangement { height: stretch.height, columns: stretch.columns }
  allowed = arrangements(blocks, first, end, column_count, stretch.top)
  expect allowed.has(chosen)

  shortest = allowed.filter(each => each.height == stretch.height)
  expect stretch.columns.size == shortest.map(each => each.columns.size).max()

  fullest = shortest.filter(each => each.columns.size == stretch.columns.size)
  expect shortest_column(stretch.columns, stretch.top)
    == fullest.map(each => shortest_column(each.columns, stretch.top)).max()
  check_parts(blocks, first, end, stretch)

  var limiting = first
  while least_height(blocks, first, limiting + 1, column_count) < stretch.height { limiting += 1 }
  expect stretch.limiting_block == if stretch.height > 0 { some(limiting) } else { none }
}

fn check_layout(blocks: [Block], column_count: Int) {
  layout = columns.balance(blocks, column_count)

  // Each edge is the bottom of something in the section above, with the margin that it asks for.
  var next: Size = 0, edges = List<(Int, Int)>()
  for section in layout.sections {
    margin_top = if blocks[next].spans_columns { blocks[next].margin_top } else { 0 }
    top = edges.map(((y, margin)) => y + max(margin, margin_top)).max() else 0
    match section {
      :full_width(piece) => {
        block = blocks[next]
        expect block.spans_columns
        height = block.lines.sum()
        expect piece
          == Piece { block: next, first_line: 0, end_line: block.lines.size, top, height }
        edges = [edge_of(blocks, piece)]
        next += 1
      }
      :stretch(stretch) => {
        first = next
        while next < blocks.size and not blocks[next].spans_columns { next += 1 }
        expect stretch.top == top
        check_stretch(blocks, first, next, column_count, stretch)
        edges = stretch.columns.map(pieces => edge_of(blocks, pieces[pieces.size - 1]))
      }
    }
  }

  expect next == blocks.size
  expect layout.height == (edges.map(edge => edge.0).max() else 0)
}

fn edge_of(blocks: [Block], piece: Piece) -> (Int, Int) {
  block = blocks[piece.block]
  (
    piece.top + piece.height,
    if piece.end_line == block.lines.size { block.margin_bottom } else { 0 },
  )
}

test "a layout is among the best that trying every break finds" (seed: u64) {
  blocks = random_blocks(seed)
  for column_count in 1..=5 { check_layout(blocks, column_count) }
}

test "blocks of nearly the largest lengths are laid out at their best" (seed: u64) {
  small = random_blocks(seed)
  total = small.sum(block => block.margin_top + block.lines.sum() + block.margin_bottom)
  scale = Int.max_value() / max(total, 1)
  blocks = small.map(block => Block {
    ..block,
    lines: block.lines.map(height => height * scale),
    margin_top: block.margin_top * scale,
    margin_bottom: block.margin_bottom * scale,
  })

  for column_count in [1, 3, Int.max_value()] { check_layout(blocks, column_count) }
}

test "a footer of solid groups is laid out at its best, in any number of columns" (seed: u64) {
  var rng = random.new(seed), groups = List<Block>()
  for _ in 0..2 + rng.below(6) {
    groups.push(Block { lines: [24 + 20 * rng.below(10)], margin_bottom: 24 })
  }

  for column_count in 1..=groups.size + 1 { check_layout(groups, column_count) }
}

// A tall block leaves the other columns room to differ.
test "a menu with a picture anywhere in it is laid out at its best" (seed: u64) {
  var rng = random.new(seed)
  var blocks = random_blocks(seed, 9).map(block => Block { ..block, spans_columns: false })
  blocks.insert(rng.below(blocks.size + 1), Block { lines: [10 + rng.below(40)] })
  for column_count in 3..=5 { check_layout(blocks, column_count) }
}

// These are the cases that filling each column in turn gets wrong.
test "every paragraph of seven short or tall lines is laid out at its best" {
  for tall in 0..128 {
    lines = List.filled_by(7, line => if (tall >> line) % 2 == 1 { 3 } else { 1 })
    for (min_lines_before, min_lines_after) in [(1, 2), (2, 1), (2, 2), (3, 1), (1, 3)] {
      block = Block { lines, splits: :anywhere, min_lines_before, min_lines_after }
      for column_count in 3..=4 { check_layout([block], column_count) }
    }
  }
}
