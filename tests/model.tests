// Compares the package with a model that tries every way of breaking a stretch into columns.

import columns { Block, Piece, Splits, Stretch }
import random
import ./drawing { random_blocks }

data Arrangement { height: Int, columns: List<List<Piece>> }

// Deals the lines out one at a time. Each bit of `breaks` says whether a column ends after a line.
fn deal(blocks: [Block], first: Size, end: Size, top: Int, breaks: Int) -> Arrangement {
  var dealt: List<List<Piece>> = [[]], bits = breaks, y = top, height = 0
  for at in first..end {
    for line, line_height in blocks[at].lines {
      edit pieces = dealt[dealt.size - 1]
      if line == 0 and not pieces.is_empty() {
        y += max(blocks[at - 1].margin_bottom, blocks[at].margin_top)
      }

      if line == 0 or pieces.is_empty() {
        pieces.push(Piece { block: at, first_line: line, end_line: line, top: y, height: 0 })
      }

      edit piece = pieces[pieces.size - 1]
      piece.end_line += 1
      piece.height += line_height
      y += line_height
      height = max(height, y - top)
      if bits % 2 == 1 {
        dealt.push([])
        y = top
      }

      bits /= 2
    }
  }

  Arrangement { height, columns: dealt }
}

fn is_split_point(block: Block, lines_before: Int) -> Bool {
  match block.splits {
    :nowhere => false
    :anywhere => true
    :after(points) => points.has(lines_before)
  }
}

fn is_allowed_break(blocks: [Block], before: Piece, after: Piece) -> Bool {
  block = blocks[before.block]
  if before.block != after.block { return not block.keep_with_next }

  is_split_point(block, before.end_line)
    and before.end_line - before.first_line >= block.min_lines_before
    and after.end_line - after.first_line >= block.min_lines_after
}

fn arrangements(
  blocks: [Block],
  first: Size,
  end: Size,
  column_count: Int,
  top: Int,
) -> List<Arrangement> {
  line_count = blocks[first..end].sum(block => block.lines.size)
  var found = List<Arrangement>()
  for breaks in 0..1 << (line_count - 1) {
    arrangement = deal(blocks, first, end, top, breaks)
    dealt = arrangement.columns
    is_allowed = dealt.size <= column_count and every at in 1..dealt.size {
      is_allowed_break(blocks, dealt[at - 1][dealt[at - 1].size - 1], dealt[at][0])
    }

    if is_allowed { found.push(arrangement) }
  }

  found
}

fn least_height(blocks: [Block], first: Size, end: Size, column_count: Int) -> Int {
  heights = arrangements(blocks, first, end, column_count, 0).map(each => each.height)
  heights.min() else panic("one column is always allowed")
}

fn shortest_column(dealt: [List<Piece>], top: Int) -> Int {
  heights = dealt.map(pieces => pieces[pieces.size - 1].bottom() - top)
  heights.min() else panic("a stretch has a column")
}

// The block and line at which each column starts.
fn heads(dealt: [List<Piece>]) -> List<(Size, Size)> {
  dealt.map(pieces => (pieces[0].block, pieces[0].first_line))
}

// Groups the columns, with a new group at each forced break.
fn parts(dealt: [List<Piece>], forced: [(Size, Size)]) -> List<List<List<Piece>>> {
  var found = List<List<List<Piece>>>()
  for at, head in heads(dealt) {
    if forced.has(head) { found.push([]) }
    found[found.size - 1].push(dealt[at])
  }

  found
}

fn check_parts(blocks: [Block], first: Size, end: Size, stretch: Stretch) {
  others = arrangements(blocks, first, end, Int.max_value(), stretch.top)
    .filter(each => each.height <= stretch.height)
  forced = heads(stretch.columns).filter(head => others.all(each => heads(each.columns).has(head)))
  own = parts(stretch.columns, forced)
  for other in others {
    for at, part in parts(other.columns, forced) {
      if part.size != own[at].size { continue }
      expect shortest_column(part, stretch.top) <= shortest_column(own[at], stretch.top)
    }
  }
}

fn check_stretch(blocks: [Block], first: Size, end: Size, column_count: Int, stretch: Stretch) {
  expect stretch.height == least_height(blocks, first, end, column_count)

  chosen = Arrangement { height: stretch.height, columns: stretch.columns }
  allowed = arrangements(blocks, first, end, column_count, stretch.top)
  expect allowed.has(chosen)

  shortest = allowed.filter(each => each.height == stretch.height)
  expect stretch.columns.size == shortest.map(each => each.columns.size).max()

  fullest = shortest.filter(each => each.columns.size == stretch.columns.size)
  expect shortest_column(stretch.columns, stretch.top)
    == fullest.map(each => shortest_column(each.columns, stretch.top)).max()
  check_parts(blocks, first, end, stretch)

  var limiting = first
  while least_height(blocks, first, limiting + 1, column_count) < stretch.height { limiting += 1 }
  expect stretch.limiting_block == if stretch.height > 0 { some(limiting) } else { none }
}

fn check_layout(blocks: [Block], column_count: Int) {
  layout = columns.balance(blocks, column_count)

  // Each edge is the bottom of something in the section above, with the margin that it asks for.
  var next: Size = 0, edges = List<(Int, Int)>()
  for section in layout.sections {
    margin_top = if blocks[next].spans_columns { blocks[next].margin_top } else { 0 }
    top = edges.map(((y, margin)) => y + max(margin, margin_top)).max() else 0
    match section {
      :full_width(piece) => {
        block = blocks[next]
        expect block.spans_columns
        height = block.lines.sum()
        expect piece
          == Piece { block: next, first_line: 0, end_line: block.lines.size, top, height }
        edges = [edge_of(blocks, piece)]
        next += 1
      }
      :stretch(stretch) => {
        first = next
        while next < blocks.size and not blocks[next].spans_columns { next += 1 }
        expect stretch.top == top
        check_stretch(blocks, first, next, column_count, stretch)
        edges = stretch.columns.map(pieces => edge_of(blocks, pieces[pieces.size - 1]))
      }
    }
  }

  expect next == blocks.size
  expect layout.height == (edges.map(edge => edge.0).max() else 0)
}

fn edge_of(blocks: [Block], piece: Piece) -> (Int, Int) {
  block = blocks[piece.block]
  (
    piece.top + piece.height,
    if piece.end_line == block.lines.size { block.margin_bottom } else { 0 },
  )
}

test "a layout is among the best that trying every break finds" (seed: u64) {
  blocks = random_blocks(seed)
  for column_count in 1..=5 { check_layout(blocks, column_count) }
}

test "a layout of nearly the largest lengths is among the best that every break gives" (seed: u64) {
  small = random_blocks(seed)
  total = small.sum(block => block.margin_top + block.lines.sum() + block.margin_bottom)
  scale = Int.max_value() / max(total, 1)
  blocks = small.map(block => Block {
    ..block,
    lines: block.lines.map(height => height * scale),
    margin_top: block.margin_top * scale,
    margin_bottom: block.margin_bottom * scale,
  })

  for column_count in [1, 3, Int.max_value()] { check_layout(blocks, column_count) }
}

test "a footer of solid groups is laid out at its best, in any number of columns" (seed: u64) {
  var rng = random.new(seed), groups = List<Block>()
  for _ in 0..2 + rng.below(6) {
    groups.push(Block { lines: [24 + 20 * rng.below(10)], margin_bottom: 24 })
  }

  for column_count in 1..=groups.size + 1 { check_layout(groups, column_count) }
}

// A tall block leaves the other columns room to differ.
test "a menu with a picture anywhere in it is laid out at its best" (seed: u64) {
  var rng = random.new(seed)
  var blocks = random_blocks(seed, 9).map(block => Block { ..block, spans_columns: false })
  blocks.insert(rng.below(blocks.size + 1), Block { lines: [10 + rng.below(40)] })
  for column_count in 3..=5 { check_layout(blocks, column_count) }
}

// These are the cases that filling each column in turn gets wrong.
test "every paragraph of seven short or tall lines is laid out at its best" {
  for tall in 0..128 {
    lines = List.filled_by(7, line => if (tall >> line) % 2 == 1 { 3 } else { 1 })
    for (min_lines_before, min_lines_after) in [(1, 2), (2, 1), (2, 2), (3, 1), (1, 3)] {
      block = Block { lines, splits: :anywhere, min_lines_before, min_lines_after }
      for column_count in 3..=4 { check_layout([block], column_count) }
    }
  }
}

// A column with a stretch's lines from `start` up to `end`, counted through all its blocks.
data Column { start: Size, end: Size, height: Int }

// Lists every column that the rules allow, whatever is beside it.
fn allowed_columns(blocks: [Block]) -> List<Column> {
  var lines = List<(Size, Size)>(), found = List<Column>()
  for at, block in blocks {
    for line in 0..block.lines.size { lines.push((at, line)) }
  }

  for start, (first_block, first_line) in lines {
    var height = 0
    for last in start..lines.size {
      (at, line) = lines[last]
      block = blocks[at]
      if line == 0 and last > start {
        height += max(blocks[at - 1].margin_bottom, block.margin_top)
      }

      height += block.lines[line]

      line_count = last + 1 - start
      head = blocks[first_block]
      can_start =
        first_line == 0 or min(line_count, head.lines.size - first_line) >= head.min_lines_after
      can_end = if line + 1 < block.lines.size {
        is_split_point(block, line + 1) and min(line_count, line + 1) >= block.min_lines_before
      } else {
        not block.keep_with_next or at == blocks.size - 1
      }

      if can_start and can_end { found.push(Column { start, end: last + 1, height }) }
    }
  }

  found
}

// The tallest that the shortest column can be, where just so many of this height hold the lines
// from `start` up to `end`.
fn best_shortest_column(
  allowed: [Column],
  start: Size,
  end: Size,
  column_count: Int,
  height: Int,
) -> Int? {
  // `best[n]` is the answer for the lines up to n and the columns so far.
  var best = Map.of_pairs([(Int(start), height)])
  for _ in 0..column_count {
    var next = Map<Int, Int>()
    for column in allowed {
      if column.height > height { continue }
      shortest = min(best.get(column.start) else continue, column.height)
      next[column.end] = max(shortest, next.get(column.end) else shortest)
    }

    best = next
  }

  best.get(end)
}

// No columns of this height get from `start` to `end` without a break before the line `at`.
fn is_forced(allowed: [Column], start: Size, end: Size, height: Int, at: Size) -> Bool {
  var reached = Set.of([start])
  for column in allowed {
    if column.height <= height and column.start != at and reached.has(column.start) {
      reached.add(column.end)
    }
  }

  not reached.has(end)
}

// The stretch starts with the line `start`. Returns the line that it ends before.
fn check_long_parts(allowed: [Column], start: Size, stretch: Stretch) -> Size {
  var breaks: List<Size> = [start]
  for at, pieces in stretch.columns {
    breaks.push(breaks[at] + pieces.sum(piece => piece.end_line - piece.first_line))
  }

  end = breaks[breaks.size - 1]
  var left: Size = 0
  for right in 1..breaks.size {
    at = breaks[right]
    if at < end and not is_forced(allowed, start, end, stretch.height, at) { continue }
    expect shortest_column(stretch.columns[left..right], stretch.top)
      == best_shortest_column(allowed, breaks[left], at, right - left, stretch.height)
    left = right
  }

  end
}

test "a stretch too long to try every break is as short, full and level as it can be" (seed: u64) {
  line_count = 60
  var rng = random.new(seed), blocks = random_blocks(seed, line_count)
  for edit block in blocks {
    block.spans_columns = false
    block.min_lines_before *= 1 + rng.below(3)
    block.min_lines_after *= 1 + rng.below(3)
  }

  allowed = allowed_columns(blocks)

  // `heights[n]` is the least height that gets the first n lines into just the columns so far.
  var heights = Map.of_pairs([(0, 0)]), least = Int.max_value(), most_columns = 0
  for column_count in 1..=12 {
    var next = Map<Int, Int>()
    for column in allowed {
      height = max(heights.get(column.start) else continue, column.height)
      next[column.end] = min(height, next.get(column.end) else height)
    }

    heights = next
    if heights.get(line_count) is some(height) and height <= least {
      least = height
      most_columns = column_count
    }

    [:stretch(stretch)] = columns.balance(blocks, column_count).sections else panic("no stretch")
    expect stretch.height == least and stretch.columns.size == most_columns
    expect shortest_column(stretch.columns, stretch.top)
      == best_shortest_column(allowed, 0, line_count, most_columns, least)
    expect check_long_parts(allowed, 0, stretch) == line_count
  }
}

// Pictures of about the same height force breaks beside them, and so do some of the tall lines that
// are put within paragraphs.
fn random_menu(seed: u64) -> List<Block> {
  var rng = random.new(seed), blocks = List<Block>()
  tall = 15 + rng.below(40)
  for part in 0..2 + rng.below(3) {
    blocks.append(random_blocks(seed +% u64(part), 1 + rng.below(16)))
    if rng.below(3) == 0 {
      edit lines = blocks[rng.below(blocks.size)].lines
      lines[rng.below(lines.size)] = tall - rng.below(8)
    } else {
      blocks.insert(rng.below(blocks.size + 1), Block { lines: [tall - rng.below(3)] })
    }
  }

  blocks.map(block => Block { ..block, spans_columns: false })
}

test "a menu with several pictures is as level as it can be between forced breaks" (seed: u64) {
  blocks = random_menu(seed)
  allowed = allowed_columns(blocks)
  for column_count in 3..=12 {
    [:stretch(stretch)] = columns.balance(blocks, column_count).sections else panic("no stretch")
    expect check_long_parts(allowed, 0, stretch) == blocks.sum(block => block.lines.size)
  }
}

test "each page of a menu with pictures is as level as it can be between forced breaks" (
  seed: u64,
) {
  blocks = random_menu(seed)
  allowed = allowed_columns(blocks)
  least = columns.balance(blocks, Int.max_value()).height
  for column_count in 3..=6 {
    var start: Size = 0
    for page in columns.paginate(blocks, column_count, least + each(0, 10)) {
      [:stretch(stretch)] = page.sections else panic("no stretch")
      start = check_long_parts(allowed, start, stretch)
    }
  }
}

// Draws a block that can't be split, for any of the reasons, and doesn't stay with the next. Each
// of its lengths is often 0, and `copies` of it can nearly fill an Int.
fn random_whole_block(edit rng: random.Rng, copies: Size) -> Block {
  line_count = 1 + rng.below(4)
  longest = [1, 3, 100, Int.max_value() / copies / (line_count + 2)][rng.below(4)]
  var lengths = List<Int>()
  for _ in 0..line_count + 2 {
    lengths.push(if rng.below(2) == 0 { 0 } else { 1 + rng.below(longest) })
  }

  block = Block { lines: lengths[2..], margin_top: lengths[0], margin_bottom: lengths[1] }
  before = 1 + rng.below(line_count)
  match rng.below(3) {
    0 => block
    1 => Block { ..block, splits: :after([]), min_lines_before: rng.below(9) }
    else => Block {
      ..block,
      splits: :anywhere,
      min_lines_before: before,
      min_lines_after: line_count + 1 - before,
    }
  }
}

test "identical whole blocks are shared out evenly, with the longer columns first" (seed: u64) {
  var rng = random.new(seed)
  for size in 1..=30 {
    blocks = List.filled(size, random_whole_block(edit rng, size))
    column_count = 1 + rng.below(size + 1)
    [:stretch(stretch)] = columns.balance(blocks, column_count).sections else panic("no stretch")
    counts = stretch.columns.map(pieces => pieces.size)
    expect counts.size == min(size, column_count) and counts.sum() == size
    expect counts.reversed().is_sorted() and counts[0] - counts[counts.size - 1] <= 1
  }
}

// The model accepts any of the best layouts, so these check that the choice among them is steady.
test "asking for more columns than can be used changes nothing" (seed: u64) {
  blocks = random_blocks(seed).map(block => Block { ..block, spans_columns: false })
  layout = columns.balance(blocks, Int.max_value())
  [:stretch(stretch)] = layout.sections else panic("expected one stretch")
  for column_count in stretch.columns.size..=11 {
    expect columns.balance(blocks, column_count) == layout
  }
}

// Says the same as `blocks[at]` in other words, and flips each setting that does nothing there.
fn reworded(blocks: [Block], at: Size) -> Block {
  var block = blocks[at]
  block.min_lines_before = max(block.min_lines_before, 1)
  block.min_lines_after = max(block.min_lines_after, 1)
  block.splits = match blocks[at].splits {
    :nowhere => if block.spans_columns { :anywhere } else { :after([]) }
    :anywhere => :after(List.filled_by(block.lines.size - 1, line => line + 1))
    :after(points) => :after(points.reversed() + points)
  }

  if block.spans_columns or at == blocks.size - 1 or blocks[at + 1].spans_columns {
    block.keep_with_next = not block.keep_with_next
  }

  block
}

test "settings that mean the same give the same layout" (seed: u64) {
  blocks = random_blocks(seed)
  others = List.filled_by(blocks.size, at => reworded(blocks, at))
  for column_count in 1..=5 {
    expect columns.balance(others, column_count) == columns.balance(blocks, column_count)
  }
}
