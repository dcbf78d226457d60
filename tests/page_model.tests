// Compares pages with a model that tries every end for a page, and every way of breaking its
// columns.

import columns { Block, Layout, Piece, Stretch }
import ./drawing { random_blocks, with_page_marks }

data Line { block: Size, index: Size }
data Arrangement { height: Int, columns: List<List<Piece>> }

fn lines_of(blocks: [Block]) -> List<Line> {
  var lines = List<Line>()
  for block, each in blocks {
    for index in 0..each.lines.size { lines.push(Line { block, index }) }
  }

  lines
}

// Deals the lines out one at a time. Each bit of `breaks` says whether a column ends after a line.
fn deal(blocks: [Block], lines: [Line], top: Int, breaks: Int) -> Arrangement {
  var dealt: List<List<Piece>> = [[]], y = top, height = 0
  for at, Line { block, index } in lines {
    edit pieces = dealt[dealt.size - 1]
    if index == 0 and not pieces.is_empty() {
      y += max(blocks[block - 1].margin_bottom, blocks[block].margin_top)
    }

    if index == 0 or pieces.is_empty() {
      pieces.push(Piece { block, first_line: index, end_line: index, top: y, height: 0 })
    }

    edit piece = pieces[pieces.size - 1]
    piece.end_line += 1
    piece.height += blocks[block].lines[index]
    y += blocks[block].lines[index]
    height = max(height, y - top)
    if (breaks >> at) % 2 == 1 {
      dealt.push([])
      y = top
    }
  }

  Arrangement { height, columns: dealt }
}

// Whether a column or a page may end just before this line, if the pieces are long enough.
fn can_break_before(blocks: [Block], line: Line) -> Bool {
  if line.index == 0 { return not blocks[line.block - 1].keep_with_next }

  not blocks[line.block].spans_columns and match blocks[line.block].splits {
    :nowhere => false
    :anywhere => true
    :after(points) => points.has(line.index)
  }
}

fn is_long_enough(block: Block, piece: Piece) -> Bool {
  line_count = piece.end_line - piece.first_line
  (piece.first_line == 0 or line_count >= block.min_lines_after)
    and (piece.end_line == block.lines.size or line_count >= block.min_lines_before)
}

fn foot(pieces: [Piece]) -> Piece { pieces[pieces.size - 1] }

// The arrangements that the rules allow, in any number of columns. There may be none at all.
fn arrangements(blocks: [Block], lines: [Line], top: Int) -> List<Arrangement> {
  List
    .filled_by(1 << (lines.size - 1), breaks => deal(blocks, lines, top, breaks))
    .filter(
      each => each.columns.all(
        pieces => pieces.all(piece => is_long_enough(blocks[piece.block], piece))
      ) and each.columns[1..].all(pieces => can_break_before(blocks, first_line(pieces)))
    )
}

fn first_line(pieces: [Piece]) -> Line {
  Line { block: pieces[0].block, index: pieces[0].first_line }
}

// Those that are shortest, then fullest and then most level, as a whole and between forced breaks.
fn best_arrangements(
  blocks: [Block],
  lines: [Line],
  column_count: Int,
  top: Int,
) -> List<Arrangement> {
  all = arrangements(blocks, lines, top)
  allowed = all.filter(each => each.columns.size <= column_count)
  best = allowed.map(merit).max()
  allowed.filter(each => merit(each) == best and has_level_parts(each, all))
}

fn merit(arrangement: Arrangement) -> (Int, Int, Int) {
  (-arrangement.height, arrangement.columns.size, highest_foot(arrangement.columns))
}

fn highest_foot(dealt: [List<Piece>]) -> Int {
  dealt.map(pieces => foot(pieces).bottom()).min() else panic("no column")
}

fn has_level_parts(own: Arrangement, all: [Arrangement]) -> Bool {
  others = all.filter(other => other.height <= own.height)
  forced = own.columns
    .map(pieces => first_line(pieces))
    .filter(line => others.all(other => other.columns.any(pieces => first_line(pieces) == line)))
  own_parts = parts(own, forced)
  others.all(other => every at, part in parts(other, forced) {
    part.size != own_parts[at].size or highest_foot(part) <= highest_foot(own_parts[at])
  })
}

// Groups the columns, with a new group at each forced break.
fn parts(arrangement: Arrangement, forced: [Line]) -> List<List<List<Piece>>> {
  var found = List<List<List<Piece>>>()
  for pieces in arrangement.columns {
    if forced.has(first_line(pieces)) { found.push([]) }
    found[found.size - 1].push(pieces)
  }

  found
}

// The stretch's first block with which its lines need all its height.
fn limiting_block(blocks: [Block], lines: [Line], column_count: Int, height: Int) -> Size? {
  if height == 0 { return none }

  lines.map(line => line.block).first_where(block => {
    so_far = lines.filter(line => line.block <= block)
    best_arrangements(blocks, so_far, column_count, 0)[0].height == height
  })
}

// Where a section that begins with `next` starts, beneath these pieces.
fn top_beneath(blocks: [Block], feet: [Piece], next: Block) -> Int {
  margin_top = if next.spans_columns { next.margin_top } else { 0 }
  tops = feet.map(piece => {
    block = blocks[piece.block]
    piece.bottom()
      + max(margin_top, if piece.end_line == block.lines.size { block.margin_bottom } else { 0 })
  })

  tops.max() else 0
}

// Every balanced layout of these lines, beneath the pieces in `feet`.
fn layouts(blocks: [Block], lines: [Line], column_count: Int, feet: [Piece]) -> List<Layout> {
  head = lines.first()
    else return [Layout { height: feet.map(piece => piece.bottom()).max() else 0, sections: [] }]

  block = blocks[head.block]
  top = top_beneath(blocks, feet, block)
  if block.spans_columns {
    if head.index > 0 or lines.size < block.lines.size { return [] }
    piece = deal(blocks, lines[..block.lines.size], top, 0).columns[0][0]
    rests = layouts(blocks, lines[block.lines.size..], column_count, [piece])
    return rests.map(rest => beneath(:full_width(piece), rest))
  }

  size = lines.find_where(line => blocks[line.block].spans_columns) else lines.size
  best_arrangements(blocks, lines[..size], column_count, top).flat_map(each => {
    limiting = limiting_block(blocks, lines[..size], column_count, each.height)
    stretch = Stretch { top, height: each.height, columns: each.columns, limiting_block: limiting }
    rests = layouts(blocks, lines[size..], column_count, each.columns.map(pieces => foot(pieces)))
    rests.map(rest => beneath(:stretch(stretch), rest))
  })
}

fn beneath(section: columns.Section, rest: Layout) -> Layout {
  Layout { height: rest.height, sections: [section] + rest.sections }
}

// `choices[start][end]` has the layouts of a page with those lines, whatever its height.
data Model { line_count: Size, choices: List<List<List<Layout>>> }

fn model_of(blocks: [Block], column_count: Int) -> Model {
  lines = lines_of(blocks)
  choices = List.filled_by(lines.size, start => List.filled_by(lines.size + 1, end => {
    if end <= start or (end < lines.size and not can_break_before(blocks, lines[end])) {
      List<Layout>()
    } else if lines[start + 1..end].any(
      line => line.index == 0 and blocks[line.block].starts_page
    ) {
      List<Layout>()
    } else {
      layouts(blocks, lines[start..end], column_count, [])
    }
  }))

  Model { line_count: lines.size, choices }
}

// Says for each line, and for the end, whether pages can hold the rest in any way at all.
fn Model.can_finish(self, page_height: Int) -> List<Bool> {
  var can = List.filled(@line_count + 1, true)
  for start in reverse 0..@line_count {
    can[start] = any end in start + 1..=@line_count {
      can[end] and @choices[start][end].any(page => page.height <= page_height)
    }
  }

  can
}

// `models[n]` is that of the first n blocks.
fn check_pages(blocks: [Block], models: [Model], column_count: Int, page_height: Int) {
  model = models[blocks.size]
  can_finish = model.can_finish(page_height)
  if not can_finish[0] {
    refused = models.find_where(each => not each.can_finish(page_height)[0]) else never
    at = refused - 1
    if at > 0 and blocks[at].starts_page and blocks[at - 1].keep_with_next {
      expect columns.paginate(blocks, column_count, page_height) fails :cannot_start_page(at)
    } else {
      expect columns.paginate(blocks, column_count, page_height) fails :does_not_fit(at)
    }

    return
  }

  var start: Size = 0
  for page in columns.paginate(blocks, column_count, page_height) {
    choices = model.choices[start]
    end = choices.find_where(pages => pages.has(page)) else panic("the rules don't allow this page")
    expect page.height <= page_height

    // Where the rules leave a choice of columns, the package may have chosen the ones that don't
    // fit.
    for later in end + 1..choices.size {
      if can_finish[later] and not choices[later].is_empty() {
        expect choices[later].any(longer => longer.height > page_height)
      }
    }

    start = end
  }

  expect start == model.line_count
}

fn check_heights(blocks: [Block], column_count: Int, page_heights: [Int]) {
  models = List.filled_by(blocks.size + 1, size => model_of(blocks[..size], column_count))
  for page_height in page_heights { check_pages(blocks, models, column_count, page_height) }
}

test "pages are among those that trying every break finds, or none can be found" (seed: u64) {
  blocks = random_blocks(seed, 8)
  for column_count in 1..=3 {
    check_heights(blocks, column_count, List.filled_by(24, at => at + 1))
  }
}

test "pages of marked blocks are among those that trying every break finds" (seed: u64) {
  blocks = with_page_marks(random_blocks(seed, 8), seed)
  for column_count in 1..=3 {
    check_heights(blocks, column_count, List.filled_by(24, at => at + 1) + [Int.max_value()])
  }
}

test "pages of nearly the largest lengths are among those that every break gives" (seed: u64) {
  small = random_blocks(seed, 6)
  total = small.sum(block => block.margin_top + block.lines.sum() + block.margin_bottom)
  scale = Int.max_value() / max(total, 1)
  blocks = small.map(block => Block {
    ..block,
    lines: block.lines.map(height => height * scale),
    margin_top: block.margin_top * scale,
    margin_bottom: block.margin_bottom * scale,
  })

  page_heights = List.filled_by(total, at => (at + 1) * scale) + [1, Int.max_value()]
  for column_count in [2, Int.max_value()] { check_heights(blocks, column_count, page_heights) }
}
