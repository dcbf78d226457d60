// Compares pages with a model that tries every end for a page, and every way of breaking its
// columns.

import columns { Block, Layout, Piece, Stretch }
import ./arrangements {
  Arrangement, Line, arrangements, bottom, can_break_before, deal, foot, has_level_parts,
  highest_foot, limiting_block, lines_of, top_beneath,
}
import ./drawing {
  largest_scale, random_blocks, scaled_to_largest_int, total_length, with_page_marks,
}

// Those that are shortest, then fullest and then most level, as a whole and between forced breaks.
fn best_arrangements(
  blocks: [Block],
  lines: [Line],
  column_count: Int,
  top: Int,
) -> List<Arrangement> {
  all = arrangements(blocks, lines, top)
  allowed = all.filter(each => each.columns.size <= column_count)
  best = allowed.map(merit).max()
  allowed.filter(each => merit(each) == best and has_level_parts(each, all))
}

fn merit(arrangement: Arrangement) -> (Int, Int, Int) {
  (-arrangement.height, arrangement.columns.size, highest_foot(arrangement.columns))
}

// Every balanced layout of these lines, beneath the pieces in `feet`.
fn layouts(blocks: [Block], lines: [Line], column_count: Int, feet: [Piece]) -> List<Layout> {
  head = lines.first() else return [Layout { height: feet.map(bottom).max() else 0, sections: [] }]

  block = blocks[head.block]
  top = top_beneath(blocks, feet, block)
  if block.spans_columns {
    if head.index > 0 or lines.size < block.lines.size { return [] }
    piece = deal(blocks, lines[..block.lines.size], top, 0).columns[0][0]
    rests = layouts(blocks, lines[block.lines.size..], column_count, [piece])
    return rests.map(rest => beneath(:full_width(piece), rest))
  }

  size = lines.find_where(line => blocks[line.block].spans_columns) else lines.size
  best_arrangements(blocks, lines[..size], column_count, top).flat_map(each => {
    limiting = limiting_block(blocks, lines[..size], column_count, each.height)
    stretch = Stretch { top, height: each.height, columns: each.columns, limiting_block: limiting }
    rests = layouts(blocks, lines[size..], column_count, each.columns.map(pieces => foot(pieces)))
    rests.map(rest => beneath(:stretch(stretch), rest))
  })
}

fn beneath(section: columns.Section, rest: Layout) -> Layout {
  Layout { height: rest.height, sections: [section] + rest.sections }
}

// `choices[start][end]` has the layouts of a page with those lines, whatever its height.
data Model { line_count: Size, choices: List<List<List<Layout>>> }

fn model_of(blocks: [Block], column_count: Int) -> Model {
  lines = lines_of(blocks)
  choices = List.filled_by(lines.size, start => List.filled_by(lines.size + 1, end => {
    if end <= start or (end < lines.size and not can_break_before(blocks, lines[end])) {
      List<Layout>()
    } else if lines[start + 1..end].any(
      line => line.index == 0 and blocks[line.block].starts_page
    ) {
      List<Layout>()
    } else {
      layouts(blocks, lines[start..end], column_count, [])
    }
  }))

  Model { line_count: lines.size, choices }
}

// Says for each line, and for the end, whether pages can hold the rest in any way at all.
fn Model.can_finish(self, page_height: Int) -> List<Bool> {
  var can = List.filled(@line_count + 1, true)
  for start in reverse 0..@line_count {
    can[start] = any end in start + 1..=@line_count {
      can[end] and @choices[start][end].any(page => page.height <= page_height)
    }
  }

  can
}

// `models[n]` is that of the first n blocks.
fn check_pages(blocks: [Block], models: [Model], column_count: Int, page_height: Int) {
  model = models[blocks.size]
  can_finish = model.can_finish(page_height)
  if not can_finish[0] {
    refused = models.find_where(each => not each.can_finish(page_height)[0]) else never
    at = refused - 1
    if at > 0 and blocks[at].starts_page and blocks[at - 1].keep_with_next {
      expect columns.paginate(blocks, column_count, page_height) fails :cannot_start_page(at)
    } else {
      expect columns.paginate(blocks, column_count, page_height) fails :does_not_fit(at)
    }

    return
  }

  var start: Size = 0
  for page in columns.paginate(blocks, column_count, page_height) {
    choices = model.choices[start]
    end = choices.find_where(pages => pages.has(page)) else panic("the rules don't allow this page")
    expect page.height <= page_height

    // Where the rules leave a choice of columns, the package may have chosen the ones that don't
    // fit.
    for later in end + 1..choices.size {
      if can_finish[later] and not choices[later].is_empty() {
        expect choices[later].any(longer => longer.height > page_height)
      }
    }

    start = end
  }

  expect start == model.line_count
}

fn check_heights(blocks: [Block], column_count: Int, page_heights: [Int]) {
  models = List.filled_by(blocks.size + 1, size => model_of(blocks[..size], column_count))
  for page_height in page_heights { check_pages(blocks, models, column_count, page_height) }
}

test "pages are among those that trying every break finds, or none can be found" (seed: u64) {
  blocks = random_blocks(seed, 8)
  for column_count in 1..=3 {
    check_heights(blocks, column_count, List.filled_by(24, at => at + 1))
  }
}

test "pages of marked blocks are among those that trying every break finds" (seed: u64) {
  blocks = with_page_marks(random_blocks(seed, 8), seed)
  for column_count in 1..=3 {
    check_heights(blocks, column_count, List.filled_by(24, at => at + 1) + [Int.max_value()])
  }
}

test "pages of nearly the largest lengths are among those that every break gives" (seed: u64) {
  small = random_blocks(seed, 6)
  scale = largest_scale(small)
  blocks = scaled_to_largest_int(small)
  page_heights = List.filled_by(total_length(small), at => (at + 1) * scale) + [1, Int.max_value()]
  for column_count in [2, Int.max_value()] { check_heights(blocks, column_count, page_heights) }
}
