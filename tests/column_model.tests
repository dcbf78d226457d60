// Compares stretches with a model that lists every column which the rules allow. It can take many
// more lines than one that tries every set of breaks, but doesn't say where the pieces go.

import columns { Block, Stretch }
import random
import ./arrangements { highest_foot, is_split_point }
import ./drawing { random_blocks, random_menu }

// A column with a stretch's lines from `start` up to `end`, counted through all its blocks.
data Column { start: Size, end: Size, height: Int }

// Lists every column that the rules allow, whatever is beside it.
fn allowed_columns(blocks: [Block]) -> List<Column> {
  var lines = List<(Size, Size)>(), found = List<Column>()
  for at, block in blocks {
    for line in 0..block.lines.size { lines.push((at, line)) }
  }

  for start, (first_block, first_line) in lines {
    var height = 0
    for last in start..lines.size {
      (at, line) = lines[last]
      block = blocks[at]
      if line == 0 and last > start {
        height += max(blocks[at - 1].margin_bottom, block.margin_top)
      }

      height += block.lines[line]

      line_count = last + 1 - start
      head = blocks[first_block]
      starts_well =
        first_line == 0 or min(line_count, head.lines.size - first_line) >= head.min_lines_after
      ends_well = if line + 1 < block.lines.size {
        is_split_point(block, line + 1) and min(line_count, line + 1) >= block.min_lines_before
      } else {
        not block.keep_with_next or at == blocks.size - 1
      }

      if starts_well and ends_well { found.push(Column { start, end: last + 1, height }) }
    }
  }

  found
}

// The tallest that the shortest column can be, where just so many of this height hold the lines
// from `start` up to `end`.
fn best_shortest_column(
  allowed: [Column],
  start: Size,
  end: Size,
  column_count: Int,
  height: Int,
) -> Int? {
  // `best[n]` is the answer for the lines up to n and the columns so far.
  var best = Map.of_pairs([(Int(start), height)])
  for _ in 0..column_count {
    var next = Map<Int, Int>()
    for column in allowed {
      if column.height > height { continue }
      shortest = min(best.get(column.start) else continue, column.height)
      next[column.end] = max(shortest, next.get(column.end) else shortest)
    }

    best = next
  }

  best.get(end)
}

// No columns of this height get from `start` to `end` without a break before the line `at`.
fn is_forced(allowed: [Column], start: Size, end: Size, height: Int, at: Size) -> Bool {
  var reached = Set.of([start])
  for column in allowed {
    if column.height <= height and column.start != at and reached.has(column.start) {
      reached.add(column.end)
    }
  }

  not reached.has(end)
}

// The stretch starts with the line `start`. Returns the line that it ends before.
fn check_parts(allowed: [Column], start: Size, stretch: Stretch) -> Size {
  var breaks: List<Size> = [start]
  for at, pieces in stretch.columns {
    breaks.push(breaks[at] + pieces.sum(piece => piece.end_line - piece.first_line))
  }

  end = breaks[breaks.size - 1]
  var left: Size = 0
  for right in 1..breaks.size {
    at = breaks[right]
    if at < end and not is_forced(allowed, start, end, stretch.height, at) { continue }
    expect highest_foot(stretch.columns[left..right]) - stretch.top
      == best_shortest_column(allowed, breaks[left], at, right - left, stretch.height)
    left = right
  }

  end
}

test "a stretch too long to try every break is as short, full and level as it can be" (seed: u64) {
  line_count = 60
  var rng = random.new(seed), blocks = random_blocks(seed, line_count)
  for edit block in blocks {
    block.spans_columns = false
    block.min_lines_before *= 1 + rng.below(3)
    block.min_lines_after *= 1 + rng.below(3)
  }

  allowed = allowed_columns(blocks)

  // `heights[n]` is the least height that gets the first n lines into just the columns so far.
  var heights = Map.of_pairs([(0, 0)]), least_height = Int.max_value(), most_columns = 0
  for column_count in 1..=12 {
    var next = Map<Int, Int>()
    for column in allowed {
      height = max(heights.get(column.start) else continue, column.height)
      next[column.end] = min(height, next.get(column.end) else height)
    }

    heights = next
    if heights.get(line_count) is some(height) and height <= least_height {
      least_height = height
      most_columns = column_count
    }

    [:stretch(stretch)] = columns.balance(blocks, column_count).sections else panic("no stretch")
    expect stretch.height == least_height and stretch.columns.size == most_columns
    expect highest_foot(stretch.columns) - stretch.top
      == best_shortest_column(allowed, 0, line_count, most_columns, least_height)
    expect check_parts(allowed, 0, stretch) == line_count
  }
}

test "a menu with several pictures is as level as it can be between forced breaks" (seed: u64) {
  blocks = random_menu(seed)
  allowed = allowed_columns(blocks)
  for column_count in 3..=12 {
    [:stretch(stretch)] = columns.balance(blocks, column_count).sections else panic("no stretch")
    expect check_parts(allowed, 0, stretch) == blocks.sum(block => block.lines.size)
  }
}

test "each page of a menu is as level as it can be between forced breaks" (seed: u64) {
  blocks = random_menu(seed)
  allowed = allowed_columns(blocks)
  least_height = columns.balance(blocks, Int.max_value()).height
  for column_count in 3..=6 {
    var start: Size = 0
    for page in columns.paginate(blocks, column_count, least_height + each(0, 10)) {
      [:stretch(stretch)] = page.sections else panic("no stretch")
      start = check_parts(allowed, start, stretch)
    }
  }
}
