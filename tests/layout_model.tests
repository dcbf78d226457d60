// Compares layouts with a model that tries every way of breaking a stretch into columns.

import columns { Block, Piece, Splits, Stretch }
import random
import ./arrangements {
  Arrangement, Line, arrangements, bottom, foot, has_level_parts, highest_foot, least_height,
  limiting_block, lines_of, top_beneath,
}
import ./drawing { random_blocks, scaled_to_largest_int }

fn check_stretch(blocks: [Block], lines: [Line], column_count: Int, stretch: Stretch) {
  expect stretch.height == least_height(blocks, lines, column_count)

  chosen = Arrangement { height: stretch.height, columns: stretch.columns }
  all = arrangements(blocks, lines, stretch.top)
  allowed = all.filter(each => each.columns.size <= column_count)
  expect allowed.has(chosen)

  as_short = allowed.filter(each => each.height == stretch.height)
  expect stretch.columns.size == as_short.map(each => each.columns.size).max()

  as_full = as_short.filter(each => each.columns.size == stretch.columns.size)
  expect highest_foot(stretch.columns) == as_full.map(each => highest_foot(each.columns)).max()
  expect has_level_parts(chosen, all)
  expect stretch.limiting_block == limiting_block(blocks, lines, column_count, stretch.height)
}

fn check_layout(blocks: [Block], column_count: Int) {
  layout = columns.balance(blocks, column_count)

  // `feet` has the last piece of each column in the section above.
  var next: Size = 0, feet = List<Piece>()
  for section in layout.sections {
    top = top_beneath(blocks, feet, blocks[next])
    match section {
      :full_width(piece) => {
        block = blocks[next]
        expect block.spans_columns
        height = block.lines.sum()
        expect piece
          == Piece { block: next, first_line: 0, end_line: block.lines.size, top, height }
        feet = [piece]
        next += 1
      }
      :stretch(stretch) => {
        first = next
        while next < blocks.size and not blocks[next].spans_columns { next += 1 }
        expect stretch.top == top
        lines = lines_of(blocks).filter(line => first <= line.block < next)
        check_stretch(blocks, lines, column_count, stretch)
        feet = stretch.columns.map(pieces => foot(pieces))
      }
    }
  }

  expect next == blocks.size
  expect layout.height == (feet.map(bottom).max() else 0)
}

test "a layout is among the best that trying every break finds" (seed: u64) {
  blocks = random_blocks(seed)
  for column_count in 1..=5 { check_layout(blocks, column_count) }
}

test "blocks of nearly the largest lengths are laid out at their best" (seed: u64) {
  blocks = scaled_to_largest_int(random_blocks(seed))
  for column_count in [1, 3, Int.max_value()] { check_layout(blocks, column_count) }
}

test "a footer of solid groups is laid out at its best, in any number of columns" (seed: u64) {
  var rng = random.new(seed), groups = List<Block>()
  for _ in 0..2 + rng.below(6) {
    groups.push(Block { lines: [24 + 20 * rng.below(10)], margin_bottom: 24 })
  }

  for column_count in 1..=groups.size + 1 { check_layout(groups, column_count) }
}

// A tall block leaves the other columns room to differ.
test "a menu with a picture anywhere in it is laid out at its best" (seed: u64) {
  var rng = random.new(seed)
  var blocks = random_blocks(seed, 9).map(block => Block { ..block, spans_columns: false })
  blocks.insert(rng.below(blocks.size + 1), Block { lines: [10 + rng.below(40)] })
  for column_count in 3..=5 { check_layout(blocks, column_count) }
}

// These are the cases that filling each column in turn gets wrong.
test "every paragraph of seven short or tall lines is laid out at its best" {
  for tall in 0..128 {
    lines = List.filled_by(7, line => if (tall >> line) % 2 == 1 { 3 } else { 1 })
    for (min_lines_before, min_lines_after) in [(1, 2), (2, 1), (2, 2), (3, 1), (1, 3)] {
      block = Block { lines, splits: :anywhere, min_lines_before, min_lines_after }
      for column_count in 3..=4 { check_layout([block], column_count) }
    }
  }
}
