// Lays out a million lines in several shapes, any of which would take hours if a step were
// quadratic.

import columns { Block }
import ./large_blocks { drawn_column, entry, repeated, size }

data Outcome { height: Int, columns_used: Int, shortest_column: Int }
data WrongLayout { shape: Text, outcome: Outcome }
data WrongColumns { shape: Text }

// `used` and `shortest` are the number of columns and the least of their heights that are expected
// in the last stretch.
fn check(shape: Str, blocks: [Block], column_count: Int, height: Int, used: Int, shortest: Int) {
  started = Clock.monotonic()
  layout = columns.balance(blocks, column_count)
  [.., :stretch(last)] = layout.sections else panic("each shape ends with a stretch")
  heights = last.columns.map(pieces => pieces[pieces.size - 1].bottom() - last.top)
  outcome = Outcome {
    height: layout.height,
    columns_used: last.columns.size,
    shortest_column: heights.min() else panic("a stretch has a column"),
  }

  if outcome != (Outcome { height, columns_used: used, shortest_column: shortest }) {
    fail WrongLayout { shape, outcome }
  }

  Console.print("{shape}: {Clock.monotonic() - started}")
}

// The blocks are one stretch, whose columns are expected to have just these heights.
fn check_columns(shape: Str, blocks: [Block], heights: [Int]) {
  started = Clock.monotonic()
  [:stretch(stretch)] = columns.balance(blocks, heights.size).sections else panic("no stretch")
  if stretch.columns.map(pieces => pieces[pieces.size - 1].bottom()) != heights {
    fail WrongColumns { shape }
  }

  Console.print("{shape}: {Clock.monotonic() - started}")
}

// Each of the ten columns gets the same drawn blocks.
fn check_drawn(shape: Str, tallest: Int) {
  column = drawn_column(tallest)
  height = column.sum(block => block.lines[0])
  blocks = repeated(column)
  check(shape, blocks, 10, height, 10, height)

  // The caption is the shortest column, so the ten take a search of their own. It's tall, since a
  // short one would be quicker to find.
  picture = height / 4 * 5
  caption = height / 8 * 7
  check_columns(
    "{shape}, a picture and a caption",
    blocks + [Block { lines: [picture] }, Block { lines: [caption] }],
    List.filled(10, height) + [picture, caption],
  )
}

fn main() {
  entries = List.filled(size, entry)
  check("an index", entries, 4, size / 4 * 20 - 4, 4, size / 4 * 20 - 4)
  check("a column for each entry", entries, Int.max_value(), 16, size, 16)
  check(
    "all kept together",
    List.filled(size, Block { ..entry, keep_with_next: true }),
    4,
    size * 20 - 4,
    1,
    size * 20 - 4,
  )

  // Each search takes a pass for each bit of a height, so this needs the most passes.
  tallest = Int.max_value() / size
  check(
    "the largest lengths",
    List.filled(size, Block { lines: [tallest] }),
    4,
    size / 4 * tallest,
    4,
    size / 4 * tallest,
  )

  check_drawn("drawn heights in pixels", 1000)
  check_drawn("drawn heights of the largest lengths", tallest)

  paragraph = Block {
    lines: List.filled(size, 16),
    splits: :after(List.filled_by(size - 1, at => size - 1 - at)),
    min_lines_before: 1000,
  }

  check("one paragraph", [paragraph], size, 1000 * 16, 1000, 1000 * 16)

  // All the entries would fit in one column beside the tall block.
  before_tall = entries + [Block { lines: [size * 20] }]
  for column_count in [1000, size / 2, Int.max_value()] {
    shape = "entries and a tall block, in {column_count} columns"
    used = min(column_count, size + 1)
    check(shape, before_tall, column_count, size * 20, used, size / (used - 1) * 20 - 4)
  }

  // Each paragraph can fill two columns at most, and has to be leveled by itself.
  text = Block {
    lines: List.filled(19, 16),
    splits: :anywhere,
    min_lines_before: 7,
    min_lines_after: 7,
  }

  figure: List<Block> = [text, Block { lines: [400] }]
  check_columns(
    "paragraphs between pictures",
    List.filled_by(size / 10, at => figure[at % 2]) + [Block { lines: [10] }],
    List.filled_by(size / 20 * 3, at => [160, 144, 400][at % 3]) + [10],
  )

  nothing = List.filled(size, Block { lines: [0] })
  for column_count in [3, size / 2] {
    check("no height, in {column_count} columns", nothing, column_count, 0, column_count, 0)
  }

  sections = List.filled_by(size, at => Block { lines: [16], spans_columns: at % 10 == 0 })
  check("many stretches", sections, 3, size / 10 * 4 * 16, 3, 3 * 16)
}
