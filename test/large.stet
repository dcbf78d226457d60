// Lays out a million lines in several shapes, any of which would take hours if a step were
// quadratic.

import columns { Block }

const size = 1_000_000

data WrongLayout { shape: Text, height: Int, columns_used: Int }

// `used` is the number of columns that are expected in the last stretch.
fn check(shape: Str, blocks: [Block], column_count: Int, height: Int, used: Int) {
  started = Clock.monotonic()
  layout = columns.balance(blocks, column_count)
  [.., :stretch(last)] = layout.sections else panic("each shape ends with a stretch")
  if layout.height != height or last.columns.size != used {
    fail WrongLayout { shape, height: layout.height, columns_used: last.columns.size }
  }

  Console.print("{shape}: {Clock.monotonic() - started}")
}

fn main() {
  entry = Block { lines: [16], margin_top: 4 }
  entries = List.filled(size, entry)
  check("an index", entries, 4, size / 4 * 20 - 4, 4)
  check("a column for each entry", entries, Int.max_value(), 16, size)
  check(
    "all kept together",
    List.filled(size, Block { ..entry, keep_with_next: true }),
    4,
    size * 20 - 4,
    1,
  )

  // The search takes a pass for each bit of the total height, so this needs the most passes.
  tallest = Int.max_value() / size
  check(
    "the largest lengths",
    List.filled(size, Block { lines: [tallest] }),
    4,
    size / 4 * tallest,
    4,
  )

  paragraph = Block {
    lines: List.filled(size, 16),
    splits: :after(List.filled_by(size - 1, at => size - 1 - at)),
    min_lines_before: 1000,
  }

  check("one paragraph", [paragraph], size, 1000 * 16, 1000)

  // All the entries would fit in one column beside the tall block.
  before_tall = entries + [Block { lines: [size * 20] }]
  for column_count in [1000, size / 2, Int.max_value()] {
    shape = "entries and a tall block, in {column_count} columns"
    check(shape, before_tall, column_count, size * 20, min(column_count, size + 1))
  }

  sections = List.filled_by(size, at => Block { lines: [16], spans_columns: at % 10 == 0 })
  check("many stretches", sections, 3, size / 10 * 4 * 16, 3)
}
