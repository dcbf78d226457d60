// Lays out a million lines in several shapes, any of which would take hours if a step were
// quadratic.

import columns { Block }

const size = 1_000_000

data WrongHeight { shape: Text, height: Int }

fn check(shape: Str, blocks: [Block], column_count: Int, expected: Int) {
  started = Clock.monotonic()
  height = columns.balance(blocks, column_count).height
  if height != expected { fail WrongHeight { shape, height } }
  Console.print("{shape}: {Clock.monotonic() - started}")
}

fn main() {
  entry = Block { lines: [16], margin_top: 4 }
  entries = List.filled(size, entry)
  check("an index", entries, 4, size / 4 * 20 - 4)
  check("a column for each entry", entries, Int.max_value(), 16)
  check(
    "all kept together",
    List.filled(size, Block { ..entry, keep_with_next: true }),
    4,
    size * 20 - 4,
  )

  paragraph = Block {
    lines: List.filled(size, 16),
    splits: :after(List.filled_by(size - 1, at => size - 1 - at)),
    min_lines_before: 1000,
  }

  check("one paragraph", [paragraph], size, 1000 * 16)

  sections = List.filled_by(size, at => Block { lines: [16], spans_columns: at % 10 == 0 })
  check("many stretches", sections, 3, size / 10 * 4 * 16)
}
