// Lays out a million lines on pages in several shapes, any of which would take hours if a step were
// quadratic.

import columns { Block, PageProblem }
import random
import ./large_blocks { drawn_column, entry, repeated, size }

data Outcome { pages: Int, last_height: Int }
data WrongPages { shape: Text, outcome: Outcome }
data WrongRefusal { shape: Text, problem: PageProblem }

fn check(
  shape: Str,
  blocks: [Block],
  column_count: Int,
  page_height: Int,
  pages: Int,
  last_height: Int,
) {
  started = Clock.monotonic()
  found = columns.paginate(blocks, column_count, page_height)
  outcome = Outcome { pages: found.size, last_height: found[found.size - 1].height }
  if outcome != (Outcome { pages, last_height }) or found.any(page => page.height > page_height) {
    fail WrongPages { shape, outcome }
  }

  Console.print("{shape}: {Clock.monotonic() - started}")
}

fn check_refused(shape: Str, blocks: [Block], page_height: Int, expected: PageProblem) {
  started = Clock.monotonic()
  pages = columns.paginate(blocks, 3, page_height) catch PageProblem(problem) {
    if problem != expected { fail WrongRefusal { shape, problem } }
    Console.print("{shape}: {Clock.monotonic() - started}")
    return
  }

  fail WrongPages {
    shape,
    outcome: Outcome { pages: pages.size, last_height: pages[pages.size - 1].height },
  }
}

// Each of the ten columns gets the same drawn blocks.
fn check_drawn() {
  column = drawn_column(1000)
  height = column.sum(block => block.lines[0])
  var blocks = repeated(column)
  check("drawn heights on one page", blocks, 10, height, 1, height)

  blocks.append([
    Block { lines: [0], keep_with_next: true },
    Block { lines: [1], spans_columns: true },
  ])
  check("drawn heights that stay with a picture overleaf", blocks, 10, height, 2, 1)

  // It takes the real columns to show that this margin is too much, so the whole stretch is
  // balanced, and then again without the block that goes overleaf.
  blocks[size].margin_bottom = 1
  check("the same, where a bottom margin decides", blocks, 10, height + 1, 2, 2)
  check_refused(
    "drawn heights and a block that's too tall",
    blocks + [Block { lines: [height + 1] }],
    height,
    :does_not_fit(size + 2),
  )
}

// The heights have no pattern, and every chapter has the same ones.
fn check_chapters(chapter_size: Size) {
  var rng = random.new(1), chapter = List<Block>()
  for at in 0..chapter_size {
    chapter.push(Block { lines: [1 + rng.below(1000)], starts_page: at == 0 })
  }

  blocks = repeated(chapter)
  height = columns.balance(chapter, 3).height
  check("chapters of {chapter_size}", blocks, 3, Int.max_value(), size / chapter_size, height)
}

fn main() {
  entries = List.filled(size, entry)
  check("an index", entries, 3, 700, size.ceil_div(105), (size % 105).ceil_div(3) * 20 - 4)
  check("a page for each entry", entries, 1, 16, size, 16)
  check("a column for each entry", entries, Int.max_value(), 700, 1, 16)
  check("an index on one page", entries, 4, Int.max_value(), 1, size / 4 * 20 - 4)
  check_drawn()

  for chapter_size in [1, 2, 10, 1000, size / 2] { check_chapters(chapter_size) }
  title = Block { ..entry, starts_page: true }
  check("an index and then a chapter", entries + [title], 3, 700, size.ceil_div(105) + 1, 16)
  check_refused(
    "an index that stays with a chapter",
    entries + [Block { ..entry, keep_with_next: true }, title],
    700,
    :cannot_start_page(size + 1),
  )

  paragraph = Block {
    lines: List.filled(size, 16),
    splits: :anywhere,
    min_lines_before: 2,
    min_lines_after: 2,
  }

  check("one paragraph on small pages", [paragraph], 2, 32, size / 4, 32)
  check("one paragraph on large pages", [paragraph], 2, size * 4, 2, size * 4)

  // No piece can have more than its minimum, or the rest couldn't be divided.
  strict = Block { ..paragraph, min_lines_before: 100_000, min_lines_after: 100_000 }
  check("one paragraph with large minimums", [strict], 2, 110_000 * 16, 5, 100_000 * 16)
  check_refused(
    "a paragraph that can't be divided",
    [Block { ..strict, min_lines_after: 100_001 }],
    110_000 * 16,
    :does_not_fit(0),
  )

  sections = List.filled_by(size, at => Block {
    lines: [16],
    spans_columns: at % 10 == 0,
    keep_with_next: at % 10 is 0 | 9,
  })

  check("many stretches that stay with their headings", sections, 3, 41 * 16, size / 100, 41 * 16)

  banners = List.filled(size, Block { lines: [16], spans_columns: true, keep_with_next: true })
  check("full-width blocks all kept together", banners, 3, size * 16, 1, size * 16)
  check_refused("too many of them", banners, size * 16 - 1, :does_not_fit(size - 1))
  check("no height", List.filled(size, Block { lines: [0] }), 3, 1, 1, 0)
}
