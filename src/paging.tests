// Compares pages with a slow version that lays out every run of lines. It can take more lines than
// tests/page_model.tests, and has just one answer, since it breaks columns as the package does.

import random
import ./search { Row }
import ../tests/drawing { random_blocks, with_page_marks }
import ./stacking { Layout, Section }

// Lays out a page with just these rows, if its pieces can have the lines that they need.
fn lay_out(blocks: [Block], rows: [Row], column_count: Int) -> Layout? {
  if rows[0].min_rows > rows.size { return none }
  if rows[1..].any(row => row.line == 0 and blocks[row.block].starts_page) { return none }

  var sections = List<Section>(), at: Size = 0
  while at < rows.size {
    block = blocks[rows[at].block]
    top = if sections.last() is some(above) {
      stacking.top_beneath(blocks, above, block, proof_only(column_count))
    } else {
      0
    }

    if block.spans_columns {
      sections.push(:full_width(stacking.whole_piece(blocks, rows[at].block, top)))
      at += block.lines.size
    } else {
      size = rows[at..].find_where(row => blocks[row.block].spans_columns) else (rows.size - at)
      sections.push(:stretch(pouring.pour(blocks, rows[at..at + size], column_count, top)))
      at += size
    }
  }

  Layout { height: sections[sections.size - 1].bottom(), sections }
}

fn slow_pages(blocks: [Block], column_count: Int, page_height: Int) -> List<Layout>? {
  rows = flow.rows_of(blocks, 0, blocks.size)

  // `rests[n]` has the pages for the rows from n on.
  var rests = List<List<Layout>?>.filled(rows.size, none) + [some(List<Layout>())]
  for start in reverse 0..rows.size {
    if start > 0 and not rows[start - 1].can_break_after { continue }
    for end in reverse start + 1..=rows.size {
      rest = rests[end] else continue
      page = lay_out(blocks, rows[start..end], column_count) else continue
      if page.height <= page_height {
        rests[start] = [page] + rest
        break
      }
    }
  }

  rests[0]
}

fn check_pages(seed: u64, has_marks: Bool) {
  var rng = random.new(seed), blocks = List<Block>()
  for run in 0..4 { blocks.append(random_blocks(seed +% u64(run), 10)) }
  for edit block in blocks {
    block.margin_bottom *= 1 + rng.below(4)
    if rng.below(8) == 0 { block.spans_columns = true }
  }

  if has_marks { blocks = with_page_marks(blocks, seed) }
  for column_count in 1..=4 {
    page_height = 15 + rng.below(35)
    if slow_pages(blocks, column_count, page_height) is some(pages) {
      expect make_pages(blocks, column_count, page_height) == pages
    } else {
      var refused = 0
      while slow_pages(blocks[..refused + 1], column_count, page_height) is not none {
        refused += 1
      }

      if refused > 0 and blocks[refused].starts_page and blocks[refused - 1].keep_with_next {
        expect make_pages(blocks, column_count, page_height) fails :cannot_start_page(refused)
      } else {
        expect make_pages(blocks, column_count, page_height) fails :does_not_fit(refused)
      }
    }
  }
}

test "pages are those that laying out every run of lines finds" (seed: u64) {
  check_pages(seed, has_marks: false)
}

test "pages of marked blocks are those that laying out every run of lines finds" (seed: u64) {
  check_pages(seed, has_marks: true)
}
