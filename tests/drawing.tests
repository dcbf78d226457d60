// Draws blocks with all kinds of heights, margins and settings, for the tests to lay out.

import columns { Block, Splits }
import random

fn random_block(edit rng: random.Rng, line_count: Size) -> Block {
  var lines = List<Int>(), points = List<Int>()
  for line in 0..line_count {
    lines.push([0, 1, 2, 2, 2, 3, 9][rng.below(7)])
    if line > 0 and rng.below(2) == 0 { points.push(line) }
  }

  rng.shuffle(edit points)
  splits: Splits = match rng.below(5) {
    0 => :nowhere
    1 => :after(points)
    else => :anywhere
  }

  Block {
    lines,
    splits,
    margin_top: rng.below(4),
    margin_bottom: rng.below(4),
    min_lines_before: rng.below(4),
    min_lines_after: rng.below(4),
    keep_with_next: rng.below(4) == 0,
    spans_columns: rng.below(7) == 0,
  }
}

pub fn random_blocks(seed: u64, total_lines: Size = 10) -> List<Block> {
  var rng = random.new(seed), blocks = List<Block>(), lines_left = total_lines
  longest = 1 + rng.below(total_lines)
  while lines_left > 0 {
    line_count = min(1 + rng.below(longest), lines_left)
    blocks.push(random_block(edit rng, line_count))
    lines_left -= line_count
  }

  blocks
}

// Marks a few, some or all of the blocks to start a page. Most of those before them are let go, or
// nearly all long inputs would be refused.
pub fn with_page_marks(take blocks: List<Block>, seed: u64) -> List<Block> {
  var rng = random.new(seed +% 1), marked = blocks
  odds = 1 + rng.below(6)
  for at in 0..marked.size {
    if rng.below(odds) > 0 { continue }
    marked[at].starts_page = true
    if at > 0 and rng.below(8) > 0 { marked[at - 1].keep_with_next = false }
  }

  marked
}

// Pictures of about the same height force breaks beside them, and so do some of the tall lines that
// are put within paragraphs.
pub fn random_menu(seed: u64) -> List<Block> {
  var rng = random.new(seed), blocks = List<Block>()
  tall = 15 + rng.below(40)
  for run in 0..2 + rng.below(3) {
    blocks.append(random_blocks(seed +% u64(run), 1 + rng.below(16)))
    if rng.below(3) == 0 {
      edit lines = blocks[rng.below(blocks.size)].lines
      lines[rng.below(lines.size)] = tall - rng.below(8)
    } else {
      blocks.insert(rng.below(blocks.size + 1), Block { lines: [tall - rng.below(3)] })
    }
  }

  blocks.map(block => Block { ..block, spans_columns: false })
}

// Draws a block that can't be split, for any of the reasons, and doesn't stay with the next. Each
// of its lengths is often 0, and `copies` of it can nearly fill an Int.
pub fn random_whole_block(edit rng: random.Rng, copies: Size) -> Block {
  line_count = 1 + rng.below(4)
  longest = [1, 3, 100, Int.max_value() / copies / (line_count + 2)][rng.below(4)]
  var lengths = List<Int>()
  for _ in 0..line_count + 2 {
    lengths.push(if rng.below(2) == 0 { 0 } else { 1 + rng.below(longest) })
  }

  block = Block { lines: lengths[2..], margin_top: lengths[0], margin_bottom: lengths[1] }
  before = 1 + rng.below(line_count)
  match rng.below(3) {
    0 => block
    1 => Block { ..block, splits: :after([]), min_lines_before: rng.below(9) }
    else => Block {
      ..block,
      splits: :anywhere,
      min_lines_before: before,
      min_lines_after: line_count + 1 - before,
    }
  }
}

pub fn total_length(blocks: [Block]) -> Int {
  blocks.sum(block => block.margin_top + block.lines.sum() + block.margin_bottom)
}

// The most that all the lengths can be multiplied by, and still add up to an Int.
pub fn largest_scale(blocks: [Block]) -> Int { Int.max_value() / max(total_length(blocks), 1) }

pub fn scaled_to_largest_int(blocks: [Block]) -> List<Block> {
  scale = largest_scale(blocks)
  blocks.map(block => Block {
    ..block,
    lines: block.lines.map(height => height * scale),
    margin_top: block.margin_top * scale,
    margin_bottom: block.margin_bottom * scale,
  })
}
