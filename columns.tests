// Examples of layouts with no pages.

import ./tests/samples {
  banner, chapter, groups, kept, links, paragraph, picture, prose, readme_blocks, solid, subheading,
  wide,
}
import ./tests/sketches {
  block_at_fault, counts, heights, only_stretch, outline, sketch, sketch_section,
}

// ## The whole call

test "the README's example comes out as it shows" {
  blocks = readme_blocks
  expect outline(blocks, 2) == "block 0 0..30, stretch 40..136 = 136"

  [_, :stretch(stretch)] = balance(blocks, 2).sections else panic("no stretch")
  expect sketch_section(blocks, :stretch(stretch)) == "1@40 2[0..4]@64 | 2[4..7]@40 3@96"
  expect stretch.limiting_block == 3
}

test "no blocks take no room" { expect balance([], 3) == Layout { height: 0, sections: [] } }

test "blocks keep their order, even where another would be shorter" {
  blocks = [solid(30), solid(30), solid(10), solid(10)]
  expect sketch(blocks, 2) == "50: 0@0 | 1@0 2@30 3@40"
}

test "adjoining margins merge, and those at a column's ends are dropped" {
  spaced = Block { lines: [10], margin_top: 4, margin_bottom: 7 }
  blocks = [spaced, spaced, spaced, Block { ..spaced, margin_top: 9 }]
  expect sketch(blocks, 2) == "29: 0@0 1@17 | 2@0 3@19"
}

test "the largest numbers don't overflow" {
  most = Int.max_value()
  expect balance([solid(most - 1), solid(1)], 1).height == most
  expect balance([solid(most - 1), solid(1)], each(2, most)).height == most - 1
}

test "a layout with no pages ignores the mark" {
  layout = balance(links(4) + chapter(2), 2)
  expect layout == balance(links(6), 2) and layout.height == 60
}

// ## Refusals

test "bad input is refused" {
  expect balance([], 0) fails :no_columns
  expect balance([solid(5), solid(-5)], 2) fails :negative_number(1)
}

test "a caller that handles each refusal of balance needs no new case" {
  expect block_at_fault([solid(20), solid(-1)]) == 1
}

// ## Splits

test "a block is split only where it allows" {
  expect sketch([paragraph(6)], 2) == "30: 0[0..3]@0 | 0[3..6]@0"
  expect sketch([Block { ..paragraph(6), splits: :after([4, 1]) }], 2)
    == "40: 0[0..4]@0 | 0[4..6]@0"
  expect sketch([Block { ..paragraph(6), splits: :nowhere }], 2) == "60: 0@0"
}

test "a split leaves the lines that were asked for" {
  expect sketch([paragraph(6, 4, 1)], 2) == "40: 0[0..4]@0 | 0[4..6]@0"
  expect sketch([paragraph(6, 1, 4)], 2) == "40: 0[0..2]@0 | 0[2..6]@0"
  expect sketch([paragraph(6, 4, each(3, Int.max_value()))], 2) == "60: 0@0"
}

test "a piece between two splits meets both minimums" {
  // Splitting after lines 2 and 3 would give the tall line a column to itself.
  block = Block { ..paragraph(5, 2, 2), lines: [10, 10, 50, 10, 11] }
  expect sketch([block], 3) == "70: 0[0..3]@0 | 0[3..5]@0"
}

// ## Staying with the next block

test "a heading stays with the start of its paragraph" {
  heading = kept(solid(10))
  expect sketch([solid(30), heading, paragraph(4, 2, 2)], 2) == "50: 0@0 | 1@0 2@10"
  expect sketch([heading, paragraph(5, 2, 2)], 2) == "30: 0@0 1[0..2]@10 | 1[2..5]@0"
}

test "a block that stays with the next may still be split, and may come last" {
  text = kept(paragraph(4))
  expect sketch([text, solid(40)], 2) == "50: 0[0..3]@0 | 0[3..4]@0 1@10"
  expect sketch([text], 2) == "20: 0[0..2]@0 | 0[2..4]@0"
}

// ## Full-width blocks

test "columns restart beneath a full-width block" {
  blocks = [paragraph(4), banner, Block { ..paragraph(6), margin_top: 50 }]
  expect outline(blocks, 2) == "stretch 0..20, block 1 25..45, stretch 48..78 = 78"
}

test "full-width blocks merge their margins, and have none at the layout's ends" {
  expect outline([banner, banner], 2) == "block 0 0..20, block 1 25..45 = 45"
}

test "a full-width block clears the bottom margin of every column" {
  spaced = Block { lines: [28], margin_bottom: 9 }
  expect outline([spaced, solid(30), banner], 2) == "stretch 0..30, block 2 37..57 = 57"
  expect outline([solid(40), spaced, banner], 2) == "stretch 0..40, block 2 45..65 = 65"

  // Only the last piece of a paragraph has its bottom margin.
  split = Block { ..paragraph(3), margin_bottom: 16 }
  expect outline([split, banner], 2) == "stretch 0..20, block 1 26..46 = 46"
}

test "a full-width block isn't split, and needs no keeping" {
  across = kept(Block { ..paragraph(4), spans_columns: true })
  text = kept(paragraph(2))
  expect outline([text, across, text], 2) == "stretch 0..10, block 1 10..50, stretch 50..60 = 60"
}

// ## The limiting block

test "a tall block is named, and not one that just uses the room it makes" {
  expect only_stretch([solid(10), solid(10), solid(10), solid(30)], 3).limiting_block == 3
  expect only_stretch([solid(30), solid(10), solid(10), solid(10)], 3).limiting_block == 0
}

test "where there's just too much, the first block to overflow is named" {
  expect only_stretch(List.filled(6, solid(10)), 2).limiting_block == 4
}

test "of two blocks that each set the height, the first is named" {
  expect only_stretch([solid(5), solid(30), solid(30)], 3).limiting_block == 1
}

test "the limiting block is numbered among all the blocks" {
  [_, :stretch(stretch)] =
    balance([banner, solid(5), solid(9)], 2).sections else panic("no stretch")
  expect stretch.limiting_block == 2
}

// ## Using every column

test "two groups don't share a column while another is blank" {
  blocks = groups([204, 84, 84, 124], 24)
  expect sketch(blocks, 4) == "204: 0@0 | 1@0 | 2@0 | 3@0"
  expect only_stretch(blocks, 4).limiting_block == 0
}

test "short groups before a tall one get a column each, however many more are asked for" {
  blocks = groups([64, 64, 64, 64, 184], 24)
  column_count = each(5, 6, Int.max_value())
  expect sketch(blocks, column_count) == "184: 0@0 | 1@0 | 2@0 | 3@0 | 4@0"
  expect only_stretch(blocks, column_count).limiting_block == 4
}

test "a paragraph is split again to fill a column" {
  blocks = [subheading, prose(2), prose(6), prose(3)]
  expect sketch(blocks, 5) == "62: 0@0 1@30 | 2[0..2]@0 | 2[2..4]@0 | 2[4..6]@0 | 3@0"
  expect only_stretch(blocks, 5).limiting_block == 1
}

test "no rule is bent to fill a column" {
  blocks = [subheading, prose(3), solid(40)]
  expect sketch(blocks, 4) == "78: 0@0 1@30 | 2@0"
  expect only_stretch(blocks, 4).limiting_block == 1
}

test "the stretches on both sides of a full-width block fill their columns" {
  footer = groups([64, 64, 164], 24)
  blocks = footer + [wide(30)] + footer
  expect outline(blocks, 3) == "stretch 0..164, block 3 188..218, stretch 218..382 = 382"

  [:stretch(above), _, :stretch(below)] = balance(blocks, 3).sections else panic("no stretches")
  expect above.columns.map(pieces => pieces.map(piece => piece.block)) == [[0], [1], [2]]
  expect below.columns.map(pieces => pieces.map(piece => piece.block)) == [[4], [5], [6]]
  expect above.limiting_block == 2 and below.limiting_block == 6
}

test "a column stops short of its share where the rest couldn't fill the others" {
  blocks = [10, 10, 10, 10, 100].map(solid)
  expect sketch(blocks, 4) == "100: 0@0 1@10 | 2@0 | 3@0 | 4@0"
}

// ## Level columns

test "a footer's shortest column is as tall as it can be" {
  stretch = only_stretch(groups([100, 80, 80, 100, 160, 120], 20), 3)
  expect heights(stretch) == [200, 200, 300] and counts(stretch) == [2, 2, 2]
}

test "each stretch is leveled, and a full-width block clears the columns where they end" {
  blocks = groups([120, 40, 60, 200], 20) + [wide(30)] + links(12) + [picture]
  expect outline(blocks, 3) == "stretch 0..200, block 4 220..250, stretch 250..650 = 650"

  [:stretch(above), _, :stretch(below)] = balance(blocks, 3).sections else panic("no stretches")
  expect heights(above) == [120, 120, 200] and counts(above) == [1, 2, 1]
  expect heights(below) == [120, 120, 400] and counts(below) == [6, 6, 1]
}

// ## Level columns beside a picture

test "links before a picture are shared between the other columns" {
  stretch = only_stretch(links(12) + [picture], 3)
  expect heights(stretch) == [120, 120, 400] and counts(stretch) == [6, 6, 1]
  expect stretch.limiting_block == 12
}

test "links that stay with the next aren't parted to level the columns" {
  var blocks = links(12) + [picture]
  for at in [5, 6] { blocks[at].keep_with_next = true }
  stretch = only_stretch(blocks, 3)
  expect heights(stretch) == [100, 140, 400] and counts(stretch) == [5, 7, 1]
}

test "a paragraph before a picture is split in the middle" {
  text = Block { ..paragraph(10, 2, 2), lines: List.filled(10, 16) }
  expect sketch([text, solid(300)], 3) == "300: 0[0..5]@0 | 0[5..10]@0 | 1@0"
}

test "a paragraph with few split points is split at the one that's most level" {
  text = Block { lines: List.filled(12, 16), splits: :after([2, 4, 9]) }
  expect sketch([text, solid(300)], 3) == "300: 0[0..4]@0 | 0[4..12]@0 | 1@0"
}

test "a caption beneath a picture doesn't spoil the columns before it" {
  stretch = only_stretch(links(12) + [picture, solid(10)], 4)
  expect heights(stretch) == [120, 120, 400, 10] and counts(stretch) == [6, 6, 1, 1]
  expect stretch.limiting_block == 12
}

test "a caption doesn't spoil the columns before its picture, where some links stay together" {
  var blocks = links(12) + [picture, solid(10)]
  for at in [5, 6] { blocks[at].keep_with_next = true }
  expect heights(only_stretch(blocks, 4)) == [100, 140, 400, 10]
}

test "a link between two pictures doesn't spoil the columns before them" {
  blocks = links(12) + [picture, solid(20), picture]
  expect heights(only_stretch(blocks, 5)) == [120, 120, 400, 20, 400]
}

test "a paragraph before a picture and its caption is split in the middle" {
  text = Block { ..paragraph(16, 2, 2), lines: List.filled(16, 16) }
  expect heights(only_stretch([text, picture, solid(10)], 4)) == [128, 128, 400, 10]
}

test "blocks that stay together set the other columns apart, as a picture does" {
  figure: List<Block> = [kept(solid(24)), kept(solid(360)), solid(16)]
  stretch = only_stretch(links(18) + figure + links(1), 5)
  expect heights(stretch) == [120, 120, 120, 400, 20]
  expect stretch.limiting_block == 20
}

test "a tall line within a paragraph sets the other columns apart, as a picture does" {
  text = Block { lines: List.filled(12, 20) + [400, 10], splits: :anywhere }
  expect sketch([text], 4) == "400: 0[0..6]@0 | 0[6..12]@0 | 0[12..13]@0 | 0[13..14]@0"

  stretch = only_stretch([text], 4)
  expect heights(stretch) == [120, 120, 400, 10] and stretch.limiting_block == 0
}

test "the links between two pictures are leveled" {
  blocks = [solid(10), picture] + links(8) + [picture, solid(10)]
  expect heights(only_stretch(blocks, 6)) == [10, 400, 80, 80, 400, 10]
}

test "no column is moved from one side of a picture to the other" {
  blocks = links(8) + [picture] + links(4) + [picture, solid(10)]
  expect heights(only_stretch(blocks, 7)) == [160, 400, 40, 20, 20, 400, 10]
}

test "a full-width block clears the leveled columns where they now end" {
  var blocks = links(12) + [picture, solid(10), wide(30)]
  blocks[11].margin_bottom = 300
  expect outline(blocks, 4) == "stretch 0..400, block 14 420..450 = 450"
}

// ## The rule of thumb

test "equal items use every column, differ by at most one, and put the longer columns first" {
  size = each(1..=13)
  column_count = each(1..=5)
  item = Block { lines: [each(0, 1, 10)], margin_bottom: each(0, 1, 25) }
  sizes = only_stretch(List.filled(size, item), column_count).columns.map(pieces => pieces.size)
  expect sizes == List.filled_by(min(size, column_count), at => (size - at).ceil_div(column_count))
}

test "seven equal blocks in three columns come out as 3, 2 and 2" {
  expect sketch(List.filled(7, solid(10)), 3) == "30: 0@0 1@10 2@20 | 3@0 4@10 | 5@0 6@10"
}

test "what follows a tall block is shared among the other columns" {
  expect sketch([solid(90), paragraph(6)], 3) == "90: 0@0 | 1[0..3]@0 | 1[3..6]@0"
}

test "the content is shared among the columns that can be used, however many are asked for" {
  column_count = each(4, 5, Int.max_value())
  expect sketch([solid(200), paragraph(19, 5, 5)], column_count)
    == "200: 0@0 | 1[0..7]@0 | 1[7..13]@0 | 1[13..19]@0"
}

test "where the shortest column is settled, the others still share about equally" {
  // The first column can't be more than 40, so 75, 50, 40 and 40 would be allowed too.
  blocks = [40, 200, 10, 10, 10, 10, 35].map(solid) + List.filled(13, solid(10))
  expect heights(only_stretch(blocks, 6)) == [40, 200, 40, 55, 60, 50]
}

test "a block goes to the next column if that's more even" {
  expect sketch([solid(30), solid(10), solid(15)], 3) == "30: 0@0 | 1@0 | 2@0"
  stretch = only_stretch([100, 20, 20, 45, 5].map(solid), 3)
  expect stretch.columns.map(pieces => pieces.sum(piece => piece.height)) == [100, 40, 50]
}

test "a block only has to be taller than the one just before it to move on for evenness" {
  stretch = only_stretch([100, 30, 10, 25, 20].map(solid), 3)
  expect stretch.columns.map(pieces => pieces.sum(piece => piece.height)) == [100, 40, 45]
}

// ## Blocks of no height

test "nothing limits a stretch with no height" {
  expect only_stretch([solid(0), solid(0)], 2).limiting_block is none
}

test "margins don't merge through a block of no height" {
  blocks = [
    Block { ..solid(20), margin_bottom: 10 },
    Block { ..solid(0), margin_top: 4, margin_bottom: 6 },
    Block { ..solid(20), margin_top: 8 },
  ]
  expect sketch(blocks, 1) == "58: 0@0 1@30 2@38"
  expect balance(blocks, 1).height == 58
}

test "a block of no height fills a column" {
  expect sketch([solid(0), solid(0), solid(10)], 3) == "10: 0@0 | 1@0 | 2@0"
}

test "an anchor before a picture gets a column, unless it stays with the picture" {
  expect sketch([solid(0), picture], 2) == "400: 0@0 | 1@0"
  expect sketch([kept(solid(0)), picture], 2) == "400: 0@0 1@0"
}

test "seven blocks of no height come out as 3, 2 and 2" {
  stretch = only_stretch(List.filled(7, solid(0)), 3)
  expect counts(stretch) == [3, 2, 2]
  expect stretch.height == 0 and stretch.limiting_block is none
}

test "seven blocks that have only margins come out as 3, 2 and 2" {
  stretch = only_stretch(List.filled(7, Block { lines: [0], margin_top: 8, margin_bottom: 8 }), 3)
  expect counts(stretch) == [3, 2, 2] and heights(stretch) == [16, 8, 8]
  expect stretch.limiting_block == 6
}

test "blocks of no height are shared out among others, but not with a block that has some" {
  expect counts(only_stretch([solid(100)] + List.filled(7, solid(0)), 4)) == [1, 3, 2, 2]
  expect counts(only_stretch([10, 0, 0, 0, 0, 10].map(solid), 2)) == [3, 3]

  var blocks = [5, 100, 40, 0, 10, 10, 10, 10].map(solid)
  blocks[3].keep_with_next = true
  expect heights(only_stretch(blocks, 4)) == [5, 100, 40, 40]
}
