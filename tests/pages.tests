// Examples of pages. Those that are sketched have two columns.

import columns { Block, PageProblem }
import ./samples { chapter, kept, links, marked, paragraph, picture, readme_blocks, solid, wide }
import ./sketches { heights, limiting_blocks, refusal, sketch_pages, sketch_section }

// ## Where a page ends

test "the README's example is one page if it fits, and else comes out as it shows" {
  blocks = readme_blocks
  expect columns.paginate(blocks, 2, each(136, Int.max_value())) == [columns.balance(blocks, 2)]
  expect sketch_pages(blocks, 135) == ["112: 0@0 / 1@40 2[0..3]@64 | 2[3..7]@40", "40: 3@0"]
  expect limiting_blocks(blocks, 135) == [2, 3]
}

test "no blocks make no pages" { expect columns.paginate([], 2, 100).is_empty() }

test "links fill each page in turn, and the last is balanced too" {
  expect sketch_pages(links(23)) == [
    "100: 0@0 1@20 2@40 3@60 4@80 | 5@0 6@20 7@40 8@60 9@80",
    "100: 10@0 11@20 12@40 13@60 14@80 | 15@0 16@20 17@40 18@60 19@80",
    "40: 20@0 21@20 | 22@0",
  ]
  expect limiting_blocks(links(23)) == [8, 18, 22]
}

test "a page stops short where filling it would strand the rest of a paragraph" {
  expect sketch_pages([paragraph(13, 3, 3)], 40)
    == ["40: 0[0..4]@0 | 0[4..7]@0", "30: 0[7..10]@0 | 0[10..13]@0"]
}

test "a paragraph carries on overleaf, and no page has a margin at its top or foot" {
  blocks = [
    Block { ..kept(wide(20)), margin_top: 10, margin_bottom: 10 },
    Block { ..paragraph(20, 2, 2), margin_bottom: 6 },
    Block { ..wide(30), margin_top: 15, margin_bottom: 5 },
    Block { ..solid(50), margin_top: 8, margin_bottom: 8 },
    Block { ..solid(45), margin_top: 8, margin_bottom: 8 },
  ]
  expect sketch_pages(blocks) == [
    "100: 0@0 / 1[0..7]@30 | 1[7..14]@30",
    "75: 1[14..17]@0 | 1[17..20]@0 / 2@45",
    "50: 3@0 | 4@0",
  ]
  expect limiting_blocks(blocks) == [1, 1, 3]
}

test "a page ends within a paragraph only at one of its split points" {
  text = Block { ..paragraph(12), splits: :after([3, 5, 9]) }
  expect sketch_pages([text], 40) == ["30: 0[0..3]@0 | 0[3..5]@0", "40: 0[5..9]@0 | 0[9..12]@0"]
  expect sketch_pages([text], 39) fails :does_not_fit(0)
}

test "a split between pages leaves the lines that were asked for on each side" {
  expect sketch_pages([paragraph(10, 3, 2)], 40) == ["40: 0[0..4]@0 | 0[4..8]@0", "20: 0[8..10]@0"]
  expect sketch_pages([paragraph(10, 2, 3)], 40) == ["40: 0[0..4]@0 | 0[4..7]@0", "30: 0[7..10]@0"]
}

test "a taller page can need more pages" {
  text = Block { ..paragraph(6, 2, 2), lines: List.filled(6, 20) }
  blocks = [Block { ..solid(40), margin_bottom: 10 }, solid(20), text, wide(20)]
  expect sketch_pages(blocks, 60).size == 2 and sketch_pages(blocks, 70).size == 3
}

test "the columns before a picture and its caption are level on a page" {
  blocks = links(12) + [picture, solid(10)]
  [first, second] = columns.paginate(blocks + chapter(1), 4, 400) else panic("expected two pages")
  [:stretch(menu)] = first.sections else panic("expected one stretch")
  expect heights(menu) == [120, 120, 400, 10]
  expect first == columns.balance(blocks, 4)
  expect second.sections.map(section => sketch_section(blocks + chapter(1), section)) == ["14@0"]
}

// ## Full-width blocks, and staying with the next block

test "a full-width heading that stays with the next isn't left at the foot of a page" {
  eight = "0@0 1@20 2@40 3@60 | 4@0 5@20 6@40 7@60"
  expect sketch_pages(links(8) + [kept(wide(20))] + links(4))
    == ["80: {eight}", "60: 8@0 / 9@20 10@40 | 11@20 12@40"]
  expect sketch_pages(links(8) + [wide(20)] + links(4))
    == ["100: {eight} / 8@80", "40: 9@0 10@20 | 11@0 12@20"]
}

test "a block that stays with a full-width one goes to its page" {
  expect sketch_pages(links(6) + [kept(solid(20)), wide(60)])
    == ["60: 0@0 1@20 2@40 | 3@0 4@20 5@40", "80: 6@0 / 7@20"]
  expect sketch_pages(links(7) + [wide(60)])
    == ["80: 0@0 1@20 2@40 3@60 | 4@0 5@20 6@40", "60: 7@0"]
}

test "a paragraph that stays with the next block takes its last lines overleaf with it" {
  blocks: List<Block> = [kept(paragraph(10, 2, 2)), solid(30)]
  expect sketch_pages(blocks, 50) == ["40: 0[0..4]@0 | 0[4..8]@0", "50: 0[8..10]@0 1@20"]
  expect limiting_blocks(blocks, 50) == [0, 1]
}

test "a full-width block goes overleaf whole, even if it says that it may be split" {
  expect sketch_pages(links(8) + [Block { ..paragraph(4), spans_columns: true }])
    == ["80: 0@0 1@20 2@40 3@60 | 4@0 5@20 6@40 7@60", "40: 8@0"]
}

test "the last block may stay with the next, and a full-width block isn't split between pages" {
  expect sketch_pages([kept(each(solid(20), wide(20)))]) == ["20: 0@0"]
  expect sketch_pages([Block { ..paragraph(11), spans_columns: true }]) fails :does_not_fit(0)
}

test "columns aren't rearranged to squeeze in a full-width block" {
  // With the first block alone in its column, the picture would fit at 60.
  blocks = [solid(20), Block { ..solid(20), margin_bottom: 21 }, solid(19), wide(40)]
  expect sketch_pages(blocks) == ["40: 0@0 1@20 | 2@0", "40: 3@0"]
  expect sketch_pages(blocks[..2] + [kept(solid(19)), wide(40)])
    == ["20: 0@0 | 1@0", "59: 2@0 / 3@19"]
}

test "another column can put a full-width block lower, and so need another page" {
  spaced = Block { ..solid(60), margin_bottom: 20 }
  blocks = [solid(60), solid(20), spaced, solid(40), solid(40), wide(20)]
  expect [3, 4].map(count => columns.balance(blocks, count).height) == [100, 120]
  expect [3, 4].map(count => columns.paginate(blocks, count, 100).size) == [1, 2]
}

// ## Blocks that are marked to start a page

test "a marked block starts a page, even if everything would have fitted on one" {
  blocks = links(4) + chapter(2)
  expect sketch_pages(blocks) == ["40: 0@0 1@20 | 2@0 3@20", "20: 4@0 | 5@0"]
  expect limiting_blocks(blocks) == [2, 4]
  expect sketch_pages(links(6)) == ["60: 0@0 1@20 2@40 | 3@0 4@20 5@40"]
}

test "a marked full-width heading starts its page with no margin above it" {
  heading = Block { ..marked(kept(wide(20))), margin_top: 10, margin_bottom: 10 }
  expect sketch_pages(links(3) + [heading] + links(4))
    == ["40: 0@0 1@20 | 2@0", "70: 3@0 / 4@30 5@50 | 6@30 7@50"]
}

test "a marked block of either width starts a page after a full-width one" {
  next = Block { ..marked(each(solid(20), wide(20))), margin_top: 7 }
  expect sketch_pages([Block { ..wide(20), margin_bottom: 5 }, next]) == ["20: 0@0", "20: 1@0"]
}

test "a marked paragraph may still be split across columns and pages" {
  expect sketch_pages([solid(20), marked(paragraph(25, 2, 2))])
    == ["20: 0@0", "100: 1[0..10]@0 | 1[10..20]@0", "30: 1[20..23]@0 | 1[23..25]@0"]
}

test "the pages before a marked block still take as many lines as they can" {
  expect sketch_pages(links(12) + chapter(1))
    == ["100: 0@0 1@20 2@40 3@60 4@80 | 5@0 6@20 7@40 8@60 9@80", "20: 10@0 | 11@0", "20: 12@0"]
}

test "the mark never makes an empty page" {
  expect sketch_pages(links(10) + chapter(10)) == sketch_pages(links(20))
  expect columns.paginate(links(10) + chapter(10), 2, 100).map(page => page.height) == [100, 100]
  expect sketch_pages(List.filled(3, marked(solid(20)))) == ["20: 0@0", "20: 1@0", "20: 2@0"]
}

// ## Blocks of no height

test "a page takes the lines of no height that come next, unless a margin puts them too low" {
  expect sketch_pages([wide(100), solid(0), wide(0), solid(1)])
    == ["100: 0@0 / 1@100 / 2@100", "1: 3@0"]
  expect sketch_pages([Block { ..wide(100), margin_bottom: 1 }, solid(0)]) == ["100: 0@0", "0: 1@0"]
}

test "a block of no height may start a page, or have one to itself before a marked block" {
  expect sketch_pages([solid(0), marked(solid(0)), solid(20)]) == ["0: 0@0", "20: 1@0 | 2@0"]
}

test "an anchor before a marked title gets a page, unless it stays with it and takes the mark" {
  title = kept(wide(30))
  expect sketch_pages([solid(0), marked(title)] + links(2)) == ["0: 0@0", "50: 1@0 / 2@30 | 3@30"]
  expect sketch_pages([marked(kept(solid(0))), title] + links(2)) == ["50: 0@0 / 1@0 / 2@30 | 3@30"]
}

test "a title keeps its top margin beneath an anchor that takes its mark" {
  title = Block { ..kept(wide(30)), margin_top: 12 }
  expect sketch_pages(links(1) + [marked(kept(solid(0))), title] + links(2))
    == ["20: 0@0", "62: 1@0 / 2@12 / 3@42 | 4@42"]
}

// ## Refusals

test "bad blocks are refused first, and then a page with no height" {
  expect sketch_pages([solid(101), Block { lines: [] }], each(100, 0)) fails :no_lines(1)
  expect columns.paginate(links(1), 0, 0) fails :no_columns
  expect sketch_pages(links(1), 0) fails :no_page_height
  expect sketch_pages([], -1) fails :no_page_height
}

test "lengths that add up to too much are refused for that, whatever the page height" {
  expect refusal([solid(Int.max_value()), solid(20)], each(100, 0))
    == "the heights and margins add up to more than an Int holds"
}

test "content that doesn't fit is refused, naming the first block that can't be placed" {
  link = solid(20)
  expect sketch_pages([link, solid(101), link]) fails :does_not_fit(1)
  expect sketch_pages([link, kept(wide(20)), solid(90), link]) fails :does_not_fit(2)
  expect sketch_pages([link, paragraph(5, 3, 3)], 40) fails :does_not_fit(1)
}

test "a marked block that's too tall is refused" {
  expect sketch_pages([solid(20), marked(solid(101)), solid(20)]) fails :does_not_fit(1)
}

test "a marked block is refused at any height if the one before stays with it" {
  blocks = [solid(20), kept(each(solid(20), wide(20))), marked(each(solid(20), wide(20)))]
  expect sketch_pages(blocks, each(100, Int.max_value())) fails :cannot_start_page(2)
  expect columns.balance(blocks, 2).height <= 60
}

test "of a block that can't start its page and one that's too tall, the first is named" {
  pair: List<Block> = [kept(solid(20)), marked(solid(20))]
  expect sketch_pages(pair + [solid(101)]) fails :cannot_start_page(1)
  expect sketch_pages([solid(101)] + pair) fails :does_not_fit(0)
  expect sketch_pages(pair + pair) fails :cannot_start_page(1)
}

test "a refusal doesn't blame the page height where no height would do" {
  blocks = [solid(20), kept(solid(20)), marked(solid(20))]
  expect refusal(blocks, each(100, 1_000_000_000))
    == "block 2 starts a page, but block 1 has to stay with it"
  expect refusal(blocks, 0) == "the page height has to be at least 1"
}

test "a block that can't start its page is refused for that, even if it's also too tall" {
  expect refusal([kept(solid(20)), marked(solid(each(100, 101)))])
    == "block 1 starts a page, but block 0 has to stay with it"
}

test "a refusal blames the page height where a taller page would hold the block that it names" {
  expect refusal([solid(101), kept(solid(20)), marked(solid(20))])
    == "block 0 can't be placed on pages of this height"
  expect refusal([solid(20), marked(solid(101))])
    == "block 1 can't be placed on pages of this height"
}

test "each refusal's message says what's wrong, and with which block" {
  expect "{PageProblem.no_page_height}" == "the page height has to be at least 1"
  expect "{PageProblem.does_not_fit(7)}" == "block 7 can't be placed on pages of this height"
  expect "{PageProblem.cannot_start_page(7)}"
    == "block 7 starts a page, but block 6 has to stay with it"
}
