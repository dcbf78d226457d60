# columns

A Stet package that pours ordered blocks into side-by-side columns of the least possible height, as for an index, a menu or a footer. It splits paragraphs only where you allow, and restarts the columns beneath full-width blocks. It can also divide long content into pages. You measure and draw, and it says where each piece goes.

## Using it
Add it with `stet add DIR layout/columns`, where DIR is this folder.

```stet
import layout/columns { Block, Layout }

const blocks: List<Block> = [
  Block { lines: [30], margin_bottom: 10, spans_columns: true },
  Block { lines: [20], margin_bottom: 4, keep_with_next: true },
  Block { lines: List.filled(7, 16), splits: :anywhere, min_lines_before: 2, min_lines_after: 2 },
  Block { lines: [40], margin_top: 8 },
]

fn print_layout(layout: Layout) {
  for section in layout.sections {
    match section {
      :full_width(piece) => Console.print("across: block {piece.block} at {piece.top}")
      :stretch(stretch) => {
        for column, pieces in stretch.columns {
          for piece in pieces {
            lines = "{piece.first_line}..{piece.end_line}"
            Console.print("column {column}: block {piece.block}, lines {lines}, at {piece.top}")
          }
        }

        if stretch.limiting_block is some(block) {
          Console.print("{stretch.height} high, because of block {block}")
        }
      }
    }
  }
}

fn main() { print_layout(columns.balance(blocks, 2)) }
```
```text
across: block 0 at 0
column 0: block 1, lines 0..1, at 40
column 0: block 2, lines 0..4, at 64
column 1: block 2, lines 4..7, at 40
column 1: block 3, lines 0..1, at 96
96 high, because of block 3
```

That layout is 136 high. To put the same blocks on pages of 135:

```stet
fn main() {
  pages = columns.paginate(blocks, 2, 135) catch columns.PageProblem(problem) {
    Console.print("no pages: {problem}")
    return
  }

  for at, page in pages {
    Console.print("page {at + 1} is {page.height} high")
    print_layout(page)
  }
}
```
```text
page 1 is 112 high
across: block 0 at 0
column 0: block 1, lines 0..1, at 40
column 0: block 2, lines 0..3, at 64
column 1: block 2, lines 3..7, at 40
72 high, because of block 2
page 2 is 40 high
column 0: block 3, lines 0..1, at 0
40 high, because of block 3
```

`stet run demo/main.stet` draws a menu in three columns.

A program that says `must not panic` can make both calls, on any input, and be released.

## What you give
The calls are `balance(blocks, column_count)` and `paginate(blocks, column_count, page_height)`. Lengths are whole numbers, in any one unit.

| A block's field | Default | Meaning |
|-|-|-|
| `lines` | | The height of each line. Something solid, such as a picture, is one line. |
| `margin_top`, `margin_bottom` | 0 | Adjoining margins merge into the larger. They don't count at a column's top or foot. |
| `splits` | `:nowhere` | Or `:anywhere`, or `:after([2, 5])` for after the second and fifth lines. |
| `min_lines_before`, `min_lines_after` | 1 | The fewest lines in the piece on that side of a split (orphans and widows). |
| `keep_with_next` | false | The block ends in the column where the next one starts. If either is full-width, they're just kept on one page. |
| `spans_columns` | false | The block runs across all the columns, which restart beneath it. |
| `starts_page` | false | The block begins at the top of a page, as a chapter's title does. `balance` ignores it. |

Either call fails with a `Problem` if there are no columns, a block has no lines, a number is negative, a split point isn't between two lines, or all the lengths add up to more than an Int holds.

If there's no such problem, `paginate` may fail with a `PageProblem`:
- `:no_page_height` if the page height is below 1.
- `:cannot_start_page(block)` if that block has `starts_page`, and the one before has `keep_with_next`. Neither rule gives way, so no height will do, and you have to take one of them off. You get this even if the block is also too tall.
- `:does_not_fit(block)` if pages of this height can't hold that block. Taller pages would hold it and all those before it. No rule is relaxed to make it fit.

The last two name the first block that can't be placed: those before it, given alone, would be accepted, and with it they wouldn't.

## What you get
A `Layout` has its `height`, and its `sections` from the top. Each is a full-width `Piece`, or a `Stretch` of the blocks between those, which has:
- `top` and `height`.
- `columns`, the pieces in each column. It uses as many columns as any layout of its height can, up to the number that you asked for. Those that can't be used are left out, so there may be fewer. Among such layouts, its shortest column is as tall as it can be, measured from the stretch's top to the foot of the column's last piece. So is the shortest between one forced break and the next (see below). Beyond that, the columns share the content about equally, by a rule of thumb, so they aren't always the most even possible. Identical blocks that can't be split and don't stay with the next are shared as evenly as their number allows, whatever their height and margins, with the longer columns first, as in 3, 2 and 2.
- `limiting_block`, the block that prevents a shorter result: the stretch's blocks before it would fit in shorter columns, but with it they don't. So it may be a small block that a tall one has to stay with. It's none if the height is 0.

A break is *forced* if every way to lay the stretch out within its height has it, in any number of columns and under the same rules, as on both sides of a picture that sets that height. The stretch's two ends count too. Between one forced break and the next, the shortest column is as tall as in any layout of just those lines, in as many columns, within the stretch's height. So twelve links of 20, a picture of 400 and a caption of 10 end at 120, 120, 400 and 10 in four columns. How many columns go on each side of a forced break is left to the rule of thumb, so one side may still have shorter columns than the other.

A `Piece` has its `block`'s index, its lines from `first_line` up to but not including `end_line`, its `top` and its `height`. Indexes start at 0, and every `top` is measured from the top of the layout. `piece.bottom()` is its top plus its height. If you make or move a piece yourself, that sum has to fit in an Int.

## Pages
`paginate` returns a `Layout` for each page, in order. None is empty or taller than you asked, and with no blocks there are no pages. Tops are measured from the page's top, while block and line numbers still refer to the whole input.
- A page ends between blocks, or where a paragraph may be split, with its minimum lines on both sides. It never ends within a full-width block, or just after a block that stays with the next, unless that's the last.
- A block with `starts_page` is the first thing on its page, at 0, whether or not it's full-width. The page before ends there, even if it has room left. The mark never makes an empty page, so it changes nothing on the first block, or on one that would have started a page anyway. A marked paragraph may still be split across columns and pages.
- Otherwise, from the first on, each page takes as many lines as it can, including those of no height, so long as the rest can still be laid out. That alone decides, even if another choice would save a page later. So if `balance` gives a layout that has some blocks and fits, and none after the first is marked, that's the only page.
- Every page is balanced, including the last. The part of a stretch that's on a page is a `Stretch` of its own, whose limiting block counts only the lines on that page. Its columns aren't rearranged to make room for what's beneath, even where that would save a page.

## What may surprise you
- **A block of no height counts as content, so it can print a blank page or column.** A bookmark's anchor just before a marked first title gets a page to itself, and one before a picture can get a column. To avoid that, give the anchor `keep_with_next`. If the next block has `starts_page`, move that mark onto the anchor, or you'll get `:cannot_start_page`. That block's top margin then counts, since it's no longer the first on its page.
- **A taller page or another column can, rarely, need more pages.** Each page takes all that it can, which may leave a rest that divides badly. So if you search for the least height that gives some number of pages, don't assume that every greater height gives as few.
- **Another column can put a full-width block lower,** and so make a layout taller. The breaks are chosen without regard to the bottom margins that such a block has to clear.
- **`Block` may gain fields.** If you take one apart, end the pattern with `..`, as in `Block { lines, splits, .. } = block`. A pattern that names every field without it stops compiling when one is added.

## Speed
The time grows with the number of lines, times the logarithm of their total height, so a finer unit is slower. These are the longest times that were measured for a million lines, in any number of columns. A busy machine took up to half as long again.

| The lines | In pixels | In 65536ths of a pixel | At the largest lengths |
|-|-|-|-|
| Heights and marks with no pattern | 1.8 s | 2.9 s | 4 s |
| The same, with a picture and a caption beside them | 2.6 s | 4.2 s | 5.6 s |
| The slow case on pages, with no pattern | 3.7 s | 5.5 s | 7.4 s |
| The same, with a picture and a caption | 4.7 s | 7.7 s | 10.5 s |

Regular content in pixels, such as an index, takes less than a second.

`paginate` takes about as long as `balance` on very large pages. On pages of ordinary size, a million lines take less than a second, even as one paragraph, and refusing them takes about a tenth of one. With every block marked to start a page, they take less than a second too. The slow case is a stretch that stays with a full-width block, where only a bottom margin keeps that block off the page. That part of the stretch is balanced twice, and the table's times are for one page that has all million lines.

## What's proved
These hold of every layout that `balance` returns, and of every page, for the lines that are on it. src/rules.stet states them, and proved.stet checks that those rules add up to what a caller expects.
- No smaller whole-number height would hold a stretch in the columns that you asked for, under the same rules.
- No layout of a stretch that has the same height and follows the same rules uses more of the columns that you asked for.
- No layout of a stretch that has the same height and number of columns, and follows the same rules, has a taller shortest column.
- Between two neighboring forced breaks, no layout of the same lines in as many columns, within the stretch's height, has a taller shortest column. Every column lies between two such breaks.
- Reading down and then across gives the original order, with no line lost or repeated.
- A block is split only where it allows, and with the requested lines on each side.
- Within a stretch, a block that stays with the next ends in the column where that one starts.
- Each column starts at its stretch's top with no margin, its blocks are their merged margins apart, and none sticks out. The stretch ends at the foot of its tallest column.
- No piece overlaps another in its column or in another section, or lies outside the layout's height.
- Full-width blocks are whole. A full-width block's top margin merges with the bottom margin of each column or full-width block above, and it's no lower than clearing them all takes. The gap between it and the columns beneath is just its bottom margin.
- The first section starts at 0, and the layout's height ends at the bottom of the last.
- The limiting block is the first that doesn't fit in shorter columns: the stretch's blocks before it would, and with it they wouldn't.

These hold of the pages that `paginate` returns.
- Every page has at least one line, though that may be a line of no height. No page is taller than you asked, and no piece lies outside that height.
- Reading page after page gives the original order, with no line lost or repeated.
- A page ends within a block only where that allows a split, with the requested lines on each side. None but the last ends just after a block that stays with the next.
- Every marked block begins at the top of a page, at 0, with nothing before it.
- Each page takes as many lines as it can, up to the next marked block, so long as the rest can still be laid out. There's one exception. A stretch may have several equally well balanced layouts, which put the full-width block beneath it at different heights. The package doesn't look for the one that leaves the most room, so a page may end sooner than it had to.

These hold of every call of `balance` or `paginate`. src/input.stet and src/paging.stet state the refusals.
- It refuses all the input that's listed under "What you give", and no other.
- Content is refused with `:does_not_fit` or `:cannot_start_page` only if no way of dividing it into pages keeps the rules. The blocks before the one that's named would be accepted, and with it they wouldn't. A mark causes a refusal only where the block before stays with the marked one.
- After `:does_not_fit`, taller pages would hold the block that's named and all those before it. After `:cannot_start_page`, that block is marked and the one before stays with it.
- A `PageProblem` is reported only where the input has no `Problem`, and one that names a block only where the page height is at least 1.
- The input really has the `Problem` that's reported. If that names a block, the block has that problem, and the blocks before it would be accepted. If it's `:too_tall`, the blocks up to some point are otherwise sound, and add up to too much.
- It ends, and doesn't panic: no sum overflows, and no index is out of range. Running out of memory isn't covered.

## What's only tested
- That "the same rules" in the proofs allow every layout that this page does. If src/rules.stet were too strict, a height could be proved least and still be beaten. So layouts of up to ten lines are compared with a separate model that tries every set of breaks, and stretches of sixty, and menus with several pictures, with one that tries every column. Pages of up to eight lines in all are compared with a model that tries every end for a page and every set of breaks.
- That a page is as full as it can be with the columns that the package chooses, where other columns that are as well balanced would put a full-width block lower. Inputs of forty lines are compared with a slow version that lays out every run of lines.
- That a layout which fits, and has no marks, comes back unchanged as the only page.
- That the mark changes nothing in what `balance` returns, or on a block that would have started a page anyway. Tests draw inputs of sixty lines. The comparisons of pages above are made both with marks and without.
- That identical blocks are shared as evenly as their number allows, with the longer columns first. Tests draw stretches of up to thirty, with all kinds of heights and margins.
- Which layout is chosen, where several are as short, as full and as level as that: how evenly the other columns end and how many go on each side of a picture, in some examples, and that asking for more columns than can be used changes nothing.
- Which `Problem` is reported where one block has several, and the messages.
- That a program which says `must not panic` can be released. slow/no_panic.sh releases and runs one. It takes over a minute, so `stet test --scripts` leaves it out.
- The speed. test/large.stet lays out a million lines in several shapes, and checks the height, the number of columns and the shortest one, or beside pictures every column's height. test/large_pages.stet does so on pages, and checks their number, the last one's height and each refusal. They print the times, and set no limit on them.
