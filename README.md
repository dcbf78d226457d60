# columns

This Stet package pours ordered blocks into side-by-side columns of the least possible height, as for an index, a menu or a footer. It splits paragraphs only where you allow, restarts the columns beneath full-width blocks, and can divide long content into pages. You measure and draw, and it says where everything goes.

Add it to your program with `stet add DIR layout/columns`, where DIR is this folder. To see it at work, run `stet run demo/main.stet` here, which draws a menu in three columns.

## Laying out columns
You describe your content as a list of *blocks*, such as headings, paragraphs and pictures, and call `balance(blocks, column_count)`. It returns a layout, whose sections run from the top down. Each section is either a full-width block or a *stretch*, which is a run of the other blocks, set in columns. A column holds *pieces*, and each of those is a whole block or some of its lines.

This program lays out a title, a heading, a paragraph and a picture in two columns.

```stet
import layout/columns { Block }

fn main() {
  blocks = [
    Block { lines: [30], margin_bottom: 10, spans_columns: true },
    Block { lines: [20], margin_bottom: 4, keep_with_next: true },
    Block { lines: List.filled(7, 16), splits: :anywhere, min_lines_before: 2, min_lines_after: 2 },
    Block { lines: [40], margin_top: 8 },
  ]

  layout = columns.balance(blocks, 2)
  Console.print("the layout is {layout.height} high")
  for section in layout.sections {
    match section {
      :full_width(piece) => Console.print("across: block {piece.block} at {piece.top}")
      :stretch(stretch) => {
        for column, pieces in stretch.columns {
          for piece in pieces {
            lines = "{piece.first_line}..{piece.end_line}"
            Console.print("column {column}: block {piece.block}, lines {lines}, at {piece.top}")
          }
        }

        if stretch.limiting_block is some(block) {
          Console.print("the columns are {stretch.height} high, because of block {block}")
        }
      }
    }
  }
}
```
```text
the layout is 136 high
across: block 0 at 0
column 0: block 1, lines 0..1, at 40
column 0: block 2, lines 0..4, at 64
column 1: block 2, lines 4..7, at 40
column 1: block 3, lines 0..1, at 96
the columns are 96 high, because of block 3
```

### What you give
Lengths are whole numbers, in any one unit. A `Block` has these fields.

| Field | Default | Meaning |
|-|-|-|
| `lines` | | This lists the height of each line. Something solid, such as a picture, is one line. |
| `margin_top`, `margin_bottom` | 0 | Adjoining margins merge into the larger. They don't count at a column's top or foot. |
| `splits` | `:nowhere` | Use `:anywhere` to allow a split between any two lines, or `:after([2, 5])` to allow one after the second and the fifth. |
| `min_lines_before`, `min_lines_after` | 1 | The piece on that side of a split has at least this many lines (orphans and widows). |
| `keep_with_next` | false | The block ends in the column where the next one starts. If either is full-width, they're just kept on one page. |
| `spans_columns` | false | The block is full-width, and the columns restart beneath it. It's never split, whatever `splits` says. |
| `starts_page` | false | The block is *marked* to begin at the top of a page, as a chapter's title does. `balance` ignores this. |

### What you get
A `Piece` has the index of its `block`, the lines from `first_line` up to but not including `end_line`, a `top` and a `height`. Indexes start at 0, and every `top` is measured from the top of the layout. `piece.bottom()` is its top plus its height. If you make or move a piece yourself, that sum has to fit in an Int.

A `Stretch` has a `top`, a `height`, its `columns` and a `limiting_block`, which is the block that prevents a shorter result. The stretch's blocks before that one would fit in shorter columns, but with it they don't. So it may be a small block that a tall one has to stay with. It's none if the height is 0.

### How the columns are chosen
These aims apply to each stretch in order, and a later one never overrides an earlier one.
1. The stretch is as short as your blocks' settings allow.
2. It uses as many columns as it can, up to the number that you asked for. Those that can't be used are left out, so you may get fewer.
3. Its shortest column is as tall as it can be.
4. Between each forced break and the next, the shortest column is as tall as it can be with that many columns there.
5. The columns share the content about equally. This is a rule of thumb, so they aren't always the most even possible.

A break between columns is *forced* if every way to lay the stretch out within its height has it, in any number of columns, as on both sides of a picture that sets that height. The stretch's two ends count too. So twelve links of 20, a picture of 400 and a caption of 10 end at 120, 120, 400 and 10 in four columns. The rule of thumb decides how many columns go on each side of a forced break, so one side may still have shorter columns than the other.

## Laying out pages
`paginate(blocks, column_count, page_height)` returns a layout for each page. Tops are measured from the top of the page, while block and line numbers still refer to the whole input. This program puts the same blocks on pages of 135, which is just too short for them all.

```stet
import layout/columns { Block, PageProblem }

fn main() {
  blocks = [
    Block { lines: [30], margin_bottom: 10, spans_columns: true },
    Block { lines: [20], margin_bottom: 4, keep_with_next: true },
    Block { lines: List.filled(7, 16), splits: :anywhere, min_lines_before: 2, min_lines_after: 2 },
    Block { lines: [40], margin_top: 8 },
  ]

  pages = columns.paginate(blocks, 2, 135) catch PageProblem(problem) {
    Console.print("no pages: {problem}")
    return
  }

  for at, page in pages {
    Console.print("page {at + 1} is {page.height} high")
    for section in page.sections {
      match section {
        :full_width(piece) => Console.print("across: block {piece.block}")
        :stretch(stretch) => {
          for column, pieces in stretch.columns {
            for piece in pieces {
              lines = "{piece.first_line}..{piece.end_line}"
              Console.print("column {column}: block {piece.block}, lines {lines}")
            }
          }
        }
      }
    }
  }
}
```
```text
page 1 is 112 high
across: block 0
column 0: block 1, lines 0..1
column 0: block 2, lines 0..3
column 1: block 2, lines 3..7
page 2 is 40 high
column 0: block 3, lines 0..1
```

- A page ends between blocks, or where a paragraph may be split. Only the last can end just after a block that stays with the next.
- A marked block is the first thing on its page, even if the page before has room left. No page is ever empty, so with no blocks there are no pages.
- Otherwise each page in turn takes as many lines as it can, so long as the rest can still be laid out.
- Every page is balanced, including the last, and its limiting blocks count only its own lines. Its columns aren't rearranged to make room for what's beneath, even where that would save a page.

## When a call is refused
Either call fails with a `Problem` if there are no columns, a block has no lines, a number is negative, a split point isn't between two lines, or all the lengths add up to more than an Int holds. Otherwise `paginate` may still fail with a `PageProblem`.
- `:no_page_height` means that the page height is below 1.
- `:does_not_fit(block)` means that pages of this height can't hold that block. No rule is relaxed to make it fit, but taller pages would hold it.
- `:cannot_start_page(block)` means that the block has `starts_page` and the one before has `keep_with_next`. No height will do, so you have to take one of them off. You get this even if the block is also too tall.

Neither call panics, so a program that says `must not panic` can make both and be released.

## What may surprise you
- **A block of no height counts as content, so it can print a blank page or column.** A bookmark's anchor just before a marked first title gets a page to itself, and one before a picture can get a column. To avoid that, give the anchor `keep_with_next`. If the next block has `starts_page`, move that mark onto the anchor, or you'll get `:cannot_start_page`. That block's top margin then counts, since it's no longer the first on its page.
- **A taller page or another column can, rarely, need more pages.** Each page takes all that it can, which may leave a rest that divides badly. So if you search for the least height that gives some number of pages, don't assume that every greater height gives as few.
- **Another column can put a full-width block lower,** and so make a layout taller. The breaks are chosen without regard to the bottom margins that such a block has to clear.
- **`Block` may gain fields.** If you take one apart, end the pattern with `..`, as in `Block { lines, splits, .. } = block`, or it will stop compiling when one is added.

## Speed
The time grows with the number of lines, times the logarithm of their total height, so a finer unit is slower. A million lines take less than a second as regular content in pixels, such as an index, or on pages of ordinary size, even as one paragraph or with every block marked. Refusing them takes about a tenth of a second. On very large pages, `paginate` takes about as long as `balance`.

The slowest blocks have random heights, and stay with the next at random. These are the longest times that were measured for a million of them, in any number of columns. A busy machine took up to half as long again.

| The blocks | In pixels | In 65536ths of a pixel | At the largest lengths |
|-|-|-|-|
| With no pages | 1.8 s | 2.9 s | 4 s |
| With no pages, beside a picture and a caption | 2.6 s | 4.2 s | 5.6 s |
| On one page that's balanced twice | 3.7 s | 5.5 s | 7.4 s |
| On such a page, beside a picture and a caption | 4.7 s | 7.7 s | 10.5 s |

A page is balanced twice when its stretch stays with a full-width block, and only a bottom margin keeps that block off the page.

## What's proved
The compiler proves these for every input. src/rules.stet states the rules, and proved.stet checks that they add up to what a caller expects.

These hold of every layout, and of every page for the lines that are on it.
- Each stretch meets aims 1 to 4 above, and its limiting block is the first that doesn't fit in shorter columns.
- Reading down, then across, and then page after page gives the original order, with no line lost or repeated.
- A block is split only where it allows, with the requested lines on each side, and never if it's full-width.
- Within a stretch, a block that stays with the next ends in the column where that one starts.
- No piece overlaps another or lies outside the layout's height, which runs from the top of the first section to the bottom of the last.
- Each column starts at its stretch's top, its blocks are their merged margins apart, and the stretch ends at the foot of its tallest column.
- A full-width block is just low enough to clear everything above it, with the margins merged. The columns beneath it start just below its bottom margin.

These hold of pages.
- Every page has at least one line, which may have no height, and none is taller than you asked.
- No page but the last ends just after a block that stays with the next.
- Every marked block begins at the top of a page, with nothing before it.
- Each page takes as many lines as it can, up to the next marked block, so long as the rest can still be laid out. The exception is that other columns, just as well balanced, might have left more room for a full-width block beneath them.

These hold of every call.
- It's refused for the reasons that are listed above, and for no others. The input really has the problem that's reported, and if a `Problem` names a block, no earlier block has any.
- Content with no `Problem`, on pages at least 1 high, is refused only if no way of dividing it into pages keeps the rules. The blocks before the one that's named would be accepted alone, and with it they wouldn't. After `:does_not_fit`, taller pages would hold that block and all those before it.
- It ends, and doesn't panic. Running out of memory isn't covered.

## What's only tested
- The rules in the proofs allow every layout that this page does. If they were too strict, a height could be proved least and still be beaten. So answers are compared with separate models, which try every set of breaks in up to ten lines, every page end in up to eight, and every column in about sixty.
- In the exception above, a page is still as full as it can be with the columns that the package chooses.
- A layout that fits, and has no marked blocks, comes back unchanged as the only page.
- A mark changes nothing in what `balance` returns, or on a block that would have started a page anyway.
- Identical blocks that can't be split and don't stay with the next are shared as evenly as their number allows, with the longer columns first, as in 3, 2 and 2.
- The rule of thumb gives the expected layouts in some examples, and asking for more columns than can be used changes nothing.
- The two programs on this page print what's shown. test/readme.sh runs them.
- The messages are right, and so is the choice of `Problem` where one block has several.
- A program that says `must not panic` can be released. slow/no_panic.sh releases and runs one.
- A million lines get the expected answers in several shapes. test/large.stet and test/large_pages.stet print the times, and set no limit on them.
