# Reviews

## 2027-01-06, at 01b35d9
**No bug was found.**

### What was tried
All of it went through a separate program that imports the package.
- 45,000 drawn inputs of up to 14 lines, each as one layout and on pages of three heights, against a new model that tries every column break and page end. They had many ties, lines of no height, large margins, repeated split points and every mark. Each layout, limiting block and refusal was one that the rules allow.
- 10,000 books of up to 300 lines. Each gave the same pages as its chapters laid out alone, or was refused for the right block. Marks changed nothing in `balance`, or on blocks that started a page anyway, and a layout that fitted came back as the only page.
- 20,000 inputs with no marks, whose answers were the same as before `starts_page` was added.
- 42,300 lists of up to 131 identical blocks, some on pages. All were shared evenly, with the longer columns first.
- The ticket's seven cases, the README's examples, the demo, no blocks, bad input and the largest Int.
- A million lines in about twenty shapes. With every block marked, they took 0.6 s in pixels and 1.5 s at the largest lengths. The README's slow case took 2.8 s. The slowest was `balance` in a thousand columns at the largest lengths, at 3.2 s.

Running out of memory wasn't tried.

### For the owner to decide
These behave as README.md or NOTES.md says, but could hurt a user. A link is one solid line 20 high.
1. **Should a mark win over `keep_with_next` on the block before?** A link, a link that stays with the next and a marked link are refused, even on the tallest page, though each chapter alone is accepted. So is a part's title just before a chapter's, if all titles have both settings. The message is "block 2 can't be placed on pages of this height", which suggests that a taller page would help. NOTES.md has this as its open question.
2. **Should a tie between breaks keep the next full-width block high?** Take three links, the first two with a bottom margin of 10, and then a full-width block of 10, in two columns on pages of 60. The links go 2 and 1, and the last block gets a second page to itself. As 1 and 2 they're just as well balanced, and everything fits on one page. It also costs lines further down: with four more links on pages of 100, there are again two pages where one would do. A tie kept lines off a page three times in about 100,000 drawn calls.
3. **Should the other columns be level where one has to be short?** Twelve links, a picture of 400 and a caption of 10, in four columns, end at 180, 60, 400 and 10. They could end at 120, 120, 400 and 10.
4. **Should a block of no height get a page to itself?** One such block, as for a bookmark's anchor, just before a marked first title gives a first page that's 0 high, and would print blank. The ticket says that the mark never makes an empty page, but the package counts a page with any line as not empty.

## 2027-01-07, at a9f3e05
**No bug was found.**

### What was tried
This review looked where the one above didn't. Its inputs went through separate programs that import the package.
- 11,880 documents of 10 to 40 blocks, with headings, pictures, anchors, marks and minimums of up to five lines, on pages in one to six columns, against a new model. It checked each piece's place, each stretch's height, columns, shortest column and limiting block, that refusals were needed, and that pages were full. On about 700 of the 36,000 pages, it didn't check whether a full-width block would have fitted beneath a paragraph that was carried over.
- 110,000 inputs with one argument changed: another column, a taller page, or for 10,000 of them a finer unit. A taller page never led to a refusal, and neither of the others changed one. A finer unit moved a break twice, and never changed the number of pages. See also 5 and 6 below.
- 67,392 lists of identical blocks of one to three lines, with lines of no height first, last or between, and minimums that forbid a split. All were shared evenly.
- The version before `starts_page`. Without marks, the new one takes the same time, within 3%, and the same memory. Blocks that the old one saved as JSON or bytes read back unchanged. But see 8.
- A million lines as a mixed book, as tiny stretches, as paragraphs with large minimums and as lines of no height, in three units. All took under 2.7 s, but for the README's slow case: 2.4 s in pixels, 3.3 s in 65536ths, and 3.8 to 4.5 s at the largest lengths, where the README says three to four.
- Memory. A million blocks took 112 MB, and a call added 90 to 240 MB. With too little, the program stops with "ran out of memory", and gives no answer.
- The package's 103 tests as JavaScript and as Wasm, and `stet release` of the package. All passed.

### For the owner to decide
The four above are still open. These could hurt a user too. A link is one solid line 20 high.

5. **Should a taller page ever need more pages?** Take a solid block of 40 with a bottom margin of 10, a link, a paragraph of six lines of 20 that may be split anywhere with two on each side, and a full-width block of 20, in two columns. Pages of 60 make two pages, and pages of 70 make three. The first page takes a third line of the paragraph, and the other three can't be split, so they leave the second page's right column blank and no room beneath. Rule 14 asks for this, but a caller who searches for the least height that gives two pages could get a wrong answer. It happened 4 times in 100,000 drawn inputs, and another column cost a page once.
6. **Should another column ever make a layout taller?** Take solid blocks of 60, 20, 60 with a bottom margin of 20, 40 and 40, and then a full-width block of 20. `balance` gives 100 in three columns, and 120 in four. It could be 100 there too, with the 20 in the first column and not the second. This is the tie in 2 above, so it affects `balance` as well as pages. A layout grew 12 times in those 100,000.
7. **Should a block of no height get a column to itself?** An anchor of no height and then a picture of 400, in two columns, put the anchor on the left and the picture on the right, so the left column prints blank. An anchor and two links in three columns do the same. Rule 7 asks for this. `keep_with_next` on the anchor avoids it, but just before a marked block that gets the book refused (1 above).
8. **Does "need no edit" cover a pattern that lists all of a block's fields?** A caller with `Block { lines, margin_top, …, spans_columns } = block`, naming all eight, compiled before `starts_page` and now fails with `fields-left`. It has to end the pattern with `..`. Any new field would do this, and the README doesn't warn of it.
9. **Should a program that says `must not panic` be able to use the package?** One that just calls `balance` and `paginate` is refused by `stet release`, with "`balance` may panic", though both calls claim that they never do and the README calls that proved. No call panicked in any trial. With `must only panic explicitly`, the same program is released.
