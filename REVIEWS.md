# Reviews

## 2027-01-06, at 01b35d9
**No bug was found.**

### What was tried
All of it went through a separate program that imports the package.
- 45,000 drawn inputs of up to 14 lines, each as one layout and on pages of three heights, against a new model that tries every column break and page end. They had many ties, lines of no height, large margins, repeated split points and every mark. Each layout, limiting block and refusal was one that the rules allow.
- 10,000 books of up to 300 lines. Each gave the same pages as its chapters laid out alone, or was refused for the right block. Marks changed nothing in `balance`, or on blocks that started a page anyway, and a layout that fitted came back as the only page.
- 20,000 inputs with no marks, whose answers were the same as before `starts_page` was added.
- 42,300 lists of up to 131 identical blocks, some on pages. All were shared evenly, with the longer columns first.
- The ticket's seven cases, the README's examples, the demo, no blocks, bad input and the largest Int.
- A million lines in about twenty shapes. With every block marked, they took 0.6 s in pixels and 1.5 s at the largest lengths. The README's slow case took 2.8 s. The slowest was `balance` in a thousand columns at the largest lengths, at 3.2 s.

Running out of memory wasn't tried.

### For the owner to decide
These behave as README.md or NOTES.md says, but could hurt a user. A link is one solid line 20 high.
1. **Should a mark win over `keep_with_next` on the block before?** A link, a link that stays with the next and a marked link are refused, even on the tallest page, though each chapter alone is accepted. So is a part's title just before a chapter's, if all titles have both settings. The message is "block 2 can't be placed on pages of this height", which suggests that a taller page would help. NOTES.md has this as its open question.
2. **Should a tie between breaks keep the next full-width block high?** Take three links, the first two with a bottom margin of 10, and then a full-width block of 10, in two columns on pages of 60. The links go 2 and 1, and the last block gets a second page to itself. As 1 and 2 they're just as well balanced, and everything fits on one page. It also costs lines further down: with four more links on pages of 100, there are again two pages where one would do. A tie kept lines off a page three times in about 100,000 drawn calls.
3. **Should the other columns be level where one has to be short?** Twelve links, a picture of 400 and a caption of 10, in four columns, end at 180, 60, 400 and 10. They could end at 120, 120, 400 and 10.
4. **Should a block of no height get a page to itself?** One such block, as for a bookmark's anchor, just before a marked first title gives a first page that's 0 high, and would print blank. The ticket says that the mark never makes an empty page, but the package counts a page with any line as not empty.
