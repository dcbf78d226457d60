# Notes

## Open questions about the spec
None.

## Rules that must always hold
1. No smaller whole-number height would hold a stretch in that many columns under the same rules.
2. Reading down and then across gives the original order, with no line lost or repeated.
3. A paragraph is split only where I allowed it, and with at least the lines I asked for on each side. Those are counted in the piece beside the split, so a piece between two splits has to meet both minimums.
4. Within a stretch, a block that stays with the next one ends in the column where that one starts.
5. Nothing overlaps or sticks out: margins merge in a column and don't count at its top or its foot, and the columns restart beneath a full-width block.
6. The block that's named really prevents a shorter result. It's the first at which every shorter height runs out: the blocks before it would fit in shorter columns, and with it they don't. Each stretch has its own, unless its height is 0.
7. No column is left blank if a layout of the same height, under the same rules, could use more of the columns that I asked for. A column is used if it holds a piece, even one of no height.
8. No stretch is made taller, and no rule about splits or staying with the next block is bent, to fill a column or to level the columns. Nor is a column left blank to level them.
9. A full-width block's top margin merges with the bottom margin of each column above, and it clears them all by no more than one of them needs. A column that ends at a split has no bottom margin. The block's own bottom margin is kept, and the columns beneath start level there, with their own top margins dropped.
10. A `Problem` is one that the input really has. If it names a block, that block has it, and no earlier block has any.
11. No input makes a call panic. It gets its layout or its pages, or is refused. So a program that says `must not panic` can make either call, on any input, and be released.
12. No layout of a stretch with the same height and number of columns, under the same rules, has a taller shortest column. A column's height runs from the stretch's top to the foot of its last piece, and columns that are left out don't count.
13. In a stretch of identical blocks that can't be split and don't stay with the next, whatever their height and margins, the columns' counts of blocks differ by one at most, and the larger counts come first. This doesn't cover paragraphs that can be split.
14. No page is taller than I asked, or empty, and none could have taken more lines while keeping rule 18 and leaving a rest that can be laid out. That alone decides where a page ends, even if another choice would save a page later.
15. Reading page after page gives the original order, with no line lost or repeated. A split at a page's end keeps rule 3, and no page ends just after a block that stays with the next, even one that's full-width or just before a full-width one. The last page is the exception.
16. Sound content is refused only if no way of dividing it into pages keeps these rules. The block that's named is the reason: the blocks before it, given alone, would be accepted, and with it they wouldn't.
17. Each page is a layout of the lines that are on it, and the part of a stretch that's on a page keeps all the rules for a stretch, counting only those lines. So a layout that has some blocks and is no taller than the page comes back unchanged as the only page, unless a block after the first is marked to start one.
18. Whenever I get pages, every block that's marked to start a page begins at the top of one, at 0, with nothing before it. The mark concerns only where the block begins, so it may still be split.
19. The mark changes nothing on the first block, on one that would have started a page anyway, or in a layout with no pages.
20. Between two neighboring forced breaks, no layout of the same lines in as many columns, within the stretch's height, has a taller shortest column. A break is forced if every way to lay the stretch out within its height, in any number of columns and under the same rules, has it. The stretch's two ends count as forced.
21. If a refusal blames the page height for a block, taller pages would hold that block and all those before it.

## Other rules
- Where several layouts keep all those rules, each column takes about an equal share of what's left. Columns that can't be used get no share, so asking for more of them changes nothing. A column that has just its share of the height also takes the lines of no height that come next, up to its share of the lines. This is a rule of thumb, and not always the most even layout.
- The rule of thumb, applied to the whole stretch, also decides how many columns lie between one forced break and the next. Their breaks are moved only if rule 20 needs it, and then they share just their own lines.
- A stretch's breaks depend only on its own lines and the number of columns. They don't try to keep the next full-width block high, even where that would get it onto the page.
- A full-width block is never split, whatever its `splits` says.
- On a full-width block, or just before one, `keep_with_next` only stops a page from ending there. On the last block it does nothing. It doesn't stop its own block from being split.
- No rule is ever relaxed to get a shorter result. A paragraph that's too short for its minimums stays whole.
- Split points may come in any order and may repeat. A minimum of 0 lines means the same as 1.
- Of several problems the first is reported: having no columns, and then each block's in turn. For a block the order is no lines, a negative number, a split point outside it, and then being too tall along with the blocks before it. For pages, a page height below 1 comes after all those, and the first block that can't be placed comes last.
- The refusals that only pages have are a type of their own, so `Problem` has just the cases that `balance` can fail with.
- A block of no height counts as content, so a page that has only such blocks isn't empty under rule 14. It still has its margins, which don't merge through it.
- A layout or a page has no margin above its first section or below its last. With no blocks, a layout has no sections and a height of 0, and there are no pages.
