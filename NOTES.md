# Notes
README.md explains the words that these rules use, such as *stretch*, *forced* and *marked*.

## Rules that must always hold
1. No smaller whole-number height would hold a stretch in that many columns under the same rules.
2. Reading down, then across, and then page after page gives the original order, with no line lost or repeated.
3. A paragraph is split, between columns or between pages, only where I allowed it, and with at least the lines I asked for on each side. Those are counted in the piece beside the split, so a piece between two splits has to meet both minimums.
4. Within a stretch, a block that stays with the next one ends in the column where that one starts. No page but the last ends just after such a block, even one that's full-width or just before a full-width one.
5. Nothing overlaps or sticks out. Margins merge in a column, and don't count at its top or its foot. A full-width block's top margin merges with the bottom margin of each column above, and it clears them all by no more than one of them needs. A column that ends at a split has no bottom margin. The full-width block's own bottom margin is kept, and the columns beneath all start there, with their own top margins dropped.
6. The limiting block really prevents a shorter result. It's the first at which every shorter height runs out: the blocks before it would fit in shorter columns, and with it they don't. Each stretch has its own, unless its height is 0.
7. No column is left blank if a layout of the same height, under the same rules, could use more of the columns that I asked for. A column is used if it holds a piece, even one of no height.
8. The columns are level, both in a whole stretch and between each forced break and the next: no layout of the same lines in as many columns, within the stretch's height and under the same rules, has a taller shortest column. A column's height runs from the stretch's top to the foot of its last piece, and columns that are left out don't count.
9. In a stretch of identical blocks that can't be split and don't stay with the next, whatever their height and margins, the columns' counts of blocks differ by one at most, and the larger counts come first.
10. No page is taller than I asked, or empty, and none could have taken more lines while keeping rule 12 and leaving a rest that can be laid out. That alone decides where a page ends, even if another choice would save a page later.
11. Each page is a layout of the lines that are on it, and each of its stretches keeps all the rules for a stretch, counting only those lines. So a layout that has some blocks and is no taller than the page comes back unchanged as the only page, unless a block after the first is marked.
12. Whenever I get pages, every marked block begins at the top of one, at 0, with nothing before it. That's all that the mark does. So the block may still be split, and the mark changes nothing on one that would have started a page anyway, or in a layout with no pages.
13. A refusal is true, and names the first block at fault. A `Problem` is one that the input really has, and if it names a block, that block has it and no earlier block has any. Sound content is refused only if no way of dividing it into pages keeps these rules. Then the blocks before the one that's named, given alone, would be accepted, and with it they wouldn't. If the refusal blames the page height, taller pages would hold that block and all those before it.
14. No input makes a call panic. It gets its layout or its pages, or is refused. So a program that says `must not panic` can make either call, on any input, and be released.

## Other rules
- Where several layouts keep all those rules, a rule of thumb gives each column about an equal share of what's left. Columns that can't be used get no share, so asking for more of them changes nothing. A column that has just its share of the height also takes the lines of no height that come next, up to its share of the lines.
- The rule of thumb is applied to the whole stretch first. The breaks between one forced break and the next are then moved only if rule 8 needs it, and those columns share just their own lines.
- A stretch's breaks depend only on its own lines and the number of columns.
- On the last block, `keep_with_next` does nothing. It never stops its own block from being split.
- Split points may come in any order and may repeat. A minimum of 0 lines means the same as 1. A paragraph that's too short for its minimums stays whole.
- Of several problems the first is reported: having no columns, and then each block's in turn. For a block the order is no lines, a negative number, a split point outside it, and then being too tall along with the blocks before it. For pages, a page height below 1 comes after all those, and the first block that can't be placed comes last.
- A block of no height still has its margins, which don't merge through it.
- A layout or a page has no margin above its first section or below its last. With no blocks, a layout has no sections and a height of 0.
