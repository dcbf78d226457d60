// The terms of the claims in src/paging.stet. Their lemmas are in galleys.stet,
// galley_pieces.stet, page_ends.stet, page_marks.stet and full_pages.stet.

part of paging

import ../flow
import ../galleys { Galley, has_room, is_full_width, section_holds_rows }
import ../input { Block }
import ../rules { extent }
import ../search
import ../stacking { Section }
import ./bounds
import ./full_pages

// A section can start with this row at `top`, and the page can then be finished.
spec fn can_place(blocks: [Block], galley: Galley, page_height: Int, start: Int, top: Int) -> Bool {
  row = galley.rows.get(start) else return false
  block = blocks.get(row.block) else return false

  has_room(galley, page_height, start, top)
    and flow.can_cut(blocks, flow.place_above(row))
    and 0
      <= top
      <= bounds.depth(blocks, row.block) + if block.spans_columns { block.margin_top } else { 0 }
}

// The next section can start with this row at `top`, just as far beneath `above` as the margins
// ask.
spec fn goes_beneath(
  blocks: [Block],
  galley: Galley,
  page_height: Int,
  above: Section,
  start: Int,
  top: Int,
) -> Bool {
  can_place(blocks, galley, page_height, start, top)
    and not galleys.row_starts_page(blocks, galley.rows[start])
    and top >= extent(blocks, above).bottom
    and (above is :full_width(..) or is_full_width(blocks, galley.rows[start]))
    and rules.is_top_beneath(blocks, above, blocks[galley.rows[start].block], top)
}

spec fn is_placed(
  blocks: [Block],
  galley: Galley,
  column_count: Int,
  page_height: Int,
  start: Int,
  top: Int,
  placed: Placed,
) -> Bool {
  section_holds_rows(blocks, galley, column_count, placed.section, start, placed.end, top)
    and 0 <= extent(blocks, placed.section).bottom <= page_height
    and rules.passes_no_page_mark(
      blocks,
      extent(blocks, placed.section).first,
      extent(blocks, placed.section).end,
    )
    and if placed.next_top is some(next_top) {
      goes_beneath(blocks, galley, page_height, placed.section, placed.end, next_top)
    } else {
      placed.end < galley.can_start.size
        and galley.can_start[placed.end]
        and full_pages.goes_furthest(
          blocks, galley, column_count, page_height, placed.section, start, placed.end,
        )
    }
}

// The columns can hold all the stretch that starts with this row, if it's put at `top`.
spec fn is_stretch_held(
  galley: Galley,
  column_count: Int,
  page_height: Int,
  start: Int,
  top: Int,
) -> Bool {
  end = galley.stretch_end.get(start) else return false
  0 <= start < end <= galley.rows.size
    and search.can_hold(galley.rows[start..end], 0, column_count, page_height - top)
}

// The page can't end just after that stretch. If it might have gone on beneath it, the balanced
// columns left no room, and it can end sooner.
spec fn must_end_within(
  blocks: [Block],
  galley: Galley,
  column_count: Int,
  page_height: Int,
  start: Int,
  top: Int,
) -> Bool {
  end = galley.stretch_end.get(start) else return false
  if galley.can_start.get(end) == true { return false }
  if not galleys.could_take_whole(blocks, galley, column_count, page_height, start, top) {
    return true
  }

  galleys.soonest_room(galley, page_height, start, top) < end and any whole: Section {
    whole is :stretch(..)
      and section_holds_rows(blocks, galley, column_count, whole, start, end, top)
      and galleys.leaves_no_room(blocks, galley, page_height, whole, end)
  }
}
