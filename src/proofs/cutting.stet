// The terms of the claims in src/cutting.stet. Its lemmas show that any breaks which the search
// allows can be cut into an arrangement.

part of cutting

import ../flow { are_rows_of, can_cut, place_above, place_below }
import ../forcing { can_skip }
import ../input { Block }
import ../leveling
import ../rules { is_before }
import ../search { Row }
import ../stretches { Piece }
import ./bounds

pub spec fn is_flow(blocks: [Block], rows: [Row], top: Int) -> Bool {
  are_rows_of(blocks, rows)
    and can_cut(blocks, place_above(rows[0]))
    and can_cut(blocks, place_below(blocks, rows[rows.size - 1]))
    and search.runs_down(rows)
    and flow.is_in_order(rows)
    and bounds.fit_an_int(blocks)
    and top >= 0
    and bounds.are_rows_within(blocks, rows, top)
}

// Each column starts at its break, and is as tall as the rows up to the next.
pub spec fn are_cut_at(rows: [Row], breaks: [Size], columns: [List<Piece>], top: Int) -> Bool {
  columns.size < breaks.size and every at in 0..columns.size {
    starts_at(columns[at], rows, breaks[at])
      and rules.column_height(columns[at], top)
        == leveling.column_height(rows, breaks[at], breaks[at + 1])
  }
}

spec fn starts_at(pieces: [Piece], rows: [Row], start: Int) -> Bool {
  pieces.size > 0
    and 0 <= start < rows.size
    and pieces[0].block == rows[start].block
    and pieces[0].first_line == rows[start].line
}

spec fn ends_at(pieces: [Piece], rows: [Row], end: Int) -> Bool {
  pieces.size > 0
    and 0 < end <= rows.size
    and pieces[pieces.size - 1].block == rows[end - 1].block
    and pieces[pieces.size - 1].end_line == rows[end - 1].line + 1
}

// No piece goes on past the last row.
spec fn end_within(blocks: [Block], pieces: [Piece], rows: [Row]) -> Bool {
  rows.last() is some(last) and every piece in pieces {
    not is_before(place_below(blocks, last), rules.end_of(blocks, piece))
  }
}

// A proof's lists and numbers have no limits, but those of code that runs do. These are small
// enough for a lemma to pass to `cut_pieces`.
pub spec fn fit_runtime_limits(blocks: [Block], rows: [Row], top: Int, height: Int) -> Bool {
  max(blocks.size, rows.size) <= Size.max_items()
    and top <= Int.max_value()
    and Int.min_value() <= height <= Int.max_value()
}

// The columns follow the rules, and hold the rows before `end`.
spec fn columns_hold_rows(
  blocks: [Block],
  rows: [Row],
  columns: [List<Piece>],
  end: Int,
  top: Int,
  height: Int,
) -> Bool {
  if columns.size == 0 { return end == 0 }

  columns.size <= end
    and starts_at(columns[0], rows, 0)
    and ends_at(columns[columns.size - 1], rows, end)
    and (every pieces in columns {
      pieces.size <= rows.size
        and rules.is_column(blocks, pieces, top, height)
        and end_within(blocks, pieces, rows)
    })
    and every at in 1..columns.size { rules.follows_across(blocks, columns[at - 1], columns[at]) }
}

// Cutting the rows from `start` on, at any breaks that the search allows, finishes an arrangement.
// If those breaks can skip a row, so can the arrangement. This is the converse of
// `arrangements.follow_pieces`.
pub proof fn arrange_rest(
  blocks: [Block],
  rows: [Row],
  columns: [List<Piece>],
  start: Int,
  column_count: Int,
  top: Int,
  height: Int,
) {
  require is_flow(blocks, rows, top), columns_hold_rows(blocks, rows, columns, start, top, height)
  require fit_runtime_limits(blocks, rows, top, height)

  spec first = place_above(rows[0])
  spec end = place_below(blocks, rows[rows.size - 1])
  spec can_arrange = rules.can_arrange(blocks, first, end, column_count, top, height)
  claim if search.can_hold(rows, start, column_count - columns.size, height) { can_arrange }
  claim every skipped in 0..rows.size {
    if can_skip(rows, start, skipped, height) and none_start_at(columns, rows, skipped) {
      not rules.is_forced(blocks, first, end, top, height, place_above(rows[skipped]))
    }
  }

  decreases rows.size - start

  if start < rows.size {
    prove every next in 0..rows.size + 1 {
      if search.is_run(rows, start, next, height) {
        (if search.can_hold(rows, next, column_count - columns.size - 1, height) { can_arrange })
          and every skipped in 0..rows.size {
            if skipped != start
                and can_skip(rows, next, skipped, height)
                and none_start_at(columns, rows, skipped) {
              not rules.is_forced(blocks, first, end, top, height, place_above(rows[skipped]))
            }
          }
      }
    } by {
      // The code that cuts a real column also cuts the one that shows an arrangement to exist.
      column = cut_pieces(blocks, rows, start, next, top, proof_only(height))
      arrange_rest(blocks, rows, columns + [column], next, column_count, top, height)
    }
  } else {
    prove rules.is_arrangement(blocks, first, end, columns, top, height)
    prove every skipped in 0..rows.size {
      if none_start_at(columns, rows, skipped) {
        not rules.has_break(columns, end, place_above(rows[skipped]))
      }
    }
  }
}

spec fn none_start_at(columns: [List<Piece>], rows: [Row], at: Int) -> Bool {
  every pieces in columns { not starts_at(pieces, rows, at) }
}
