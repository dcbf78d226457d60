// Shows that the breaks that are forced among rows are just those that the rules call forced, and
// so that level parts of rows make level parts of a stretch.

import ../cutting { are_cut_at }
import ../flow { are_rows_between }
import ../forcing { can_skip }
import ../input { Block }
import ../leveling
import ../rules { Place, break_at, column_height, is_arrangement }
import ../search { Row }
import ../stretches { Piece, Stretch }
import ./arrangements

pub proof fn parts_are_level(
  blocks: [Block],
  first: Place,
  end: Place,
  rows: [Row],
  breaks: [Size],
  shortest: Int,
  stretch: Stretch,
) {
  spec top = stretch.top
  spec height = stretch.height

  require are_rows_between(blocks, first, end, rows), cutting.is_flow(blocks, rows, top)
  require cutting.fit_runtime_limits(blocks, rows, top, height)
  require leveling.is_division(rows, breaks, shortest, height)
  require leveling.are_level(rows, breaks, breaks.size - 1, height)
  require stretch.columns.size == breaks.size - 1, are_cut_at(rows, breaks, stretch.columns, top)

  claim rules.has_level_parts(blocks, first, end, stretch)

  leveling.breaks_ascend(rows, breaks, shortest, height)

  prove every at in 0..breaks.size {
    rules.is_forced(blocks, first, end, top, height, break_at(stretch.columns, end, at))
      == not can_skip(rows, 0, breaks[at], height)
  } by {
    same_are_forced(blocks, first, end, rows, top, height, breaks[at])
  }

  prove every right in 0..stretch.columns.size + 1 {
    every left in 0..right {
      if rules.is_part(blocks, first, end, stretch, left, right) {
        rules.is_level(
          blocks,
          break_at(stretch.columns, end, left),
          break_at(stretch.columns, end, right),
          Stretch { ..stretch, columns: stretch.columns[left..right] },
        )
      }
    }
  } by {
    prove leveling.is_part(rows, breaks, left, right, height)
    part = rows[breaks[left]..breaks[right]]
    own = Stretch { ..stretch, columns: stretch.columns[left..right] }

    // The part's rows are the lines between its two breaks.
    flow.slice_is_rows(blocks, rows, breaks[left], breaks[right])
    part_is_level(
      blocks,
      break_at(stretch.columns, end, left),
      break_at(stretch.columns, end, right),
      part,
      own,
    )
  }
}

proof fn same_are_forced(
  blocks: [Block],
  first: Place,
  end: Place,
  rows: [Row],
  top: Int,
  height: Int,
  at: Int,
) {
  require are_rows_between(blocks, first, end, rows), cutting.is_flow(blocks, rows, top)
  require cutting.fit_runtime_limits(blocks, rows, top, height), 0 <= at <= rows.size
  claim rules.is_forced(blocks, first, end, top, height, flow.place_at(blocks, rows, at))
    == not can_skip(rows, 0, at, height)

  if at == rows.size {
    forcing.end_is_forced(rows, 0, height)
    prove every columns: List<List<Piece>> { rules.has_break(columns, end, end) }
  } else if can_skip(rows, 0, at, height) {
    cutting.arrange_rest(blocks, rows, [], 0, rows.size, top, height)
  } else {
    arrangements.arrangements_skip(blocks, first, end, rows, top, height, at)
  }
}

// The shortest column of any other arrangement is the one that's no taller than any of these.
proof fn part_is_level(blocks: [Block], first: Place, end: Place, rows: [Row], own: Stretch) {
  require are_rows_between(blocks, first, end, rows), search.runs_down(rows)
  require every pieces in own.columns {
    not search.can_fill(rows, 0, own.columns.size, column_height(pieces, own.top) + 1, own.height)
  }

  claim rules.is_level(blocks, first, end, own)

  prove every columns: List<List<Piece>> {
    if columns.size == own.columns.size
        and is_arrangement(blocks, first, end, columns, own.top, own.height) {
      any short in columns {
        every pieces in own.columns {
          column_height(short, own.top) <= column_height(pieces, own.top)
        }
      }
    }
  } by {
    shortest = columns[shortest_at(columns, own.top, columns.size)]
    prove every pieces in own.columns {
      column_height(shortest, own.top) <= column_height(pieces, own.top)
    } by {
      taller = column_height(pieces, own.top) + 1
      arrangements.arrangements_fill(blocks, first, end, rows, own.top, taller, own.height)
    }
  }
}

// Which of the first `count` columns is the shortest.
spec fn shortest_at(columns: [List<Piece>], top: Int, count: Int) -> Int {
  require 0 < count <= columns.size
  claim 0 <= result < count
  claim every at in 0..count {
    column_height(columns[result], top) <= column_height(columns[at], top)
  }

  decreases count

  if count == 1 { return 0 }
  at = shortest_at(columns, top, count - 1)
  if column_height(columns[at], top) <= column_height(columns[count - 1], top) {
    at
  } else {
    count - 1
  }
}

// Both ends are forced, so there's a nearest forced break on each side of a column.
pub proof fn column_is_in_a_part(
  blocks: [Block],
  first: Place,
  end: Place,
  stretch: Stretch,
  column: Int,
) {
  require is_arrangement(blocks, first, end, stretch.columns, stretch.top, stretch.height)
  require 0 <= column < stretch.columns.size
  claim any left in 0..column + 1 {
    any right in column + 1..stretch.columns.size + 1 {
      rules.is_part(blocks, first, end, stretch, left, right)
    }
  }

  prove every columns: List<List<Piece>> {
    if is_arrangement(blocks, first, end, columns, stretch.top, stretch.height) {
      rules.has_break(columns, end, first) and rules.has_break(columns, end, end)
    }
  }

  widen_to_a_part(blocks, first, end, stretch, column, column, column + 1)
}

proof fn widen_to_a_part(
  blocks: [Block],
  first: Place,
  end: Place,
  stretch: Stretch,
  column: Int,
  from: Int,
  to: Int,
) {
  require 0 <= from <= column < to <= stretch.columns.size
  require is_forced_at(blocks, first, end, stretch, 0)
  require is_forced_at(blocks, first, end, stretch, stretch.columns.size)
  require every at in from + 1..to { not is_forced_at(blocks, first, end, stretch, at) }
  claim any left in 0..column + 1 {
    any right in column + 1..stretch.columns.size + 1 {
      rules.is_part(blocks, first, end, stretch, left, right)
    }
  }

  decreases stretch.columns.size - to + from

  if not is_forced_at(blocks, first, end, stretch, from) {
    widen_to_a_part(blocks, first, end, stretch, column, from - 1, to)
  } else if not is_forced_at(blocks, first, end, stretch, to) {
    widen_to_a_part(blocks, first, end, stretch, column, from, to + 1)
  } else {
    prove rules.is_part(blocks, first, end, stretch, from, to)
  }
}

spec fn is_forced_at(blocks: [Block], first: Place, end: Place, stretch: Stretch, at: Int) -> Bool {
  rules.is_forced(
    blocks,
    first,
    end,
    stretch.top,
    stretch.height,
    break_at(stretch.columns, end, at),
  )
}
