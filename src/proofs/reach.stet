// The terms of the claims in src/reach.stet, and the lemmas that prove them.

part of reach

import ../search { Row, can_hold, has_ordered_minimums, is_break, is_run }

// No row before `end` needs any from there on to be in its column.
spec fn is_clean_end(rows: [Row], end: Int) -> Bool {
  every at, row in rows {
    if at < end { at + row.min_rows <= end }
  }
}

// What `columns_needed` says about the rows before each end.
pub spec fn is_reach(rows: [Row], column_count: Int, height: Int, needed: [Size?]) -> Bool {
  0 < needed.size <= rows.size + 1 and every end in 1..rows.size + 1 {
    is_held = can_hold(rows[..end], 0, column_count, height)
    if end < needed.size {
      (needed[end] is not none) == (is_break(rows, end) and is_held)
        and (is_held or not is_clean_end(rows, end))
    } else {
      not is_held
    }
  }
}

// A column can end at just those rows that one gets to from the first, or from another such end.
pub spec fn are_ends(rows: [Row], height: Int, can_end: [Bool]) -> Bool {
  can_end.size == rows.size + 1 and can_end[0] and every end in 1..rows.size + 1 {
    can_end[end] == any start in 0..end { is_run(rows, start, end, height) and can_end[start] }
  }
}

proof fn counts_lead_on(rows: [Row], height: Int, needed: [Size?]) {
  require needed.size == rows.size + 1 <= Int.max_value()
  require are_fewest_needed(rows, Int.max_value(), height, needed)
  claim needed[0] is not none
  claim every end in 1..rows.size + 1 {
    (needed[end] is not none) == any start in 0..end {
      is_run(rows, start, end, height) and needed[start] is not none
    }
  }
}

// The rows from `start` up to `end` may make up a column, if nothing comes after it.
spec fn is_last_run(rows: [Row], start: Int, end: Int, height: Int) -> Bool {
  0 <= start < end <= rows.size
    and is_break(rows, start)
    and end - start >= rows[start].min_rows
    and rows[end - 1].bottom - rows[start].top <= height
}

// This is `can_hold` for the rows before `end`, worked out from the last column back.
spec fn can_reach(rows: [Row], end: Int, column_count: Int, height: Int) -> Bool {
  decreases max(column_count, 0)

  if end == 0 { return column_count >= 0 }
  column_count > 0 and any start in 0..end {
    is_last_run(rows, start, end, height) and can_reach(rows, start, column_count - 1, height)
  }
}

spec fn is_fewest_needed(
  rows: [Row],
  end: Int,
  column_count: Int,
  height: Int,
  needed: Size?,
) -> Bool {
  (if needed is some(fewest) { fewest <= min(end, column_count) })
    and (if end > 0 and is_clean_end(rows, end) { can_reach(rows, end, column_count, height) })
    and every count: Int {
      if count <= column_count {
        (is_break(rows, end) and can_reach(rows, end, count, height))
          == (needed is some(fewest) and fewest <= count)
      }
    }
}

spec fn are_fewest_needed(rows: [Row], column_count: Int, height: Int, needed: [Size?]) -> Bool {
  every end in 0..needed.size {
    is_fewest_needed(rows, end, column_count, height, needed[end])
  }
}

// No column that starts before `start` can take this row, or a later one.
spec fn are_passed(rows: [Row], height: Int, needed: [Size?], start: Int, row: Int) -> Bool {
  0 <= start <= needed.size <= rows.size + 1 and row >= 0 and every at in 0..start {
    needed[at] is none
      or (at < rows.size
        and every later in row..rows.size { rows[later].bottom - rows[at].top > height })
  }
}

spec fn never_fall(needed: [Size?]) -> Bool {
  every later in 0..needed.size {
    every at in 0..later {
      if needed[at] is some(count) and needed[later] is some(more) { count <= more }
    }
  }
}

// The next end needs one column more than the earliest start that fits, if that has enough rows.
proof fn start_decides(rows: [Row], column_count: Int, height: Int, needed: [Size?], start: Int) {
  spec end = needed.size

  require has_ordered_minimums(rows), 0 <= start < end <= rows.size
  require are_fewest_needed(rows, column_count, height, needed), never_fall(needed)
  require are_passed(rows, height, needed, start, end - 1), column_count <= Int.max_value()
  require needed[start] is not none, rows[end - 1].bottom - rows[start].top <= height

  spec before = needed[start] else never
  claim every count: Int {
    if count <= column_count {
      can_reach(rows, end, count, height)
        == (end - start >= rows[start].min_rows and before < count)
    }
  }
}

// Each start that's left has used all the columns, so none can get to a later end.
proof fn nothing_is_further(
  rows: [Row],
  column_count: Int,
  height: Int,
  needed: [Size?],
  start: Int,
) {
  require 0 < needed.size, 0 < column_count <= Int.max_value()
  require are_fewest_needed(rows, column_count, height, needed), never_fall(needed)
  require are_passed(rows, height, needed, start, needed.size - 1)
  require start == needed.size or (needed[start] is some(before) and before >= column_count)
  claim every end in needed.size..rows.size + 1 {
    not can_reach(rows, end, column_count, height)
  } by {
    is_out_of_reach(rows, column_count, height, needed, start, end, column_count)
  }
}

proof fn is_out_of_reach(
  rows: [Row],
  column_count: Int,
  height: Int,
  needed: [Size?],
  start: Int,
  end: Int,
  count: Int,
) {
  require 0 < needed.size <= end, count <= column_count <= Int.max_value()
  require are_fewest_needed(rows, column_count, height, needed), never_fall(needed)
  require are_passed(rows, height, needed, start, needed.size - 1)
  require start == needed.size or (needed[start] is some(before) and before >= column_count)
  claim not can_reach(rows, end, count, height)
  decreases end

  if count > 0 {
    prove every sooner in 0..end {
      if is_last_run(rows, sooner, end, height) { not can_reach(rows, sooner, count - 1, height) }
    } by {
      if sooner >= needed.size {
        is_out_of_reach(rows, column_count, height, needed, start, sooner, count - 1)
      }
    }
  }
}

proof fn counts_decide(rows: [Row], column_count: Int, height: Int, needed: [Size?]) {
  require 0 < needed.size <= rows.size + 1, 0 < column_count <= Int.max_value()
  require are_fewest_needed(rows, column_count, height, needed)
  require every end in needed.size..rows.size + 1 { not can_reach(rows, end, column_count, height) }
  claim is_reach(rows, column_count, height, needed)

  prove every end in 1..rows.size + 1 {
    can_reach(rows, end, column_count, height) == can_hold(rows[..end], 0, column_count, height)
  } by {
    if can_reach(rows, end, column_count, height) {
      reached_rows_are_held(rows, end, end, column_count, 0, height)
    }

    if can_hold(rows[..end], 0, column_count, height) {
      held_rows_are_reached(rows, end, 0, column_count, column_count, height)
    }
  }
}

// Moves one column at a time from those that reach `middle` to those that hold the rest.
proof fn reached_rows_are_held(
  rows: [Row],
  end: Int,
  middle: Int,
  column_count: Int,
  after: Int,
  height: Int,
) {
  require 0 <= middle <= end <= rows.size, is_break(rows[..end], middle)
  require can_reach(rows, middle, column_count - after, height)
  require every more in after..column_count + 1 { can_hold(rows[..end], middle, more, height) }
  require after >= 0
  claim can_hold(rows[..end], 0, column_count, height)
  decreases middle

  if middle > 0 {
    prove every start in 0..middle {
      if is_last_run(rows, start, middle, height)
          and can_reach(rows, start, column_count - after - 1, height) {
        can_hold(rows[..end], 0, column_count, height)
      }
    } by {
      reached_rows_are_held(rows, end, start, column_count, after + 1, height)
    }
  }
}

// Moves them the other way.
proof fn held_rows_are_reached(
  rows: [Row],
  end: Int,
  middle: Int,
  column_count: Int,
  after: Int,
  height: Int,
) {
  require 0 <= middle <= end <= rows.size, after <= column_count
  require can_hold(rows[..end], middle, after, height)
  require every more in column_count - after..column_count + 1 {
    can_reach(rows, middle, more, height)
  }

  claim can_reach(rows, end, column_count, height)
  decreases end - middle

  if middle < end {
    prove every next in 0..end + 1 {
      if is_run(rows[..end], middle, next, height)
          and can_hold(rows[..end], next, after - 1, height) {
        can_reach(rows, end, column_count, height)
      }
    } by {
      held_rows_are_reached(rows, end, next, column_count, after - 1, height)
    }
  }
}
