// The terms of the claims in src/search.stet, and the lemmas that prove them. Those about
// `count_columns` are in column_counts.stet.

part of search

pub spec fn runs_down(rows: [Row]) -> Bool {
  (every at in 0..rows.size {
    0 <= rows[at].top <= rows[at].bottom and rows[at].min_rows > 0
  })
    and every later in 0..rows.size {
      every at in 0..later { rows[at].bottom <= rows[later].top }
    }
}

// A column that starts later can't end sooner.
pub spec fn has_ordered_minimums(rows: [Row]) -> Bool {
  every at in 1..rows.size { rows[at - 1].min_rows <= rows[at].min_rows + 1 }
}

pub spec fn is_break(rows: [Row], at: Int) -> Bool {
  at == 0 or at == rows.size or (0 < at < rows.size and rows[at - 1].can_break_after)
}

// The rows from `start` up to `end` may make up a column of this height.
pub spec fn is_run(rows: [Row], start: Int, end: Int, height: Int) -> Bool {
  0 <= start < end <= rows.size
    and is_break(rows, start)
    and is_break(rows, end)
    and end - start >= rows[start].min_rows
    and rows[end - 1].bottom - rows[start].top <= height
}

// Some choice of breaks gets the rows from `start` on into this many columns, or fewer.
pub spec fn can_hold(rows: [Row], start: Int, column_count: Int, height: Int) -> Bool {
  decreases max(column_count, 0)

  if start == rows.size { return column_count >= 0 }
  column_count > 0 and any end in 0..rows.size + 1 {
    is_run(rows, start, end, height) and can_hold(rows, end, column_count - 1, height)
  }
}

// They may make up a column that's also at least `shortest` high.
pub spec fn is_tall_run(rows: [Row], start: Int, end: Int, shortest: Int, height: Int) -> Bool {
  is_run(rows, start, end, height) and rows[end - 1].bottom - rows[start].top >= shortest
}

// Some choice of breaks gets the rows from `start` on into exactly this many columns, each of them
// from `shortest` to `height` high.
pub spec fn can_fill(
  rows: [Row],
  start: Int,
  column_count: Int,
  shortest: Int,
  height: Int,
) -> Bool {
  decreases max(column_count, 0)

  if start == rows.size { return column_count == 0 }
  column_count > 0 and any end in 0..rows.size + 1 {
    is_tall_run(rows, start, end, shortest, height)
      and can_fill(rows, end, column_count - 1, shortest, height)
  }
}

pub spec fn are_breaks(rows: [Row], breaks: [Size], shortest: Int, height: Int) -> Bool {
  breaks.size > 0 and breaks[0] == 0 and every at in 1..breaks.size {
    is_tall_run(rows, breaks[at - 1], breaks[at], shortest, height)
  }
}

// Each step leads on to one that needs a column less.
spec fn is_sound(rows: [Row], height: Int, steps: [Step?], start: Int) -> Bool {
  require steps.size == rows.size + 1, 0 <= start < rows.size

  step = steps[start] else return true
  is_run(rows, start, step.end, height)
    and steps[step.end] is some(rest)
    and step.columns == rest.columns + 1
}

spec fn needs_at_most(step: Step?, column_count: Int) -> Bool {
  step is some(found) and found.columns <= column_count
}

// Every step can be followed, and no other first column would do better.
spec fn is_plan(rows: [Row], height: Int, steps: [Step?], from: Int) -> Bool {
  from >= 0
    and steps.size == rows.size + 1
    and needs_at_most(steps[rows.size], 0)
    and (every start in from..rows.size { is_sound(rows, height, steps, start) })
    and every start in from..rows.size {
      every end in 0..rows.size + 1 {
        if is_run(rows, start, end, height) and steps[end] is some(rest) {
          needs_at_most(steps[start], rest.columns + 1)
        }
      }
    }
}

// From `from` on, each row has just the numbers of columns that it can fill.
pub spec fn are_counts(
  rows: [Row],
  shortest: Int,
  height: Int,
  counts: [Counts?],
  from: Int,
) -> Bool {
  from >= 0 and counts.size == rows.size + 1 and every start in from..counts.size {
    is_counted(rows, start, shortest, height, counts[start])
  }
}

// A `proved require` reaches this, so it doesn't call `allows`. AGENTS.md says why.
spec fn is_counted(rows: [Row], start: Int, shortest: Int, height: Int, counts: Counts?) -> Bool {
  (if counts is some(found) { found.fewest <= found.most <= rows.size - start })
    and every column_count: Int {
      can_fill(rows, start, column_count, shortest, height)
        == (counts is some(found) and found.fewest <= column_count <= found.most)
    }
}

// A column can start at just those rows from which one can get to another such start, or to the
// end.
pub spec fn are_starts(rows: [Row], height: Int, can_start: [Bool]) -> Bool {
  can_start.size == rows.size + 1 and can_start[rows.size] and every start in 0..rows.size {
    can_start[start]
      == any end in 0..rows.size + 1 { is_run(rows, start, end, height) and can_start[end] }
  }
}

proof fn plan_decides(rows: [Row], height: Int, steps: [Step?], start: Int, column_count: Int) {
  require is_plan(rows, height, steps, 0), 0 <= start <= rows.size
  claim can_hold(rows, start, column_count, height) == needs_at_most(steps[start], column_count)
  decreases rows.size - start

  prove every end in start + 1..rows.size + 1 {
    can_hold(rows, end, column_count - 1, height) == needs_at_most(steps[end], column_count - 1)
  } by {
    plan_decides(rows, height, steps, end, column_count - 1)
  }
}

pub proof fn taller_columns_hold(
  rows: [Row],
  start: Int,
  column_count: Int,
  height: Int,
  taller: Int,
) {
  require can_hold(rows, start, column_count, height), height <= taller
  claim can_hold(rows, start, column_count, taller)
  decreases max(column_count, 0)

  if start != rows.size {
    prove every end in 0..rows.size + 1 {
      if is_run(rows, start, end, height) and can_hold(rows, end, column_count - 1, height) {
        can_hold(rows, start, column_count, taller)
      }
    } by {
      taller_columns_hold(rows, end, column_count - 1, height, taller)
    }
  }
}
