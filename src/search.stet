// Finds the least height that holds a list of rows, and where to break them into columns.
//
// Filling each column as far as it goes isn't enough. Nine lines that need three on each side of a
// split fit in three columns of four, but not once the first column has taken four. So the search
// works back from the last row, and only ends a column where the rest is known to fit.

// A line of a block, with all that the search needs to know about it.
pub data Row {
  block: Size,
  line: Size,

  // Where the line would be if everything were in one column. A column's height is its last row's
  // bottom less its first row's top, which leaves out the margins at both ends.
  top: Int,
  bottom: Int,

  // The fewest rows in a column that starts with this one.
  min_rows: Int,
  can_break_after: Bool,
}

// The best way on from a row that starts a column: the fewest columns that hold it and the rows
// after it, and the furthest that the first of them can reach.
data Step { columns: Size, end: Size }

pub spec fn runs_down(rows: [Row]) -> Bool {
  (every at in 0..rows.size {
    0 <= rows[at].top <= rows[at].bottom and rows[at].min_rows > 0
  })
    and every later in 0..rows.size {
      every at in 0..later { rows[at].bottom <= rows[later].top }
    }
}

// A column that starts later can't end sooner.
pub spec fn has_ordered_minimums(rows: [Row]) -> Bool {
  every at in 1..rows.size { rows[at - 1].min_rows <= rows[at].min_rows + 1 }
}

pub spec fn is_break(rows: [Row], at: Int) -> Bool {
  at == 0 or at == rows.size or (0 < at < rows.size and rows[at - 1].can_break_after)
}

// The rows from `start` up to `end` may make up a column of this height.
pub spec fn is_run(rows: [Row], start: Int, end: Int, height: Int) -> Bool {
  0 <= start < end <= rows.size
    and is_break(rows, start)
    and is_break(rows, end)
    and end - start >= rows[start].min_rows
    and rows[end - 1].bottom - rows[start].top <= height
}

// Some choice of breaks gets the rows from `start` on into this many columns, or fewer.
pub spec fn can_hold(rows: [Row], start: Int, column_count: Int, height: Int) -> Bool {
  decreases max(column_count, 0)

  if start == rows.size { return column_count >= 0 }
  column_count > 0 and any end in 0..rows.size + 1 {
    is_run(rows, start, end, height) and can_hold(rows, end, column_count - 1, height)
  }
}

// Some choice of breaks gets the rows from `start` on into exactly this many columns.
pub spec fn can_fill(rows: [Row], start: Int, column_count: Int, height: Int) -> Bool {
  decreases max(column_count, 0)

  if start == rows.size { return column_count == 0 }
  column_count > 0 and any end in 0..rows.size + 1 {
    is_run(rows, start, end, height) and can_fill(rows, end, column_count - 1, height)
  }
}

pub spec fn are_breaks(rows: [Row], breaks: [Size], height: Int) -> Bool {
  breaks.size > 0
    and breaks[0] == 0
    and every at in 1..breaks.size { is_run(rows, breaks[at - 1], breaks[at], height) }
}

// Each step leads on to one that needs a column less.
spec fn is_sound(rows: [Row], height: Int, steps: [Step?], start: Int) -> Bool {
  require steps.size == rows.size + 1, 0 <= start < rows.size

  step = steps[start] else return true
  is_run(rows, start, step.end, height)
    and steps[step.end] is some(rest)
    and step.columns == rest.columns + 1
}

spec fn needs_at_most(step: Step?, column_count: Int) -> Bool {
  step is some(found) and found.columns <= column_count
}

// Every step can be followed, and no other first column would do better.
spec fn is_plan(rows: [Row], height: Int, steps: [Step?], from: Int) -> Bool {
  from >= 0
    and steps.size == rows.size + 1
    and needs_at_most(steps[rows.size], 0)
    and (every start in from..rows.size { is_sound(rows, height, steps, start) })
    and every start in from..rows.size {
      every end in 0..rows.size + 1 {
        if is_run(rows, start, end, height) and steps[end] is some(rest) {
          needs_at_most(steps[start], rest.columns + 1)
        }
      }
    }
}

// From `from` on, `most` counts the columns that come of ending each one as soon as the plan
// allows.
spec fn are_most_columns(rows: [Row], steps: [Step?], most: [Size], from: Int) -> Bool {
  from >= 0
    and steps.size == rows.size + 1
    and most.size == rows.size + 1
    and most[rows.size] == 0
    and (every at in from..rows.size {
      soonest = min(at + rows[at].min_rows, rows.size)
      soonest > at
        and if steps[at] is some(step) {
          most[at] == most[soonest] + 1
            and step.columns <= most[at + 1] + 1
            and step.columns <= most[at]
        } else {
          most[at] == most[at + 1] and most[at] <= most[soonest] + 1
        }
    })
    and every later in from..most.size {
      every at in from..later { most[later] <= most[at] }
    }
}

pub fn least_height(rows: [Row], column_count: Int) -> Int {
  require rows.size > 0, column_count > 0
  proved require runs_down(rows) and rows[0].min_rows <= rows.size
  claim result >= 0 and can_hold(rows, 0, column_count, result)
  claim not can_hold(rows, 0, column_count, result - 1)

  var low = 0, high = rows[rows.size - 1].bottom - rows[0].top
  while low < high {
    // The rows fit at `high`, and don't just below `low`.
    invariant can_hold(rows, 0, column_count, high) and not can_hold(rows, 0, column_count, low - 1)

    middle = low + (high - low) / 2
    if fits(rows, column_count, middle) { high = middle } else { low = middle + 1 }
  }

  high
}

pub fn fits(rows: [Row], column_count: Int, height: Int) -> Bool {
  proved require runs_down(rows)
  claim result == can_hold(rows, 0, column_count, height)

  steps = plan(rows, height)
  proof plan_decides(rows, height, steps, 0, column_count)
  steps[0] is some(step) and step.columns <= column_count
}

// Returns the row at which each column starts, and then the number of rows. The rows have to fit.
// They get as many of the columns as they can fill.
pub fn choose_breaks(rows: [Row], column_count: Int, height: Int) -> List<Size> {
  proved require runs_down(rows) and can_hold(rows, 0, column_count, height)
  proved require has_ordered_minimums(rows)
  claim are_breaks(rows, result, height) and result[result.size - 1] == rows.size
  claim result.size - 1 <= column_count
  claim every more in result.size..column_count + 1 { not can_fill(rows, 0, more, height) }

  steps = plan(rows, height)
  proof plan_decides(rows, height, steps, 0, column_count)
  most = most_columns(rows, steps, proof_only(height))
  prove every more: Int {
    if can_fill(rows, 0, more, height) { more <= most[0] }
  } by {
    none_fills_more(rows, height, steps, most, 0, more)
  }

  var breaks: List<Size> = [0], start: Size = 0, columns_left = min(column_count, most[0])
  while start < rows.size {
    invariant are_breaks(rows, breaks, height) and breaks[breaks.size - 1] == start

    // The columns that are left are enough to hold the rest, and few enough for it to fill.
    invariant start <= rows.size
      and needs_at_most(steps[start], columns_left)
      and columns_left <= most[start]

    start = choose_end(rows, steps, most, start, columns_left)
    breaks.push(start)
    columns_left -= 1
  }

  breaks
}

// Ends a column as soon as it has its share of what's left and the rest will fit. Filling it would
// leave the last columns short, as when four items in three columns come out as 2, 2 and 0. It
// stops short of its share if that would leave too little to fill the other columns.
fn choose_end(rows: [Row], steps: [Step?], most: [Size], start: Size, columns_left: Int) -> Size {
  proved require runs_down(rows) and are_most_columns(rows, steps, most, 0) and start < rows.size
  proved require columns_left <= most[start]
  proved require steps[start] is some(step)
    and start + rows[start].min_rows <= step.end <= rows.size
    and needs_at_most(steps[step.end], columns_left - 1)
  claim steps[start] is some(step) and start + rows[start].min_rows <= result <= step.end
  claim needs_at_most(steps[result], columns_left - 1) and columns_left - 1 <= most[result]

  furthest = steps[start] else never
  goal = rows[start].top + (level(rows, rows.size) - rows[start].top).ceil_div(columns_left)
  var chosen = start, last_gain = 0
  for end in start + rows[start].min_rows..furthest.end + 1 {
    invariant if chosen == start {
      end <= furthest.end and columns_left - 1 <= most[end]
    } else {
      start + rows[start].min_rows <= chosen < end
        and needs_at_most(steps[chosen], columns_left - 1)
        and columns_left - 1 <= most[chosen]
    }

    if most[end] < columns_left - 1 { break }

    rest = steps[end] else continue
    if rest.columns >= columns_left { continue }

    // A block that's taller than the one before it goes to the side of the goal that has most of
    // it. Others round up, so that a list of equal items has its longer columns first.
    gain = level(rows, end) - level(rows, chosen)
    shortfall = goal - level(rows, chosen)
    is_too_far = gain > last_gain and gain - shortfall >= shortfall
    if chosen > start and is_too_far { break }

    chosen = end
    last_gain = gain
    if gain >= shortfall { break }
  }

  chosen
}

// How far down the one long column a break is.
fn level(rows: [Row], at: Size) -> Int {
  if at < rows.size { rows[at].top } else { rows[rows.size - 1].bottom }
}

// Returns a step for each row and one for the end, or none where no column can start. It takes one
// pass, since a column that starts earlier never reaches further.
fn plan(rows: [Row], height: Int) -> List<Step?> {
  proved require runs_down(rows)
  claim is_plan(rows, height, result, 0)
  claim never panics

  var steps = List<Step?>.filled(rows.size + 1, none), end = rows.size
  steps[end] = Step { columns: 0, end }
  for start in reverse 0..rows.size {
    invariant start <= end <= rows.size and is_plan(rows, height, steps, start)
    invariant every at in 0..steps.size {
      if steps[at] is some(step) { step.columns <= rows.size - at }
    }

    // A later start never needs more columns, which is why the furthest end is the best.
    invariant every later in 0..steps.size {
      every at in 0..later {
        if steps[at] is some(step) and steps[later] is some(rest) { rest.columns <= step.columns }
      }
    }

    row = rows[start]
    while end > start and (steps[end] is none or rows[end - 1].bottom - row.top > height) {
      invariant every at in end + 1..steps.size {
        steps[at] is none or rows[at - 1].bottom - row.top > height
      }

      end -= 1
    }

    can_start = start == 0 or rows[start - 1].can_break_after
    if can_start and end - start >= row.min_rows and steps[end] is some(rest) {
      steps[start] = Step { columns: rest.columns + 1, end }
    }
  }

  steps
}

// Returns, for each row and for the end, the most columns that can be filled from a start there or
// later. Any number between a step's fewest and this can be filled too.
fn most_columns(rows: [Row], steps: [Step?], height: ProofOnly<Int>) -> List<Size> {
  proved require runs_down(rows) and has_ordered_minimums(rows) and is_plan(rows, height, steps, 0)
  claim are_most_columns(rows, steps, result, 0)

  var most = List<Size>.filled(rows.size + 1, 0)
  for start in reverse 0..rows.size {
    invariant are_most_columns(rows, steps, most, start)

    most[start] = if steps[start] is none {
      most[start + 1]
    } else {
      most[start + rows[start].min_rows] + 1
    }
  }

  most
}

proof fn none_fills_more(
  rows: [Row],
  height: Int,
  steps: [Step?],
  most: [Size],
  start: Int,
  column_count: Int,
) {
  require is_plan(rows, height, steps, 0), are_most_columns(rows, steps, most, 0)
  require 0 <= start <= rows.size
  claim if can_fill(rows, start, column_count, height) {
    steps[start] is not none and column_count <= most[start]
  }

  decreases rows.size - start

  prove every end in start + 1..rows.size + 1 {
    if can_fill(rows, end, column_count - 1, height) {
      steps[end] is not none and column_count - 1 <= most[end]
    }
  } by {
    none_fills_more(rows, height, steps, most, end, column_count - 1)
  }
}

proof fn plan_decides(rows: [Row], height: Int, steps: [Step?], start: Int, column_count: Int) {
  require is_plan(rows, height, steps, 0), 0 <= start <= rows.size
  claim can_hold(rows, start, column_count, height) == needs_at_most(steps[start], column_count)
  decreases rows.size - start

  prove every end in start + 1..rows.size + 1 {
    can_hold(rows, end, column_count - 1, height) == needs_at_most(steps[end], column_count - 1)
  } by {
    plan_decides(rows, height, steps, end, column_count - 1)
  }
}
