// Finds the least height that holds a list of rows, and where to break them into columns.
//
// Filling each column as far as it goes isn't enough. Nine lines that need three on each side of a
// split fit in three columns of four, but not once the first column has taken four. So the search
// works back from the last row, and only ends a column where the rest is known to fit.

// A line of a block, with all that the search needs to know about it.
pub data Row {
  block: Size,
  line: Size,

  // Where the line would be if everything were in one column. A column's height is its last row's
  // bottom less its first row's top, which leaves out the margins at both ends.
  top: Int,
  bottom: Int,

  // The fewest rows in a column that starts with this one.
  min_rows: Int,
  can_break_after: Bool,
}

// The best way on from a row that starts a column: the fewest columns that hold it and the rows
// after it, and the furthest that the first of them can reach.
data Step { columns: Size, end: Size }

pub fn least_height(rows: [Row], column_count: Int) -> Int {
  require rows.size > 0, column_count > 0

  var low = 0, high = rows[rows.size - 1].bottom - rows[0].top
  while low < high {
    middle = low + (high - low) / 2
    if fits(rows, column_count, middle) { high = middle } else { low = middle + 1 }
  }

  high
}

pub fn fits(rows: [Row], column_count: Int, height: Int) -> Bool {
  plan(rows, height)[0] is some(step) and step.columns <= column_count
}

// Returns the row at which each column starts, and then the number of rows. The rows have to fit.
pub fn choose_breaks(rows: [Row], column_count: Int, height: Int) -> List<Size> {
  steps = plan(rows, height)
  var breaks: List<Size> = [0], start: Size = 0, columns_left = column_count
  while start < rows.size {
    start = choose_end(rows, steps, start, columns_left)
    breaks.push(start)
    columns_left -= 1
  }

  breaks
}

// Ends a column as soon as it has its share of what's left and the rest will fit. Filling it would
// leave the last columns short, as when four items in three columns come out as 2, 2 and 0.
fn choose_end(rows: [Row], steps: [Step?], start: Size, columns_left: Int) -> Size {
  furthest = steps[start] else panic("a column only ends where the rest fits")
  goal = rows[start].top + (level(rows, rows.size) - rows[start].top).ceil_div(columns_left)
  var chosen = start, last_gain = 0
  for end in start + rows[start].min_rows..furthest.end + 1 {
    rest = steps[end] else continue
    if rest.columns >= columns_left { continue }

    // A block that's taller than the one before it goes to the side of the goal that has most of
    // it. Others round up, so that a list of equal items has its longer columns first.
    gain = level(rows, end) - level(rows, chosen)
    shortfall = goal - level(rows, chosen)
    is_too_far = gain > last_gain and gain - shortfall >= shortfall
    if chosen > start and is_too_far { break }

    chosen = end
    last_gain = gain
    if gain >= shortfall { break }
  }

  chosen
}

// How far down the one long column a break is.
fn level(rows: [Row], at: Size) -> Int {
  if at < rows.size { rows[at].top } else { rows[rows.size - 1].bottom }
}

// Returns a step for each row and one for the end, or none where no column can start. It takes one
// pass, since a column that starts earlier never reaches further.
fn plan(rows: [Row], height: Int) -> List<Step?> {
  var steps = List<Step?>.filled(rows.size + 1, none), end = rows.size
  steps[end] = Step { columns: 0, end }
  for start in reverse 0..rows.size {
    row = rows[start]
    while end > start and (steps[end] is none or rows[end - 1].bottom - row.top > height) {
      end -= 1
    }

    can_start = start == 0 or rows[start - 1].can_break_after
    if can_start and end - start >= row.min_rows and steps[end] is some(rest) {
      steps[start] = Step { columns: rest.columns + 1, end }
    }
  }

  steps
}
