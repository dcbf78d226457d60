// The terms of the claims in src/forcing.stet, and the lemmas that prove them.

part of forcing

import ../reach { are_ends }
import ../search { Row, are_starts, is_run, runs_down }

// Some choice of breaks gets the rows from `start` on into columns, and has none at `at`.
pub spec fn can_skip(rows: [Row], start: Int, at: Int, height: Int) -> Bool {
  decreases max(rows.size - start, 0)

  if start == at { return false }
  start == rows.size or any end in 0..rows.size + 1 {
    is_run(rows, start, end, height) and can_skip(rows, end, at, height)
  }
}

pub proof fn end_is_forced(rows: [Row], start: Int, height: Int) {
  claim not can_skip(rows, start, rows.size, height)
  decreases max(rows.size - start, 0)

  prove every end in 0..rows.size + 1 {
    if is_run(rows, start, end, height) { not can_skip(rows, end, rows.size, height) }
  } by {
    end_is_forced(rows, end, height)
  }
}

// Any way on from a usable break skips all those before it, and all that aren't usable.
proof fn unusable_are_skipped(
  rows: [Row],
  height: Int,
  can_start: [Bool],
  can_end: [Bool],
  start: Int,
) {
  require are_starts(rows, height, can_start), are_ends(rows, height, can_end)
  require 0 <= start <= rows.size, can_start[start], can_end[start]

  spec are_skipped = every at in 0..rows.size + 1 {
    if at < start or not (can_start[at] and can_end[at]) { can_skip(rows, start, at, height) }
  }

  claim are_skipped

  decreases rows.size - start

  if start < rows.size {
    prove every end in 0..rows.size + 1 {
      if is_run(rows, start, end, height) and can_start[end] { are_skipped }
    } by {
      unusable_are_skipped(rows, height, can_start, can_end, end)
    }
  }
}

// Columns that get to `start` have no break beyond it.
proof fn skips_from_the_first(rows: [Row], height: Int, can_end: [Bool], start: Int, at: Int) {
  require are_ends(rows, height, can_end), 0 <= start < at <= rows.size
  require can_end[start], can_skip(rows, start, at, height)
  claim can_skip(rows, 0, at, height)
  decreases start

  if start > 0 {
    prove every sooner in 0..start {
      if is_run(rows, sooner, start, height) and can_end[sooner] { can_skip(rows, 0, at, height) }
    } by {
      skips_from_the_first(rows, height, can_end, sooner, at)
    }
  }
}

// To skip a break takes a column that runs across it, from one usable break to another.
proof fn column_runs_across(
  rows: [Row],
  height: Int,
  can_start: [Bool],
  can_end: [Bool],
  start: Int,
  at: Int,
) {
  require are_starts(rows, height, can_start), are_ends(rows, height, can_end)
  require 0 <= start <= rows.size,
    at <= rows.size,
    can_end[start],
    can_skip(rows, start, at, height)

  spec is_crossed = any from in 0..at {
    can_start[from] and can_end[from] and any to in at + 1..rows.size + 1 {
      can_start[to] and can_end[to] and is_run(rows, from, to, height)
    }
  }

  claim can_start[start] and (start > at or is_crossed)

  decreases rows.size - start

  if start < rows.size {
    prove every end in 0..rows.size + 1 {
      if is_run(rows, start, end, height) and can_skip(rows, end, at, height) {
        can_start[start] and (start > at or is_crossed)
      }
    } by {
      column_runs_across(rows, height, can_start, can_end, end, at)
    }
  }
}

// No such column is shorter than one between the break's two neighbors. If that one has too few
// rows, the first neighbor has to have a longer column, which runs across the break as well.
proof fn neighbors_decide(
  rows: [Row],
  height: Int,
  can_start: [Bool],
  can_end: [Bool],
  before: Int,
  at: Int,
  after: Int,
) {
  require runs_down(rows), are_starts(rows, height, can_start), are_ends(rows, height, can_end)
  require 0 <= before < at < after <= rows.size
  require can_start[before], can_end[before], can_start[after], can_end[after]
  require every row in before + 1..after { row == at or not (can_start[row] and can_end[row]) }
  claim can_skip(rows, 0, at, height) == (rows[after - 1].bottom - rows[before].top <= height)

  if can_skip(rows, 0, at, height) {
    column_runs_across(rows, height, can_start, can_end, 0, at)
  } else if rows[after - 1].bottom - rows[before].top <= height {
    prove every end in 0..rows.size + 1 {
      if is_run(rows, before, end, height) and can_start[end] { can_skip(rows, 0, at, height) }
    } by {
      unusable_are_skipped(rows, height, can_start, can_end, max(end, after))
      skips_from_the_first(rows, height, can_end, before, at)
    }
  }
}
