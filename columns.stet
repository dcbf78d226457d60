// Pours ordered blocks into side-by-side columns of the least possible height, in one layout or on
// pages.

pub module

// A caller that says this too can only be released if each guard in the package is proved.
must not panic

import ./src/input
import ./src/paging
import ./src/rules { block_start }
import ./src/stacking
import ./src/stretches

pub type Block = input.Block
pub type Splits = input.Splits
pub type Problem = input.Problem
pub type PageProblem = paging.PageProblem
pub type Piece = stretches.Piece
pub type Stretch = stretches.Stretch
pub type Section = stacking.Section
pub type Layout = stacking.Layout

// Lays the blocks out in at most `column_count` columns, with each stretch as short as it can be.
pub fn balance(blocks: [Block], column_count: Int) -> Layout fails Problem {
  claim succeeds == input.is_acceptable(blocks, column_count)
  claim if fails input.Problem(problem) { input.is_first_problem(blocks, column_count, problem) }
  claim if succeeds {
    rules.are_stacked(
      blocks,
      result.sections,
      block_start(0),
      block_start(blocks.size),
      result.height,
    )
  }

  claim if succeeds {
    every section in result.sections { rules.is_section(blocks, column_count, section) }
  }

  claim terminates
  claim never panics

  input.check_input(blocks, column_count)
  stacking.stack(blocks, column_count)
}

// Lays the blocks out on pages that are at most `page_height` high. Each page in turn takes as many
// lines as it can, up to a block that's marked to start the next, and is balanced.
pub fn paginate(blocks: [Block], column_count: Int, page_height: Int) -> List<Layout>
    fails Problem | PageProblem {
  spec is_sound = input.is_acceptable(blocks, column_count)
  claim succeeds
    == (is_sound and page_height > 0 and rules.can_paginate(blocks, column_count, page_height))
  claim succeeds == (is_sound and page_height > 0 and rules.fit_pages(blocks, page_height))
  claim if fails input.Problem(problem) { input.is_first_problem(blocks, column_count, problem) }
  claim if fails paging.PageProblem(problem) {
    is_sound and paging.is_page_problem(blocks, page_height, problem)
  }

  claim if succeeds {
    rules.are_pages(
      blocks,
      column_count,
      page_height,
      result,
      block_start(0),
      block_start(blocks.size),
    )
  }

  claim if succeeds {
    every page in result { rules.is_full(blocks, column_count, page_height, page) }
  }

  claim terminates
  claim never panics

  input.check_input(blocks, column_count)
  paging.make_pages(blocks, column_count, page_height)
}
