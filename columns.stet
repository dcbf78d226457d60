// Pours ordered blocks into side-by-side columns of the least possible height.

pub module

import ./src/input

pub type Block = input.Block
pub type Splits = input.Splits
pub type Problem = input.Problem
