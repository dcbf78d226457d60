// The rules of a layout, which the claims are stated in. Nothing here runs, or calls code that
// does.

import ./input { Block }

pub spec fn is_split_point(block: Block, lines_before: Int) -> Bool {
  match block.splits {
    :nowhere => false
    :anywhere => true
    :after(points) => any point in points { point == lines_before }
  }
}

// Adjoining margins merge into the larger one.
pub spec fn gap(above: Block, below: Block) -> Int { max(above.margin_bottom, below.margin_top) }
