// Shows that the pieces of a layout which follows the rules keep clear of each other.

import ../input { Block, are_well_formed }
import ../rules { Place, extent }
import ../stacking { Section }
import ../stretches { Piece }

pub spec fn bottom(piece: Piece) -> Int { piece.top + piece.height }

pub spec fn columns_of(section: Section) -> [List<Piece>] {
  match section {
    :full_width(piece) => [[piece]]
    :stretch(stretch) => stretch.columns
  }
}

// No piece of the section reaches below this limit.
pub spec fn ends_by(section: Section, limit: Int) -> Bool {
  every pieces in columns_of(section) {
    every piece in pieces { bottom(piece) <= limit }
  }
}

// The section's pieces are inside its extent, and each is beneath those before it in its column.
spec fn is_tidy(blocks: [Block], section: Section) -> Bool {
  extent(blocks, section).top <= extent(blocks, section).bottom
    and every pieces in columns_of(section) {
      every index, piece in pieces {
        extent(blocks, section).top <= piece.top <= bottom(piece) <= extent(blocks, section).bottom
          and every higher in 0..index { bottom(pieces[higher]) <= piece.top }
      }
    }
}

pub proof fn sections_run_down(
  blocks: [Block],
  column_count: Int,
  sections: [Section],
  first: Place,
  end: Place,
  height: Int,
) {
  require are_well_formed(blocks), rules.are_stacked(blocks, sections, first, end, height)
  require every section in sections { rules.is_section(blocks, column_count, section) }
  claim every section in sections { is_tidy(blocks, section) } by {
    section_is_tidy(blocks, column_count, section)
  }

  claim every later in 0..sections.size {
    every at in 0..later {
      extent(blocks, sections[at]).bottom <= extent(blocks, sections[later]).top
    }
  }

  claim every section in sections {
    extent(blocks, section).top >= 0 and extent(blocks, section).bottom <= height
  }
}

proof fn section_is_tidy(blocks: [Block], column_count: Int, section: Section) {
  require are_well_formed(blocks), rules.is_section(blocks, column_count, section)
  claim is_tidy(blocks, section)

  if section is :stretch(stretch) {
    prove every pieces in stretch.columns {
      every index, piece in pieces {
        stretch.top <= piece.top <= bottom(piece)
          and every higher in 0..index { bottom(pieces[higher]) <= piece.top }
      }
    } by {
      column_runs_down(blocks, pieces, stretch.top, stretch.height)
    }
  }
}

pub proof fn column_runs_down(blocks: [Block], pieces: [Piece], top: Int, height: Int) {
  require are_well_formed(blocks), rules.is_column(blocks, pieces, top, height)
  claim every piece in pieces { piece.height >= 0 }
  claim every later in 0..pieces.size {
    every at in 0..later { pieces[at].top + pieces[at].height <= pieces[later].top }
  }
}
