// Prints a menu in columns. Heights are in lines of text.

import columns { Block, Piece, Stretch }

const column_count = 3
const column_width = 24

// The package only sees heights, so the text stays here, at the same index as its block.
data Item { block: Block, lines: List<Text> }

fn item(text: Str) -> Item {
  lines = text.lines().map(line => "{line}")
  Item { block: Block { lines: List.filled(lines.size, 1), margin_bottom: 1 }, lines }
}

fn banner(title: Str) -> Item {
  var made = item("== {title} ".pad_end(column_count * column_width, '='))
  made.block.spans_columns = true
  made
}

fn heading(title: Str) -> Item {
  Item {
    block: Block { lines: [1], margin_top: 1, keep_with_next: true },
    lines: [title.upper_ascii()],
  }
}

fn list(text: Str) -> Item {
  var made = item(text.replace(", ", "\n"))
  made.block = Block { ..made.block, splits: :anywhere, min_lines_before: 2, min_lines_after: 2 }
  made
}

fn menu() -> List<Item> {
  [
    banner("Lunch"),
    heading("Starters"),
    list("Leek soup, Potted shrimp, Beet salad"),
    heading("Mains"),
    list("Fish pie, Lamb stew, Barley risotto, Roast hen, Bean cassoulet, Mussels, Onion tart"),
    heading("Puddings"),
    list("Plum crumble, Lemon posset"),
    banner("Drinks"),
    heading("Hot"),
    list("Tea, Coffee, Cocoa"),
    heading("Cold"),
    list("Cider, Perry, Ginger beer, Lemonade, Apple juice, Water"),
  ]
}

fn draw(edit page: List<Text>, items: [Item], piece: Piece, column: Size) {
  for at, line in items[piece.block].lines[piece.first_line..piece.end_line] {
    page[piece.top + at] = page[piece.top + at].pad_end(column * column_width) + line
  }
}

fn explain(items: [Item], stretch: Stretch) -> Text {
  block = stretch.limiting_block else return "A stretch has no height."
  "A stretch needs {stretch.height} lines to hold the block that starts \"{items[block].lines[0]}\"."
}

fn main() {
  items = menu()
  layout = columns.balance(items.map(each => each.block), column_count)

  var page = List<Text>.filled(layout.height, ""), notes = List<Text>()
  for section in layout.sections {
    match section {
      :full_width(piece) => draw(edit page, items, piece, 0)
      :stretch(stretch) => {
        for column, pieces in stretch.columns {
          for piece in pieces { draw(edit page, items, piece, column) }
        }

        notes.push(explain(items, stretch))
      }
    }
  }

  Console.print("{page.join("\n")}\n\n{notes.join("\n")}")
}
