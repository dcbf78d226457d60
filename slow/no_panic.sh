#!/bin/sh
# Releases and runs a separate program that says `must not panic`, and makes each call. Run it from
# the project's top. It proves the package again, which takes over a minute with no cache.
set -eu

package=$PWD
work=$(mktemp -d)
trap 'rm -rf "$work"' EXIT

stet new "$work/caller" tool empty
cd "$work/caller"
stet add "$package" layout/columns
cat > src/main.stet <<'END'
must not panic

import layout/columns { Block }

fn main() {
  links = [Block { lines: [20] }, Block { lines: [20] }]
  Console.print("height {columns.balance(links, 2).height}")
  Console.print("pages {columns.paginate(links, 2, 100).size}")

  // The release can't know this length, so it has to allow for any.
  for arg in Env.args() {
    length = arg.to_int() else return
    blocks = [Block { lines: [length] }, Block { lines: [1], spans_columns: true }]
    pages = columns.paginate(blocks, Int.max_value(), length) catch problem {
      Console.print("{problem}")
      return
    }

    Console.print("pages {pages.size}")
  }
}
END

stet release -o out/caller
test "$(out/caller)" = "height 20
pages 1"
test "$(out/caller 5 9223372036854775807)" = "height 20
pages 1
pages 2
the heights and margins add up to more than an Int holds"
