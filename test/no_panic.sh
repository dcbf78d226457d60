#!/bin/sh
# Releases and runs a separate program that says `must not panic`, and makes each call.
set -eu

package=$PWD
work=$(mktemp -d)
trap 'rm -rf "$work"' EXIT

stet new "$work/caller" tool empty
cd "$work/caller"
stet add "$package" layout/columns
cat > src/main.stet <<'END'
must not panic

import layout/columns { Block }

fn main() {
  links = [Block { lines: [20] }, Block { lines: [20] }]
  Console.print("height {columns.balance(links, 2).height}")
  Console.print("pages {columns.paginate(links, 2, 100).size}")
}
END

stet release -o out/caller
test "$(out/caller)" = "height 20
pages 1"
