#!/bin/sh
# Runs each of README.md's examples as a program of its own, and compares what it prints with the
# text that's shown beneath it. They run within this folder, where the package is just `columns`,
# since adding it to another project would prove it all again.
set -eu

mkdir -p tmp
work=$(mktemp -d tmp/readme_XXXXXX)
trap 'rm -rf "$work"' EXIT

awk -v work="$work" '
  /^```stet$/ { file = work "/example" ++count ".stet"; next }
  /^```text$/ { file = work "/example" count ".txt"; next }
  /^```$/ { file = ""; next }
  file { sub("^import layout/columns", "import columns"); print > file }
' README.md

for example in "$work"/*.stet; do
  stet run "$example" > "$work/printed"
  diff "${example%.stet}.txt" "$work/printed"
done
