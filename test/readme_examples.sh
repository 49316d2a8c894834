#!/bin/sh
# Runs each program in README.md, and compares what it prints with the block that follows it.
set -eu
mkdir -p tmp
out=$(mktemp -d tmp/readme_XXXXXX)
trap 'rm -rf "$out"' EXIT

# Inside its own folder, the package is imported without a scope.
sed 's|^import crew/refine|import refine|' README.md | awk -v out="$out" '
  /^```stet/ { name = out "/example_" ++count; file = name ".stet"; next }
  /^```text/ && name { file = name ".txt"; name = ""; next }
  /^```/ { file = "" }
  file { print > file }
'

for program in "$out"/*.stet; do
  stet run "$program" >"$out/printed"
  diff "${program%.stet}.txt" "$out/printed"
done
