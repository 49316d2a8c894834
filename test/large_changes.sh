#!/bin/sh
# tests/large_changes.stet checks its own answers. It's built first, since it's slow otherwise.
set -eu
out=$(mktemp -d)
trap 'rm -rf "$out"' EXIT

stet build tests/large_changes.stet -o "$out/large_changes"
"$out/large_changes"
