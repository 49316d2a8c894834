#!/bin/sh
# Runs the benchmarks, whose loads are too large for the plain version to follow. digests.txt has
# what they printed before the scheduler was tuned, when it kept its jobs in a binary tree.
set -eu
out=$(mktemp -d)
trap 'rm -rf "$out"' EXIT

for name in nights unusual; do
  stet build "bench/$name.stet" -o "$out/$name"
  "$out/$name" >>"$out/digests.txt"
done

diff test/digests.txt "$out/digests.txt"
