#!/bin/sh
# Runs the benchmarks, whose loads are too large for the plain version to follow. digests.txt has
# what they printed with a simpler scheduler, which kept its jobs in a binary tree. That's the one
# from before the tuning, with its stages rated as NOTES.md says. long_job's lines are from one that
# had no checkpoints, and rated each stage from all of those before it.
set -eu
out=$(mktemp -d)
trap 'rm -rf "$out"' EXIT

for name in nights unusual long_job; do
  stet build "bench/$name.stet" -o "$out/$name"
  "$out/$name" >>"$out/digests.txt"
done

diff test/digests.txt "$out/digests.txt"
