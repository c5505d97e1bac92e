#!/bin/bash
set -eu
# The buffer's shape doesn't change which pages come and go, so it mustn't multiply the work.
source "$(dirname "$0")/cost.bash"

replay=(trace --format binary --memory 256M)

expect_quick() { expect_within $((8 * usual)) "${replay[@]}" "$@"; }

# Nearly every access misses and evicts. In the second trace, each eviction also blanks an entry.
for pages in 10000000 4503599627370496; do
  "$PROGRAM" generate --pages $pages --accesses 400000 --format binary > trace
  usual=$(cost "${replay[@]}")
  for size in 1 4 16 64 256 1024 4096; do
    expect_quick --pages-per-entry $size
    for sets in 1 2 3; do
      expect_quick --ways $size --entries $((sets * size))
    done
  done
  expect_quick --pages-per-entry 4096 --ways 65536 --entries 16777216
done
