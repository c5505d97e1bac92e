#!/bin/bash
set -eu
# The buffer's shape doesn't change which pages come and go, so it mustn't multiply the work.

# Prints the processor time of a replay in milliseconds, which varies less than the time that passes.
cost() {
  local TIMEFORMAT=%3U
  { time "$PROGRAM" replay trace --format binary --memory 256M "$@" > report; } 2> seconds || return
  echo $((10#$(tr -dc 0-9 < seconds)))
}

expect_quick() {
  taken=$(cost "$@")
  echo "$*: $taken ms, against $usual ms"
  [ "$taken" -le $((8 * usual)) ]
}

# Nearly every access misses and evicts. In the second trace, each eviction also blanks an entry.
for pages in 10000000 4503599627370496; do
  "$PROGRAM" generate --pages $pages --accesses 400000 --format binary > trace
  usual=$(cost)
  for size in 1 4 16 64 256 1024 4096; do
    expect_quick --pages-per-entry $size
    for sets in 1 2 3; do
      expect_quick --ways $size --entries $((sets * size))
    done
  done
  expect_quick --pages-per-entry 4096 --ways 65536 --entries 16777216
done
