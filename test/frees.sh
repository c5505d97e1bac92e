#!/bin/bash
set -eu
# Replays long traces with frees on the default machine.
source "$(dirname "$0")/cost.bash"

# Each of churn's faults comes with a free, which should cost about as much again.
"$PROGRAM" generate --pattern scan --pages 2000000 --accesses 2000000 > scan
"$PROGRAM" generate --pattern churn --pages 245000 --accesses 2000000 > churn
for ways in 8 1024; do
  usual=$(cost scan --ways $ways)
  expect_within $((8 * usual)) churn --ways $ways
done

# A memory that only filled would have room for all of these pages.
grep -E '^Full at first eviction +93\.[0-9]{3}% +-$' report
grep -E '^Full at the peak +93\.460% +93\.460%$' report
grep -E '^Pages freed +[0-9,]+ +1,755,000$' report
cat churn | "$PROGRAM" replay --ways 1024 | cmp - report

# Memory is full of pages that are close together, or else scattered. Then each of a thousand
# terabytes has one page used, and is freed. The first has all of the pages that are close together.
for pages in 1000000 4503599627370496; do
  "$PROGRAM" generate --pages $pages --accesses 1000000 > trace
  usual=$(cost trace)
  for ((start = 999 << 40; start >= 0; start -= 1 << 40)); do
    printf '%x\nF %x,%d\n' $start $start $((1 << 40))
  done >> trace
  printf 'F 0,18446744073709551615\n' >> trace
  expect_within $((8 * usual)) trace
  grep -E '^Full at the peak +(99\.9[0-9]{2}|100\.000)% +100\.000%$' report
  grep -E '^Full at the end +0\.000% +0\.000%$' report
done
