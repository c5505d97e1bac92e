#!/bin/bash
set -eu
# Replays long traces with remaps on the default machine.

# A block of so many pages is used, given new addresses ten times over, and used again.
moving_block() {
  awk -v pages="$1" 'BEGIN {
    for (page = 0; page < pages; page++) printf "%x000\n", page
    for (page = 0; page < 10 * pages; page++) printf "N %x000 %x000\n", page, page + pages
    for (; page < 11 * pages; page++) printf "%x000\n", page
  }'
}

# With room to spare, only a page's first use is a fault.
moving_block 200000 > trace
"$PROGRAM" replay trace > report
grep -E '^Accesses +400,000$' report
grep -E '^Buffer misses +225,000 +400,000$' report
grep -E '^Page faults +200,000 +200,000$' report
grep -E '^Evictions +0 +0$' report
grep -E '^Pages freed +0 +0$' report
grep -E '^Full at the peak +76\.293% +76\.293%$' report

# This block fits at its first addresses, but on the hashed machine its moves evict.
moving_block 250000 > trace
"$PROGRAM" replay trace > report
grep -E '^First eviction at access +250,000 +-$' report
grep -E '^Full at first eviction +95\.367% +-$' report
grep -E '^Page faults +[0-9,]+ +250,000$' report
grep -E '^Pages freed +0 +0$' report
cat trace | "$PROGRAM" replay | cmp - report
