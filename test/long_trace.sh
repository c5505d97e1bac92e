#!/bin/sh
set -eu
# Replays long scans on the default machine, whose counts can be worked out by hand.

scan() {
  "$PROGRAM" generate --pattern scan --pages "$1" --accesses "$2" --format binary |
    "$PROGRAM" replay --format binary > report
}

# These pages fit in memory but not in the buffer. After the first pass, a packed entry turns seven
# misses of every eight into hits: 200,000 + 49,800,000 / 8.
scan 200000 50000000
grep -E '^Buffer misses +6,425,000 +50,000,000$' report
grep -E '^Page faults +200,000 +200,000$' report
grep -E '^Evictions +0 +0$' report

# These don't fit in the 262,144 frames.
scan 1000000 2000000
grep -E '^Evictions +1,737,856 +1,737,856$' report
grep -E '^Full at first eviction +9[78]\.[0-9]{3}% +100\.000%$' report
