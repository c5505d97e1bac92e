#!/bin/sh
set -eu
# Replays more accesses than a 32-bit stamp can count, so that both memories renumber theirs. The
# counts are those that the program gave before it was tuned, when its stamps had 64 bits.
# Run it with PROGRAM set to a build. It takes about half a minute on four quiet cores.

report=$("$PROGRAM" generate --pages 300000 --accesses 4500000000 --format binary |
  "$PROGRAM" replay --format binary)
echo "$report" | grep -E '^Buffer misses +4,390,786,377 +4,484,638,293$'
echo "$report" | grep -E '^Page faults +570,868,476 +568,034,775$'
echo "$report" | grep -E '^Evictions +570,606,521 +567,772,631$'
