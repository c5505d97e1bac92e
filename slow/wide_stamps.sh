#!/bin/sh
set -eu
# Replays a short scan in a memory of more than 2^31 frames, for which main picks 64-bit stamps.
# Run it with PROGRAM set to a build. It uses little memory, but the host has to promise it 17 GB.

report=$("$PROGRAM" generate --pattern scan --pages 64 --accesses 192 |
  "$PROGRAM" replay --memory 8193G --entries 8)
echo "$report" | grep -E '^Frames +2,147,745,792 '
echo "$report" | grep -E '^Buffer misses +64 +192$'
echo "$report" | grep -E '^Page faults +64 +64$'
