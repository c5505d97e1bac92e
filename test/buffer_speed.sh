#!/bin/bash
set -eu
# The buffer's shape doesn't change which pages come and go, so it mustn't multiply the work.

# Prints the processor time of a replay in milliseconds, which varies less than the time that passes.
cost() {
  local TIMEFORMAT=%3U
  { time "$PROGRAM" replay trace --format binary --memory 256M "$@" > report; } 2> seconds || return
  echo $((10#$(tr -dc 0-9 < seconds)))
}

expect_quick() {
  taken=$(cost "$@")
  echo "$*: $taken ms, against $usual ms"
  [ "$taken" -le $((8 * usual)) ]
}

"$PROGRAM" generate --pages 4503599627370496 --accesses 400000 --format binary > trace
usual=$(cost)
expect_quick --pages-per-entry 4096
expect_quick --entries 8192 --ways 4096
