#!/bin/sh
set -eu
# Replays traces that are too long for the plain version in the tests. The counts are those that the
# program gave before it was tuned, so they also pin the hash functions.

# Takes a pattern, its pages, accesses and format, and then the machine's options.
replay() {
  "$PROGRAM" generate --pattern "$1" --pages "$2" --accesses "$3" --format "$4" > trace
  format=$4
  shift 4
  "$PROGRAM" replay trace --format "$format" --json "$@" > report
  cat trace | "$PROGRAM" replay --format "$format" --json "$@" | cmp - report
}

expect_counts() {
  counts="\"accesses\":$2,\"misses\":$3,\"faults\":$4,\"evictions\":$5"
  first="\"first_eviction\":{\"access\":$6,\"resident\":$7}"
  grep "\"$1\":{[^{]*{$counts,$first" report
}

replay uniform 300000 3000000 binary
expect_counts hashed 3000000 2931795 566189 304234 574893 255982
expect_counts conventional 3000000 2989791 562652 300508 619637 262144

replay zipf 1200000 8000000 binary --ways 1024
expect_counts hashed 8000000 3675787 1310455 1048311 1134589 256028
expect_counts conventional 8000000 5010064 1309788 1047644 1173947 262144

replay zipf 100000 2000000 text \
  --memory 64M --entries 48 --ways 4 --pages-per-entry 32 --seed 7
expect_counts hashed 2000000 959595 445237 428853 52897 16054
expect_counts conventional 2000000 1633427 444806 428422 54365 16384

replay uniform 4503599627370496 500000 text \
  --memory 256M --main-frames 13 --overflow-frames 3 --candidates 2
expect_counts hashed 500000 500000 500000 434464 53579 53578
expect_counts conventional 500000 500000 500000 434464 65537 65536
