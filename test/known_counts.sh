#!/bin/sh
set -eu
# Replays traces that are too long for the plain version in the tests. The counts are those that the
# program gave before it was tuned, so they also pin the hash functions.

# Takes a pattern, its pages, accesses and format, and then the machine's options.
replay() {
  "$PROGRAM" generate --pattern "$1" --pages "$2" --accesses "$3" --format "$4" > trace
  format=$4
  shift 4
  "$PROGRAM" replay trace --format "$format" --json "$@" > report
  cat trace | "$PROGRAM" replay --format "$format" --json "$@" | cmp - report
}

# With no frees, memory is at its fullest at the end.
expect_counts() {
  counts="\"accesses\":$2,\"misses\":$3,\"faults\":$4,\"evictions\":$5,\"freed\":0"
  peaks="\"peak_resident\":$(($4 - $5))"
  [ "$1" = conventional ] || peaks="$peaks,\"peak_overflow\":[0-9]*"
  first="\"first_eviction\":{\"access\":$6,\"resident\":$7}"
  grep "\"$1\":{[^{]*{$counts,$peaks,$first" report
}

replay uniform 300000 3000000 binary
expect_counts hashed 3000000 2931795 566189 304234 574893 255982
expect_counts conventional 3000000 2989791 562652 300508 619637 262144

replay zipf 1200000 8000000 binary --ways 1024
expect_counts hashed 8000000 3675787 1310455 1048311 1134589 256028
expect_counts conventional 8000000 5010064 1309788 1047644 1173947 262144

replay zipf 100000 2000000 text \
  --memory 64M --entries 48 --ways 4 --pages-per-entry 32 --seed 7
expect_counts hashed 2000000 959595 445237 428853 52897 16054
expect_counts conventional 2000000 1633427 444806 428422 54365 16384

replay uniform 4503599627370496 500000 text \
  --memory 256M --main-frames 13 --overflow-frames 3 --candidates 2
expect_counts hashed 500000 500000 500000 434464 53579 53578
expect_counts conventional 500000 500000 500000 434464 65537 65536

# Stands for a program that updates a 2 MB array at random. Each number is exact in awk's floats.
awk 'BEGIN {
  for (i = 0; i < 100000; i++) {
    x = (x * 1664525 + 1013904223) % 4294967296
    for (k = 0; k < 6; k++) printf "I  %08x,3\n L 1fff000%03x,16\n", 1085880 + 4 * k, 8 * k
    printf " M %08x,8\n", 78000000 + int(x / 2048)
  }
}' > trace
"$PROGRAM" replay trace --memory 1M --entries 64 --json > report
cat trace | "$PROGRAM" replay --memory 1M --entries 64 --json | cmp - report
expect_counts hashed 1300000 52195 50754 50498 4251 255
expect_counts conventional 1300000 87934 50761 50505 4303 256
