#!/bin/bash
set -eu
# A wide free should cost about what narrow frees of the same pages do.
source "$(dirname "$0")/cost.bash"

# Takes how many times as long the trace `wide` may take as `narrow`, and then the options.
expect_like_narrow() {
  usual=$(cost narrow "${@:2}")
  mv report narrow_report
  expect_within $(($1 * usual + 200)) wide "${@:2}"
  cmp report narrow_report
}

# A hundred pages of a terabyte are used at a time.
"$PROGRAM" generate --pages 268435456 --accesses 200000 > pages
awk '1; NR % 100 == 0 { print "F 0,1099511627776" }' pages > wide
awk '1; { live[NR % 100] = $0 } NR % 100 == 0 { for (i in live) print "F", live[i] }' pages > narrow
expect_like_narrow 4 --memory 64G

# A million pages are used once, and then only ten. Takes the size of each free but the first.
shrinking() {
  awk -v size="$1" 'BEGIN {
    for (page = 0; page < 1048576; page++) printf "%x000\n", page
    for (round = 0; round < 20000; round++) {
      print "F 0," (round == 0 ? "4294967296" : size)
      for (page = 0; page < 10; page++) printf "%x000\n", page
    }
  }'
}

shrinking 4294967296 > wide
shrinking 40960 > narrow
expect_like_narrow 4

# One page is used, in a large memory.
awk 'BEGIN { for (i = 0; i < 500000; i++) print "0\nF 0,2097152" }' > wide
awk 'BEGIN { for (i = 0; i < 500000; i++) print "0\nF 0,1048576" }' > narrow
expect_like_narrow 2 --memory 128G

# Pages are used at a stride and then freed, and the one below them stays. Then three pages come and
# go many times. Takes the stride in pages, and the size of their free, or nothing for one each.
reusing() {
  awk -v stride="$1" -v size="${2-}" 'BEGIN {
    for (i = 0; i <= 20000; i++) printf "%x000\n", i * stride
    print "F 1000,4611686018427387904"
    for (round = 0; round < 20000; round++) {
      for (i = 0; i < 3; i++) print live[i] = sprintf("%x000", 1 + (7 * round + 170 * i) % 512)
      if (size) print "F 1000," size; else for (i in live) print "F", live[i]
    }
  }'
}

# Neither the width, nor the memory, nor the pages that are gone may multiply the time.
for stride in 0 1 1021 65536; do
  reusing $stride > narrow
  for bits in 21 24 32 62; do
    reusing $stride $((1 << bits)) > wide
    echo "stride $stride, 2^$bits bytes"
    for memory in 1M 1G 128G; do expect_like_narrow 4 --memory $memory; done
  done
done

# Among many scattered pages, one at a time is used, and freed by a range of the given size.
scattered() {
  awk -v size="$1" '1; NR > 100000 { print "F " $0 "," size }' pages
}

"$PROGRAM" generate --pages 1099511627776 --accesses 400000 > pages
scattered 4096 > narrow
usual=$(cost narrow)
for bits in 18 20 22 24; do
  scattered $((1 << bits)) > wide
  echo "scattered, 2^$bits bytes"
  expect_within $((6 * usual + 200)) wide
done
