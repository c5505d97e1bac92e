#!/bin/sh
set -eu
# Runs the built program on traces that span many blocks.

# The lines vary in length, so some cross the end of a block.
seq 1 1000000 > trace
"$PROGRAM" replay trace --page-size 1 --memory 2M > report
grep -E '^Accesses +1,000,000$' report
grep -E '^Page faults +1,000,000 +1,000,000$' report
cat trace | "$PROGRAM" replay --page-size 1 --memory 2M | cmp - report

# Cores beyond the four stages only decode.
for cores in 1 8; do
  STET_CORES=$cores "$PROGRAM" replay trace --page-size 1 --memory 2M | cmp - report
done

# A named pipe has a path, but no size.
mkfifo pipe
timeout 60 sh -c 'cat trace > pipe' &
"$PROGRAM" replay pipe --page-size 1 --memory 2M | cmp - report
wait

# Each of these holds one number, but gives its size as 0 or as a whole page.
for file in /proc/sys/kernel/pid_max /sys/devices/system/cpu/kernel_max; do
  if [ -r $file ]; then "$PROGRAM" replay $file | grep -E '^Accesses +1$'; fi
done

# Takes a damaged trace on standard input, and the message that it should get.
expect_refusal() {
  code=0
  "$PROGRAM" replay > out 2> err || code=$?
  [ "$code" = 1 ]
  [ ! -s out ]
  grep -F "$1" err
}

{ cat trace; echo oops; } | expect_refusal 'line 1000001: expected'
expect_refusal 'line 1: longer than 1 MiB' < /dev/zero
