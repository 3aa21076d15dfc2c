#!/bin/sh
# Runs the built program on a network's timetable, from a file and through a pipe. The checksum is
# that of the report from before the program was tuned.
set -eu

awk -f "$(dirname "$0")/fortnight.awk" > timetable

for source in timetable -; do
  code=0
  cat timetable | "$PROGRAM" check "$source" > out 2> err || code=$?
  cat err
  test "$code" = 1
  grep -q '^47,022 conflicts among 60,000 trains. Both methods agree' err
  test "$(cksum < out)" = '2582831696 4039007'
done
