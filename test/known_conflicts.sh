#!/bin/sh
# Runs the built program, $PROGRAM, on a timetable of 30,000 trains whose conflicts are known.
set -eu
. "$(dirname "$0")/helpers.sh"

# 240 trains a day, six minutes apart, which is exactly the headway behind each other. Every
# hundredth is a minute late, so it conflicts with the next in each of the four blocks.
awk 'function clock(t) { return sprintf("%02d:%02d", int(t / 60) % 24, t % 60) }
BEGIN {
  for (b = 0; b < 4; b++) print "block B" b, 3
  for (t = 0; t < 30000; t++) {
    if (t % 240 == 0) print "day", t / 240 + 1
    print "train T" t
    start = t % 240 * 6 + (t % 100 == 99)
    for (b = 0; b < 4; b++) print "B" b, clock(start + 3 * b), clock(start + 3 * b + 3)
  }
}' > timetable

expect_code 1 "$PROGRAM" check timetable > out 2> err
cat err
grep -q '^1,200 conflicts among 30,000 trains. Both methods agree' err
test "$(grep -c 'gap 2 min, headway 3 min$' out)" = 1200
test "$(head -n 1 out)" = \
  'B0: T99 leaves day 1 09:58, T100 enters day 1 10:00, gap 2 min, headway 3 min'
grep -qx 'B0: T29999 leaves day 125 23:58, T0 enters day 1 00:00, gap 2 min, headway 3 min' out
