#!/bin/sh
# Runs the built program on a file that's being saved, with real redirections and a real clock.
set -eu

# Reading this takes long enough for a save to get further meanwhile.
awk 'BEGIN {
  print "# exported\nblock Z 3\ntrain X\n  Z 12:00 12:02"
  for (t = 0; t < 1000000; t++) print "train T" t
}' > top

# The save never gets as far as a train that conflicts with X. It gives up within a minute or so.
keep_saving() {
  count=0
  while test ! -e finished && test $((count += 1)) -lt 10000000; do printf '#' >> x.txt; done
}

expect_refused() {
  rm -f finished
  cp top x.txt
  keep_saving &
  code=0
  sh -c "$1" > out 2> err || code=$?
  touch finished
  wait
  cat err
  test "$code" = 2
  test ! -s out
  test "$(cat err)" = "headway: \"$2\": it has changed since it was read"
}

expect_refused '{ read -r header; "$PROGRAM" check -; } < x.txt' 'standard input'
expect_refused '"$PROGRAM" check - <> x.txt' 'standard input'
expect_refused '{ read -r header; "$PROGRAM" retime - --timetable; } < x.txt' 'standard input'

# A file at rest is read from where it had got to, even if it no longer has a name.
printf 'not a timetable\nblock Z 3\ntrain X\nZ 12:00 12:02\ntrain Y\nZ 12:03 12:03\n' > x.txt
code=0
{ read -r header; rm x.txt; "$PROGRAM" check -; } < x.txt > out || code=$?
test "$code" = 1
test "$(cat out)" = 'Z: X leaves 12:02, Y enters 12:03, gap 1 min, headway 3 min'
