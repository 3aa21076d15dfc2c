#!/bin/sh
# Runs the built program on a file that's being saved, with real redirections and a real clock.
set -eu
. "$(dirname "$0")/helpers.sh"

top='block Z 3
train X
  Z 12:00 12:02'

# The save never gets as far as a train that conflicts with X. It gives up after about a minute.
keep_saving() {
  for _ in $(seq 1200); do
    test ! -e finished || return 0
    echo '# more' >> x.txt
    sleep 0.05
  done
}

stop_saving() { touch finished; wait; }
trap stop_saving EXIT

expect_refused() {
  rm -f finished
  printf '# exported\n%s\n' "$top" > x.txt
  keep_saving &
  expect_code 2 sh -c "$1" > out 2> err
  stop_saving
  cat err
  test ! -s out
  test "$(cat err)" = "headway: \"$2\": it has changed since it was read"
}

expect_refused '"$PROGRAM" check x.txt' x.txt
expect_refused '"$PROGRAM" check - < x.txt' 'standard input'
expect_refused '{ read -r header; "$PROGRAM" check -; } < x.txt' 'standard input'
expect_refused '"$PROGRAM" check - <> x.txt' 'standard input'
expect_refused '{ read -r header; "$PROGRAM" retime - --timetable; } < x.txt' 'standard input'

# A file at rest is read from where it had got to, even if it no longer has a name.
printf 'not a timetable\n%s\ntrain Y\n  Z 12:03 12:03\n' "$top" > x.txt
{ read -r header; rm x.txt; expect_code 1 "$PROGRAM" check -; } < x.txt > out
test "$(cat out)" = 'Z: X leaves 12:02, Y enters 12:03, gap 1 min, headway 3 min'
