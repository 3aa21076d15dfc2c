#!/bin/sh
# Runs the built program's retime on 60,000 trains, and holds its answers against check's.
set -eu
. "$(dirname "$0")/helpers.sh"

# Each run takes about a second, so only a search that has become quadratic meets this limit.
run() { timeout 60 "$PROGRAM" "$@"; }

awk -f "$(dirname "$0")/fortnight.awk" > draft
for options in '--within 10' '--within 720' '--within 720 --spare 60'; do
  expect_code 1 run retime draft $options > list 2> summary
  cat summary
  cat draft | expect_code 1 run retime - $options --timetable > mended 2> err
  cat list summary | cmp - err

  # check has the same count, and names just the trains that are listed as still in conflict.
  expect_code 1 run check mended > conflicts 2> err
  after=$(cut -d ' ' -f 1 err)
  moved=$(grep -c ' min ' list | sed 's/...$/,&/')
  test "$(cat summary)" = "Trains moved: $moved. Conflicts: 47,022 before, $after after."
  awk '{ print $2; print $7 }' conflicts | sort -u > named
  awk '/still in conflict$/ { print $1 }' list | sort | cmp - named

  expect_code 1 run retime mended $options --timetable > again 2> err
  cmp again mended
  test "$(tail -n 1 err)" = "Trains moved: 0. Conflicts: $after before, $after after."
done

# K pushes each train two minutes later, which it can't go until the one above it has. So it takes a
# round for each train.
awk 'function at(block, t) { printf "%s %d:%02d %d:%02d\n", block, t / 60, t % 60, t / 60, t % 60 }
BEGIN {
  print "block Shared 3\nblock P0 3\nblock P1 3\nblock P2 3\ntrain K"
  for (t = 1; t < 60000; t++) at("P" t % 3, 3 * t - 1)
  for (t = 59999; t > 0; t--) { print "train T" t; at("Shared", 3 * t); at("P" t % 3, 3 * t) }
  print "day 126"
}' > chain

run retime chain --within 2 --keep K > list 2> summary
test "$(cat summary)" = 'Trains moved: 59,999. Conflicts: 59,999 before, 0 after.'
test "$(grep -c ' on day 1: 2 min later$' list)" = 59999
