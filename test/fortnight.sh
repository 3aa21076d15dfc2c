#!/bin/sh
# Runs the built program on a network's timetable, from a file and through a pipe. The checksum is
# that of the report from before the program was tuned.
set -eu
. "$(dirname "$0")/helpers.sh"

awk -f "$(dirname "$0")/fortnight.awk" > timetable

for source in timetable -; do
  cat timetable | expect_code 1 "$PROGRAM" check "$source" > out 2> err
  cat err
  grep -q '^47,022 conflicts among 60,000 trains. Both methods agree' err
  test "$(cksum < out)" = '2582831696 4039007'
done

# The proofs stop short of the message, and leave out repeated names. So a mistake is put in the
# last of the file's pieces, and has to be named with its line.
expect_rejected() {
  awk -v text="$1" 'NR > 1200000 && $1 == "train" && !done {
    print; print (text == "again" ? $0 : text)
    print NR + split(text, added, "\n") > "line"; done = 1; next
  } { print }' timetable > damaged

  for source in damaged -; do
    cat damaged | expect_code 2 "$PROGRAM" check "$source" > out 2> err
    test ! -s out
    test "$(cat err)" = "headway: line $(cat line): $2"
  done
}

expect_rejected '  A-00 10:05 10:04' 'the train leaves this block before entering it'
expect_rejected 'A-00 9:05 9:04 # unusual' 'the train leaves this block before entering it'
expect_rejected '  A-00 20:00 07:00\n  A-01 20:30 20:35' \
  'the train leaves this block before leaving the previous one'
expect_rejected again 'a train with this name already starts on this day'
