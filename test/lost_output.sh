#!/bin/sh
# Runs the built program's retime with a stream that can't be written.
set -eu
. "$(dirname "$0")/helpers.sh"

test -w /dev/full || { echo 'there is no /dev/full' > "$SKIP_FILE"; exit 0; }

printf 'block A 3\ntrain P\n  A 10:00 10:02\ntrain Q\n  A 10:03 10:05\n' > draft
printf 'block A 3\ntrain P\n  A 10:00 10:02\ntrain Q\n  A 10:05 10:07\n' > clear

expect_code 2 "$PROGRAM" retime draft --timetable > mended 2> /dev/full
cmp mended clear
expect_code 2 "$PROGRAM" retime draft --timetable > mended 2>&-
expect_code 2 "$PROGRAM" retime draft --timetable --within 0 > mended 2> /dev/full
expect_code 2 "$PROGRAM" retime draft --timetable > /dev/full
expect_code 2 "$PROGRAM" retime draft > /dev/full

# Only the summary is lost here.
expect_code 0 "$PROGRAM" retime draft > list 2> /dev/full
expect_code 1 "$PROGRAM" retime draft --within 0 > list 2> /dev/full
expect_code 0 "$PROGRAM" retime clear --timetable > mended 2> /dev/full
expect_code 0 "$PROGRAM" retime clear --timetable > mended 2>&-
