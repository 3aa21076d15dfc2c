#!/bin/sh
# Runs the benchmark at its usual sizes. Set PROGRAM to the built program, and use an empty folder.
set -eu

"$PROGRAM" bench > out
cat out
test "$(awk 'NR > 1 { printf "%s ", $1 }' out)" = '30 100 300 1,000 3,000 10,000 30,000 '

# The sweep is nearly 30 times as fast at the largest size, so a busy machine won't fail this.
awk 'END { exit !($NF + 0 > 8) }' out
