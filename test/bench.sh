#!/bin/sh
# Runs the built program's benchmark with a real clock. slow/bench.sh runs it at its usual sizes.
set -eu

"$PROGRAM" bench -n 30 -n 30000 > out
cat out
test "$(awk 'NR > 1 { printf "%s ", $1 }' out)" = '30 30,000 '

# The sweep is nearly 30 times as fast at this size, so a busy machine won't fail this.
awk 'END { exit !($NF + 0 > 8) }' out
