#!/bin/sh
# Runs the built program's benchmark with a real clock, at its usual sizes and at chosen ones.
set -eu

expect_sizes() {
  sizes=$1
  shift
  "$PROGRAM" bench "$@" > out
  cat out
  test "$(awk 'NR > 1 { printf "%s ", $1 }' out)" = "$sizes "

  # The sweep is nearly 30 times as fast at 30,000 trains, so a busy machine won't fail this.
  awk 'END { exit !($NF + 0 > 8) }' out
}

expect_sizes '30 100 300 1,000 3,000 10,000 30,000'
expect_sizes '30 30,000' -n 30 -n 30000
