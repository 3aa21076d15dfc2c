import ./samples { daily_block }

test "a missing, reversed or misplaced pair is a disagreement" {
  block = daily_block(3, [])
  a = Conflict { leader: 0, follower: 1 }
  b = Conflict { leader: 0, follower: 2 }
  require_same(block, [a, b], [a, b])
  expect require_same(block, [a, b], [a]) fails Disagreement { block: "A" }
  expect require_same(block, [a], [Conflict { leader: 1, follower: 0 }]) fails Disagreement { .. }
  expect require_same(block, [a, b], [b, a]) fails Disagreement { .. }
}

test "each finder is given its own time" {
  for nanos in [0, 10, 110] { FineClock.nanos.answer_next(nanos) }
  agreed = find_twice(daily_block(3, []))
  expect agreed.sweep_ns == 10 and agreed.pairwise_ns == 100
}
