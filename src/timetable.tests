import ./samples { daily_block }

test "only a gap below the headway is a conflict" {
  expect daily_block(3, [(0, 600, 605), (1, 607, 610)]).is_conflict(0, 1)
  expect not daily_block(3, [(0, 600, 605), (1, 608, 610)]).is_conflict(0, 1)
  expect not daily_block(3, [(0, 600, 605), (1, 609, 610)]).is_conflict(0, 1)
}

test "with no headway, trains still can't share a block" {
  expect daily_block(0, [(0, 600, 605), (1, 604, 610)]).is_conflict(0, 1)
  expect not daily_block(0, [(0, 600, 605), (1, 605, 610)]).is_conflict(0, 1)
}

test "the gap across midnight is counted forwards" {
  block = daily_block(3, [(0, 1, 5), (1, 1430, 1439)])
  expect block.gap(1, 0) == 2 and block.is_conflict(1, 0)
  expect block.gap(0, 1) == 1425 and not block.is_conflict(0, 1)
}

test "of two trains that enter together, the first to leave is the earlier" {
  expect daily_block(0, [(0, 600, 605), (1, 600, 600)]).is_earlier(1, 0)
  expect daily_block(0, [(0, 600, 605), (1, 600, 605)]).is_earlier(0, 1)
}

test "a train doesn't conflict with itself" {
  expect not daily_block(3, [(0, 600, 605), (0, 606, 610)]).is_conflict(0, 1)
}
