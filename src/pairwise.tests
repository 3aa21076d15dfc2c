import ./samples { Run, Short, daily_block, expected_conflicts, short_block }

fn pairs(block: Block) -> List<(u32, u32)> {
  find(block).map(conflict => (conflict.leader, conflict.follower))
}

test "pairs are listed in order of time, with the earlier train first" {
  block = daily_block(3, [(0, 604, 606), (1, 602, 604), (2, 600, 602), (3, 609, 611)])
  expect pairs(block) == [(2, 1), (2, 0), (1, 0)]
}

test "a slow train conflicts with trains that aren't next behind it" {
  expect pairs(daily_block(0, [(0, 600, 660), (1, 610, 611), (2, 650, 651)])) == [(0, 1), (0, 2)]
}

test "the train before midnight leads the one after it" {
  expect pairs(daily_block(3, [(0, 1, 5), (1, 1430, 1439)])) == [(1, 0)]
  expect pairs(daily_block(3, [(0, 2, 5), (1, 1430, 1439)])) == []
}

test "trains that meet twice in a block are listed once" {
  block = daily_block(3, [(0, 600, 602), (0, 702, 704), (1, 603, 605), (1, 700, 701)])
  expect pairs(block) == [(0, 2)]
}

test "the pairwise finder matches the model" (headway: Short, runs: List<Run>) {
  block = short_block(headway, runs)
  expect find(block) == expected_conflicts(block)
}
