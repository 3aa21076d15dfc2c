import ./plain_pairwise
import ./samples { Run, Short, any_block, daily_block, expected_conflicts, short_block }
import ./timetable { Minutes }

fn pairs(block: Block) -> List<(u32, u32)> {
  find(block).map(conflict => (conflict.leader, conflict.follower))
}

test "pairs are listed in order of time, with the earlier train first" {
  block = daily_block(3, [(0, 604, 606), (1, 602, 604), (2, 600, 602), (3, 609, 611)])
  expect pairs(block) == [(2, 1), (2, 0), (1, 0)]
}

test "a slow train conflicts with trains that aren't next behind it" {
  expect pairs(daily_block(0, [(0, 600, 660), (1, 610, 611), (2, 650, 651)])) == [(0, 1), (0, 2)]
}

test "the train before midnight leads the one after it" {
  expect pairs(daily_block(3, [(0, 1, 5), (1, 1430, 1439)])) == [(1, 0)]
  expect pairs(daily_block(3, [(0, 2, 5), (1, 1430, 1439)])) == []
}

test "trains that meet twice in a block are listed once" {
  block = daily_block(3, [(0, 600, 602), (0, 702, 704), (1, 603, 605), (1, 700, 701)])
  expect pairs(block) == [(0, 2)]
}

test "the pairwise finder matches the model" (headway: Short, runs: List<Run>) {
  block = short_block(headway, runs)
  expect find(block) == expected_conflicts(block)
}

type Several = Int where 0 <= it <= 100

test "the plain finder matches the model" (headway: Short, runs: List<Run>) {
  block = short_block(headway, runs)
  expect plain_pairwise.find(block) == expected_conflicts(block)
}

test "rounding the times loses no pair, on any scale" (size: Several) {
  block = any_block(size)
  expect find(block) == plain_pairwise.find(block)
}

test "the pairwise finder returns the plain one's list for any block" (block: Block) {
  expect find(block) == plain_pairwise.find(block)
}

test "a lone conflict is found wherever its passages are among the groups and rows" {
  size = 2 * row_size + 3
  quiet: List<(u32, Minutes, Minutes)> = List.filled_by(size, at => (u32(at), 20 * at, 20 * at + 2))
  follower = each(0, 1, 15, 16, 17, 31, 32, 47, 48, 63, 64, 66)
  for leader in 0..size {
    if leader == follower { continue }

    var runs = copy quiet
    runs[follower] = (u32(follower), 20 * leader + 4, 20 * leader + 6)
    expect pairs(daily_block(3, runs)) == [(u32(leader), u32(follower))]
  }
}
