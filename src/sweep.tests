import random
import ./pairwise
import ./plain_pairwise
import ./samples { Run, Short, any_block, daily_block, expected_conflicts, short_block }
import ./timetable { Passage, max_minutes }

test "the sweep matches the model" (headway: Short, runs: List<Run>) {
  block = short_block(headway, runs)
  expect find(block) == expected_conflicts(block)
}

test "the sweep matches the model on every block of three passages, in a period of three minutes" {
  var times = List<Passage>()
  for enter in 0..3 {
    for stay in 0..=4 { times.push(Passage(0, enter, enter + stay)) }
  }

  headway = each(0, 1, 2)
  last_train = each(u32(1), u32(2))
  for a in times {
    for b in times {
      for c in times {
        passages: List<Passage> = [a, Passage { ..b, train: 1 }, Passage { ..c, train: last_train }]
        block = Block("A", headway, 3, passages)
        expect find(block) == expected_conflicts(block)
      }
    }
  }
}

type Many = Int where 0 <= it <= 160

test "the sweep matches the plain finder, on any scale" (size: Many) {
  block = any_block(size)
  expect find(block) == plain_pairwise.find(block)
}

test "the sweep returns the plain finder's list for any block" (block: Block) {
  expect find(block) == plain_pairwise.find(block)
}

test "the sweep matches the pairwise finder on a busy day in no order" {
  var rng = random.new(1)
  block = daily_block(2, List.filled_by(3000, at => {
    enter = rng.below(1440)
    (u32(at * 9 / 10), enter, enter + rng.below(4))
  }))

  expect find(block) == pairwise.find(block)
}

test "the largest times and headway don't overflow" {
  passages: List<Passage> = [
    Passage { train: 0, enter: max_minutes - 1, leave: max_minutes },
    Passage { train: 1, enter: 0, leave: max_minutes },
  ]
  block = Block("A", max_minutes, max_minutes, passages)
  expect find(block) == [Conflict { leader: 1, follower: 0 }]
}

test "an empty block has no conflicts" { expect find(daily_block(3, [])) == [] }
