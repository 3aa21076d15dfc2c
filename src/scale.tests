import ./samples { daily_block, expected_conflicts }
import ./timetable { PlannedBlock }

type Few = Int where 1 <= it <= 200

test "a generated timetable has the trains that were asked for" (size: Few, seed: u64) {
  blocks = generated(size, seed)
  expect blocks.all(block => block.trains.all(train => train < size))
  expect blocks[2].trains == List.filled_by(size, train => u32(train))
}

test "the seed decides the timetable" {
  expect generated(50, 1) == generated(50, 1) and generated(50, 1) != generated(50, 2)
}

// A benchmark without these would say little about whether the finders agree.
test "a generated timetable has conflicts, exact gaps and trains that run over midnight" {
  block = generated(600, 1)[3]
  positions = List.filled_by(block.size(), at => u32(at))
  expect 30 <= expected_conflicts(block).size <= 300
  expect positions.any(a => positions.any(b => block.gap(a, b) == block.headway))
  expect generated(600, 1).any(each_block => {
    each_block.passages().any(run => run.enter / minutes_per_day < run.leave / minutes_per_day)
  })
}

fn plan_of(train_count: Int, blocks: [Block]) -> Plan {
  planned = blocks.map(block => {
    PlannedBlock { name: block.name, headway: block.headway, passages: block.passages() }
  })

  Plan { train_count, period: blocks[0].period, blocks: planned }
}

fn two_trains_at_midnight() -> Plan { plan_of(2, [daily_block(3, [(0, 1, 5), (1, 1430, 1439)])]) }

test "a repeated timetable runs on the following days, and stops at the size that was asked for" {
  expect repeated(two_trains_at_midnight(), 3)[0] == Block("A", 3, 2880, [
    Passage { train: 0, enter: 1, leave: 5 },
    Passage { train: 1, enter: 1430, leave: 1439 },
    Passage { train: 2, enter: 1441, leave: 1445 },
  ])
}

test "each run of a repeated timetable has the original's conflicts" {
  original = generated(40, 3)
  runs = each(1, 2, 5)
  for at, block in repeated(plan_of(40, original), 40 * runs) {
    expect expected_conflicts(block).size == runs * expected_conflicts(original[at]).size
  }
}

test "a timetable that's empty, or would run for too long, can't be repeated" {
  expect repeated(plan_of(0, [daily_block(3, [])]), 10) fails :no_trains
  long = Block { ..daily_block(3, []), period: 600_000_000 }
  expect repeated(plan_of(1, [long]), 2) fails :too_long
}
