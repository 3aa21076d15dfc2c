import ./samples { expected_conflicts }

type Few = Int where 1 <= it <= 200

test "a generated timetable has the trains that were asked for" (size: Few, seed: u64) {
  made = generated(size, seed)
  expect made.trains.size == size and made.blocks[2].passages.size == size
}

test "the seed decides the timetable" {
  expect generated(50, 1) == generated(50, 1) and generated(50, 1) != generated(50, 2)
}

// A benchmark without these would say little about whether the finders agree.
test "a generated timetable has conflicts, exact gaps and trains that run over midnight" {
  block = generated(600, 1).blocks[3]
  positions = List.filled_by(block.passages.size, at => u32(at))
  expect 30 <= expected_conflicts(block).size <= 300
  expect positions.any(a => positions.any(b => block.gap(a, b) == block.headway))
  expect generated(600, 1).blocks.any(each_block => {
    each_block.passages.any(run => run.enter / minutes_per_day < run.leave / minutes_per_day)
  })
}
