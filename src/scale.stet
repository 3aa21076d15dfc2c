// Makes timetables of a given size for the benchmark. They grow by running for more days, so the
// traffic stays as dense, and the number of conflicts grows in step with the number of trains.
import random
import ./timetable { Block, Minutes, Passage, Period, Plan, minutes_per_day }

// The largest generated timetable's times are well within `Minutes`.
pub type TrainCount = Int where 1 <= it <= 10_000_000

// The headway of each block along the generated line.
const headways: List<Minutes> = [3, 2, 2, 4, 3]

// A busy line, with a train about every ten minutes around the clock. Trains join and leave along
// it, and fast ones catch up with slow ones.
pub fn generated(train_count: TrainCount, seed: u64) -> List<Block> {
  var rng = random.new(seed), starts = List<Int>(), latest = 0
  for _ in 0..train_count {
    latest += rng.between(5, 15)
    starts.push(latest)
  }

  // Trains that were already in order would flatter the sweep's sort.
  rng.shuffle(edit starts)

  var passages = List.filled(headways.size, List<Passage>())
  period = (latest + 1).round_up(minutes_per_day)
  for train, start in starts {
    longest_stay = if rng.chance(0.3) { 2 } else { 5 }
    var enter = start
    for block in rng.below(2)..headways.size - rng.below(2) {
      leave = enter + rng.between(1, longest_stay)
      passages[block].push(Passage(u32(train), enter, leave).within(period))
      enter = leave
    }
  }

  List.filled_by(headways.size, at => Block("B{at + 1}", headways[at], period, passages[at]))
}

pub table CantRepeat | message: Str {
  no_trains          | "the timetable has no trains to scale"
  too_long           | "at that size, the timetable would run for more than 1,000,000,000 minutes"
}

// Runs a planner's timetable again and again, and keeps the first `train_count` trains of that.
pub fn repeated(plan: Plan, train_count: TrainCount) -> List<Block> fails CantRepeat {
  run_size = plan.train_count
  if run_size == 0 { fail :no_trains }

  runs = train_count.ceil_div(run_size)
  period = Period.of(runs * plan.period) else fail :too_long
  var blocks = List<Block>()
  for block in plan.blocks {
    var passages = List<Passage>()
    for run in 0..runs {
      shift = run * plan.period
      for passage in block.passages {
        train = run * run_size + passage.train
        if train >= train_count { break }
        leave = Minutes.of(passage.leave + shift) else fail :too_long
        passages.push(Passage(u32(train), passage.enter + shift, leave).within(period))
      }
    }

    blocks.push(Block(block.name, block.headway, period, passages))
  }

  blocks
}
