// Blocks for the tests of the rule and of both finders.
import sim
import ./timetable { Block, Conflict, Minutes, Passage, max_minutes, minutes_per_day }

// A block of a daily timetable, from each passage's train, entry time and leaving time.
pub fn daily_block(headway: Minutes, runs: [(u32, Minutes, Minutes)]) -> Block {
  passages = runs.map(((train, enter, leave)) => Passage(train, enter, leave))
  Block("A", headway, minutes_per_day, passages)
}

// Generated blocks repeat every 12 minutes, so that ties, exact gaps, the end of the period and
// stays that outlast it all come up often.
const short_period = 12

pub type Short = Int where 0 <= it <= 15
type Start = Int where 0 <= it < short_period
pub data Run { is_new_train: Bool, enter: Start, stay: Short }

pub fn short_block(headway: Short, runs: [Run]) -> Block {
  var passages = List<Passage>(), train = u32(0)
  for run in runs {
    if run.is_new_train { train += 1 }
    passages.push(Passage(train, run.enter, run.enter + run.stay))
  }

  Block("A", headway, short_period, passages)
}

// A block on any scale of time. Many of its passages enter within a minute of where an earlier one
// stops being a danger, or of the period's end, since that's where rounded times would go wrong.
pub fn any_block(size: Size) -> Block {
  period = sim.one_of([1, 2, 97, 1440, 20_160, 65_536, 300_960, 1 + Sim.below(max_minutes)])
  usual_stay = sim.one_of([0, 3, 3, 40, period / 50])
  headway = sim.one_of([0, 1, 3, 3, period / 50, period / 2])
  long_stays = sim.one_of([0, 0, 1, 8])
  returns = sim.one_of([0, 0, 4])
  busy_span = sim.one_of([period, period, min(period, 30)])

  var passages = List<Passage>(), train = u32(0)
  for at in 0..size {
    near = match Sim.below(8) {
      0 if at > 0 => Int(passages[Sim.below(at)].enter)
      1 | 2 if at > 0 => passages[Sim.below(at)].leave + headway
      3 if Sim.below(4) == 0 => period - usual_stay
      else => Sim.below(busy_span)
    }

    enter = (near + Sim.below(3) - 1).floor_mod(period)
    is_long = Sim.below(64) < long_stays
    stay = Sim.below(1 + if is_long { sim.one_of([period, max_minutes]) } else { usual_stay })
    if Sim.below(16) >= returns { train += 1 }
    passages.push(Passage(train, enter, min(enter + stay, max_minutes)))
  }

  Block("A", headway, period, passages)
}

// A model that calls none of the program's code. It writes out two runs of the timetable in order
// of time, and looks at everything that follows each passage of the first.
pub fn expected_conflicts(block: Block) -> List<Conflict> {
  var moves = List<(Int, Int, Int)>()
  for shift in [0, Int(block.period)] {
    for at, passage in block.passages() {
      moves.push((passage.enter + shift, passage.leave + shift, at))
    }
  }

  moves.sort()
  var conflicts = List<Conflict>(), reported = List<(u32, u32)>()
  for rank, (_, leave, leader) in moves[..block.size()] {
    for (enter, _, follower) in moves[rank + 1..] {
      a = block.trains[leader]
      b = block.trains[follower]
      if enter - leave < block.headway and a != b and not reported.has((a, b)) {
        reported.extend([(a, b), (b, a)])
        conflicts.push(Conflict { leader: u32(leader), follower: u32(follower) })
      }
    }
  }

  conflicts
}
