// Blocks for the tests of the rule and of both finders.
import ./timetable { Block, Conflict, Minutes, Passage, minutes_per_day }

// A block of a daily timetable, from each passage's train, entry time and leaving time.
pub fn daily_block(headway: Minutes, runs: [(u32, Minutes, Minutes)]) -> Block {
  passages = runs.map(((train, enter, leave)) => Passage(train, enter, leave))
  Block { name: "A", headway, period: minutes_per_day, passages }
}

// Generated blocks repeat every 12 minutes, so that ties, exact gaps, the end of the period and
// stays that outlast it all come up often.
const short_period = 12

pub type Short = Int where 0 <= it <= 15
type Start = Int where 0 <= it < short_period
pub data Run { is_new_train: Bool, enter: Start, stay: Short }

pub fn short_block(headway: Short, runs: [Run]) -> Block {
  var passages = List<Passage>(), train = u32(0)
  for run in runs {
    if run.is_new_train { train += 1 }
    passages.push(Passage(train, run.enter, run.enter + run.stay))
  }

  Block { name: "A", headway, period: short_period, passages }
}

// A model that calls none of the program's code. It writes out two runs of the timetable in order
// of time, and looks at everything that follows each passage of the first.
pub fn expected_conflicts(block: Block) -> List<Conflict> {
  var moves = List<(Int, Int, Int)>()
  for shift in [0, Int(block.period)] {
    for at, passage in block.passages {
      moves.push((passage.enter + shift, passage.leave + shift, at))
    }
  }

  moves.sort()
  var conflicts = List<Conflict>(), reported = List<(u32, u32)>()
  for rank, (_, leave, leader) in moves[..block.passages.size] {
    for (enter, _, follower) in moves[rank + 1..] {
      a = block.passages[leader].train
      b = block.passages[follower].train
      if enter - leave < block.headway and a != b and not reported.has((a, b)) {
        reported.extend([(a, b), (b, a)])
        conflicts.push(Conflict { leader: u32(leader), follower: u32(follower) })
      }
    }
  }

  conflicts
}
