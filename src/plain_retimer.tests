// Retiming at its plainest, from the words of the rule, which the tests compare the real one with.
import sim
import ./plain_reader
import ./samples { expected_conflicts }
import ./timetable { Block, Minutes, Passage, minutes_per_day }

// A train's times count from its own midnight.
pub data Call { block: Size, enter: Int, leave: Int }
pub data Train { name: Text, day: Int, calls: List<Call> }
pub data Draft { headways: List<Minutes>, last_day: Int, trains: List<Train> }

pub fn Draft.text(self) -> Text {
  var text = ""
  for at, headway in @headways { text.add("block B{at} {headway}\n") }
  for train in @trains {
    text.add("day {train.day}\ntrain {train.name}\n")
    for call in train.calls {
      text.add("  B{call.block} {clock(call.enter)} {clock(call.leave)}\n")
    }
  }

  text + "day {@last_day}\n"
}

fn clock(time: Int) -> Text { "{(time / 60).zero_pad(2)}:{(time % 60).zero_pad(2)}" }

// The blocks as they're meant, or none if a time is out of range.
fn Draft.blocks(self) -> List<Block>? {
  period = @last_day * minutes_per_day
  var passages = List.filled(@headways.size, List<Passage>())
  for at, train in @trains {
    midnight = (train.day - 1) * minutes_per_day
    for call in train.calls {
      if call.enter < 0 { return none }

      leave = try Minutes.of(midnight + call.leave)
      passages[call.block].push(Passage(u32(at), midnight + call.enter, leave).within(period))
    }
  }

  List.filled_by(@headways.size, at => Block("B{at}", @headways[at], period, passages[at]))
}

fn Draft.is_read_as_meant(self) -> Bool {
  read = plain_reader.parse(@text()) catch _ { return false }
  @blocks() == read.blocks
}

// The two trains of each conflict.
pub fn Draft.conflicts(self) -> List<(u32, u32)> {
  (@blocks() else panic("the draft's times are in range")).flat_map(block => {
    expected_conflicts(block).map(pair => (block.trains[pair.leader], block.trains[pair.follower]))
  })
}

pub fn Draft.has_conflict(self, train: Size) -> Bool {
  @conflicts().any(((leader, follower)) => leader == train or follower == train)
}

fn Draft.with_move(self, train: Size, move: Int) -> Draft {
  var moved = copy self
  for edit call in moved.trains[train].calls {
    call.enter += move
    call.leave += move
  }

  moved
}

fn Draft.smallest_move(self, train: Size, within: Int) -> Int? {
  for minutes in 1..=within {
    for move in [minutes, -minutes] {
      moved = @with_move(train, move)
      if moved.blocks() is not none and not moved.has_conflict(train) and moved.is_read_as_meant() {
        return move
      }
    }
  }

  none
}

// The spare minutes stop at the first that's not allowed. Any that would leave the train in
// conflict are then given back.
fn Draft.with_spare(self, train: Size, smallest: Int, within: Int, spare: Int) -> Int {
  step = smallest.sign()
  var move = smallest
  for _ in 0..spare {
    further = @with_move(train, move + step)
    if move.abs() == within or further.blocks() is none or not further.is_read_as_meant() { break }
    move += step
  }

  while @with_move(train, move).has_conflict(train) { move -= step }
  move
}

// The mended draft, and each train's move.
pub fn Draft.retimed(self, within: Int, spare: Int, kept: [Text]) -> (Draft, List<Int>) {
  var draft = copy self, moves = List.filled(@trains.size, 0), has_moved = true
  while has_moved {
    has_moved = false
    for train in reverse 0..@trains.size {
      if kept.has(@trains[train].name) or not draft.has_conflict(train) { continue }

      smallest = draft.smallest_move(train, within) else continue
      move = draft.with_spare(train, smallest, within, spare)
      draft = draft.with_move(train, move)
      moves[train] += move
      has_moved = true
    }
  }

  (draft, moves)
}

// A valid draft, whose trains are crowded round one time of day. Some pass a block twice, stand in
// one for longer than the timetable runs, or end at the latest time. Days share their trains'
// names.
pub fn any_draft(train_count: Int) -> Draft {
  last_day = sim.one_of([1, 1, 2, 3, 694_444])
  headways: List<Minutes> =
    List.filled_by(1 + Sim.below(4), _ => sim.one_of([0, 1, 2, 2, 3, 3, 3, 40]))
  starts = sim.one_of([[0, 1425], [600, 600], [1435, 1440], [2060, 2060]])
  spread = sim.one_of([5, 15, 30, 60])
  long_stays = sim.one_of([0, 0, 0, 3])
  var draft = Draft { headways, last_day, trains: [] }
  for _ in 0..train_count {
    var calls = List<Call>(), enter = sim.one_of(starts) + Sim.below(spread), leave = 0
    for _ in 0..sim.one_of([0, 1, 1, 1, 2, 2, 2, 3]) {
      stay = if Sim.below(16) < long_stays {
        sim.one_of([718, 725, 1438, 3000])
      } else {
        Sim.below(4)
      }

      leave = max(leave, enter + stay)
      calls.push(Call { block: Sim.below(headways.size), enter, leave })
      enter = sim.one_of([leave, leave, leave + 2, enter + 1])
    }

    day = sim.one_of([1, last_day])
    name = "T{draft.trains.count(train => train.day == day)}"
    draft.trains.push(Train { name, day, calls })
    if not draft.is_read_as_meant() { draft.trains[draft.trains.size - 1].calls.clear() }
  }

  draft
}
