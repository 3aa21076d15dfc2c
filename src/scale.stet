// Makes timetables of a given size for the benchmark. They grow by running for more days, so the
// traffic stays as dense, and the number of conflicts grows in step with the number of trains.
import random
import ./timetable { Block, Minutes, Passage, Timetable, minutes_per_day }

// The largest generated timetable's times are well within `Minutes`.
pub type TrainCount = Int where 1 <= it <= 10_000_000

// The headway of each block along the generated line.
const headways: List<Minutes> = [3, 2, 2, 4, 3]

// A busy line, with a train about every ten minutes around the clock. Trains join and leave along
// it, and fast ones catch up with slow ones.
pub fn generated(train_count: TrainCount, seed: u64) -> Timetable {
  var rng = random.new(seed), starts = List<Int>(), latest = 0
  for _ in 0..train_count {
    latest += rng.between(5, 15)
    starts.push(latest)
  }

  // Trains that were already in order would flatter the sweep's sort.
  rng.shuffle(edit starts)

  var passages = List.filled(headways.size, List<Passage>())
  period = (latest + 1).round_up(minutes_per_day)
  for train, start in starts {
    longest_stay = if rng.chance(0.3) { 2 } else { 5 }
    var enter = start
    for block in rng.below(2)..headways.size - rng.below(2) {
      leave = enter + rng.between(1, longest_stay)
      passages[block].push(Passage { train: u32(train), enter, leave }.within(period))
      enter = leave
    }
  }

  Timetable {
    trains: List.filled_by(train_count, train => "T{train + 1}"),
    blocks: List.filled_by(headways.size, at => {
      Block { name: "B{at + 1}", headway: headways[at], period, passages: passages[at] }
    }),
  }
}
