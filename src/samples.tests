// Blocks for the tests of the rule and of both finders.
import ./timetable { Block, Minutes, Passage, minutes_per_day }

// A block of a daily timetable, from each passage's train, entry time and leaving time.
pub fn daily_block(headway: Minutes, runs: [(u32, Minutes, Minutes)]) -> Block {
  passages = runs.map(((train, enter, leave)) => Passage { train, enter, leave })
  Block { name: "A", headway, period: minutes_per_day, passages }
}
