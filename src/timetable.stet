// A timetable, and the headway rule. Times are minutes from the midnight that starts its first day.
// A timetable repeats after its last day, so a block's last train is followed by its first.

pub const minutes_per_day = 24 * 60

// About 1,900 years. A time plus a headway still fits in 32 bits.
pub const max_minutes = 1_000_000_000

pub type Minutes = Int where 0 <= it <= max_minutes

// `Minutes` in four bytes, since a network has millions of passages.
pub type Time = u32 where it <= max_minutes

// How long a timetable runs before it repeats.
pub type Period = Int where 1 <= it <= max_minutes

// One train's run through one block. `train` is a position in the timetable's list of trains.
pub data Passage { train: u32, enter: Time, leave: Time } where enter <= leave

pub fn Passage.new(train: u32, enter: Minutes, leave: Minutes) -> Passage {
  require enter <= leave

  Passage { train, enter: u32(enter), leave: u32(leave) }
}

// A passage that begins after the last day is among the first day's trains of the next run.
pub fn Passage.within(self, period: Period) -> Passage {
  if @enter < period { return self }

  enter = @enter % u32(period)
  Passage { train: @train, enter, leave: enter + (@leave - @enter) }
}

// A block's passages are in the order of their trains, so those of one train are next to each
// other. Each begins within the period, and may end after it.
pub data Block { name: Text, headway: Minutes, period: Period, passages: List<Passage> }
  where passages.size <= u32.max_value(),
    every passage in passages { passage.enter < period },
    every at in 1..passages.size { passages[at - 1].train <= passages[at].train }

pub data Timetable { trains: List<Text>, blocks: List<Block> }

// Two positions in a block's passages, of which the follower enters too soon after the leader.
pub data Conflict { leader: u32, follower: u32 }

// Passages are ordered by their entry times. Of two that enter together, the first to leave is the
// earlier, so that the order of the file only decides between passages with the same times.
pub fn Block.is_earlier(self, first: u32, second: u32) -> Bool {
  require first < @passages.size, second < @passages.size

  a = @passages[first]
  b = @passages[second]
  if a.enter != b.enter { return a.enter < b.enter }
  if a.leave != b.leave { return a.leave < b.leave }
  first < second
}

// The time at which the follower next enters behind the leader. That's in the next run of the
// timetable if it comes before the leader in this one.
pub fn Block.next_entry(self, leader: u32, follower: u32) -> Int {
  require leader < @passages.size, follower < @passages.size

  Int(@passages[follower].enter) + if @is_earlier(leader, follower) { 0 } else { @period }
}

// The minutes from the leader leaving to the follower entering. It's negative only if both are in
// the block at once.
pub fn Block.gap(self, leader: u32, follower: u32) -> Int {
  require leader < @passages.size, follower < @passages.size

  @next_entry(leader, follower) - @passages[leader].leave
}

// The headway rule. A gap that's exactly the headway is compliant.
pub fn Block.is_conflict(self, leader: u32, follower: u32) -> Bool {
  require leader < @passages.size, follower < @passages.size

  @gap(leader, follower) < @headway and @passages[leader].train != @passages[follower].train
}

// What a planner needs, whichever train is the earlier: one leaves a full headway before the other
// enters. The second passage is taken `runs` repeats of the timetable later.
spec fn keep_headway(block: Block, first: Passage, second: Passage, runs: Int) -> Bool {
  shift = runs * block.period
  first.leave + block.headway <= second.enter + shift
    or second.leave + shift + block.headway <= first.enter
}

// Trains that the rule passes keep the headway on every day, however often the timetable repeats.
pub proof fn no_danger_is_missed(block: Block, first: u32, second: u32, runs: Int) {
  require first < block.passages.size, second < block.passages.size
  require block.passages[first].train != block.passages[second].train
  require not block.is_conflict(first, second), not block.is_conflict(second, first)

  claim keep_headway(block, block.passages[first], block.passages[second], runs)
}

// Trains that the rule objects to really are too close, in this run or going into the next.
pub proof fn no_alarm_is_false(block: Block, leader: u32, follower: u32) {
  require leader < block.passages.size, follower < block.passages.size
  require block.is_conflict(leader, follower)

  claim not keep_headway(block, block.passages[leader], block.passages[follower], 0)
    or not keep_headway(block, block.passages[leader], block.passages[follower], 1)
}
