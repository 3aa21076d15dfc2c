// A timetable, and the headway rule. Times are minutes from the midnight that starts its first day.
// A timetable repeats after its last day, so a block's last train is followed by its first.
//
// A timetable has a shape for each job:
//
//   Network           What reading gives, and the one to pass around. It's packed, and is the only
//                     one with the trains' names. See src/network.stet.
//   Block             One block's passages, wrapped into the period, for finding conflicts. `check`
//                     unpacks one at a time, and `bench` times a list of them.
//   Plan              Every block's passages before they're wrapped, for repeating a timetable or
//                     comparing two.
//   list of Journey   The passages train by train, for moving trains. See src/journey.stet.
//
// Claims use one more, the Reading in src/meaning.stet, which is what the text means.

pub const minutes_per_day = 24 * 60

// About 1,900 years. A time plus a headway still fits in 32 bits.
pub const max_minutes = 1_000_000_000

pub type Minutes = Int where 0 <= it <= max_minutes

// `Minutes` in four bytes, since a network has millions of passages.
pub type Time = u32 where it <= max_minutes

// How long a timetable runs before it repeats.
pub type Period = Int where 1 <= it <= max_minutes

// One train's run through one block. `train` is a position in the timetable's list of trains.
pub data Passage { train: u32, enter: Time, leave: Time } where enter <= leave

pub fn Passage.new(train: u32, enter: Minutes, leave: Minutes) -> Passage {
  require enter <= leave

  Passage { train, enter: u32(enter), leave: u32(leave) }
}

// A passage that begins after the last day is among the first day's trains of the next run.
pub fn Passage.within(self, period: Period) -> Passage {
  if @enter < period { return self }

  enter = @enter % u32(period)
  Passage { train: @train, enter, leave: enter + (@leave - @enter) }
}

// A block's passages are in the order of their trains, so those of one train are next to each
// other. Each begins within the period, and may end after it. There's a list for each of their
// fields, which suits the finders' vector code.
pub data Block {
  name: Text,
  headway: Minutes,
  period: Period,
  trains: List<u32>,
  enters: List<Time>,
  stays: List<Time>,
}
  where trains.size <= u32.max_value(),
    enters.size == trains.size,
    stays.size == trains.size,
    every at in 0..trains.size { enters[at] < period },
    every at in 0..trains.size { is_in_time(enters[at], stays[at]) },
    every at in 1..trains.size { trains[at - 1] <= trains[at] }

// As a function, this is worked out in 32 bits, and so in vectors.
inline fn is_in_time(enter: Time, stay: Time) -> Bool { enter + stay <= max_minutes }

pub fn Block.new(name: Str, headway: Minutes, period: Period, passages: [Passage]) -> Block {
  // allow(slow-guard): it's one pass over the block, before any timing.
  Block {
    name,
    headway,
    period,
    trains: passages.map(passage => passage.train),
    enters: passages.map(passage => passage.enter),
    stays: passages.map(passage => passage.leave - passage.enter),
  }
}

pub fn Block.size(self) -> Size { @trains.size }

pub fn Block.leave(self, at: Size) -> u32 {
  require at < @size()

  @enters[at] + @stays[at]
}

pub fn Block.passage(self, at: Size) -> Passage {
  require at < @size()

  Passage { train: @trains[at], enter: @enters[at], leave: @leave(at) }
}

pub fn Block.passages(self) -> List<Passage> { List.filled_by(@size(), at => @passage(at)) }

// A timetable as its planner wrote it. A passage here may begin after the period, so each train's
// are still those of one run.
pub data Plan { train_count: Int, period: Period, blocks: List<PlannedBlock> }
pub data PlannedBlock { name: Text, headway: Minutes, passages: List<Passage> }

// Two positions in a block's passages, of which the follower enters too soon after the leader.
pub data Conflict { leader: u32, follower: u32 }

// Passages are ordered by their entry times. Of two that enter together, the first to leave is the
// earlier, so that the order of the file only decides between passages with the same times.
pub fn Block.is_earlier(self, first: u32, second: u32) -> Bool {
  require first < @size(), second < @size()

  if @enters[first] != @enters[second] { return @enters[first] < @enters[second] }
  if @stays[first] != @stays[second] { return @stays[first] < @stays[second] }
  first < second
}

// The time at which the follower next enters behind the leader. That's in the next run of the
// timetable if it comes before the leader in this one.
pub fn Block.next_entry(self, leader: u32, follower: u32) -> Int {
  require leader < @size(), follower < @size()

  Int(@enters[follower]) + if @is_earlier(leader, follower) { 0 } else { @period }
}

// The minutes from the leader leaving to the follower entering. It's negative only if both are in
// the block at once.
pub fn Block.gap(self, leader: u32, follower: u32) -> Int {
  require leader < @size(), follower < @size()

  @next_entry(leader, follower) - @leave(leader)
}

// The headway rule. A gap that's exactly the headway is compliant.
pub fn Block.is_conflict(self, leader: u32, follower: u32) -> Bool {
  require leader < @size(), follower < @size()

  @gap(leader, follower) < @headway and @trains[leader] != @trains[follower]
}

// What a planner needs, whichever train is the earlier: one leaves a full headway before the other
// enters. The second passage is taken `runs` repeats of the timetable later.
pub spec fn keep_headway(block: Block, first: Passage, second: Passage, runs: Int) -> Bool {
  shift = runs * block.period
  first.leave + block.headway <= second.enter + shift
    or second.leave + shift + block.headway <= first.enter
}

// Trains that the rule passes keep the headway on every day, however often the timetable repeats.
pub proof fn no_danger_is_missed(block: Block, first: u32, second: u32, runs: Int) {
  require first < block.size(), second < block.size()
  require block.trains[first] != block.trains[second]
  require not block.is_conflict(first, second), not block.is_conflict(second, first)

  claim keep_headway(block, block.passage(first), block.passage(second), runs)
}

// Trains that the rule objects to really are too close, in this run or going into the next.
pub proof fn no_alarm_is_false(block: Block, leader: u32, follower: u32) {
  require leader < block.size(), follower < block.size()
  require block.is_conflict(leader, follower)

  claim not keep_headway(block, block.passage(leader), block.passage(follower), 0)
    or not keep_headway(block, block.passage(leader), block.passage(follower), 1)
}
