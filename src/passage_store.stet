// Holds passages in four bytes each, in a lane for each block. A lane is a list of chunks from one
// pool, so nothing is copied as it grows, and little room is spare.
import ./timetable { Passage, Time }

// A passage's word has how many trains it is after the lane's last, its entry time and its stay.
// One that doesn't fit is kept whole, and its word only marks its turn.
const stay_bits = 8
const enter_bits = 12
const train_shift = enter_bits + stay_bits
const most_trains_between = (1 << (32 - train_shift)) - 2
const kept_whole = u32.max_value()

const chunk_size = 64

// What's touched for each passage is kept apart from the rest, so that it takes little cache. A
// lane's last chunk is never full.
type LaneEnd { next_word: Size, last_train: u32 }
type LaneContents { chunks: List<u32> = [], whole: List<Passage> = [] }

pub type PassageStore {
  pool: List<u32> = [],
  contents: List<LaneContents> = [],
  ends: List<LaneEnd> = [],
}

pub fn PassageStore.new(expected_passages: Size) -> PassageStore {
  var store = PassageStore {}
  store.pool.reserve(expected_passages)
  store
}

// Returns the new lane's number.
pub fn PassageStore.add_lane(edit self) -> u32 {
  lane = u32(@ends.size)
  @contents.push(LaneContents {})
  @ends.push(LaneEnd { next_word: 0, last_train: 0 })
  @add_chunk(lane)
  lane
}

pub inline fn times_fit(enter: u32, leave: u32) -> Bool {
  (enter < 1 << enter_bits) & (enter <= leave) & (max(leave, enter) - enter < 1 << stay_bits)
}

// The low bits of a passage's word. They mean nothing unless the times fit.
pub inline fn pack_times(enter: u32, leave: u32) -> u32 {
  if times_fit(enter, leave) { (enter << stay_bits) | (leave - enter) } else { 0 }
}

// A lane's passages have to be added in the order of their trains.
pub fn PassageStore.add(edit self, lane: u32, passage: Passage) {
  fits = times_fit(passage.enter, passage.leave)
  if fits and @add_packed(passage.train, [lane], [pack_times(passage.enter, passage.leave)]) == 1 {
    return
  }

  @contents[lane].whole.push(passage)
  @add_word(lane, passage.train, kept_whole)
}

// Adds one train's passages, and returns how many. It stops at a number that isn't a lane's, or at
// a passage that has to be kept whole.
pub inline fn PassageStore.add_packed(edit self, train: u32, lanes: [u32], times: [u32]) -> Size {
  require times.size == lanes.size
  claim result <= lanes.size

  for at, lane in lanes {
    if lane >= @ends.size { return at }

    trains_between = train - @ends[lane].last_train
    if trains_between > most_trains_between { return at }
    @add_word(lane, train, (trains_between << train_shift) | times[at])
  }

  lanes.size
}

inline fn PassageStore.add_word(edit self, lane: u32, train: u32, word: u32) {
  at = @ends[lane].next_word
  @pool[at] = word
  @ends[lane] = LaneEnd { next_word: at + 1, last_train: train }
  if (at + 1) % chunk_size == 0 { @add_chunk(lane) }
}

fn PassageStore.add_chunk(edit self, lane: u32) {
  @contents[lane].chunks.push(u32(@pool.size / chunk_size))
  @ends[lane].next_word = @pool.size
  @pool.grow_by(chunk_size, 0)
}

pub fn PassageStore.size_of(self, lane: u32) -> Size {
  (@contents[lane].chunks.size - 1) * chunk_size + @ends[lane].next_word % chunk_size
}

// Passages that have been taken out of their words. Only the first `size` of each list count.
pub data Columns { size: Size, trains: List<u32>, enters: List<Time>, stays: List<Time> }

// A whole chunk is written at a time, so the lists have room for one more.
pub fn Columns.new(passage_count: Size) -> Columns {
  room = passage_count + chunk_size
  Columns {
    size: 0,
    trains: List.filled(room, 0),
    enters: List.filled(room, 0),
    stays: List.filled(room, 0),
  }
}

// Adds a lane's passages in the order in which they were stored. Their trains are numbered from
// `first_train`.
pub simd fn PassageStore.unpack(self, lane: u32, first_train: u32, edit out: Columns) {
  contents = @contents[lane]

  // The chunks are far apart, so they're all asked for before any is waited for.
  for chunk in contents.chunks {
    for row in 0..chunk_size / row_size { @pool.prefetch(Int(chunk) * chunk_size + row_size * row) }
  }

  var left = @size_of(lane), train = first_train, wholes_done = 0
  for chunk in contents.chunks {
    if left == 0 { break }

    words = @pool.chunk(chunk, chunk_size)
    first = out.size
    count = min(left, chunk_size)
    edit trains = out.trains[first..first + chunk_size]
    edit enters = out.enters[first..first + chunk_size]
    edit stays = out.stays[first..first + chunk_size]
    for at, word in words { enters[at] = (word >> stay_bits) % (1 << enter_bits) }
    for at, word in words { stays[at] = word % (1 << stay_bits) }
    if wholes_done == contents.whole.size {
      add_up_trains(words, train, edit trains)
    } else {
      var at = 0
      while at < count {
        if words[at] == kept_whole {
          whole = contents.whole[wholes_done]
          wholes_done += 1
          train = first_train + whole.train
          enters[at] = whole.enter
          stays[at] = whole.leave - whole.enter
        } else {
          train += words[at] >> train_shift
        }

        trains[at] = train
        at += 1
      }
    }

    train = trains[count - 1]
    out.size += count
    left -= count
  }
}

const row_size = 16

// Works out the train of each word of a chunk. A row of them is added up in four steps.
inline fn add_up_trains(words: [u32], train_before: u32, edit trains: [u32]) {
  require words.size == chunk_size, trains.size == chunk_size

  var earlier_rows = [train_before; row_size]
  for row in 0..chunk_size / row_size {
    var sums = [u32(0); row_size], moved = [u32(0); row_size]
    for k in 0..row_size { sums[k] = words[row * row_size + k] >> train_shift }
    for step in [1, 2, 4, 8] {
      for k in 0..row_size {
        moved[k] = if k >= step { sums[k - step] } else { 0 }
      }

      for k in 0..row_size { sums[k] += moved[k] }
    }

    for k in 0..row_size { sums[k] += earlier_rows[k] }
    for k in 0..row_size { trains[row * row_size + k] = sums[k] }
    for k in 0..row_size { earlier_rows[k] = sums[row_size - 1] }
  }
}
