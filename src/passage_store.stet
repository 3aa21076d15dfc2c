// Holds passages in four bytes each, in a lane for each block. A lane is a chain of chunks from one
// pool, so nothing is copied as it grows, and little room is spare.
import hint
import ./timetable { Passage }

// A passage's word has how many trains it is after the lane's last, its entry time and its stay.
// One that doesn't fit is kept whole, and its word only marks its turn.
const stay_bits = 8
const enter_bits = 12
const train_shift = enter_bits + stay_bits
const most_trains_between = (1 << (32 - train_shift)) - 2
const kept_whole = u32.max_value()

// A full chunk's last word is the number of the next.
const chunk_size = 64
const per_chunk = chunk_size - 1

type LaneEnd { next_word: Size, last_train: u32 }
type LaneStart { first_chunk: u32, full_chunks: Size, whole: List<Passage> }

pub type PassageStore {
  pool: List<u32> = [],
  starts: List<LaneStart> = [],
  ends: List<LaneEnd> = [],
}

pub fn PassageStore.new(expected_passages: Size) -> PassageStore {
  var store = PassageStore {}
  store.pool.reserve(expected_passages)
  store
}

// Returns the new lane's number.
pub fn PassageStore.add_lane(edit self) -> u32 {
  @starts.push(LaneStart { first_chunk: u32(@pool.size / chunk_size), full_chunks: 0, whole: [] })
  @ends.push(LaneEnd { next_word: @pool.size, last_train: 0 })
  @pool.grow_by(chunk_size, 0)
  u32(@ends.size - 1)
}

pub inline fn times_fit(enter: u32, leave: u32) -> Bool {
  (enter < 1 << enter_bits) & (enter <= leave) & (max(leave, enter) - enter < 1 << stay_bits)
}

// The low bits of a passage's word. They mean nothing unless the times fit.
pub inline fn pack_times(enter: u32, leave: u32) -> u32 {
  if times_fit(enter, leave) { (enter << stay_bits) | (leave - enter) } else { 0 }
}

// A lane's passages have to be added in the order of their trains.
pub fn PassageStore.add(edit self, lane: u32, passage: Passage) {
  fits = times_fit(passage.enter, passage.leave)
  if fits and @add_packed(passage.train, [lane], [pack_times(passage.enter, passage.leave)]) == 1 {
    return
  }

  @starts[lane].whole.push(passage)
  @add_word(lane, passage.train, kept_whole)
}

// Adds one train's passages, and returns how many. It stops at a number that isn't a lane's, or at
// a passage that has to be kept whole.
pub inline fn PassageStore.add_packed(edit self, train: u32, lanes: [u32], times: [u32]) -> Size {
  require times.size == lanes.size
  claim result <= lanes.size

  for at, lane in lanes {
    if lane >= @ends.size { return at }

    trains_between = train - @ends[lane].last_train
    if trains_between > most_trains_between { return at }
    @add_word(lane, train, (trains_between << train_shift) | times[at])
  }

  lanes.size
}

inline fn PassageStore.add_word(edit self, lane: u32, train: u32, word: u32) {
  at = @ends[lane].next_word
  @pool[at] = word
  @ends[lane] = LaneEnd { next_word: at + 1, last_train: train }
  if (at + 1) % chunk_size == per_chunk { @add_chunk(lane) }
}

fn PassageStore.add_chunk(edit self, lane: u32) {
  hint.no_inline()
  @pool[@ends[lane].next_word] = u32(@pool.size / chunk_size)
  @ends[lane].next_word = @pool.size
  @starts[lane].full_chunks += 1
  @pool.grow_by(chunk_size, 0)
}

pub fn PassageStore.size_of(self, lane: u32) -> Size {
  @starts[lane].full_chunks * per_chunk + @ends[lane].next_word % chunk_size
}

// Passes on a lane's passages, in the order in which they were added.
pub inline fn PassageStore.each(self, lane: u32, handle: fn(Passage)) {
  var chunk = @starts[lane].first_chunk, left = @size_of(lane), train = u32(0), wholes_done = 0
  while left > 0 {
    words = @pool.chunk(chunk, chunk_size)
    chunk = words[per_chunk]
    for line in 0..chunk_size / 16 { @pool.prefetch(Int(chunk) * chunk_size + 16 * line) }

    for word in words[..min(left, per_chunk)] {
      enter = (word >> stay_bits) % (1 << enter_bits)
      passage = if word == kept_whole {
        wholes_done += 1
        @starts[lane].whole[wholes_done - 1]
      } else {
        Passage {
          train: train + (word >> train_shift),
          enter,
          leave: enter + word % (1 << stay_bits),
        }
      }

      train = passage.train
      handle(passage)
    }

    left = max(left - per_chunk, 0)
  }
}
