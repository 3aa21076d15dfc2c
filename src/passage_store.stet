// Holds passages in four bytes each, in a ledger for each block. A ledger is a list of chunks from
// one pool, so nothing is copied as it grows, and little room is spare.
part proofs/passage_store

import ./timetable { Passage, Time }

// A passage's word has how many trains it is after the ledger's last, its entry time and its stay.
// One that doesn't fit is kept whole, and its word only marks its turn.
const stay_bits = 8
const enter_bits = 12
const train_shift = enter_bits + stay_bits
const most_trains_between = (1 << (32 - train_shift)) - 2
const kept_whole = u32.max_value()

const chunk_size = 64

// What's touched for each passage is kept apart from the rest, so that it takes little cache. A
// ledger's last chunk is never full.
type LedgerEnd { next_word: Size, last_train: u32 }
type LedgerContents { chunks: List<u32> = [], whole: List<Passage> = [] }

type Ledgers {
  pool: List<u32> = [],
  contents: List<LedgerContents> = [],
  ends: List<LedgerEnd> = [],
  words: ProofOnly<List<List<u32>>> = proof_only([]),  // each ledger's, from all of its chunks
  owners: ProofOnly<List<Owner>> = proof_only([]),     // whose each chunk of the pool is
}

spec data Owner { ledger: Int, nth: Int }

pub type PassageStore {
  ledgers: Ledgers = Ledgers {},
  pub readonly added: ProofOnly<List<List<Passage>>> = proof_only([]),
}
  // Each ledger holds just the passages that were added to it.
  claim @ledgers.is_laid_out() and @added.size == @ledgers.ends.size
  claim every ledger, passages in @added { @ledgers.holds(ledger, passages) }

pub fn PassageStore.new(expected_passages: Size) -> PassageStore {
  claim result.added.is_empty()

  var store = PassageStore {}
  store.ledgers.pool.reserve(expected_passages)
  store
}

// Returns the new ledger's number.
pub fn PassageStore.add_ledger(edit self) -> u32 {
  claim result == old @added.size and @added == old @added + [[]]

  ledger = u32(@ledgers.ends.size)
  @ledgers.contents.push(LedgerContents {})
  @ledgers.ends.push(LedgerEnd { next_word: 0, last_train: 0 })
  @ledgers.words = proof_only(@ledgers.words + [[]])
  @ledgers.add_chunk(ledger)
  @added = proof_only(@added + [[]])
  ledger
}

pub inline fn times_fit(enter: u32, leave: u32) -> Bool {
  (enter < 1 << enter_bits) & (enter <= leave) & (max(leave, enter) - enter < 1 << stay_bits)
}

// The low bits of a passage's word.
pub type PackedTimes = u32 where it < 1 << train_shift

// They mean nothing unless the times fit.
pub inline fn pack_times(enter: u32, leave: u32) -> PackedTimes {
  claim if times_fit(enter, leave) {
    unpacked(0, result).enter == enter and unpacked(0, result).leave == leave
  }

  if times_fit(enter, leave) { (enter << stay_bits) | (leave - enter) } else { 0 }
}

pub spec fn unpacked(train: u32, times: u32) -> Passage {
  enter = (times >> stay_bits) % (1 << enter_bits)
  Passage { train, enter: u32(enter), leave: u32(enter + times % (1 << stay_bits)) }
}

// The ledgers, once a passage has been added to one of them.
pub spec fn with_passage(added: [[Passage]], ledger: Int, passage: Passage) -> [[Passage]] {
  if 0 <= ledger < added.size {
    added.with_item_at(ledger, added[ledger] + [passage])
  } else {
    added
  }
}

pub spec fn with_packed(
  added: [[Passage]],
  train: u32,
  ledgers: [u32],
  times: [PackedTimes],
  count: Int,
) -> [[Passage]] {
  require 0 <= count <= ledgers.size, count <= times.size
  decreases count
  claim result.size == added.size

  if count == 0 { return added }
  with_passage(
    with_packed(added, train, ledgers, times, count - 1),
    ledgers[count - 1],
    unpacked(train, times[count - 1]),
  )
}

// A ledger's passages have to be added in the order of their trains.
pub fn PassageStore.add(edit self, ledger: u32, passage: Passage) {
  claim @added == with_passage(old @added, ledger, passage)

  fits = times_fit(passage.enter, passage.leave)
  if fits
      and @add_packed(passage.train, [ledger], [pack_times(passage.enter, passage.leave)]) == 1 {
    return
  }

  spec whole = @ledgers.contents.get(ledger)?.whole else []
  @ledgers.contents[ledger].whole.push(passage)
  proof one_more_word(@ledgers.words[ledger], whole, @added[ledger], kept_whole, passage)
  @ledgers.add_word(ledger, passage.train, kept_whole)
  @added = proof_only(with_passage(@added, ledger, passage))
}

// Adds one train's passages, and returns how many. It stops at a number that isn't a ledger's, or
// at a passage that has to be kept whole.
pub inline fn PassageStore.add_packed(
  edit self,
  train: u32,
  ledgers: [u32],
  times: [PackedTimes],
) -> Size {
  require times.size == ledgers.size
  claim result <= ledgers.size
  claim every ledger in ledgers[..result] { ledger < @added.size }
  claim @added == with_packed(old @added, train, ledgers, times, result)

  for at, ledger in ledgers {
    invariant @ledgers.is_laid_out() and @added.size == @ledgers.ends.size
    invariant every other, passages in @added { @ledgers.holds(other, passages) }

    if ledger >= @ledgers.ends.size { return at }

    trains_between = train - @ledgers.ends[ledger].last_train
    if trains_between > most_trains_between { return at }

    word = (trains_between << train_shift) | times[at]
    spec passage = unpacked(train, times[at])
    proof one_more_word(
      @ledgers.words[ledger],
      @ledgers.contents[ledger].whole,
      @added[ledger],
      word,
      passage,
    )
    @ledgers.add_word(ledger, train, word)
    @added = proof_only(with_passage(@added, ledger, passage))
  }

  ledgers.size
}

inline fn Ledgers.add_word(edit self, ledger: u32, train: u32, word: u32) {
  proved require @is_laid_out(), ledger < @ends.size
  claim @is_laid_out(), @words == (old @words).with_item_at(ledger, (old @words)[ledger] + [word])
  claim @ends[ledger].last_train == train
  claim every other in 0..@ends.size {
    @contents[other].whole == (old @contents)[other].whole
      and (other == ledger or @ends[other] == (old @ends)[other])
  }

  at = @ends[ledger].next_word

  @pool[at] = word
  @ends[ledger] = LedgerEnd { next_word: at + 1, last_train: train }
  @words = proof_only(@words.with_item_at(ledger, @words[ledger] + [word]))

  if (at + 1) % chunk_size == 0 { @add_chunk(ledger) }
}

fn Ledgers.add_chunk(edit self, ledger: u32) {
  proved require @ends.size == @contents.size, @words.size == @contents.size, ledger < @ends.size
  proved require @pool.size == @owners.size * chunk_size,
    @words[ledger].size == @contents[ledger].chunks.size * chunk_size
  proved require every other in 0..@ends.size {
    @has_its_words(other) and (other == ledger or @has_room(other))
  }

  claim @is_laid_out(),
    @words == old @words,
    @ends[ledger].last_train == (old @ends)[ledger].last_train
  claim every other in 0..@ends.size {
    @contents[other].whole == (old @contents)[other].whole
      and (other == ledger or @ends[other] == (old @ends)[other])
  }

  @owners = proof_only(@owners + [Owner { ledger, nth: @contents[ledger].chunks.size }])
  @contents[ledger].chunks.push(u32(@pool.size / chunk_size))
  @ends[ledger].next_word = @pool.size
  @pool.grow_by(chunk_size, 0)
}

pub fn PassageStore.size_of(self, ledger: u32) -> Size {
  claim ledger < @added.size and result == @added[ledger].size

  (@ledgers.contents[ledger].chunks.size - 1) * chunk_size
    + @ledgers.ends[ledger].next_word % chunk_size
}

// Passages that have been taken out of their words. Only the first `size` of each list count.
pub data Columns { size: Size, trains: List<u32>, enters: List<Time>, stays: List<Time> }

// Whether they have this passage there, with its train numbered from `first_train`.
pub spec fn Columns.has_at(self, at: Int, first_train: Int, passage: Passage) -> Bool {
  0 <= at < min(@trains.size, min(@enters.size, @stays.size))
    and @trains[at] == first_train + passage.train
    and @enters[at] == passage.enter
    and @stays[at] == passage.leave - passage.enter
}

// They have all that the earlier ones had.
pub spec fn Columns.extends(self, earlier: Columns) -> Bool {
  @trains.size == earlier.trains.size
    and @enters.size == earlier.enters.size
    and @stays.size == earlier.stays.size
    and every at in 0..earlier.size {
      @trains.get(at) == earlier.trains.get(at)
        and @enters.get(at) == earlier.enters.get(at)
        and @stays.get(at) == earlier.stays.get(at)
    }
}

// A whole chunk is written at a time, so the lists have room for one more.
pub fn Columns.new(passage_count: Size) -> Columns {
  room = passage_count + chunk_size
  Columns {
    size: 0,
    trains: List.filled(room, 0),
    enters: List.filled(room, 0),
    stays: List.filled(room, 0),
  }
}

// Adds a ledger's passages in the order in which they were stored. Their trains are numbered from
// `first_train`.
pub simd fn PassageStore.unpack(self, ledger: u32, first_train: u32, edit out: Columns) {
  claim ledger < @added.size
    and out.size == old out.size + @added[ledger].size
    and out.extends(old out)
  claim every at, passage in @added[ledger] { out.has_at(old out.size + at, first_train, passage) }

  contents = @ledgers.contents[ledger]
  pool = @ledgers.pool[..]

  // The chunks are far apart, so they're all asked for before any is waited for.
  for chunk in contents.chunks {
    for row in 0..chunk_size / row_size { pool.prefetch(Int(chunk) * chunk_size + row_size * row) }
  }

  spec passages = @added[ledger]
  spec all_words = @ledgers.words[ledger]
  spec var done = 0
  prove @ledgers.has_its_words(ledger), @ledgers.has_room(ledger), @ledgers.holds(ledger, passages)

  var left = @size_of(ledger), train = first_train, wholes_done = 0
  for nth, chunk in contents.chunks {
    invariant done == min(nth * chunk_size, passages.size), left == passages.size - done
    invariant out.size == old out.size + done, out.extends(old out)
    invariant every i in 0..done { out.has_at(old out.size + i, first_train, passages[i]) }
    invariant train == first_train + last_train_before(passages, done)
    invariant wholes_done == all_words[..done].count_of(kept_whole)

    if left == 0 { break }

    words = pool.chunk(chunk, chunk_size)
    first = out.size
    count = min(left, chunk_size)
    prove every i in 0..count { words[i] == all_words[done + i] }

    edit trains = out.trains[first..first + chunk_size]
    edit enters = out.enters[first..first + chunk_size]
    edit stays = out.stays[first..first + chunk_size]
    for at, word in words { enters[at] = (word >> stay_bits) % (1 << enter_bits) }
    for at, word in words { stays[at] = word % (1 << stay_bits) }

    if wholes_done == contents.whole.size {
      add_up_trains(words, train, edit trains)
      proof none_is_whole(all_words, contents.whole, passages, done, count, words)
    } else {
      var at = 0
      while at < count {
        invariant 0 <= at <= count, train == first_train + last_train_before(passages, done + at)
        invariant wholes_done == all_words[..done + at].count_of(kept_whole)
        invariant every i in 0..at {
          is_unpacked(trains[i], enters[i], stays[i], first_train, passages[done + i])
        }

        if words[at] == kept_whole {
          whole = contents.whole[wholes_done]
          wholes_done += 1
          train = first_train + whole.train
          enters[at] = whole.enter
          stays[at] = whole.leave - whole.enter
        } else {
          train += words[at] >> train_shift
        }

        trains[at] = train
        at += 1
      }
    }

    train = trains[count - 1]

    out.size += count
    left -= count
    spec done += count
  }
}

const row_size = 16

// Works out the train of each word of a chunk. A row of them is added up in four steps.
inline fn add_up_trains(words: [u32], train_before: u32, edit trains: [u32]) {
  require words.size == chunk_size, trains.size == chunk_size
  claim every at in 0..chunk_size { trains[at] == train_before + trains_passed(words, at + 1) }

  var earlier_rows = [train_before; row_size]
  for row in 0..chunk_size / row_size {
    invariant every k in 0..row_size {
      earlier_rows[k] == train_before + trains_passed(words, row * row_size)
    }

    var sums = [u32(0); row_size], moved = [u32(0); row_size]
    for k in 0..row_size { sums[k] = words[row * row_size + k] >> train_shift }
    for round, step in [1, 2, 4, 8] {
      // Each lane has the sum for the `step` words that end with its own.
      invariant every k in 0..row_size {
        sums[k]
          == trains_passed(words, row * row_size + k + 1)
            - trains_passed(words, row * row_size + max(k + 1 - (1 << round), 0))
      }

      for k in 0..row_size {
        moved[k] = if k >= step { sums[k - step] } else { 0 }
      }

      for k in 0..row_size { sums[k] += moved[k] }
    }

    for k in 0..row_size { sums[k] += earlier_rows[k] }
    for k in 0..row_size { trains[row * row_size + k] = sums[k] }
    for k in 0..row_size { earlier_rows[k] = sums[row_size - 1] }
  }
}
