// How the store's words stand for its passages.
part of passage_store

// Each ledger's words are in its own chunks.
spec fn Ledgers.is_laid_out(self) -> Bool {
  @ends.size == @contents.size
    and @words.size == @contents.size
    and @pool.size == @owners.size * chunk_size
    and every ledger in 0..@ends.size { @has_its_words(ledger) and @has_room(ledger) }
}

spec fn Ledgers.has_its_words(self, ledger: Int) -> Bool {
  require 0 <= ledger < @contents.size, ledger < @words.size

  chunks = @contents[ledger].chunks
  words = @words[ledger]
  words.size <= chunks.size * chunk_size
    and (every nth in 0..chunks.size { @owners.get(chunks[nth]) == Owner { ledger, nth } })
    and every at in 0..words.size { @pool.get(place_of(chunks, at)) == words[at] }
}

spec fn Ledgers.has_room(self, ledger: Int) -> Bool {
  require 0 <= ledger < @contents.size, ledger < @words.size, ledger < @ends.size

  chunks = @contents[ledger].chunks
  chunks.size == @words[ledger].size / chunk_size + 1
    and @ends[ledger].next_word == place_of(chunks, @words[ledger].size)
}

spec fn place_of(chunks: [u32], at: Int) -> Int {
  (chunks.get(at / chunk_size) else 0) * chunk_size + at % chunk_size
}

spec fn Ledgers.holds(self, ledger: Int, passages: [Passage]) -> Bool {
  0 <= ledger < @words.size
    and ledger < @contents.size
    and ledger < @ends.size
    and @ends[ledger].last_train == last_train_before(passages, passages.size)
    and stand_for(@words[ledger], @contents[ledger].whole, passages)
}

spec fn last_train_before(passages: [Passage], at: Int) -> Int {
  if 0 < at <= passages.size { passages[at - 1].train } else { 0 }
}

spec fn stand_for(words: [u32], whole: [Passage], passages: [Passage]) -> Bool {
  words.size == passages.size
    and whole.size == words.count_of(kept_whole)
    and every at in 0..words.size {
      if words[at] == kept_whole {
        whole.get(words[..at].count_of(kept_whole)) == passages[at]
      } else {
        is_packed(words[at], last_train_before(passages, at), passages[at])
      }
    }
}

spec fn is_packed(word: u32, last_train: Int, passage: Passage) -> Bool {
  passage.train == last_train + (word >> train_shift)
    and passage.enter == (word >> stay_bits) % (1 << enter_bits)
    and passage.leave == passage.enter + word % (1 << stay_bits)
}

proof fn one_more_word(
  words: [u32],
  whole: [Passage],
  passages: [Passage],
  word: u32,
  passage: Passage,
) {
  require stand_for(words, whole, passages)
  require word == kept_whole or is_packed(word, last_train_before(passages, passages.size), passage)

  claim stand_for(
    words + [word],
    if word == kept_whole { whole + [passage] } else { whole },
    passages + [passage],
  )
}

// How many trains the first `count` words move on by.
spec fn trains_passed(words: [u32], count: Int) -> Int {
  decreases count

  if count <= 0 {
    0
  } else {
    trains_passed(words, count - 1) + ((words.get(count - 1) else 0) >> train_shift)
  }
}

spec fn is_unpacked(train: u32, enter: u32, stay: u32, first_train: Int, passage: Passage) -> Bool {
  train == first_train + passage.train
    and enter == passage.enter
    and stay == passage.leave - passage.enter
}

// Once all the whole passages have been taken, a chunk's trains are found just by adding up.
proof fn none_is_whole(
  words: [u32],
  whole: [Passage],
  passages: [Passage],
  done: Int,
  count: Int,
  chunk: [u32],
) {
  require stand_for(words, whole, passages),
    0 <= done,
    0 <= count <= chunk.size,
    done + count <= words.size
  require words[..done].count_of(kept_whole) == whole.size,
    every i in 0..count { chunk[i] == words[done + i] }

  claim words[..done + count].count_of(kept_whole) == whole.size
  claim every i in 0..count {
    is_packed(chunk[i], last_train_before(passages, done + i), passages[done + i])
  }

  claim every i in 0..count {
    passages[done + i].train == last_train_before(passages, done) + trains_passed(chunk, i + 1)
  }
}
