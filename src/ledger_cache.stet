// Remembers which ledger the start of a passage's line stands for. That's the block's name with any
// spaces around it, so a line that's laid out like an earlier one needn't be split into words.
part proofs/ledger_cache

pub const longest_label = 16

// A label's bytes, each flipped by a line feed, and then zeros. A line has no line feed in it, so
// no two labels have the same key, and none has the key of an empty entry.
pub data Key { low: u64, high: u64 }

const line_feeds: u64 = 0x0a0a_0a0a_0a0a_0a0a

// The label is the first `size` of these sixteen bytes.
pub inline fn key_of(low: u64, high: u64, size: u64) -> Key {
  Key {
    low: first_bytes(low ^ line_feeds, size),
    high: first_bytes(high ^ line_feeds, max(size, 8) - 8),
  }
}

// The label that a key stands for.
pub spec fn Key.label(self) -> [u8] {
  opaque

  @label_from(0)
}

inline fn first_bytes(word: u64, count: u64) -> u64 {
  claim every at in 0..8 {
    byte_of(result, at) == if at < count { byte_of(word, at) } else { 0 }
  } by bits

  if count < 8 { word & ((u64(1) << (8 * count)) - 1) } else { word }
}

pub const no_ledger = u32.max_value()

type Entry { key: Key, ledger: u32 }

// A slot has the position of an entry, or 0, which is the empty one. Most slots stay empty, so that
// nearly every key is in the first that's tried.
const slots_per_entry = 8

pub type LedgerCache {
  entries: List<Entry> = [Entry { key: Key { low: 0, high: 0 }, ledger: no_ledger }],
  slot_bits: Int where 0 < it <= 20 = 6,
  slots: List<u16> = List.filled(1 << 6, 0),
}

// Each remembered label has the name of its ledger, with only spaces around it.
pub spec fn LedgerCache.is_right(self, ledger_names: [[u8]]) -> Bool {
  every entry in @entries {
    entry.ledger == no_ledger or ledger_names.get(entry.ledger) == entry.key.label().trim()
  }
}

// Whether it was told that this key stands for this ledger.
pub spec fn LedgerCache.has(self, key: Key, ledger: u32) -> Bool {
  ledger != no_ledger and @entries.has(Entry { key, ledger })
}

pub fn LedgerCache.new() -> LedgerCache {
  claim result.is_right([])

  LedgerCache {}
}

pub inline fn LedgerCache.first_slot(self, key: Key) -> u32 {
  u32(((key.low ^ key.high.rotate_left(29)) *% 0x9e37_79b9_7f4a_7c15) >> (64 - @slot_bits))
}

// It's `no_ledger` if the key isn't in that slot.
pub inline fn LedgerCache.ledger_in(self, slot: Size, key: Key) -> u32 {
  claim result == no_ledger or @has(key, result)

  entry = @entries[@slots[slot]]
  if ((entry.key.low ^ key.low) | (entry.key.high ^ key.high)) == 0 {
    entry.ledger
  } else {
    no_ledger
  }
}

// A key that doesn't find a slot in this many tries isn't remembered.
const tries = 4

pub fn LedgerCache.get(self, key: Key) -> u32? {
  claim if result is some(ledger) { @has(key, ledger) }

  for attempt in 0..tries {
    ledger = @ledger_in(Int(@first_slot(key)) ^ attempt, key)
    if ledger != no_ledger { return ledger }
  }

  none
}

pub fn LedgerCache.add(edit self, key: Key, ledger: u32) {
  claim @entries == old @entries or @entries == old @entries + [Entry { key, ledger }]

  position = u16.of(@entries.size) else return
  if @entries.size * slots_per_entry > @slots.size {
    @slot_bits += 2
    @slots = List.filled(1 << @slot_bits, 0)
    for earlier in 1..position { _ = @place(@entries[earlier].key, earlier) }
  }

  if @place(key, position) { @entries.push(Entry { key, ledger }) }
}

fn LedgerCache.place(edit self, key: Key, position: u16) -> Bool {
  for attempt in 0..tries {
    edit slot = @slots[Int(@first_slot(key)) ^ attempt]
    if slot == 0 {
      slot = position
      return true
    }
  }

  false
}
