// Remembers which lane the start of a passage's line stands for. That's the block's name with any
// spaces around it, so a line that's laid out like an earlier one needn't be split into words.
part proofs/lane_cache

pub const longest_label = 16

// A label's bytes, each flipped by a line feed, and then zeros. A line has no line feed in it, so
// no two labels have the same key, and none has the key of an empty entry.
pub data Key { low: u64, high: u64 }

const line_feeds: u64 = 0x0a0a_0a0a_0a0a_0a0a

// The label is the first `size` of these sixteen bytes.
pub inline fn key_of(low: u64, high: u64, size: u64) -> Key {
  Key {
    low: first_bytes(low ^ line_feeds, size),
    high: first_bytes(high ^ line_feeds, max(size, 8) - 8),
  }
}

// The label that a key stands for.
pub spec fn Key.label(self) -> [u8] {
  opaque

  @label_from(0)
}

inline fn first_bytes(word: u64, count: u64) -> u64 {
  claim every at in 0..8 {
    byte_of(result, at) == if at < count { byte_of(word, at) } else { 0 }
  } by bits

  if count < 8 { word & ((u64(1) << (8 * count)) - 1) } else { word }
}

pub const no_lane = u32.max_value()

type Entry { key: Key, lane: u32 }

// A slot has the position of an entry, or 0, which is the empty one. Most slots stay empty, so that
// nearly every key is in the first that's tried.
const slots_per_entry = 8

pub type LaneCache {
  entries: List<Entry> = [Entry { key: Key { low: 0, high: 0 }, lane: no_lane }],
  slot_bits: Int where 0 < it <= 20 = 6,
  slots: List<u16> = List.filled(1 << 6, 0),
}

// Each remembered label has the name of its lane, with only spaces around it.
pub spec fn LaneCache.is_right(self, lane_names: [[u8]]) -> Bool {
  every entry in @entries {
    entry.lane == no_lane or lane_names.get(entry.lane) == entry.key.label().trim()
  }
}

// Whether it was told that this key stands for this lane.
pub spec fn LaneCache.has(self, key: Key, lane: u32) -> Bool {
  lane != no_lane and @entries.has(Entry { key, lane })
}

pub fn LaneCache.new() -> LaneCache {
  claim result.is_right([])

  LaneCache {}
}

pub inline fn LaneCache.first_slot(self, key: Key) -> u32 {
  u32(((key.low ^ key.high.rotate_left(29)) *% 0x9e37_79b9_7f4a_7c15) >> (64 - @slot_bits))
}

// It's `no_lane` if the key isn't in that slot.
pub inline fn LaneCache.lane_in(self, slot: Size, key: Key) -> u32 {
  claim result == no_lane or @has(key, result)

  entry = @entries[@slots[slot]]
  if ((entry.key.low ^ key.low) | (entry.key.high ^ key.high)) == 0 { entry.lane } else { no_lane }
}

// A key that doesn't find a slot in this many tries isn't remembered.
const tries = 4

pub fn LaneCache.get(self, key: Key) -> u32? {
  claim if result is some(lane) { @has(key, lane) }

  for attempt in 0..tries {
    lane = @lane_in(Int(@first_slot(key)) ^ attempt, key)
    if lane != no_lane { return lane }
  }

  none
}

pub fn LaneCache.add(edit self, key: Key, lane: u32) {
  claim @entries == old @entries or @entries == old @entries + [Entry { key, lane }]

  position = u16.of(@entries.size) else return
  if @entries.size * slots_per_entry > @slots.size {
    @slot_bits += 2
    @slots = List.filled(1 << @slot_bits, 0)
    for earlier in 1..position { _ = @place(@entries[earlier].key, earlier) }
  }

  if @place(key, position) { @entries.push(Entry { key, lane }) }
}

fn LaneCache.place(edit self, key: Key, position: u16) -> Bool {
  for attempt in 0..tries {
    edit slot = @slots[Int(@first_slot(key)) ^ attempt]
    if slot == 0 {
      slot = position
      return true
    }
  }

  false
}
