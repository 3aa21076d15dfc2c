// The sweep's sort. It orders a block's passages by entry time, then by leaving time, and then by
// position.
part proofs/entry_order

import masks
import sorted/numbers
import ./listing { enters_first }
import ./timetable { Block, Time }

// A passage is sorted as one number, its key. That has the entry time in its top 30 bits, then the
// stay, and then the position, in as many bits as the block's size needs.
const enter_shift = 34

pub data Layout {
  position_bits: Int where 0 <= it <= 32,
  has_stays: Bool,  // If one stay is too long for its key, all of them are left out.
}

inline fn Layout.key_of(self, enter: Time, stay: u64, position: Size) -> u64 {
  proved require position < 1 << @position_bits, stay >> (enter_shift - @position_bits) == 0
  claim enter_of(result) == enter, @stay_in(result) == stay, @position_of(result) == position

  (u64(enter) << enter_shift) | (stay << @position_bits) | u64(position)
}

pub inline fn enter_of(key: u64) -> u64 { key >> enter_shift }

pub inline fn Layout.leave_of(self, key: u64) -> u64 {
  enter_of(key) + ((key % (1 << enter_shift)) >> @position_bits)
}

pub inline fn Layout.position_of(self, key: u64) -> u32 {
  u32(key & ((u64(1) << @position_bits) - 1))
}

// Keys are tested this many at a time, so they're followed by as many spare ones, which sort last.
pub const stride = 32
const spare_key = u64.max_value()

pub data Entries { keys: List<u64>, layout: Layout }

// These are the keys of all the block's passages, from the earliest to the latest.
pub spec fn are_in_order(block: Block, layout: Layout, keys: [u64]) -> Bool {
  keys.size == block.size()
    and (every key in keys { is_key(block, layout, key) })
    and (every position in 0..block.size() {
      any key in keys { layout.position_of(key) == position }
    })
    and every j in 0..keys.size {
      every i in 0..j {
        enters_first(block, layout.position_of(keys[i]), layout.position_of(keys[j]))
      }
    }
}

pub spec fn is_key(block: Block, layout: Layout, key: u64) -> Bool {
  position = layout.position_of(key)
  position < block.size()
    and enter_of(key) == block.enters[position]
    and layout.stay_in(key) == if layout.has_stays { block.stays[position] } else { 0 }
}

// Up to this size, a sorting network is quicker than counting.
const few_passages = 80

pub simd fn sort(block: Block) -> Entries {
  require block.size() > 0
  claim result.keys.size == block.size() + stride
  claim are_in_order(block, result.layout, result.keys[..block.size()])

  size = block.size()
  var last_enter = u32(0), longest_stay = u32(0)
  for at in 0..size {
    last_enter = max(last_enter, block.enters[at])
    longest_stay = max(longest_stay, block.stays[at])
  }

  position_bits = Int(u32(size - 1).bit_width())
  has_stays = u64(longest_stay) >> (enter_shift - position_bits) == 0
  layout = Layout { position_bits, has_stays }

  var keys = List.filled(size + stride, spare_key)
  for position, enter in block.enters {
    stay = u64(if has_stays { block.stays[position] } else { 0 })
    keys[position] = layout.key_of(enter, stay, position)
  }

  spec unsorted = keys
  prove are_unsorted_keys(block, layout, unsorted[..size])
  if not has_stays {
    keys[..size].sort_by(key => (enter_of(key), block.stays[layout.position_of(key)]))
    proof reordering_keeps_the_keys(block, layout, unsorted[..size], keys[..size])
  } else if few_passages < size <= u16.max_value() and deal(edit keys, last_enter) {
    tidy(edit keys)
    proof spares_aside(keys, unsorted, size)
  } else {
    numbers.sort_u64s(edit keys[..size])
    proof ascending_keys_are_in_order(block, layout, unsorted[..size], keys[..size])
  }

  Entries { keys, layout }
}

// With more keys than this in a slot, tidying could take longer than an ordinary sort.
const crowded_slot = 32

// A counting sort into slots of time, of which there are a few more than keys. Trains are spread
// out by their headways, so that leaves few keys out of order. If a slot is crowded, it
// changes nothing and returns false.
simd fn deal(edit keys_and_spares: List<u64>, last_enter: u32) -> Bool {
  require few_passages < keys_and_spares.size - stride <= u16.max_value()
  proved require is_reordered(keys_and_spares, keys_and_spares)
  claim if result {
    is_reordered(keys_and_spares, old keys_and_spares)
  } else {
    keys_and_spares == old keys_and_spares
  }

  keys = keys_and_spares[..keys_and_spares.size - stride]
  width_bits = Int(u32(Int(last_enter) / (2 * keys.size)).bit_width())
  slot_shift = enter_shift + width_bits
  var counts = List.filled(((Int(last_enter) >> width_bits) + 1).round_up(stride), u8(0))
  var places_in_slot = List.filled(keys.size, u8(0))
  for at, key in keys {
    prove slot_of(key, slot_shift) == key >> slot_shift
    edit count = counts[Int(key >> slot_shift)]
    if count >= crowded_slot { return false }
    places_in_slot[at] = count
    count += 1
  }

  starts = totals_before(counts)
  var nearly_sorted = List.filled(keys.size + stride, spare_key)
  for at, key in keys {
    invariant every place in 0..nearly_sorted.size {
      nearly_sorted[place] == spare_key
        or place < keys.size and any i in 0..at {
          dealt_to(keys, slot_shift, counts, places_in_slot, i) == place
        }
    }

    invariant every other: u64 {
      nearly_sorted.count_of(other)
        == keys[..at].count_of(other) + if other == spare_key { keys.size + stride - at } else { 0 }
    }

    prove slot_of(key, slot_shift) == key >> slot_shift
    proof no_place_is_shared(keys, slot_shift, counts, places_in_slot, at)
    nearly_sorted[Int(starts[Int(key >> slot_shift)]) + places_in_slot[at]] = key
  }

  prove keys_and_spares == keys + List.filled(stride, spare_key)
  prove every other: u64 {
    nearly_sorted.count_of(other) == keys_and_spares.count_of(other)
  }

  keys_and_spares = nearly_sorted
  true
}

// For each count, the sum of those before it. A row of them is added up in five steps.
inline fn totals_before(counts: [u8]) -> List<u16> {
  proved require counts.size % stride == 0
  claim result.size == counts.size
  claim every at in 0..counts.size { result[at] == total_of(counts, at) }

  var totals = List.filled(counts.size, u16(0)), earlier_rows = [u16(0); stride], at: Size = 0
  while at + stride <= counts.size {
    invariant at % stride == 0, at <= counts.size, totals.size == counts.size
    invariant every k in 0..stride { earlier_rows[k] == total_of(counts, at) }

    var sums = [u16(0); stride], row = [u16(0); stride]
    for lane in 0..stride { sums[lane] = counts[at + lane] }
    for round, step in [1, 2, 4, 8, 16] {
      // Each lane has the sum of the `step` counts that end with its own.
      invariant every k in 0..stride {
        sums[k]
          == total_of(counts, at + k + 1) - total_of(counts, at + max(k + 1 - (1 << round), 0))
      }

      for lane in 0..stride {
        row[lane] = if lane >= step { sums[lane - step] } else { 0 }
      }

      for lane in 0..stride { sums[lane] += row[lane] }
    }

    for lane in 0..stride { sums[lane] += earlier_rows[lane] }
    for lane in 0..stride { totals[at + lane] = sums[lane] - counts[at + lane] }
    for lane in 0..stride { earlier_rows[lane] = sums[stride - 1] }
    at += stride
  }

  totals
}

// An insertion sort, which passes quickly over the keys that are in order.
simd fn tidy(edit keys: [u64]) {
  proved require is_reordered(keys, keys), keys.size > stride
  claim is_reordered(keys, old keys), is_ascending(keys[..keys.size - stride])

  var first: Size = 0
  while first + stride < keys.size {
    invariant is_ascending(keys[..first + 1])

    // The keys up to `done` are in order, and none from there on has moved since the test.
    spec tested = keys
    spec var done = first
    var descents = u64(masks.bitmask_x32(lane => keys[first + lane] > keys[first + lane + 1]))
    while descents != 0 {
      invariant is_ascending(keys[..done + 1])
      invariant every i in done..keys.size { keys[i] == tested[i] }
      invariant every i in done..first + stride {
        tested[i] <= tested[i + 1] or has_bit(descents, i - first)
      }

      // Moving a key back brings a larger one forward, which the next key may be below as well.
      var at = first + masks.first_set_bit(descents) + 1
      prove every i in done..at - 1 { keys[i] <= keys[i + 1] }
      while keys[at - 1] > keys[at] {
        invariant is_ascending(keys[..max(at, done + 1)])

        move_back(edit keys, at)
        at += 1
      }

      spec done = max(done, at)
      descents = masks.clear_first_set_bit(descents)
    }

    first += stride
  }
}

inline fn move_back(edit keys: [u64], from: Size) {
  require from < keys.size
  proved require is_ascending(keys[..from])
  claim is_permutation(keys, old keys), is_ascending(keys[..from + 1])
  claim every at in from + 1..keys.size { keys[at] == (old keys)[at] }

  key = keys[from]
  var place = from
  while place > 0 and keys[place - 1] > key {
    keys[place] = keys[place - 1]
    place -= 1
  }

  keys[place] = key
}
