// The sweep's sort. It orders a block's passages by entry time, then by leaving time, and then by
// position.
import masks
import sorted/numbers
import ./timetable { Block }

// A passage is sorted as one number, its key. That has the entry time in its top 30 bits, then the
// stay, and then the position, in as many bits as the block's size needs.
const enter_shift = 34

pub data Layout {
  position_bits: Int where 0 <= it <= 32,
  has_stays: Bool,  // If one stay is too long for its key, all of them are left out.
}

pub inline fn enter_of(key: u64) -> u64 { key >> enter_shift }

pub inline fn Layout.leave_of(self, key: u64) -> u64 {
  enter_of(key) + ((key % (1 << enter_shift)) >> @position_bits)
}

pub inline fn Layout.position_of(self, key: u64) -> u32 {
  u32(key & ((u64(1) << @position_bits) - 1))
}

// Keys are tested this many at a time, so they're followed by as many spare ones, which sort last.
pub const stride = 32
const spare_key = u64.max_value()

pub data Entries { keys: List<u64>, layout: Layout }

// Up to this size, a sorting network is quicker than counting.
const few_passages = 80

pub simd fn sort(block: Block) -> Entries {
  require block.size() > 0

  size = block.size()
  var last_enter = u32(0), longest_stay = u32(0)
  for at in 0..size {
    last_enter = max(last_enter, block.enters[at])
    longest_stay = max(longest_stay, block.stays[at])
  }

  position_bits = Int(u32(size - 1).bit_width())
  has_stays = u64(longest_stay) >> (enter_shift - position_bits) == 0
  layout = Layout { position_bits, has_stays }

  var keys = List.filled(size + stride, spare_key)
  for position, enter in block.enters {
    stay = u64(if has_stays { block.stays[position] } else { 0 })
    keys[position] = (u64(enter) << enter_shift) | (stay << position_bits) | u64(position)
  }

  if not has_stays {
    keys[..size].sort_by(key => (enter_of(key), block.stays[layout.position_of(key)]))
  } else if few_passages < size <= u16.max_value() and deal(edit keys, last_enter) {
    tidy(edit keys)
  } else {
    numbers.sort_u64s(edit keys[..size])
  }

  Entries { keys, layout }
}

// With more keys than this in a slot, tidying could take longer than an ordinary sort.
const crowded_slot = 32

// A counting sort into slots of time, of which there are a few more than keys. Trains are spread
// out by their headways, so that leaves few keys out of order. If a slot is crowded, it
// changes nothing and returns false.
simd fn deal(edit keys_and_spares: List<u64>, last_enter: u32) -> Bool {
  require few_passages < keys_and_spares.size - stride <= u16.max_value()

  keys = keys_and_spares[..keys_and_spares.size - stride]
  width_bits = Int(u32(Int(last_enter) / (2 * keys.size)).bit_width())
  slot_shift = enter_shift + width_bits
  var counts = List.filled(((Int(last_enter) >> width_bits) + 1).round_up(stride), u8(0))
  var places_in_slot = List.filled(keys.size, u8(0))
  for at, key in keys {
    edit count = counts[Int(key >> slot_shift)]
    if count >= crowded_slot { return false }
    places_in_slot[at] = count
    count += 1
  }

  starts = totals_before(counts)
  var nearly_sorted = List.filled(keys.size + stride, spare_key)
  for at, key in keys {
    nearly_sorted[Int(starts[Int(key >> slot_shift)]) + places_in_slot[at]] = key
  }

  keys_and_spares = nearly_sorted
  true
}

// For each count, the sum of those before it. A row of them is added up in five steps.
inline fn totals_before(counts: [u8]) -> List<u16> {
  var totals = List.filled(counts.size, u16(0)), earlier_rows = [u16(0); stride], at: Size = 0
  while at + stride <= counts.size {
    var sums = [u16(0); stride], row = [u16(0); stride]
    for lane in 0..stride { sums[lane] = counts[at + lane] }
    for step in [1, 2, 4, 8, 16] {
      for lane in 0..stride {
        row[lane] = if lane >= step { sums[lane - step] } else { 0 }
      }

      for lane in 0..stride { sums[lane] += row[lane] }
    }

    for lane in 0..stride { sums[lane] += earlier_rows[lane] }
    for lane in 0..stride { totals[at + lane] = sums[lane] - counts[at + lane] }
    for lane in 0..stride { earlier_rows[lane] = sums[stride - 1] }
    at += stride
  }

  totals
}

// An insertion sort, which passes quickly over the keys that are in order.
simd fn tidy(edit keys: [u64]) {
  var first: Size = 0
  while first + stride < keys.size {
    var descents = u64(masks.bitmask_x32(lane => keys[first + lane] > keys[first + lane + 1]))
    while descents != 0 {
      // Moving a key back brings a larger one forward, which the next key may be below as well.
      var at = first + masks.first_set_bit(descents) + 1
      while keys[at - 1] > keys[at] {
        move_back(edit keys, at)
        at += 1
      }

      descents = masks.clear_first_set_bit(descents)
    }

    first += stride
  }
}

inline fn move_back(edit keys: [u64], from: Size) {
  require from < keys.size

  key = keys[from]
  var place = from
  while place > 0 and keys[place - 1] > key {
    keys[place] = keys[place - 1]
    place -= 1
  }

  keys[place] = key
}
