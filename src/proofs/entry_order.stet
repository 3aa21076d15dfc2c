// The terms and lemmas of the sort's proof.
part of entry_order

spec fn is_ascending(keys: [u64]) -> Bool {
  every j in 0..keys.size {
    every i in 0..j { keys[i] <= keys[j] }
  }
}

// The keys have only been reordered, and the spares are where they were.
spec fn is_reordered(keys: [u64], original: [u64]) -> Bool {
  keys.size == original.size
    and is_permutation(keys, original)
    and every at in max(keys.size - stride, 0)..keys.size { keys[at] == spare_key }
}

spec fn Layout.stay_in(self, key: u64) -> Int { (key % (1 << enter_shift)) >> @position_bits }

proof fn keys_compare_by_parts(layout: Layout, a: u64, b: u64) {
  require a <= b

  claim enter_of(a) <= enter_of(b)
  claim if enter_of(a) == enter_of(b) { layout.stay_in(a) <= layout.stay_in(b) } by bits
  claim if enter_of(a) == enter_of(b) and layout.stay_in(a) == layout.stay_in(b) {
    layout.position_of(a) <= layout.position_of(b)
  } by bits
}

// The keys as they're made, in the order of the block's passages.
spec fn are_unsorted_keys(block: Block, layout: Layout, keys: [u64]) -> Bool {
  keys.size == block.size() and every at in 0..keys.size {
    layout.position_of(keys[at]) == at and is_key(block, layout, keys[at])
  }
}

proof fn reordering_keeps_the_keys(block: Block, layout: Layout, unsorted: [u64], keys: [u64]) {
  require are_unsorted_keys(block, layout, unsorted), is_permutation(keys, unsorted)

  claim keys.size == block.size()
  claim every key in keys { is_key(block, layout, key) }
  claim every position in 0..block.size() {
    any key in keys { layout.position_of(key) == position }
  }

  claim keys.all_distinct(key => layout.position_of(key))
}

proof fn ascending_keys_are_in_order(block: Block, layout: Layout, unsorted: [u64], keys: [u64]) {
  require are_unsorted_keys(block, layout, unsorted), is_permutation(keys, unsorted)
  require layout.has_stays, is_ascending(keys)

  claim are_in_order(block, layout, keys)

  prove every j in 0..keys.size {
    every i in 0..j {
      enters_first(block, layout.position_of(keys[i]), layout.position_of(keys[j]))
    }
  } by {
    keys_compare_by_parts(layout, keys[i], keys[j])
  }
}

proof fn spares_aside(keys: [u64], original: [u64], size: Int) {
  require is_reordered(keys, original), is_reordered(original, original)
  require 0 <= size == keys.size - stride

  claim is_permutation(keys[..size], original[..size])

  prove keys[size..] == original[size..]
}

// The sum of the first `count` counts.
spec fn total_of(counts: [u8], count: Int) -> Int {
  decreases count
  claim result >= 0

  if count <= 0 { 0 } else { total_of(counts, count - 1) + (counts.get(count - 1) else 0) }
}

// Each of the keys has a place in its slot that no other has.
spec fn are_counted(keys: [u64], shift: Int, counts: [u8], places: [u8]) -> Bool {
  require 0 <= shift < 64

  keys.size <= places.size
    and counts.sum() == keys.size
    and (every at in 0..keys.size {
      slot_of(keys[at], shift) < counts.size and places[at] < counts[slot_of(keys[at], shift)]
    })
    and every j in 0..keys.size {
      every i in 0..j {
        slot_of(keys[i], shift) != slot_of(keys[j], shift) or places[i] < places[j]
      }
    }
}

spec fn slot_of(key: u64, shift: Int) -> Int {
  opaque

  require 0 <= shift < 64
  claim result >= 0

  key >> shift
}

spec fn dealt_to(keys: [u64], shift: Int, counts: [u8], places: [u8], at: Int) -> Int {
  require 0 <= shift < 64, 0 <= at < keys.size, at < places.size

  total_of(counts, slot_of(keys[at], shift)) + places[at]
}

proof fn no_place_is_shared(keys: [u64], shift: Int, counts: [u8], places: [u8], at: Int) {
  require 0 <= shift < 64, are_counted(keys, shift, counts, places), 0 <= at < keys.size

  claim dealt_to(keys, shift, counts, places, at) < keys.size

  claim every i in 0..at {
    dealt_to(keys, shift, counts, places, i) != dealt_to(keys, shift, counts, places, at)
  }
}
