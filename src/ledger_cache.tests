fn key_of_label(label: Str) -> Key {
  padded = "{label} 10:00 10:05\n   "
  key_of(padded.bytes.load_le64(0), padded.bytes.load_le64(8), u64(label.size))
}

test "labels that differ only in length, or in their last byte, have different keys" {
  var keys = Set<(u64, u64)>()
  for size in 0..longest_label {
    for last in ["\u{0}", "A"] {
      key = key_of_label("\u{0}".repeat(size) + last)
      expect keys.add((key.low, key.high)) and (key.low, key.high) != (0, 0)
    }
  }
}

test "the cache forgets few labels as it grows, and never gives a wrong ledger" {
  var cache = LedgerCache()
  count = each(5, 800, 70_000)
  for ledger in 0..count { cache.add(key_of_label("B{ledger}"), u32(ledger)) }

  var remembered = 0
  for ledger in 0..count {
    found = cache.get(key_of_label("B{ledger}")) else continue
    expect found == ledger
    remembered += 1
  }

  expect remembered >= min(count, 65_535) * 99 / 100
  expect cache.get(key_of_label("C1")) is none
}
