import random
import ./samples { any_block }
import ./timetable { Passage, max_minutes }

fn expect_sorted(passages: [Passage]) {
  entries = sort(Block("A", 0, max_minutes, passages))
  positions = entries.keys[..passages.size].map(key => entries.layout.position_of(key))
  expected = List
    .filled_by(passages.size, at => u32(at))
    .sorted_by(at => (passages[at].enter, passages[at].leave))
  expect positions == expected
  expect entries.keys[passages.size..] == [spare_key; stride]
}

type Many = Int where 0 <= it <= 250

test "passages are sorted by their times and then by position, on any scale" (more: Many) {
  expect_sorted(any_block(each(1, few_passages) + more).passages())
}

test "a slot may be full, or too full to count" {
  crowd = each(crowded_slot, crowded_slot + 1, 300)
  expect_sorted(List.filled_by(400, at => {
    if at < crowd { Passage(0, 9000, 9400 - at) } else { Passage(0, 20 * at, 20 * at) }
  }))
}

test "the longest stay that fits in a key, and the next, keep their order" {
  longest = (1 << (enter_shift - 7)) - each(1, 0)
  expect_sorted(List.filled_by(128, at => Passage(0, at % 3, at % 3 + longest - at / 2)))
}

test "the largest block that's counted, and the next, are sorted" {
  var rng = random.new(1)
  expect_sorted(List.filled_by(each(65_535, 65_536), _ => {
    enter = rng.below(500_000)
    Passage(0, enter, enter + rng.below(4))
  }))
}
