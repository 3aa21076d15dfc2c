import ./loader

fn journeys_in(text: Str) -> List<Journey> { all_in(loader.parse(text)) }

test "each train has its own day, and its legs in the order of its lines" {
  text = """
    block A 3
    block B 3
    day 2
    train P
      B 23:58 00:03
      A 00:03 00:09
      B 00:03 00:10
    day 1
    train Q
    """
  legs: List<Leg> = [
    Leg { block: 1, enter: 1438, leave: 1443 },
    Leg { block: 0, enter: 1443, leave: 1449 },
    Leg { block: 1, enter: 1443, leave: 1450 },
  ]
  expect journeys_in(text)
    == [Journey { day_start: 1440, legs }, Journey { day_start: 0, legs: [] }]
}

fn leeway_of(day: Int, lines: Str) -> (Int, Int) {
  leeway = journeys_in("block A 3\nday {day}\ntrain P\n{lines}")[0].leeway(10)
  (leeway.earliest, leeway.latest)
}

test "a train may pass midnight, but can't start before its own day" {
  expect leeway_of(1, "A 23:58 23:59") == (-10, 10)
  expect leeway_of(1, "A 24:02 24:05") == (-10, 10)
  expect leeway_of(each(1, 2), "A 00:03 00:05") == (-3, 10)
}

test "a train can't end after the latest time" {
  expect leeway_of(694_444, "A 34:30 34:36") == (-10, 4)
}

test "an entry that's over 12 hours before the previous block is left stays from 24:00 on" {
  expect leeway_of(1, "A 20:00 36:05\nA 24:04 37:00") == (-4, 10)
  expect leeway_of(1, "A 20:00 36:04\nA 24:04 37:00") == (-10, 10)
}
