import sim

test "each lane gives back what was added, at and beyond the limits of a word" (count: u8) {
  var store = PassageStore(0), added = List<List<Passage>>(), train = u32(0)
  for _ in 0..2 * Int(count) {
    if added.is_empty() or Sim.below(100) == 0 {
      expect store.add_lane() == added.size
      added.push([])
    }

    lane = Sim.below(added.size)
    train += sim.one_of([0, 1, 1, most_trains_between, most_trains_between + 1])
    enter = sim.one_of([0, 1439, 4095, 4096, 999_000_000])
    leave = enter + sim.one_of([0, 3, 255, 256, 1_000_000])
    store.add(u32(lane), Passage(train, enter, leave))
    added[lane].push(Passage(train, enter, leave))
  }

  for lane, expected in added {
    var found = List<Passage>()
    store.each(u32(lane), passage => found.push(passage))
    expect found == expected and store.size_of(u32(lane)) == expected.size
  }
}
