import sim

test "each ledger gives back what was added, at and beyond the limits of a word" (count: u8) {
  oddness = each(0, 1, 100)
  var store = PassageStore(0), added = List<List<Passage>>(), train = u32(0)
  for _ in 0..2 * Int(count) {
    if added.is_empty() or Sim.below(100) == 0 {
      expect store.add_ledger() == added.size
      added.push([])
    }

    ledger = Sim.below(added.size)
    is_odd = Sim.below(100) < oddness
    train += u32(
      if is_odd {
        sim.one_of([1, most_trains_between, most_trains_between + 1])
      } else {
        Sim.below(3)
      }
    )
    enter = if is_odd {
      sim.one_of([0, 4095, 4096, 999_000_000])
    } else {
      sim.one_of([0, 1439, 4095])
    }

    leave = enter
      + if is_odd { sim.one_of([0, 255, 256, 1_000_000]) } else { sim.one_of([0, 3, 255]) }
    store.add(u32(ledger), Passage(train, enter, leave))
    added[ledger].push(Passage(train, enter, leave))
  }

  for ledger, expected in added {
    var columns = Columns(expected.size)
    store.unpack(u32(ledger), 7, edit columns)
    found = List.filled_by(columns.size, at => {
      Passage(columns.trains[at] - 7, columns.enters[at], columns.enters[at] + columns.stays[at])
    })

    expect found == expected and store.size_of(u32(ledger)) == expected.size
  }
}
