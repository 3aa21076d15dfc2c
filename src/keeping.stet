// Finds the trains that `--keep` holds still.
import ./network { Network, names_in }

pub data UnknownTrain { name: Text }

// Whether each train has one of the names. It fails at the first name that no train has.
pub fn trains_named(network: Network, names: [Text]) -> List<Bool> fails UnknownTrain {
  proved require network.is_valid()
  claim if succeeds { result == are_named(names_in(network.parts), names) }

  var wanted = Set<List<u8>>(), found = Set<List<u8>>(), is_named = List<Bool>()
  for at, name in names {
    invariant every train: List<u8> { wanted.has(train) == is_one_of(train, names[..at]) }

    wanted.add(name.bytes)
  }

  for train in 0..network.train_count() {
    invariant is_named.size == train

    name = network.train_name(u32(train))
    is_named.push(wanted.has(name))
    if wanted.has(name) { found.add(name) }
  }

  for name in names {
    if not found.has(name.bytes) { fail UnknownTrain { name } }
  }

  is_named
}

pub spec fn are_named(trains: [[u8]], names: [Text]) -> [Bool] {
  trains.map(train => is_one_of(train, names))
}

spec fn is_one_of(train: [u8], names: [Text]) -> Bool {
  any name in names { name.bytes == train }
}
