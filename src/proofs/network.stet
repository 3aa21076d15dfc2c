// The terms and lemmas of the proof that unpacking keeps every passage.
part of network

spec fn are_written(columns: Columns, visits: [Visit]) -> Bool {
  columns.size == visits.size and every at, visit in visits {
    columns.trains.get(at) == visit.train
      and columns.enters.get(at) == visit.enter
      and columns.stays.get(at) == visit.leave - visit.enter
  }
}

proof fn visits_make_the_block(packing: Network, packed: PackedBlock, block: Block) {
  spec visits = visits_in(packing.parts, packed.ledgers)

  require block.name == packed.name, block.headway == packed.headway, block.period == packing.period
  require block.size() == visits.size
  require every at, visit in visits {
    block.trains[at] == visit.train
      and block.enters[at] == meaning.entry_time(visit, packing.days(), block.period)
      and block.stays[at] == visit.leave - visit.enter
  }

  claim packing.block_of(packed) == block
}
