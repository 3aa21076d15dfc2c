// The terms and lemmas of the proof that unpacking keeps every passage.
part of network

spec fn are_written(columns: Columns, visits: [Visit]) -> Bool {
  columns.size == visits.size and every at, visit in visits {
    columns.trains.get(at) == visit.train
      and columns.enters.get(at) == visit.enter
      and columns.stays.get(at) == visit.leave - visit.enter
  }
}

proof fn one_more_lane(
  before: Columns,
  after: Columns,
  visits: [Visit],
  passages: [Passage],
  first_train: Int,
) {
  require are_written(before, visits),
    after.extends(before),
    after.size == before.size + passages.size
  require every at, passage in passages { after.has_at(before.size + at, first_train, passage) }

  claim are_written(after, visits + as_visits(passages, first_train))

  prove every at in before.size..after.size {
    after.has_at(at, first_train, passages[at - before.size])
  }
}

proof fn day_is_found(days: [Day], at: Int, train: Int) {
  require 0 <= at < days.size, days[at].first_train <= train
  require every later in at + 1..days.size { train < days[later].first_train }

  claim day_start_of(days, train) == days[at].start
}

proof fn visits_make_the_block(packing: Network, packed: PackedBlock, block: Block) {
  spec visits = visits_in(packing.parts, packed.lanes)

  require block.name == packed.name, block.headway == packed.headway, block.period == packing.period
  require block.size() == visits.size
  require every at, visit in visits {
    block.trains[at] == visit.train
      and block.enters[at] == meaning.entry_time(visit, packing.days(), block.period)
      and block.stays[at] == visit.leave - visit.enter
  }

  claim packing.block_of(packed) == block

  unfold meaning.block_of(
    Declared { name: packed.name.bytes, headway: packed.headway },
    visits,
    packing.days(),
    packing.period,
  )
}
