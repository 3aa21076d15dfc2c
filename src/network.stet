// A timetable as it's held after reading: packed, and in the parts in which it was read. A block is
// only unpacked while it's being checked.
part proofs/network

import ./meaning { Day, Declared, Reading, Visit, day_start_of }
import ./names { Names }
import ./passage_store { Columns, PassageStore }
import ./timetable { Block, Minutes, Passage, Period, Plan, PlannedBlock, Time }

// Consecutive trains. Their passages number them from 0, and count time from each train's own day.
pub data Part { first_train: u32, names: Names, passages: PassageStore }

// The trains from this one to the next section's first start on the same day.
pub data Section { first_train: u32, day_start: Minutes }

// One block's passages in one part. The number is the one that the part's store gave it.
pub data Ledger { part: Size, number: u32 }

pub data PackedBlock { name: Text, headway: Minutes, ledgers: List<Ledger> }

// The first part and the first section begin at train 0.
pub data Network {
  parts: List<Part>,
  sections: List<Section>,
  blocks: List<PackedBlock>,
  period: Period,
}

// The network has just the reading's trains and blocks, and each block has just its passages.
pub spec fn Network.holds(self, reading: Reading) -> Bool {
  @is_valid()
    and @has_frame_of(reading)
    and names_in(@parts) == reading.trains
    and every packed in @blocks {
      visits_in(@parts, packed.ledgers) == reading.visits_to(packed.name.bytes)
    }
}

pub spec fn Network.has_frame_of(self, reading: Reading) -> Bool {
  @days() == reading.days
    and @period == reading.period
    and @blocks.size == reading.blocks.size
    and every at, packed in @blocks {
      packed.name.bytes == reading.blocks[at].name and packed.headway == reading.blocks[at].headway
    }
}

pub spec fn Network.is_valid(self) -> Bool { @numbers_trains_in_turn() and are_in_order(@sections) }

pub spec fn Network.numbers_trains_in_turn(self) -> Bool {
  every at, part in @parts { part.first_train == names_in(@parts[..at]).size }
}

pub spec fn are_in_order(sections: [Section]) -> Bool {
  every j in 0..sections.size {
    every i in 0..j { sections[i].first_train <= sections[j].first_train }
  }
}

// The name of each train.
pub spec fn names_in(parts: [Part]) -> [[u8]] { parts.flat_map(part => part.names.added) }

pub spec fn visits_in(parts: [Part], ledgers: [Ledger]) -> [Visit] {
  ledgers.flat_map(ledger => ledger_visits(parts, ledger))
}

pub spec fn ledger_visits(parts: [Part], ledger: Ledger) -> [Visit] {
  part = parts.get(ledger.part) else return []
  as_visits(part.passages.added.get(ledger.number) else [], part.first_train)
}

pub spec fn as_visits(passages: [Passage], first_train: Int) -> [Visit] {
  passages.map(passage => Visit {
    train: first_train + passage.train,
    enter: passage.enter,
    leave: passage.leave,
  })
}

pub spec fn Network.days(self) -> [Day] {
  @sections.map(section => Day { first_train: section.first_train, start: section.day_start })
}

pub spec fn Network.block_of(self, packed: PackedBlock) -> Block? {
  declared = Declared { name: packed.name.bytes, headway: packed.headway }
  meaning.block_of(declared, visits_in(@parts, packed.ledgers), @days(), @period)
}

pub spec fn Network.to_blocks(self) -> [Block?] { @blocks.map(packed => @block_of(packed)) }

pub fn Network.train_count(self) -> Int {
  claim result == names_in(@parts).size

  @parts.sum(part => part.names.count())
}

pub inline fn Network.train_name(self, train: u32) -> [u8] {
  claim if @is_valid() { names_in(@parts).get(train) == result }

  part = @part_of(train)
  part.names.get(train - part.first_train)
}

pub inline fn Network.prefetch_name(self, train: u32) {
  part = @part_of(train)
  part.names.prefetch(train - part.first_train)
}

inline fn Network.part_of(self, train: u32) -> read Part {
  @parts[@parts.partition_point(part => part.first_train <= train) - 1]
}

// The midnight that starts the day that the train is written under.
pub fn Network.day_start(self, train: u32) -> Minutes { @first_section_of([train]).0 }

pub fn Network.passage_count(self, packed: PackedBlock) -> Int {
  packed.ledgers.sum(ledger => @parts[ledger.part].passages.size_of(ledger.number))
}

pub simd fn Network.unpack(self, packed: PackedBlock) -> Block {
  claim if @is_valid() { @block_of(packed) == result } by {
    visits_make_the_block(self, packed, result)
  }

  var columns = @columns_of(packed)
  spec visits = visits_in(@parts, packed.ledgers)

  // Block's `where` sees to it that the trains are in order.
  spec is_searchable = are_in_order(@sections) and columns.trains.is_sorted()
  var first: Size = 0
  while first < columns.size {
    invariant every at in first..columns.size { columns.enters[at] == visits[at].enter }
    invariant if is_searchable {
      every at in 0..first {
        columns.enters[at] == (day_start_of(@days(), visits[at].train) + visits[at].enter) % @period
      }
    }

    (day_start, count) = @first_section_of(columns.trains[first..])
    move_to_day(edit columns.enters[first..first + count], day_start, @period)

    first += count
  }

  // allow(slow-guard): it's one pass over the block, before any timing.
  Block {
    name: packed.name,
    headway: packed.headway,
    period: @period,
    trains: take columns.trains,
    enters: take columns.enters,
    stays: take columns.stays,
  }
}

// The block's passages, whose times still count from each train's own day.
inline fn Network.columns_of(self, packed: PackedBlock) -> Columns {
  var columns = Columns(@passage_count(packed))
  for at, ledger in packed.ledgers {
    invariant are_written(columns, visits_in(@parts, packed.ledgers[..at]))

    part = @parts[ledger.part]
    part.passages.unpack(ledger.number, part.first_train, edit columns)
  }

  columns.trains.truncate(columns.size)
  columns.enters.truncate(columns.size)
  columns.stays.truncate(columns.size)

  columns
}

// The start of the first train's day, and how many of these trains are in its section.
fn Network.first_section_of(self, trains: [u32]) -> (Minutes, Size) {
  require not trains.is_empty()
  claim result.1 <= trains.size
  claim if are_in_order(@sections) { result.0 == day_start_of(@days(), trains[0]) }
  claim if are_in_order(@sections) and trains.is_sorted() {
    every train in trains[..result.1] { day_start_of(@days(), train) == result.0 }
  }

  next = @sections.partition_point(section => section.first_train <= trains[0])
  count = match @sections.get(next) {
    some(section) => trains.partition_point(train => train < section.first_train)
    none => trains.size
  }

  (@sections[next - 1].day_start, count)
}

// A passage that begins after the last day is among the first day's trains of the next run.
inline fn move_to_day(edit enters: [Time], day_start: Minutes, period: Period) {
  claim every at in 0..enters.size { enters[at] == (day_start + (old enters)[at]) % period }

  var latest = u32(0)
  for edit enter in enters {
    enter += u32(day_start)
    latest = max(latest, enter)
  }

  if latest >= period {
    for edit enter in enters {
      if enter >= period { enter %= u32(period) }
    }
  }
}

pub fn Network.to_plan(self) -> Plan {
  claim result.period == @period and result.blocks.size == @blocks.size
  claim every at, packed in @blocks {
    result.blocks[at].name == packed.name and result.blocks[at].headway == packed.headway
  }

  claim if @is_valid() {
    every at, packed in @blocks {
      are_on_their_days(result.blocks[at].passages, visits_in(@parts, packed.ledgers), @days())
    }
  }

  Plan {
    train_count: @train_count(),
    period: @period,
    blocks: @blocks.map(packed => PlannedBlock {
      name: packed.name,
      headway: packed.headway,
      passages: @planned_passages(packed),
    }),
  }
}

pub spec fn are_on_their_days(passages: [Passage], visits: [Visit], days: [Day]) -> Bool {
  passages.size == visits.size and every at, visit in visits {
    passages[at].train == visit.train
      and passages[at].enter == day_start_of(days, visit.train) + visit.enter
      and passages[at].leave == day_start_of(days, visit.train) + visit.leave
  }
}

fn Network.planned_passages(self, packed: PackedBlock) -> List<Passage> {
  claim if @is_valid() {
    are_on_their_days(result, visits_in(@parts, packed.ledgers), @days())
  }

  columns = @columns_of(packed)
  List.filled_by(columns.size, at => {
    (day_start, _) = @first_section_of(columns.trains[at..at + 1])
    enter = day_start + columns.enters[at]
    Passage(columns.trains[at], enter, enter + columns.stays[at])
  })
}
