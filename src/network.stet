// A timetable as it's held after reading: packed, and in the parts in which it was read. A block is
// only unpacked while it's being checked.
import ./names { Names }
import ./passage_store { Columns, PassageStore }
import ./timetable { Block, Minutes, Period, Time, Timetable }

// Consecutive trains. Their passages number them from 0, and count time from each train's own day.
pub data Part { first_train: u32, names: Names, passages: PassageStore }

// The trains from this one to the next section's first start on the same day.
pub data Section { first_train: u32, day_start: Minutes }

pub data Lane { part: Size, number: u32 }
pub data PackedBlock { name: Text, headway: Minutes, lanes: List<Lane> }

// The first part and the first section begin at train 0.
pub data Network {
  parts: List<Part>,
  sections: List<Section>,
  blocks: List<PackedBlock>,
  period: Period,
}

pub fn Network.train_count(self) -> Int { @parts.sum(part => part.names.count()) }

pub inline fn Network.train_name(self, train: u32) -> [u8] {
  part = @part_of(train)
  part.names.get(train - part.first_train)
}

pub inline fn Network.prefetch_name(self, train: u32) {
  part = @part_of(train)
  part.names.prefetch(train - part.first_train)
}

inline fn Network.part_of(self, train: u32) -> read Part {
  @parts[@parts.partition_point(part => part.first_train <= train) - 1]
}

pub fn Network.passage_count(self, packed: PackedBlock) -> Int {
  packed.lanes.sum(lane => @parts[lane.part].passages.size_of(lane.number))
}

pub simd fn Network.unpack(self, packed: PackedBlock) -> Block {
  var columns = Columns(@passage_count(packed))
  for lane in packed.lanes {
    part = @parts[lane.part]
    part.passages.unpack(lane.number, part.first_train, edit columns)
  }

  columns.trains.truncate(columns.size)
  columns.enters.truncate(columns.size)
  columns.stays.truncate(columns.size)

  var first: Size = 0
  while first < columns.size {
    (day_start, count) = @first_section_of(columns.trains[first..])
    move_to_day(edit columns.enters[first..first + count], day_start, @period)
    first += count
  }

  // allow(slow-guard): it's one pass over the block, before any timing.
  Block {
    name: packed.name,
    headway: packed.headway,
    period: @period,
    trains: take columns.trains,
    enters: take columns.enters,
    stays: take columns.stays,
  }
}

// The start of the first train's day, and how many of these trains are in its section.
fn Network.first_section_of(self, trains: [u32]) -> (Minutes, Size) {
  require not trains.is_empty()

  next = @sections.partition_point(section => section.first_train <= trains[0])
  count = match @sections.get(next) {
    some(section) => trains.partition_point(train => train < section.first_train)
    none => trains.size
  }

  (@sections[next - 1].day_start, count)
}

// A passage that begins after the last day is among the first day's trains of the next run.
inline fn move_to_day(edit enters: [Time], day_start: Minutes, period: Period) {
  var latest = u32(0)
  for edit enter in enters {
    enter += u32(day_start)
    latest = max(latest, enter)
  }

  if latest >= period {
    for edit enter in enters {
      if enter >= period { enter %= u32(period) }
    }
  }
}

pub fn Network.unpack_all(self) -> Timetable {
  Timetable {
    trains: List.filled_by(@train_count(), train => @train_name(u32(train)).utf8_lossy()),
    blocks: @blocks.map(packed => @unpack(packed)),
  }
}
