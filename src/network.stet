// A timetable as it's held after reading: packed, and in the parts in which it was read. A block is
// only unpacked while it's being checked.
import ./passage_store { PassageStore }
import ./timetable { Block, Minutes, Passage, Period, Timetable }

// Names, end to end.
pub type Names { bytes: List<u8> = [], ends: List<Size> = [] }

pub fn Names.new() -> Names { Names {} }
pub fn Names.count(self) -> Size { @ends.size }

pub fn Names.add(edit self, name: [u8]) {
  @bytes.extend(name)
  @ends.push(@bytes.size)
}

pub inline fn Names.get(self, at: Int) -> [u8] {
  @bytes[(if at == 0 { 0 } else { @ends[at - 1] })..@ends[at]]
}

// Consecutive trains. Their passages number them from 0, and count time from each train's own day.
pub data Part { first_train: u32, names: Names, passages: PassageStore }

// The trains from this one to the next section's first start on the same day.
pub data Section { first_train: u32, day_start: Minutes }

pub data Lane { part: Size, number: u32 }
pub data PackedBlock { name: Text, headway: Minutes, lanes: List<Lane> }

// The first part and the first section begin at train 0.
pub data Network {
  parts: List<Part>,
  sections: List<Section>,
  blocks: List<PackedBlock>,
  period: Period,
}

pub fn Network.train_count(self) -> Int { @parts.sum(part => part.names.count()) }

pub fn Network.train_name(self, train: u32) -> [u8] {
  part = @parts[@parts.partition_point(part => part.first_train <= train) - 1]
  part.names.get(train - part.first_train)
}

pub fn Network.passage_count(self, packed: PackedBlock) -> Int {
  packed.lanes.sum(lane => @parts[lane.part].passages.size_of(lane.number))
}

pub fn Network.unpack(self, packed: PackedBlock) -> Block {
  var passages = List<Passage>(), day_start = u32(0), next_section = 0
  passages.reserve(@passage_count(packed))
  for lane in packed.lanes {
    part = @parts[lane.part]
    part.passages.each(lane.number, stored => {
      train = part.first_train + stored.train
      if train >= next_section { (day_start, next_section) = @section_of(train) }

      passage = Passage { train, enter: day_start + stored.enter, leave: day_start + stored.leave }
      passages.push(passage.within(@period))
    })
  }

  // allow(slow-guard): it's one pass over the block, before any timing.
  Block { name: packed.name, headway: packed.headway, period: @period, passages }
}

// The start of a train's day, and the first train of the next section.
fn Network.section_of(self, train: u32) -> (u32, Int) {
  next = @sections.partition_point(section => section.first_train <= train)
  end = if @sections.get(next) is some(section) { section.first_train } else { Int.max_value() }
  (u32(@sections[next - 1].day_start), end)
}

pub fn Network.unpack_all(self) -> Timetable {
  Timetable {
    trains: List.filled_by(@train_count(), train => @train_name(u32(train)).utf8_lossy()),
    blocks: @blocks.map(packed => @unpack(packed)),
  }
}
