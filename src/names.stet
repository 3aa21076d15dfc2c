// The names of trains. Each has a slot of eight bytes, which holds a short name itself, so that
// finding it takes one trip to memory.
import xxh

// A slot's last byte is its name's size. For a long name it's `is_long`, and the other bytes say
// which of those it is.
const slot_size = 8
const is_long = 255

pub type Names {
  slots: List<u8> = [],
  long_bytes: List<u8> = [],
  long_ends: List<Size> = [],
  pub readonly added: ProofOnly<List<List<u8>>> = proof_only([]),
}
  // Each slot leads to the name that was added in its turn.
  claim @slots.size == slot_size * @added.size and @long_ends.size <= @added.size
  claim @long_bytes.size == long_start(@long_ends, @long_ends.size)
  claim every at, name in @added {
    leads_to(@slots.load_le64(slot_size * at), @long_bytes, @long_ends, name)
  }

spec fn long_start(ends: [Size], long: Int) -> Int { ends.get(long - 1) else 0 }

spec fn leads_to(slot: u64, long_bytes: [u8], long_ends: [Size], name: [u8]) -> Bool {
  if name.size < slot_size {
    return slot >> 56 == name.size and every at, byte in name { byte_of(slot, at) == byte }
  }

  long = slot % (1 << 56)
  start = long_start(long_ends, long)
  slot >> 56 == is_long
    and long_ends.get(long) == start + name.size
    and appears_at(long_bytes, name, start)
}

pub fn Names.new(expected_count: Size) -> Names {
  claim result.added.is_empty()

  var names = Names {}
  names.slots.reserve(slot_size * expected_count)
  names
}

pub fn Names.count(self) -> Size {
  claim result == @added.size

  @slots.size / slot_size
}

pub fn Names.add(edit self, name: [u8]) {
  claim @added == old @added + [name]

  if name.size < slot_size {
    @slots.put_le64(short_slot(name))
  } else {
    @slots.put_le64(u64(@long_ends.size) | (u64(is_long) << 56))
    @long_bytes.extend(name)
    @long_ends.push(@long_bytes.size)
  }

  @added = proof_only(@added + [name])
}

inline fn short_slot(name: [u8]) -> u64 {
  require name.size < slot_size
  claim result >> 56 == name.size
  claim every at, byte in name { byte_of(result, at) == byte }

  name.load_le64_padded() | (u64(name.size) << 56)
}

pub inline fn Names.get(self, at: Size) -> [u8] {
  claim at < @added.size and result == @added[at]

  slot = @slots.chunk(at, slot_size)
  size = slot[slot_size - 1]
  if size != is_long { return slot[..size] }

  long = Int(slot.load_le64(0) % (1 << 56))
  @long_bytes[(if long == 0 { 0 } else { @long_ends[long - 1] })..@long_ends[long]]
}

// Starts to fetch a name that will soon be needed.
pub inline fn Names.prefetch(self, at: Size) { @slots.prefetch(slot_size * at) }

// Equal names have equal hashes, even in different lists.
pub inline fn Names.hash(self, at: Size) -> u32 {
  slot = @slots.load_le64(slot_size * at)
  if slot >> 56 == is_long {
    xxh.xxh32(@get(at))
  } else {
    u32((slot *% 0x9e37_79b9_7f4a_7c15) >> 32)
  }
}
