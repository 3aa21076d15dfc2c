// The names of trains. Each has a slot of eight bytes, which holds a short name itself, so that
// finding it takes one trip to memory.
import xxh

// A slot's last byte is its name's size. For a long name it's `is_long`, and the other bytes say
// which of those it is.
const slot_size = 8
const is_long = 255

pub type Names { slots: List<u8> = [], long_bytes: List<u8> = [], long_ends: List<Size> = [] }

pub fn Names.new(expected_count: Size) -> Names {
  var names = Names {}
  names.slots.reserve(slot_size * expected_count)
  names
}

pub fn Names.count(self) -> Size { @slots.size / slot_size }

pub fn Names.add(edit self, name: [u8]) {
  if name.size < slot_size {
    @slots.put_le64(name.load_le64_padded() | (u64(name.size) << 56))
  } else {
    @slots.put_le64(u64(@long_ends.size) | (u64(is_long) << 56))
    @long_bytes.extend(name)
    @long_ends.push(@long_bytes.size)
  }
}

pub inline fn Names.get(self, at: Size) -> [u8] {
  slot = @slots.chunk(at, slot_size)
  size = slot[slot_size - 1]
  if size != is_long { return slot[..size] }

  long = Int(slot.load_le64(0) % (1 << 56))
  @long_bytes[(if long == 0 { 0 } else { @long_ends[long - 1] })..@long_ends[long]]
}

// Starts to fetch a name that will soon be needed.
pub inline fn Names.prefetch(self, at: Size) { @slots.prefetch(slot_size * at) }

// Equal names have equal hashes, even in different lists.
pub inline fn Names.hash(self, at: Size) -> u32 {
  slot = @slots.load_le64(slot_size * at)
  if slot >> 56 == is_long {
    xxh.xxh32(@get(at))
  } else {
    u32((slot *% 0x9e37_79b9_7f4a_7c15) >> 32)
  }
}
