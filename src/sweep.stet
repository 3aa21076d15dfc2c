// The fast finder, which sorts a block's passages by entry time. Those that conflict with a passage
// are then the ones right behind it, so the work is one sort and one step for each conflict.
//
// It shares no logic with the pairwise finder, so that their agreement means something.
import masks
import ./entry_order { Entries, enter_of, stride }
import ./plain_pairwise
import ./timetable { Block, Conflict }

pub fn find(block: Block) -> List<Conflict> {
  tested claim same as plain_pairwise.find

  if block.size() < 2 { return [] }

  entries = entry_order.sort(block)
  var conflicts = sweep(block, entries)
  if not conflicts.is_empty() and has_returning_train(block.trains) {
    drop_repeats(block, edit conflicts)
  }

  conflicts
}

simd fn sweep(block: Block, entries: Entries) -> List<Conflict> {
  require entries.keys.size == block.size() + stride

  keys = entries.keys[..]
  layout = entries.layout
  size = block.size()

  // Without their stays, any of the passages may be a leader.
  margin = u64(block.headway) + if layout.has_stays { 0 } else { u64(block.period) + 1 }
  var conflicts = List<Conflict>(), first: Size = 0
  conflicts.reserve(size / 4)
  while first < size {
    // Most passages are clear before the next one enters, and before the period ends.
    var leaders = u64(masks.bitmask_x32(lane => {
      clear_at = layout.leave_of(keys[first + lane]) + margin
      clear_at > min(enter_of(keys[first + lane + 1]), u64(block.period))
    }))

    while leaders != 0 {
      rank = first + masks.first_set_bit(leaders)
      if rank >= size { break }

      leader = layout.position_of(keys[rank])
      leave = if layout.has_stays { layout.leave_of(keys[rank]) } else { block.leave(leader) }

      clear_at = leave + u64(block.headway)
      for key in keys[rank + 1..size] {
        if enter_of(key) >= clear_at { break }
        conflicts.push(Conflict { leader, follower: layout.position_of(key) })
      }

      if clear_at > u64(block.period) { come_round(block, entries, rank, edit conflicts) }
      leaders = masks.clear_first_set_bit(leaders)
    }

    first += stride
  }

  conflicts
}

// Past the end of the period, the earlier passages come round again.
fn come_round(block: Block, entries: Entries, rank: Size, edit conflicts: List<Conflict>) {
  leader = entries.layout.position_of(entries.keys[rank])
  leading = block.passage(leader)
  for key in entries.keys[..rank] {
    follower = entries.layout.position_of(key)
    following = block.passage(follower)
    if following.enter + block.period >= leading.leave + block.headway { break }

    is_listed = leading.enter < following.leave + block.headway
    if not is_listed { conflicts.push(Conflict { leader, follower }) }
  }
}

// A train that passes through a block more than once can meet itself there, or meet another train
// twice. Few trains do, so only their pairs go through the set.
fn drop_repeats(block: Block, edit conflicts: List<Conflict>) {
  var seen = Set<(u32, u32)>()
  conflicts.retain(conflict => {
    may_repeat =
      comes_back(block.trains, conflict.leader) or comes_back(block.trains, conflict.follower)
    if not may_repeat { return true }

    a = block.trains[conflict.leader]
    b = block.trains[conflict.follower]
    a != b and seen.add((min(a, b), max(a, b)))
  })
}

simd fn has_returning_train(trains: [u32]) -> Bool {
  for at in 1..trains.size {
    if trains[at - 1] == trains[at] { return true }
  }

  false
}

// Whether this passage's train has another in the block, which would be next to it.
fn comes_back(trains: [u32], at: Int) -> Bool {
  trains.get(at - 1) == trains[at] or trains.get(at + 1) == trains[at]
}
