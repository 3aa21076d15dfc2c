// The fast finder, which sorts a block's passages by entry time. Those that conflict with a passage
// are then the ones right behind it, so the work is one sort and one step for each conflict.
//
// It shares no logic with the pairwise finder, so that their agreement means something.
part proofs/sweep

import masks
import ./entry_order { Entries, enter_of, stride }
import ./listing {
  are_firsts, comes_before, enters_first, is_covered, is_in_order, is_inside, is_listing, is_real,
  same_trains, trains_of,
}
import ./timetable { Block, Conflict }

pub fn find(block: Block) -> List<Conflict> {
  claim is_listing(block, result)
  claim result == listing.of(block) by {
    listing.there_is_only_one(block, result, listing.of(block))
  }

  if block.size() < 2 { return [] }

  entries = entry_order.sort(block)
  var conflicts = sweep(block, entries)
  spec found = conflicts
  if not conflicts.is_empty() and has_returning_train(block.trains) {
    drop_repeats(block, edit conflicts)
  } else {
    proof if not conflicts.is_empty() { without_returning_trains_all_are_firsts(block, found) }
  }

  proof candidates_stand_for_all(block, conflicts, found)
  conflicts
}

simd fn sweep(block: Block, entries: Entries) -> List<Conflict> {
  require entries.keys.size == block.size() + stride
  proved require is_sorted(block, entries)
  claim are_candidates(block, result)

  keys = entries.keys[..]
  layout = entries.layout
  size = block.size()

  // Without their stays, any of the passages may be a leader.
  margin = u64(block.headway) + if layout.has_stays { 0 } else { u64(block.period) + 1 }
  var conflicts = List<Conflict>(), first: Size = 0
  conflicts.reserve(size / 4)
  while first < size {
    // Every passage before `first` has had its followers listed.
    invariant is_swept(block, entries, conflicts, first, first + 1)

    // Most passages are clear before the next one enters, and before the period ends.
    var leaders = u64(masks.bitmask_x32(lane => {
      clear_at = layout.leave_of(keys[first + lane]) + margin
      clear_at > min(enter_of(keys[first + lane + 1]), u64(block.period))
    }))

    spec var next = first

    while leaders != 0 {
      invariant every k in 0..64 {
        if has_bit(leaders, k) { next - first <= k < stride }
      }

      invariant every later in next..first + stride {
        if may_lead(block, entries, later) { has_bit(leaders, later - first) }
      }

      rank = first + masks.first_set_bit(leaders)
      if rank >= size { break }

      proof others_lead_nothing(block, entries, conflicts, next, rank)
      add_followers(block, entries, rank, edit conflicts)
      spec next = rank + 1
      leaders = masks.clear_first_set_bit(leaders)
    }

    first += stride
    proof others_lead_nothing(block, entries, conflicts, next, first)
  }

  conflicts
}

// Adds the passages that enter before this one is clear.
inline fn add_followers(
  block: Block,
  entries: Entries,
  rank: Size,
  edit conflicts: List<Conflict>,
) {
  require rank < block.size(), entries.keys.size == block.size() + stride
  proved require is_sorted(block, entries), is_swept(block, entries, conflicts, rank, rank + 1)
  claim is_swept(block, entries, conflicts, rank + 1, rank + 2)

  keys = entries.keys[..]
  layout = entries.layout
  leader = layout.position_of(keys[rank])
  leave = if layout.has_stays { layout.leave_of(keys[rank]) } else { block.leave(leader) }
  clear_at = leave + u64(block.headway)
  proof key_is_ranked(block, entries, rank)

  spec var place = rank + 1
  for behind, key in keys[rank + 1..block.size()] {
    invariant place == rank + 1 + behind, is_swept(block, entries, conflicts, rank, place)

    proof key_is_ranked(block, entries, place)
    if enter_of(key) >= clear_at { break }

    conflict = Conflict { leader, follower: layout.position_of(key) }
    proof one_more_follower(block, entries, conflicts, rank, place, conflict)
    conflicts.push(conflict)
    spec place += 1
  }

  if clear_at > u64(block.period) {
    come_round(block, entries, rank, edit conflicts)
  } else {
    proof the_rest_are_clear(block, entries, conflicts, rank, place)
  }
}

// Past the end of the period, the earlier passages come round again.
fn come_round(block: Block, entries: Entries, rank: Size, edit conflicts: List<Conflict>) {
  proved require is_sorted(block, entries), rank < block.size()
  proved require is_swept(block, entries, conflicts, rank, block.size())
  claim is_swept(block, entries, conflicts, rank + 1, rank + 2)

  leader = entries.layout.position_of(entries.keys[rank])
  leading = block.passage(leader)
  spec var place = block.size()
  for at, key in entries.keys[..rank] {
    invariant place == block.size() + at, is_swept(block, entries, conflicts, rank, place)

    follower = entries.layout.position_of(key)
    following = block.passage(follower)
    if following.enter + block.period >= leading.leave + block.headway { break }

    is_listed = leading.enter < following.leave + block.headway
    proof ranks_give_the_order(block, entries, follower, leader)
    proof one_more_follower(block, entries, conflicts, rank, place, Conflict { leader, follower })
    if not is_listed { conflicts.push(Conflict { leader, follower }) }
    spec place += 1
  }

  proof the_rest_are_clear(block, entries, conflicts, rank, place)
}

// A train that passes through a block more than once can meet itself there, or meet another train
// twice. Few trains do, so only their pairs go through the set.
fn drop_repeats(block: Block, edit conflicts: List<Conflict>) {
  proved require are_candidates(block, conflicts)
  claim are_firsts(block, conflicts, old conflicts)

  var seen = Set<(u32, u32)>()
  spec found = conflicts
  spec var done = 0
  spec var kept = List<Conflict>()
  conflicts.retain(conflict => {
    invariant 0 <= done <= found.size and are_firsts(block, kept, found[..done])
    invariant every pair: (u32, u32) {
      if seen.has(pair) {
        any first in kept { trains_of(block, first) == pair }
      }
    }

    invariant every first in kept {
      is_between_single_passages(block, first) or seen.has(trains_of(block, first))
    }

    prove conflict == found[done], is_candidate(block, conflict)
    may_repeat = comes_back(block, conflict.leader) or comes_back(block, conflict.follower)
    prove every first in kept {
      if same_trains(block, first, conflict) {
        may_repeat and not is_between_single_passages(block, first)
      }
    } by {
      prove is_candidate(block, first), comes_before(block, first, conflict)

      // Two trains that each pass once can only meet once, which is why they skip the set.
      if not may_repeat { single_passages_meet_once(block, conflict, first) }
    }

    is_first = not may_repeat or is_new_pair(block, conflict, edit seen)
    proof listing.one_more(block, kept, found, done, is_first)
    spec kept = if is_first { kept + [conflict] } else { kept }
    spec done += 1
    is_first
  })

  prove conflicts == kept
}

inline fn is_new_pair(block: Block, conflict: Conflict, edit seen: Set<(u32, u32)>) -> Bool {
  a = block.trains[conflict.leader]
  b = block.trains[conflict.follower]
  a != b and seen.add((min(a, b), max(a, b)))
}

simd fn has_returning_train(trains: [u32]) -> Bool {
  for at in 1..trains.size {
    if trains[at - 1] == trains[at] { return true }
  }

  false
}

// Whether this passage's train has another in the block, which would be next to it.
fn comes_back(block: Block, at: Size) -> Bool {
  claim result != is_only_passage(block, at)

  trains = block.trains
  trains.get(at - 1) == trains[at] or trains.get(at + 1) == trains[at]
}
