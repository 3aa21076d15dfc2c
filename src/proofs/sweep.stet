// The terms and lemmas of the sweep's proof.
part of sweep

// Two passages that are too close, even if they're the same train's.
spec fn is_close(block: Block, conflict: Conflict) -> Bool {
  is_inside(block, conflict)
    and conflict.leader != conflict.follower
    and block.gap(conflict.leader, conflict.follower) < block.headway
}

spec fn reversed(conflict: Conflict) -> Conflict {
  Conflict { leader: conflict.follower, follower: conflict.leader }
}

// What the sweep lists. Of two passages that are each too close behind the other, the earlier
// leads.
spec fn is_candidate(block: Block, conflict: Conflict) -> Bool {
  is_close(block, conflict)
    and (enters_first(block, conflict.leader, conflict.follower)
      or not is_close(block, reversed(conflict)))
}

spec fn are_candidates(block: Block, conflicts: [Conflict]) -> Bool {
  is_in_order(block, conflicts)
    and every conflict: Conflict { conflicts.has(conflict) == is_candidate(block, conflict) }
}

spec fn is_sorted(block: Block, entries: Entries) -> Bool {
  entries.keys.size == block.size() + stride
    and entry_order.are_in_order(block, entries.layout, entries.keys[..block.size()])
}

spec fn passage_at(entries: Entries, rank: Int) -> u32 {
  entries.layout.position_of(entries.keys.get(rank) else 0)
}

// How many passages are earlier than this one.
spec fn rank_of(block: Block, entries: Entries, position: Int) -> Int {
  opaque

  claim if is_sorted(block, entries) and 0 <= position < block.size() {
    0 <= result < block.size() and passage_at(entries, result) == position
  }

  entries.keys.find_where(key => entries.layout.position_of(key) == position) else 0
}

// Where the follower's next entry ranks, counting on into the next run.
spec fn place_of(block: Block, entries: Entries, conflict: Conflict) -> Int {
  rank = rank_of(block, entries, conflict.follower)
  if rank > rank_of(block, entries, conflict.leader) { rank } else { rank + block.size() }
}

proof fn ranks_give_the_order(block: Block, entries: Entries, a: Int, b: Int) {
  require is_sorted(block, entries), 0 <= a < block.size(), 0 <= b < block.size()

  claim enters_first(block, a, b) == (rank_of(block, entries, a) < rank_of(block, entries, b))
  claim (a == b) == (rank_of(block, entries, a) == rank_of(block, entries, b))
}

proof fn key_is_ranked(block: Block, entries: Entries, rank: Int) {
  require is_sorted(block, entries), 0 <= rank < block.size()

  claim entry_order.is_key(block, entries.layout, entries.keys[rank])
  claim rank_of(block, entries, passage_at(entries, rank)) == rank
}

spec fn is_reached(
  block: Block,
  entries: Entries,
  conflict: Conflict,
  rank: Int,
  place: Int,
) -> Bool {
  leader = rank_of(block, entries, conflict.leader)
  leader < rank or leader == rank and place_of(block, entries, conflict) < place
}

// The list has the candidates of the leaders before `rank`, and that one's up to `place`.
spec fn is_swept(
  block: Block,
  entries: Entries,
  conflicts: [Conflict],
  rank: Int,
  place: Int,
) -> Bool {
  is_in_order(block, conflicts) and every conflict: Conflict {
    conflicts.has(conflict)
      == (is_candidate(block, conflict) and is_reached(block, entries, conflict, rank, place))
  }
}

proof fn one_more_follower(
  block: Block,
  entries: Entries,
  conflicts: [Conflict],
  rank: Int,
  place: Int,
  next: Conflict,
) {
  require is_sorted(block, entries),
    is_swept(block, entries, conflicts, rank, place),
    is_inside(block, next)
  require rank_of(block, entries, next.leader) == rank, place_of(block, entries, next) == place

  claim is_swept(
    block,
    entries,
    if is_candidate(block, next) { conflicts + [next] } else { conflicts },
    rank,
    place + 1,
  )

  ranks_give_the_order(block, entries, next.leader, next.follower)
  prove every earlier in conflicts { comes_before(block, earlier, next) } by {
    ranks_give_the_order(block, entries, earlier.leader, next.leader)
  }
}

spec fn clear_time(block: Block, entries: Entries, rank: Int) -> Int {
  leader = passage_at(entries, rank)
  if leader < block.size() { block.leave(leader) + block.headway } else { 0 }
}

// The time of the entry at this place, which may be in the next run.
spec fn time_at(block: Block, entries: Entries, place: Int) -> Int {
  is_next_run = place >= block.size()
  follower = passage_at(entries, if is_next_run { place - block.size() } else { place })
  (block.enters.get(follower) else 0) + if is_next_run { block.period } else { 0 }
}

// No follower from `place` on enters before the leader is clear.
spec fn is_clear_from(block: Block, entries: Entries, rank: Int, place: Int) -> Bool {
  place >= block.size() + rank
    or clear_time(block, entries, rank) <= time_at(block, entries, place)
    or place >= block.size() and clear_time(block, entries, rank) <= block.period
}

proof fn the_rest_are_clear(
  block: Block,
  entries: Entries,
  conflicts: [Conflict],
  rank: Int,
  place: Int,
) {
  require is_sorted(block, entries), is_swept(block, entries, conflicts, rank, place)
  require 0 <= rank < block.size(), rank < place, is_clear_from(block, entries, rank, place)

  claim is_swept(block, entries, conflicts, rank + 1, rank + 2)

  prove every other: Conflict {
    if is_candidate(block, other) {
      is_reached(block, entries, other, rank, place)
        == is_reached(block, entries, other, rank + 1, rank + 2)
    }
  }
}

// The sweep's quick test for a passage that may lead a conflict.
spec fn may_lead(block: Block, entries: Entries, rank: Int) -> Bool {
  0 <= rank < entries.keys.size - 1
    and (not entries.layout.has_stays
      or entries.layout.leave_of(entries.keys[rank]) + block.headway
        > min(enter_of(entries.keys[rank + 1]), block.period))
}

proof fn others_lead_nothing(
  block: Block,
  entries: Entries,
  conflicts: [Conflict],
  from: Int,
  to: Int,
) {
  require is_sorted(block, entries), is_swept(block, entries, conflicts, from, from + 1)
  require 0 <= from <= to,
    every rank in from..min(to, block.size()) { not may_lead(block, entries, rank) }
  decreases to - from

  claim is_swept(block, entries, conflicts, to, to + 1)

  if from < min(to, block.size()) {
    the_rest_are_clear(block, entries, conflicts, from, from + 1)
    others_lead_nothing(block, entries, conflicts, from + 1, to)
  }
}

spec fn is_only_passage(block: Block, at: Int) -> Bool {
  0 <= at < block.size()
    and every other in 0..block.size() { other == at or block.trains[other] != block.trains[at] }
}

proof fn trains_are_in_order(block: Block) {
  claim every j in 0..block.size() {
    every i in 0..j { block.trains[i] <= block.trains[j] }
  }
}

spec fn is_between_single_passages(block: Block, conflict: Conflict) -> Bool {
  is_only_passage(block, conflict.leader) and is_only_passage(block, conflict.follower)
}

proof fn single_passages_meet_once(block: Block, a: Conflict, b: Conflict) {
  require is_candidate(block, a), is_between_single_passages(block, a)

  claim is_real(block, a)
  claim if is_candidate(block, b) and same_trains(block, a, b) { a == b }
}

// A conflict that's no candidate comes after its reverse, which is one.
proof fn candidates_stand_for_all(block: Block, kept: [Conflict], found: [Conflict]) {
  require are_candidates(block, found), are_firsts(block, kept, found)

  claim is_listing(block, kept)
}

proof fn without_returning_trains_all_are_firsts(block: Block, found: [Conflict]) {
  require are_candidates(block, found)
  require every at in 1..block.size() { block.trains[at - 1] != block.trains[at] }

  claim are_firsts(block, found, found)

  trains_are_in_order(block)
}
