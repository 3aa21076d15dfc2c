// What a finder has to return for a block. Only one list fits this, so finders that keep to it
// agree. None of it is compiled, and no finder shares its order with it.
part proofs/listing

import ./timetable { Block, Conflict }

// The block's conflicts, as they're to be reported.
pub spec fn is_listing(block: Block, listed: [Conflict]) -> Bool {
  are_real(block, listed)
    and misses_none(block, listed)
    and has_no_repeats(block, listed)
    and is_in_order(block, listed)
}

// Every pair that's listed breaks the headway.
pub spec fn are_real(block: Block, listed: [Conflict]) -> Bool {
  every conflict in listed { is_real(block, conflict) }
}

// Every pair of trains that breaks the headway is listed, where it does so first.
pub spec fn misses_none(block: Block, listed: [Conflict]) -> Bool {
  every conflict: Conflict {
    if is_real(block, conflict) { is_covered(block, listed, conflict) }
  }
}

// No pair of trains is listed twice.
pub spec fn has_no_repeats(block: Block, listed: [Conflict]) -> Bool {
  every j in 0..listed.size {
    every i in 0..j { not same_trains(block, listed[i], listed[j]) }
  }
}

pub spec fn is_in_order(block: Block, listed: [Conflict]) -> Bool {
  every j in 0..listed.size {
    every i in 0..j { comes_before(block, listed[i], listed[j]) }
  }
}

pub spec fn is_real(block: Block, conflict: Conflict) -> Bool {
  is_inside(block, conflict) and block.is_conflict(conflict.leader, conflict.follower)
}

pub spec fn is_inside(block: Block, conflict: Conflict) -> Bool {
  conflict.leader < block.size() and conflict.follower < block.size()
}

// The list has this conflict, or an earlier one between the same trains.
pub spec fn is_covered(block: Block, listed: [Conflict], conflict: Conflict) -> Bool {
  any first in listed { stands_for(block, first, conflict) }
}

pub spec fn stands_for(block: Block, first: Conflict, conflict: Conflict) -> Bool {
  same_trains(block, first, conflict)
    and (first == conflict or comes_before(block, first, conflict))
}

// The same two trains, whichever of them leads.
pub spec fn same_trains(block: Block, a: Conflict, b: Conflict) -> Bool {
  is_inside(block, a) and is_inside(block, b) and trains_of(block, a) == trains_of(block, b)
}

pub spec fn trains_of(block: Block, conflict: Conflict) -> (u32, u32) {
  require is_inside(block, conflict)

  leading = block.trains[conflict.leader]
  following = block.trains[conflict.follower]
  if leading <= following { (leading, following) } else { (following, leading) }
}

// Conflicts are in the order of their leaders. One leader's are in the order of their followers,
// with those that follow it in the timetable's next run last.
pub spec fn comes_before(block: Block, a: Conflict, b: Conflict) -> Bool {
  if a.leader != b.leader { return enters_first(block, a.leader, b.leader) }

  a_is_next_run = not enters_first(block, a.leader, a.follower)
  b_is_next_run = not enters_first(block, b.leader, b.follower)
  if a_is_next_run != b_is_next_run { return b_is_next_run }
  enters_first(block, a.follower, b.follower)
}

// Passages are in the order in which they enter, then leave, and then stand in the file.
pub spec fn enters_first(block: Block, a: Int, b: Int) -> Bool {
  0 <= a < block.size()
    and 0 <= b < block.size()
    and (block.enters[a] < block.enters[b]
      or block.enters[a] == block.enters[b]
        and (block.stays[a] < block.stays[b] or block.stays[a] == block.stays[b] and a < b))
}

// Two trains that come closer than the headway, on any repeat of the timetable, are listed.
pub proof fn every_danger_is_listed(block: Block, first: u32, second: u32, runs: Int) {
  require first < block.size(), second < block.size(), block.trains[first] != block.trains[second]
  require not timetable.keep_headway(block, block.passage(first), block.passage(second), runs)

  spec pair = Conflict { leader: first, follower: second }
  claim any listed in of(block) { same_trains(block, listed, pair) }

  // The rule objects to the two one way round or the other.
  if not block.is_conflict(first, second) and not block.is_conflict(second, first) {
    timetable.no_danger_is_missed(block, first, second, runs)
  }

  if block.is_conflict(second, first) {
    prove is_covered(block, of(block), Conflict { leader: second, follower: first })
  }
}

// The earlier train is named first. The one that enters later in the timetable only leads if the
// two are a full headway apart in that run, and it's too close to the other's next run.
pub proof fn the_earlier_train_leads(block: Block, listed: [Conflict], at: Size) {
  require is_listing(block, listed), at < listed.size

  spec leader = block.passage(listed[at].leader)
  spec follower = block.passage(listed[at].follower)
  claim leader.enter < follower.enter
    or leader.enter == follower.enter and leader.leave <= follower.leave
    or follower.leave + block.headway <= leader.enter
      and follower.enter + block.period < leader.leave + block.headway

  reversed = Conflict { leader: listed[at].follower, follower: listed[at].leader }
  prove if is_real(block, reversed) { is_covered(block, listed, reversed) }
}

pub proof fn there_is_only_one(block: Block, a: [Conflict], b: [Conflict]) {
  require is_listing(block, a), is_listing(block, b)

  claim a == b

  prove every conflict in a { b.has(conflict) } by { is_in_both(block, a, b, conflict) }

  // The same goes the other way, and both are in order.
  prove every conflict in b { a.has(conflict) }

  same_members_sorted(a, b, (x, y) => comes_before(block, x, y))
}

// That list, for claims that have to name it.
pub spec fn of(block: Block) -> [Conflict] {
  opaque

  claim is_listing(block, result)

  of_pairs_before(block, block.size(), 0)
}

// How many conflicts a whole timetable has.
pub spec fn count_in(blocks: [Block?]) -> Int {
  blocks.sum(block => if block is some(held) { of(held).size } else { 0 })
}

// Both finders list all that may be a conflict, in order, and then keep the first for each pair of
// trains. The rest of this file is for their proofs of that step.

pub spec fn has_every_conflict(block: Block, found: [Conflict]) -> Bool {
  every conflict: Conflict {
    if is_real(block, conflict) { found.has(conflict) }
  }
}

pub spec fn are_firsts(block: Block, kept: [Conflict], found: [Conflict]) -> Bool {
  are_real(block, kept)
    and has_no_repeats(block, kept)
    and is_in_order(block, kept)
    and (every first in kept { found.has(first) })
    and every conflict in found {
      not is_real(block, conflict) or is_covered(block, kept, conflict)
    }
}

pub proof fn one_more(block: Block, kept: [Conflict], found: [Conflict], at: Int, is_first: Bool) {
  require 0 <= at < found.size, is_in_order(block, found), are_firsts(block, kept, found[..at])
  require is_first
    == (is_real(block, found[at])
      and every first in kept { not same_trains(block, first, found[at]) })

  claim are_firsts(block, if is_first { kept + [found[at]] } else { kept }, found[..at + 1])
}
