// Why every block has a listing, and only one.
part of listing

proof fn is_in_both(block: Block, a: [Conflict], b: [Conflict], conflict: Conflict) {
  require is_listing(block, a), is_listing(block, b), a.has(conflict)

  claim b.has(conflict)
}

// The listing of the pairs whose positions come before these.
spec fn of_pairs_before(block: Block, leader: Int, follower: Int) -> [Conflict] {
  require 0 <= leader <= block.size(), 0 <= follower <= block.size()
  decreases (leader, follower)
  claim are_real(block, result), has_no_repeats(block, result), is_in_order(block, result)
  claim every conflict: Conflict {
    if is_real(block, conflict)
        and (conflict.leader < leader
          or conflict.leader == leader and conflict.follower < follower) {
      is_covered(block, result, conflict)
    }
  }

  if follower == 0 {
    return if leader == 0 { [] } else { of_pairs_before(block, leader - 1, block.size()) }
  }

  listed = of_pairs_before(block, leader, follower - 1)
  next = Conflict { leader: u32(leader), follower: u32(follower - 1) }
  if is_real(block, next) and not is_covered(block, listed, next) {
    with_conflict(block, listed, next)
  } else {
    listed
  }
}

spec fn with_conflict(block: Block, listed: [Conflict], next: Conflict) -> [Conflict] {
  opaque

  require are_real(block, listed), has_no_repeats(block, listed), is_in_order(block, listed)
  require is_real(block, next), not is_covered(block, listed, next)
  claim are_real(block, result), has_no_repeats(block, result), is_in_order(block, result)
  claim every conflict: Conflict {
    if conflict == next or is_covered(block, listed, conflict) {
      is_covered(block, result, conflict)
    }
  }

  others = listed.filter(other => not same_trains(block, other, next))
  prove are_real(block, others), has_no_repeats(block, others), is_in_order(block, others)
  at = others.find_where(other => comes_before(block, next, other)) else others.size
  prove every other in others[..at] { comes_before(block, other, next) }
  prove every other in others[at..] { comes_before(block, next, other) }
  longer = others[..at] + [next] + others[at..]
  prove longer[at] == next
  prove every other in listed { longer.has(other) or stands_for(block, next, other) }
  longer
}
