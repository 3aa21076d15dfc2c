// The pairwise finder at its plainest, which only the tests use. It's proved to give `listing.of`,
// which can't be run, so they compare the fast finders with this to see that those do return. It
// isn't in a .tests file because `stet prove` would leave its claims out.
import ./listing {
  are_real, comes_before, has_no_repeats, is_covered, is_in_order, is_inside, is_listing, is_real,
}
import ./timetable { Block, Conflict }

// Lists each conflicting pair of trains once, in the order of their leaders and then of their
// followers. A pair that conflicts several times is listed where it does so first.
pub fn find(block: Block) -> List<Conflict> {
  claim is_listing(block, result)
  claim result == listing.of(block) by {
    listing.there_is_only_one(block, result, listing.of(block))
  }

  var conflicts = all_conflicts(block)
  conflicts.sort_with((a, b) => is_listed_before(block, a, b))
  first_of_each_pair(block, conflicts)
}

fn all_conflicts(block: Block) -> List<Conflict> {
  claim are_real(block, result)
  claim every conflict: Conflict {
    if is_real(block, conflict) { result.has(conflict) }
  }

  var conflicts = List<Conflict>()
  for a in 0..u32(block.size()) {
    // Every conflict among the passages before `a` has been found.
    invariant every x: u32, y: u32 {
      if x < a and y < a and is_real(block, Conflict { leader: x, follower: y }) {
        conflicts.has(Conflict { leader: x, follower: y })
      }
    }

    for b in 0..a {
      invariant every x: u32, y: u32 {
        if (x < a and y < a or x == a and y < b or y == a and x < b)
            and is_real(block, Conflict { leader: x, follower: y }) {
          conflicts.has(Conflict { leader: x, follower: y })
        }
      }

      if block.is_conflict(a, b) { conflicts.push(Conflict { leader: a, follower: b }) }
      if block.is_conflict(b, a) { conflicts.push(Conflict { leader: b, follower: a }) }
    }
  }

  conflicts
}

fn is_listed_before(block: Block, a: Conflict, b: Conflict) -> Bool {
  claim if is_inside(block, a) and is_inside(block, b) { result == comes_before(block, a, b) }

  if a.leader != b.leader { return block.is_earlier(a.leader, b.leader) }

  a_enters = block.next_entry(a.leader, a.follower)
  b_enters = block.next_entry(b.leader, b.follower)
  if a_enters != b_enters { return a_enters < b_enters }
  block.is_earlier(a.follower, b.follower)
}

fn first_of_each_pair(block: Block, conflicts: [Conflict]) -> List<Conflict> {
  proved require are_real(block, conflicts)
  proved require conflicts.sorted((a, b) => comes_before(block, a, b))
  claim are_real(block, result), has_no_repeats(block, result), is_in_order(block, result)
  claim every conflict in conflicts { is_covered(block, result, conflict) }

  var firsts = List<Conflict>(), seen = Set<(u32, u32)>()
  for at, conflict in conflicts {
    invariant every first in firsts {
      conflicts[..at].has(first) and seen.has(pair_of_trains(block, first))
    }

    invariant every pair in seen {
      any first in firsts { pair_of_trains(block, first) == pair }
    }

    // No pair has been lost so far.
    invariant every done in conflicts[..at] { is_covered(block, firsts, done) }

    // None has been listed twice.
    invariant has_no_repeats(block, firsts), is_in_order(block, firsts)

    if seen.add(pair_of_trains(block, conflict)) { firsts.push(conflict) }
  }

  firsts
}

// The same pair, whichever of the trains leads.
fn pair_of_trains(block: Block, conflict: Conflict) -> (u32, u32) {
  spec leading = block.trains[conflict.leader]
  spec following = block.trains[conflict.follower]
  claim result == if leading <= following { (leading, following) } else { (following, leading) }

  a = block.trains[conflict.leader]
  b = block.trains[conflict.follower]
  (min(a, b), max(a, b))
}
