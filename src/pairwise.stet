// The original finder, which compares every pair of passages through a block.
import ./timetable { Block, Conflict }

// Lists each conflicting pair of trains once, in the order of their leaders and then of their
// followers. A pair that conflicts several times is listed where it does so first.
pub fn find(block: Block) -> List<Conflict> {
  var conflicts = all_conflicts(block)
  conflicts.sort_with((a, b) => is_listed_before(block, a, b))
  first_of_each_pair(block, conflicts)
}

fn all_conflicts(block: Block) -> List<Conflict> {
  var conflicts = List<Conflict>()
  for a in 0..u32(block.passages.size) {
    for b in 0..a {
      if block.is_conflict(a, b) { conflicts.push(Conflict { leader: a, follower: b }) }
      if block.is_conflict(b, a) { conflicts.push(Conflict { leader: b, follower: a }) }
    }
  }

  conflicts
}

fn is_listed_before(block: Block, a: Conflict, b: Conflict) -> Bool {
  if a.leader != b.leader { return block.is_earlier(a.leader, b.leader) }

  a_enters = block.next_entry(a.leader, a.follower)
  b_enters = block.next_entry(b.leader, b.follower)
  if a_enters != b_enters { return a_enters < b_enters }
  block.is_earlier(a.follower, b.follower)
}

fn first_of_each_pair(block: Block, conflicts: [Conflict]) -> List<Conflict> {
  var firsts = List<Conflict>(), seen = Set<(u32, u32)>()
  for conflict in conflicts {
    if seen.add(pair_of_trains(block, conflict)) { firsts.push(conflict) }
  }

  firsts
}

// The same pair, whichever of the trains leads.
fn pair_of_trains(block: Block, conflict: Conflict) -> (u32, u32) {
  a = block.passages[conflict.leader].train
  b = block.passages[conflict.follower].train
  (min(a, b), max(a, b))
}
