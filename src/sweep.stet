// The fast finder, which sorts a block's passages by entry time. Those that conflict with a passage
// are then the ones right behind it, so the work is one sort and one step for each conflict.
//
// It shares no logic with the pairwise finder, so that their agreement means something.
import ./pairwise
import ./timetable { Block, Conflict, Passage }

// A passage in 12 bytes. The next train may enter at `clear_at`, or later.
data Entry { enter: u32, clear_at: u32, position: u32 }

pub fn find(block: Block) -> List<Conflict> {
  tested claim result == pairwise.find(block)

  entries = sorted_entries(block)
  var conflicts = List<Conflict>()
  for rank, leader in entries {
    for follower in entries[rank + 1..] {
      if follower.enter >= leader.clear_at { break }
      conflicts.push(Conflict { leader: leader.position, follower: follower.position })
    }

    // Past the end of the period, the earlier passages come round again.
    for follower in entries[..rank] {
      if follower.enter + block.period >= leader.clear_at { break }
      is_listed = leader.enter < follower.clear_at
      if not is_listed {
        conflicts.push(Conflict { leader: leader.position, follower: follower.position })
      }
    }
  }

  drop_repeats(block, edit conflicts)
  conflicts
}

// Sorts by entry time and then by leaving time. The sort is stable, so positions break ties.
fn sorted_entries(block: Block) -> List<Entry> {
  var entries = List<Entry>(), longest_hold = u32(0)
  entries.reserve(block.passages.size)
  for position, passage in block.passages {
    entry = Entry {
      enter: u32(passage.enter),
      clear_at: u32(passage.leave + block.headway),
      position: u32(position),
    }

    longest_hold = max(longest_hold, entry.clear_at - entry.enter)
    entries.push(entry)
  }

  // The narrower the key, the fewer passes the radix sort makes.
  scale = Int(longest_hold) + 1
  entries.sort_by_int(entry => entry.enter * scale + (entry.clear_at - entry.enter))
  entries
}

// A train that passes through a block more than once can meet itself there, or meet another train
// twice. Few trains do, so only their pairs go through the set.
fn drop_repeats(block: Block, edit conflicts: List<Conflict>) {
  if not has_returning_train(block.passages) { return }

  var seen = Set<(u32, u32)>()
  conflicts.retain(conflict => {
    may_repeat =
      comes_back(block.passages, conflict.leader) or comes_back(block.passages, conflict.follower)
    if not may_repeat { return true }

    a = block.passages[conflict.leader].train
    b = block.passages[conflict.follower].train
    a != b and seen.add((min(a, b), max(a, b)))
  })
}

fn has_returning_train(passages: [Passage]) -> Bool {
  for at in 1..passages.size {
    if passages[at - 1].train == passages[at].train { return true }
  }

  false
}

// Whether this passage's train has another in the block, which would be next to it.
fn comes_back(passages: [Passage], at: Int) -> Bool {
  train = passages[at].train
  passages.get(at - 1)?.train == train or passages.get(at + 1)?.train == train
}
