// The original finder, which compares every pair of passages through a block. It compares hundreds
// of pairs at a step, by times that are rounded outwards to 16 bits, and then puts the few pairs
// that may be too close to the exact rule. It doesn't sort the passages, and skips no pair.
part proofs/pairwise

import masks
import sorted/numbers
import ./listing {
  are_firsts, are_real, comes_before, has_every_conflict, has_no_repeats, is_inside, is_listing,
  is_real, same_trains, trains_of,
}
import ./timetable { Block, Conflict, Period }

// Lists each conflicting pair of trains once, in the order of their leaders and then of their
// followers. A pair that conflicts several times is listed where it does so first.
pub fn find(block: Block) -> List<Conflict> {
  claim is_listing(block, result)
  claim result == listing.of(block) by {
    listing.there_is_only_one(block, result, listing.of(block))
  }

  var conflicts = all_conflicts(block)
  if conflicts.size < 2 { return conflicts }

  conflicts = in_order(block, conflicts)
  prove every conflict: Conflict { conflicts.count_of(conflict) <= 1 }
  prove conflicts.all_distinct(conflict => conflict)
  if can_repeat(block) { keep_first_of_each_pair(block, edit conflicts) }
  conflicts
}

// A step compares each passage of a group with each of a row.
const group_size = 16
const row_size = 32

// The period is drawn as a dial of 65,536 ticks, so that 16-bit arithmetic wraps where it does. A
// passage is an arc, which covers its entry and every minute in which another would conflict with
// it. So two passages can only conflict if their arcs touch.
type Dial { starts: [u16], ends: [u16], lengths: [u16] }

inline fn draw_arcs(block: Block, edit starts: [u16], edit ends: [u16], edit lengths: [u16]) {
  require starts.size >= block.size()
  require ends.size == starts.size, lengths.size == starts.size
  claim every at in 0..block.size() {
    is_arc(block, at, starts[at], lengths[at]) and ends[at] == starts[at] +% lengths[at]
  }

  // Angles are in 32 bits. A minute's is rounded down, so a period's falls short of a full turn.
  period = u32(block.period)
  headway = u32(block.headway)
  minute = u32.max_value() / period
  shortfall = 0 -% minute * period
  for at, enter in block.enters {
    later_minutes = max(block.stays[at] + headway, 1) - 1
    last = enter + later_minutes
    start = u16((enter *% minute) >> 16)
    end = u16((last *% minute +% if last >= period { shortfall } else { 0 }) >> 16)

    // A long arc could come round to its own start, so it's drawn as the whole dial.
    length = if later_minutes > period / 2 { u16.max_value() } else { end -% start }
    prove is_arc(block, at, start, length) by {
      if later_minutes <= period / 2 {
        half_a_period_is_less_than_a_turn(block.period, enter, last)
      }
    }

    starts[at] = start
    ends[at] = start +% length
    lengths[at] = length
  }
}

// A bit for each passage of the row whose arc may touch one of the group's. An arc touches another
// if that one ends no further past its start than their two lengths.
inline fn Dial.suspects(
  self,
  row: Size,
  group_ends: [[u16; row_size]; group_size],
  longest_in_group: u16,
  starts_with_group: Bool,
) -> u32 {
  require row + row_size <= @starts.size, @lengths.size == @starts.size
  claim every lane in 0..row_size {
    every member in 0..group_size {
      if (member < lane or not starts_with_group)
          and group_ends[member][lane] -% @starts[row + lane]
            <= @lengths[row + lane] + longest_in_group {
        has_bit(result, lane)
      }
    }
  }

  var starts = [u16(0); row_size], nearest = [u16.max_value(); row_size]
  for lane in 0..row_size { starts[lane] = @starts[row + lane] }
  for member in 0..group_size {
    for lane in 0..row_size {
      invariant every k in 0..row_size {
        every m in 0..member + Int(k < lane) {
          if m < k or not starts_with_group { nearest[k] <= group_ends[m][k] -% starts[k] }
        }
      }

      ignored = if starts_with_group { up_to_member[member][lane] } else { 0 }
      nearest[lane] = min(nearest[lane], (group_ends[member][lane] -% starts[lane]) | ignored)
    }
  }

  masks.bitmask_x32(lane => nearest[lane] <= @lengths[row + lane].saturating_add(longest_in_group))
}

// Within a group, a passage is only compared with those after it.
const up_to_member: [[u16; row_size]; group_size] = lanes_up_to_each_member()

fn lanes_up_to_each_member() -> [[u16; row_size]; group_size] {
  var rows = [[u16(0); row_size]; group_size]
  for member in 0..group_size { rows[member][..member + 1].fill(u16.max_value()) }
  rows
}

// A bit for each passage of the group that's before `other`, and whose arc touches its arc.
inline fn Dial.touching(self, group: Size, other: Size) -> u64 {
  require group + group_size <= @ends.size, group <= other < @starts.size
  require @ends.size == @starts.size, @lengths.size == @starts.size
  claim every k in 0..64 {
    has_bit(result, k) == (k < group_size and group + k < other and @touches(group + k, other))
  }

  start = @starts[other]
  length = @lengths[other]
  members = masks.bitmask_x16(member => {
    @ends[group + member] -% start <= @lengths[group + member].saturating_add(length)
  })

  u64(members) & ((u64(1) << min(other - group, group_size)) - 1)
}

data RowSuspects { row: u32, lanes: u32 }

simd fn all_conflicts(block: Block) -> List<Conflict> {
  claim every conflict: Conflict {
    result.count_of(conflict) == if is_real(block, conflict) { 1 } else { 0 }
  }

  // The last row may run past the passages.
  size = block.size()
  padded = size + row_size
  var ticks = List.filled(3 * padded, u16(0))
  draw_arcs(block, edit ticks[..padded], edit ticks[padded..2 * padded], edit ticks[2 * padded..])
  dial = Dial {
    starts: ticks[..padded],
    ends: ticks[padded..2 * padded],
    lengths: ticks[2 * padded..],
  }

  var conflicts = List<Conflict>()
  var found = List.filled(padded / row_size, RowSuspects { row: 0, lanes: 0 })
  for group in 0..size by group_size {
    // Each passage of the earlier groups has been compared with all that come after it.
    invariant is_done_up_to(block, conflicts, group, 0, 0)

    count = dial.find_suspects(size, group, edit found)
    spec var next = 0
    for at, suspects in found[..count] {
      invariant next == if at == 0 { 0 } else { found[at - 1].row + row_size }

      proof passages_that_miss_the_group_are_done(block, dial, conflicts, group, next, suspects.row)
      judge_row(block, dial, group, suspects, edit conflicts)
      spec next = suspects.row + row_size
    }

    proof passages_that_miss_the_group_are_done(
      block,
      dial,
      conflicts,
      group,
      next,
      max(next, size),
    )
  }

  conflicts
}

// Compares a group with every row from its own on. It returns how many of them have suspects, and
// puts those at the start of `found`.
inline fn Dial.find_suspects(self, size: Size, group: Size, edit found: [RowSuspects]) -> Size {
  require group < size, @starts.size == size + row_size
  require @ends.size == @starts.size, @lengths.size == @starts.size
  claim result <= found.size and @are_suspects(group, size, found[..result])

  var ends = [[u16(0); row_size]; group_size], longest = u16(0)
  for member in 0..group_size {
    for lane in 0..row_size { ends[member][lane] = @ends[group + member] }
  }

  for member in 0..group_size { longest = max(longest, @lengths[group + member]) }

  // Every row is stored, and only those with suspects are kept, so that this has no branch.
  found[0] = RowSuspects { row: u32(group), lanes: @suspects(group, ends, longest, true) }
  proof no_suspect_is_missed(self, group, ends, longest, found[0])
  var count = Int(found[0].lanes != 0), row = group + row_size
  while row < size {
    invariant @are_suspects(group, row, found[..count])
    invariant count == 0 or found[count - 1].row + row_size <= row

    lanes = @suspects(row, ends, longest, false)
    found[count] = RowSuspects { row: u32(row), lanes }
    proof no_suspect_is_missed(self, group, ends, longest, found[count])
    count += Int(lanes != 0)
    row += row_size
  }

  count
}

inline fn judge_row(
  block: Block,
  dial: Dial,
  group: Size,
  suspects: RowSuspects,
  edit conflicts: List<Conflict>,
) {
  proved require dial.shows(block), dial.is_flagged(group, suspects)
  proved require is_done_up_to(block, conflicts, group, suspects.row, 0)
  claim is_done_up_to(block, conflicts, group, suspects.row + row_size, 0)

  var lanes = u64(suspects.lanes)
  spec var next = 0
  while lanes != 0 {
    invariant 0 <= next <= row_size
    invariant every k in 0..64 {
      has_bit(lanes, k) == (k >= next and has_bit(suspects.lanes, k))
    }

    other = suspects.row + masks.first_set_bit(lanes)
    if other >= block.size() { break }

    proof passages_that_miss_the_group_are_done(
      block,
      dial,
      conflicts,
      group,
      suspects.row + next,
      other,
    )
    judge_group(block, dial, group, other, edit conflicts)
    spec next = masks.first_set_bit(lanes) + 1
    lanes = masks.clear_first_set_bit(lanes)
  }

  proof passages_that_miss_the_group_are_done(
    block,
    dial,
    conflicts,
    group,
    suspects.row + next,
    suspects.row + row_size,
  )
}

inline fn judge_group(
  block: Block,
  dial: Dial,
  group: Size,
  other: Size,
  edit conflicts: List<Conflict>,
) {
  proved require dial.shows(block), other < block.size()
  proved require is_done_up_to(block, conflicts, group, other, 0)
  claim is_done_up_to(block, conflicts, group, other + 1, 0)

  prove every conflict: Conflict {
    if is_real(block, conflict) {
      dial.touches(conflict.leader, conflict.follower)
        and dial.touches(conflict.follower, conflict.leader)
    }
  } by {
    conflicting_arcs_touch(block, dial, conflict)
  }

  var members = dial.touching(group, other)
  spec var next = 0
  while members != 0 {
    invariant every k in 0..64 {
      has_bit(members, k)
        == (next <= k < group_size and group + k < other and dial.touches(group + k, other))
    }

    invariant is_done_up_to(block, conflicts, group, other, group + next)

    member = group + masks.first_set_bit(members)
    prove is_done_up_to(block, conflicts, group, other, member)
    judge(block, u32(member), u32(other), edit conflicts)
    spec next = masks.first_set_bit(members) + 1
    members = masks.clear_first_set_bit(members)
  }
}

inline fn judge(block: Block, a: u32, b: u32, edit conflicts: List<Conflict>) {
  if block.is_conflict(a, b) { conflicts.push(Conflict { leader: a, follower: b }) }
  if block.is_conflict(b, a) { conflicts.push(Conflict { leader: b, follower: a }) }
}

// An entry time takes 30 bits of a sort key, and a conflict's index takes the rest.
const index_bits = 34

// The leaders' entry times decide nearly all of the order, and sort quickly as plain numbers.
fn in_order(block: Block, conflicts: [Conflict]) -> List<Conflict> {
  // That many would fill 128 GB.
  require conflicts.size < 1 << index_bits
  proved require are_real(block, conflicts)
  claim is_permutation(result, conflicts)
  claim result.sorted((a, b) => comes_before(block, a, b))

  var keys = List.filled_by(conflicts.size, at => {
    (u64(block.enters[conflicts[at].leader]) << index_bits) | u64(at)
  })

  spec unsorted = keys
  prove every at in 0..keys.size {
    keys[at] % (1 << index_bits) == at
      and keys[at] >> index_bits == block.enters[conflicts[at].leader]
  }

  numbers.sort_u64s(edit keys)
  var ordered = keys.map(key => conflicts[Int(key % (1 << index_bits))])
  prove is_permutation(ordered, conflicts) by {
    keys_stand_for_conflicts(conflicts, unsorted, keys, ordered)
  }

  prove every j in 0..keys.size {
    every i in 0..j { keys[i] <= keys[j] }
  }

  var first = 0
  while first < keys.size {
    invariant 0 <= first <= keys.size, ordered.size == keys.size
    invariant every at in 0..keys.size { is_led_at(block, ordered[at], keys[at] >> index_bits) }
    invariant ordered[..first].sorted((a, b) => comes_before(block, a, b))
    invariant if 0 < first < keys.size { keys[first - 1] >> index_bits < keys[first] >> index_bits }

    var end = first + 1
    while end < keys.size and keys[end] >> index_bits == keys[first] >> index_bits { end += 1 }
    prove every conflict in ordered[first..end] {
      is_led_at(block, conflict, keys[first] >> index_bits)
    }

    if end - first > 1 {
      ordered[first..end].sort_with((a, b) => is_listed_before(block, a, b))
    }

    first = end
  }

  ordered
}

fn is_listed_before(block: Block, a: Conflict, b: Conflict) -> Bool {
  claim if is_inside(block, a) and is_inside(block, b) { result == comes_before(block, a, b) }

  if a.leader != b.leader { return block.is_earlier(a.leader, b.leader) }

  a_enters = block.next_entry(a.leader, a.follower)
  b_enters = block.next_entry(b.leader, b.follower)
  if a_enters != b_enters { return a_enters < b_enters }
  block.is_earlier(a.follower, b.follower)
}

// Two trains conflict more than once only if one of them is in the block twice, or if each leads
// the other, which takes the two of them more than a period.
simd fn can_repeat(block: Block) -> Bool {
  claim result or every a: Conflict, b: Conflict {
    if is_real(block, a) and is_real(block, b) and same_trains(block, a, b) { a == b }
  }

  var comebacks = u32(0), longest_stay = u32(0)
  for at in 1..block.size() {
    invariant comebacks != 0 or every j in 0..at {
      every i in 0..j { block.trains[i] < block.trains[j] }
    }

    comebacks |= u32(block.trains[at] == block.trains[at - 1])
  }

  for stay in block.stays { longest_stay = max(longest_stay, stay) }
  prove every stay in block.stays { stay <= longest_stay }

  comebacks != 0 or 2 * (longest_stay + block.headway) > block.period
}

fn keep_first_of_each_pair(block: Block, edit conflicts: List<Conflict>) {
  proved require are_real(block, conflicts), listing.is_in_order(block, conflicts)
  claim are_firsts(block, conflicts, old conflicts)

  var seen = Set<(u32, u32)>()
  spec all = conflicts
  spec var done = 0
  spec var kept = List<Conflict>()
  conflicts.retain(conflict => {
    invariant 0 <= done <= all.size and are_firsts(block, kept, all[..done])
    invariant every pair: (u32, u32) {
      seen.has(pair) == any first in kept { trains_of(block, first) == pair }
    }

    a = block.trains[conflict.leader]
    b = block.trains[conflict.follower]
    is_first = seen.add((min(a, b), max(a, b)))
    prove conflict == all[done]
    proof listing.one_more(block, kept, all, done, is_first)
    spec kept = if is_first { kept + [conflict] } else { kept }
    spec done += 1
    is_first
  })

  prove conflicts == kept
}
