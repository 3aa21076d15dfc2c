// The terms and lemmas of the pairwise finder's proof.
part of pairwise

// The tick of a time in this run of the timetable or the next, counting on past a full turn.
spec fn tick_of(period: Int, time: Int) -> Int {
  opaque

  require period > 0

  minute = u32.max_value() / period
  if time < period { time * minute / 65_536 } else { (time - period) * minute / 65_536 + 65_536 }
}

proof fn half_a_period_is_less_than_a_turn(period: Period, enter: Int, last: Int) {
  require 0 <= enter < period, enter <= last <= enter + period / 2

  claim tick_of(period, last) - tick_of(period, enter) < 65_536
}

// The last minute in which an entry would conflict with this passage, or else its own entry's.
spec fn last_minute(block: Block, at: Size) -> Int {
  require at < block.size()

  block.enters[at] + max(block.stays[at] + block.headway, 1) - 1
}

spec fn is_arc(block: Block, at: Size, start: u16, length: u16) -> Bool {
  require at < block.size()

  start == tick_of(block.period, block.enters[at])
    and (length == u16.max_value()
      or last_minute(block, at) < block.enters[at] + block.period
        and start + length == tick_of(block.period, last_minute(block, at)))
}

// The dial has an arc for each passage.
spec fn Dial.shows(self, block: Block) -> Bool {
  @starts.size == block.size() + row_size
    and @ends.size == @starts.size
    and @lengths.size == @starts.size
    and every at in 0..block.size() {
      is_arc(block, at, @starts[at], @lengths[at]) and @ends[at] == @starts[at] +% @lengths[at]
    }
}

spec fn Dial.touches(self, a: Int, b: Int) -> Bool {
  0 <= a < @ends.size
    and a < @lengths.size
    and 0 <= b < @starts.size
    and b < @lengths.size
    and @ends[a] -% @starts[b] <= @lengths[a] + @lengths[b]
}

// Rounding loses no conflict.
proof fn conflicting_arcs_touch(block: Block, dial: Dial, conflict: Conflict) {
  require dial.shows(block), is_real(block, conflict)

  spec a = conflict.leader
  spec b = conflict.follower
  claim dial.touches(a, b) and dial.touches(b, a)

  prove is_arc(block, a, dial.starts[a], dial.lengths[a])
  prove is_arc(block, b, dial.starts[b], dial.lengths[b])
}

// Pairs are taken by the group of their first passage, then by their second, and then by the first.
spec fn is_compared(conflict: Conflict, group: Int, other: Int, member: Int) -> Bool {
  first = min(conflict.leader, conflict.follower)
  second = max(conflict.leader, conflict.follower)
  first < group
    or first < group + group_size and (second < other or second == other and first < member)
}

// The list has each conflict up to that point once, and nothing else.
spec fn is_done_up_to(
  block: Block,
  conflicts: [Conflict],
  group: Int,
  other: Int,
  member: Int,
) -> Bool {
  every conflict: Conflict {
    conflicts.count_of(conflict)
      == if is_real(block, conflict) and is_compared(conflict, group, other, member) {
        1
      } else {
        0
      }
  }
}

// Whether the arc of `other` touches that of an earlier passage in the group.
spec fn Dial.meets(self, group: Int, other: Int) -> Bool {
  any member in group..min(group + group_size, other) { @touches(member, other) }
}

// The row has a bit for each of its passages that meets the group.
spec fn Dial.is_flagged(self, group: Int, suspects: RowSuspects) -> Bool {
  every other in suspects.row..suspects.row + row_size {
    if @meets(group, other) { has_bit(suspects.lanes, other - suspects.row) }
  }
}

proof fn passages_that_miss_the_group_are_done(
  block: Block,
  dial: Dial,
  conflicts: [Conflict],
  group: Int,
  from: Int,
  to: Int,
) {
  require dial.shows(block), is_done_up_to(block, conflicts, group, from, 0)
  require from <= to, every other in from..min(to, block.size()) { not dial.meets(group, other) }

  claim is_done_up_to(block, conflicts, group, to, 0)

  prove every conflict: Conflict {
    if is_real(block, conflict) {
      is_compared(conflict, group, from, 0) == is_compared(conflict, group, to, 0)
    }
  }
}

// These rows are in order, and have every passage before `end` that meets the group.
spec fn Dial.are_suspects(self, group: Int, end: Int, rows: [RowSuspects]) -> Bool {
  (every at in 0..rows.size {
    from = if at == 0 { 0 } else { rows[at - 1].row + row_size }
    from <= rows[at].row and @is_flagged(group, rows[at]) and @misses(group, from, rows[at].row)
  }) and @misses(group, if rows.last() is some(last) { last.row + row_size } else { 0 }, end)
}

spec fn Dial.misses(self, group: Int, from: Int, to: Int) -> Bool {
  every other in from..to { not @meets(group, other) }
}

proof fn no_suspect_is_missed(
  dial: Dial,
  group: Size,
  ends: [[u16; row_size]; group_size],
  longest: u16,
  suspects: RowSuspects,
) {
  require dial.ends.size == dial.starts.size, dial.lengths.size == dial.starts.size
  require group <= suspects.row, suspects.row + row_size <= dial.starts.size
  require every m in 0..group_size {
    every k in 0..row_size { ends[m][k] == dial.ends[group + m] }
  }

  require every m in group..group + group_size { dial.lengths[m] <= longest }
  require dial.suspects(suspects.row, ends, longest, suspects.row == group) == suspects.lanes

  claim dial.is_flagged(group, suspects)
  claim if suspects.lanes == 0 { dial.misses(group, suspects.row, suspects.row + row_size) }

  prove every other in suspects.row..suspects.row + row_size {
    every member in group..min(group + group_size, other) {
      if dial.touches(member, other) { has_bit(suspects.lanes, other - suspects.row) }
    }
  } by {
    prove ends[member - group][other - suspects.row] == dial.ends[member]
  }
}

spec fn is_led_at(block: Block, conflict: Conflict, time: Int) -> Bool {
  is_inside(block, conflict) and block.enters[conflict.leader] == time
}

proof fn keys_stand_for_conflicts(
  conflicts: [Conflict],
  unsorted: [u64],
  keys: [u64],
  ordered: [Conflict],
) {
  require unsorted.size == conflicts.size, is_permutation(keys, unsorted), ordered.size == keys.size
  require every at in 0..unsorted.size { unsorted[at] % (1 << index_bits) == at }
  require every at in 0..keys.size { conflicts.get(keys[at] % (1 << index_bits)) == ordered[at] }

  claim is_permutation(ordered, conflicts)

  prove ordered == keys.map(key => conflict_at(conflicts, key))
  prove conflicts == unsorted.map(key => conflict_at(conflicts, key))
}

spec fn conflict_at(conflicts: [Conflict], key: u64) -> Conflict {
  conflicts.get(key % (1 << index_bits)) else Conflict { leader: 0, follower: 0 }
}
