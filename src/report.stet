// The wording of what the commands print.
import ./times
import ./timetable { Block, Conflict }

pub fn conflict_line(trains: [Text], block: Block, conflict: Conflict) -> Text {
  leader = block.passages[conflict.leader]
  follower = block.passages[conflict.follower]
  leaves = "{trains[leader.train]} leaves {times.text(leader.leave, block.period)}"
  enters = "{trains[follower.train]} enters {times.text(follower.enter, block.period)}"
  gap = block.gap(conflict.leader, conflict.follower)
  note = if gap < 0 { " (overlap)" } else { "" }
  "{block.name}: {leaves}, {enters}, gap {gap} min{note}, headway {block.headway} min\n"
}

pub fn duration(nanoseconds: F64) -> Text {
  if nanoseconds < 1e6 { return "{(nanoseconds / 1e3).to_fixed(1)} us" }
  if nanoseconds < 1e9 { return "{(nanoseconds / 1e6).to_fixed(2)} ms" }
  "{(nanoseconds / 1e9).to_fixed(2)} s"
}

expect duration(1500.0) == "1.5 us"
expect duration(2.5e6) == "2.50 ms"
expect duration(61e9) == "61.00 s"
