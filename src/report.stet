// The wording of what the commands print.
import ./compare { Measured }
import ./listing
import ./network { Network, names_in }
import ./retimer { Retimed }
import ./times
import ./timetable { Block, Conflict, minutes_per_day }

// All that `check` prints on standard output: each block's listing, once, in the blocks' order.
pub spec fn of(trains: [[u8]], blocks: [Block?]) -> [u8] {
  blocks.flat_map(block => of_block(trains, block))
}

pub spec fn of_block(trains: [[u8]], block: Block?) -> [u8] {
  if block is some(held) { lines_for(trains, held, listing.of(held)) } else { [] }
}

pub spec fn lines_for(trains: [[u8]], block: Block, conflicts: [Conflict]) -> [u8] {
  conflicts.flat_map(conflict => line_for(trains, block, conflict))
}

spec fn line_for(trains: [[u8]], block: Block, conflict: Conflict) -> [u8] {
  opaque

  if not listing.is_inside(block, conflict) { return [] }

  leader = block.passage(conflict.leader)
  follower = block.passage(conflict.follower)
  gap = block.gap(conflict.leader, conflict.follower)
  "{block.name}: ".bytes
    + (trains.get(leader.train) else [])
    + " leaves ".bytes
    + times.text_of(leader.leave, block.period)
    + ", ".bytes
    + (trains.get(follower.train) else [])
    + " enters ".bytes
    + times.text_of(follower.enter, block.period)
    + ", gap {gap} min".bytes
    + (if gap < 0 { " (overlap)".bytes } else { [] })
    + ", headway {block.headway} min\n".bytes
}

// Adds a line for each conflict, such as
// `Harbour: 2N14 leaves 23:59, 6F01 enters 00:01, gap 2 min, headway 3 min`.
pub fn add_conflicts(edit out: List<u8>, network: Network, block: Block, conflicts: [Conflict]) {
  proved require network.is_valid()
  spec trains = names_in(network.parts)
  claim out == old out + lines_for(trains, block, conflicts)

  if conflicts.is_empty() { return }

  opening = "{block.name}: "
  ending = ", headway {block.headway} min\n"

  // The names are scattered over memory, so they're all asked for before any is waited for.
  for conflict in conflicts {
    network.prefetch_name(block.trains[conflict.leader])
    network.prefetch_name(block.trains[conflict.follower])
  }

  for at, conflict in conflicts {
    invariant out == old out + lines_for(trains, block, conflicts[..at])

    spec above = out
    gap = block.gap(conflict.leader, conflict.follower)

    out.extend(opening)
    out.extend(network.train_name(block.trains[conflict.leader]))
    out.extend(" leaves ")
    times.add_text(edit out, block.leave(conflict.leader), block.period)
    out.extend(", ")
    out.extend(network.train_name(block.trains[conflict.follower]))
    out.extend(" enters ")
    times.add_text(edit out, block.enters[conflict.follower], block.period)
    out.extend(", gap ")
    out.extend_number(gap, 10)
    out.extend(if gap < 0 { " min (overlap)" } else { " min" })
    out.extend(ending)
    prove out == above + line_for(trains, block, conflict) by {
      unfold line_for(trains, block, conflict)
    }
  }
}

pub fn summary(conflict_count: Int, train_count: Int, pairwise_ns: Int, sweep_ns: Int) -> Text {
  conflicts = conflict_count.with_noun("conflict", "conflicts")
  trains = train_count.with_noun("train", "trains")
  took = "pairwise {duration(F64(pairwise_ns))}, sweep {duration(F64(sweep_ns))}"
  "{conflicts} among {trains}. Both methods agree: {took}."
}

expect summary(1, 2, 3000, 4000)
  == "1 conflict among 2 trains. Both methods agree: pairwise 3.0 us, sweep 4.0 us."

// A line for each train that has moved or is left in conflict, such as
// `1N12 on day 2: 3 min later`.
pub fn retimed_trains(draft: Network, retimed: Retimed) -> Text {
  var lines = ""
  for train, move in retimed.moves {
    if move == 0 and not retimed.after.is_in_conflict[train] { continue }

    lines.add(draft.train_name(u32(train)).utf8_lossy())
    if draft.period > minutes_per_day {
      lines.add(" on day {draft.day_start(u32(train)) / minutes_per_day + 1}")
    }

    lines.add(": {outcome(move)}\n")
  }

  lines
}

fn outcome(move: Int) -> Text {
  if move == 0 { return "still in conflict" }
  if move > 0 { "{move} min later" } else { "{-move} min earlier" }
}

pub fn retime_summary(retimed: Retimed) -> Text {
  moved = retimed.moves.count(move => move != 0).with_commas()
  (before, after) = (retimed.before.count.with_commas(), retimed.after.count.with_commas())
  "Trains moved: {moved}. Conflicts: {before} before, {after} after."
}

pub fn bench_heading() -> Text {
  columns(["trains", "conflicts", "pairwise", "sweep", "speedup"])
}

pub fn bench_row(trains: Int, measured: Measured) -> Text {
  speedup = measured.pairwise_ns / measured.sweep_ns
  columns([
    trains.with_commas(),
    measured.conflict_count.with_commas(),
    duration(measured.pairwise_ns),
    duration(measured.sweep_ns),
    if measured.sweep_ns > 0.0 { "{speedup.to_fixed(1)}x" } else { "-" },
  ])
}

expect bench_row(3000, Measured { conflict_count: 1200, pairwise_ns: 5e7, sweep_ns: 2e5 })
  == "      3,000        1,200     50.00 ms     200.0 us       250.0x"

// The widths are fixed, since a row is printed before the next is known.
fn columns(cells: [Text]) -> Text { cells.map(cell => cell.pad_start(11)).join("  ") }

fn duration(nanoseconds: F64) -> Text {
  if nanoseconds < 1e6 { return "{(nanoseconds / 1e3).to_fixed(1)} us" }
  if nanoseconds < 1e9 { return "{(nanoseconds / 1e6).to_fixed(2)} ms" }
  "{(nanoseconds / 1e9).to_fixed(2)} s"
}

expect duration(1500.0) == "1.5 us"
expect duration(2.5e6) == "2.50 ms"
expect duration(61e9) == "61.00 s"
