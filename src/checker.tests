import server/scenarios { run_command }
import ./loader
import ./plain_reader { Parsed }
import ./samples { expected_conflicts }
import ./texts { any_timetable }
import ./timetable { Block }

// The report, worded apart from the program's code, with the conflicts that the model finds.
fn expected_report(parsed: Parsed) -> Text {
  var text = ""
  for block in parsed.blocks {
    for conflict in expected_conflicts(block) {
      leader = block.passage(conflict.leader)
      follower = block.passage(conflict.follower)
      gap = block.gap(conflict.leader, conflict.follower)
      text.add("{block.name}: {parsed.trains[leader.train]} leaves {when(leader.leave, block)}, ")
      text.add("{parsed.trains[follower.train]} enters {when(follower.enter, block)}, ")
      text.add("gap {gap} min{if gap < 0 { " (overlap)" } else { "" }}, ")
      text.add("headway {block.headway} min\n")
    }
  }

  text
}

fn when(time: Int, block: Block) -> Text {
  clock = "{(time / 60 % 24).zero_pad(2)}:{(time % 60).zero_pad(2)}"
  if block.period == 1440 { clock } else { "day {time % block.period / 1440 + 1} {clock}" }
}

// With these limits, a small timetable has several batches, and some of them stop early.
fn check_in_small_batches() -> u8 {
  {
    loaded = loader.load("timetable")
    totals = check_batches(loaded, batches_of(loaded, 20), 3).totals
    Console.print("{totals.conflicts}")
  } catch _ {
    return 2
  }

  0
}

test "batches print each conflict once and in order, even if they stop early" (lines: u8)
    with scenarios {
  input = any_timetable(lines)
  expected = expected_report(plain_reader.parse(input) catch _ { return })
  scenarios.run(check_in_small_batches, autostart: false, files: [("timetable", input)], () => {
    expect run_command("").stdout == "{expected}{expected.count("\n")}\n"
  })
}

test "a block's lines are printed once, though there are more than fit in one print"
    with scenarios {
  var input = "block A 3\nblock B 3\n"
  for train in 0..50 {
    input.add("train T{train}\nA 10:00 10:05\nB 10:05 10:{10 + train}\n")
  }

  expected = expected_report(plain_reader.parse(input))
  expect expected.size > 4 * print_bytes
  scenarios.run(check_in_small_batches, autostart: false, files: [("timetable", input)], () => {
    expect run_command("").stdout == "{expected}{50 * 49}\n"
  })
}
