// These tests run the real main on a simulated machine, where the finders take no time.
import random
import server/scenarios { CommandResult, run_command, write_file }
import ./plain_reader
import ./samples { expected_conflicts }

pub const night: Str = embed "../examples/night.txt"

// Q is two minutes too close behind P.
pub const close_pair = "block A 3\ntrain P\n  A 10:00 10:02\ntrain Q\n  A 10:03 10:05\n"

// For a test that has to wrap main, which is private.
pub fn run_main() -> u8 { main() }

pub fn with_tool(scene: fn()) {
  scenarios.run(main, autostart: false, files: [("night.txt", night)], scene)
}

fn summary(found: Str) -> Text {
  "{found}. Both methods agree: pairwise 0.0 us, sweep 0.0 us.\n"
}

pub fn retimed(stdout: Str, moved: Int, before: Int, after: Int) -> CommandResult {
  CommandResult {
    exit_code: if after == 0 { 0 } else { 1 },
    stdout,
    stderr: "Trains moved: {moved}. Conflicts: {before} before, {after} after.\n",
  }
}

pub fn clock(time: Int) -> Text { "{time / 60}:{(time % 60).zero_pad(2)}" }

test "check lists the example's conflicts" with scenarios {
  stdout = """
    Harbour: 2N14 leaves 23:59, 6F01 enters 00:01, gap 2 min, headway 3 min
    Junction: 2N10 leaves 23:50, 1N12 enters 23:49, gap -1 min (overlap), headway 2 min

    """
  with_tool(() => {
    expect run_command("check night.txt")
      == CommandResult { exit_code: 1, stdout, stderr: summary("2 conflicts among 4 trains") }
  })
}

test "a gap of exactly the headway across midnight is compliant" with scenarios {
  enter = each("00:02", "24:02")
  input = "block A 3\ntrain late\nA 23:55 23:59\ntrain early\nA {enter} 00:06\n"
  with_tool(() => {
    expect run_command("check -", input: input)
      == CommandResult { stderr: summary("0 conflicts among 2 trains") }
  })
}

test "trains meet only on their own days, and the last day runs into the first" with scenarios {
  input = """
    block A 3
    train first
      A 00:01 00:05
    train overnight
      A 23:58 00:03
    day 2
    train second
      A 00:05 00:09
    train last
      A 23:50 23:59
    """
  overnight =
    "A: overnight leaves day 2 00:03, second enters day 2 00:05, gap 2 min, headway 3 min\n"
  last = "A: last leaves day 2 23:59, first enters day 1 00:01, gap 2 min, headway 3 min\n"
  with_tool(() => {
    expect run_command("check -", input: input).stdout == overnight + last
    expect run_command("check -", input: input + "\nday 3").stdout == overnight
  })
}

test "a train doesn't conflict with its own next run, unless that's written out" with scenarios {
  train = "train a\nA 00:00 23:59\n"
  with_tool(() => {
    expect run_command("check -", input: "block A 3\n{train}")
      == CommandResult { stderr: summary("0 conflicts among 1 train") }
    expect run_command("check -", input: "block A 3\n{train}day 2\n{train}").stdout
      == "A: a leaves day 1 23:59, a enters day 2 00:00, gap 1 min, headway 3 min\n"
  })
}

test "a train that leaves before entering stops the run, with its line number" with scenarios {
  input = "block A 3\ntrain a\nA 10:00 10:05\ntrain b\nA 10:01 10:06\ntrain c\nA 10:05 10:00\n"
  stderr = "headway: line 7: the train leaves this block before entering it\n"
  with_tool(() => {
    expect run_command("check -", input: input) == CommandResult { exit_code: 2, stderr }
  })
}

// F stands in A overnight, and passes B on the second evening, one minute ahead of G.
fn with_long_wait(times_in_b: Str) -> Text {
  "block A 3\nblock B 3\ntrain F\n  A 20:00 07:00\n  B {times_in_b}\n"
    + "day 2\ntrain G\n  B 20:36 20:40\nday 3\n"
}

fn left_too_soon(line_number: Int) -> CommandResult {
  message = "the train leaves this block before leaving the previous one"
  CommandResult { exit_code: 2, stderr: "headway: line {line_number}: {message}\n" }
}

test "a long wait after midnight is refused, unless its times name their day" with scenarios {
  with_tool(() => {
    write_file("t.txt", with_long_wait("20:30 20:35"))
    expect run_command("check t.txt") == left_too_soon(5)
    expect run_command("bench t.txt") == left_too_soon(5)

    write_file("t.txt", with_long_wait("44:30 44:35"))
    expect run_command("check t.txt") == CommandResult {
      exit_code: 1,
      stdout: "B: F leaves day 2 20:35, G enters day 2 20:36, gap 1 min, headway 3 min\n",
      stderr: summary("1 conflict among 2 trains"),
    }
  })
}

test "a train may leave two blocks in the same minute" with scenarios {
  input = """
    block A 3
    block B 3
    train F
      A 23:50 00:05
      B 23:55 00:05
    train G
      B 00:07 00:09
      A 00:08 00:10
    """
  with_tool(() => {
    expect run_command("check -", input: input) == CommandResult {
      exit_code: 1,
      stdout: "B: F leaves 00:05, G enters 00:07, gap 2 min, headway 3 min\n",
      stderr: summary("1 conflict among 2 trains"),
    }
  })
}

test "leaving a block a minute too soon is reported, and a later mistake isn't" with scenarios {
  input = """
    block A 3
    block B 3
    train E
      A 23:48 23:49
    train F
      A 23:50 00:05
      # a comment
      B 23:55 00:04
      B 10:05 10:00
    """
  with_tool(() => {
    expect run_command("check -", input: input) == left_too_soon(8)
  })
}

test "a line that leaves too soon and has another mistake is rejected for that one" with scenarios {
  (line, message) = each(
    ("B 10:20 10:10", "the train leaves this block before entering it"),
    ("B 09:50 10:10", "the train enters this block before the one on its previous line"),
    ("C 10:05 10:10", "no `block` line above gives this block a headway"),
  )
  input = "block A 3\nblock B 3\ntrain F\n  A 10:00 10:30\n  {line}\n"
  with_tool(() => {
    expect run_command("check -", input: input)
      == CommandResult { exit_code: 2, stderr: "headway: line 5: {message}\n" }
  })
}

test "a timetable with no trains is refused, whatever else it has" with scenarios {
  input = each("", "# exported\nblock A 3\nblock B 3\nday 2\n", "\u{feff}\r\n# train F\r\n")
  source = each("-", "t.txt")
  with_tool(() => {
    write_file("t.txt", input)
    expect run_command("check {source}", input: input)
      == CommandResult { exit_code: 2, stderr: "headway: the timetable has no trains\n" }
  })
}

test "a train with no blocks is still a train" with scenarios {
  input = each("block A 3\nblock B 3\ntrain F\n", "train F")
  with_tool(() => {
    write_file("t.txt", input)
    expect run_command("check t.txt")
      == CommandResult { stderr: summary("0 conflicts among 1 train") }
  })
}

test "a mistake or a missing file is reported in place of the lack of trains" with scenarios {
  with_tool(() => {
    expect run_command("check -", input: "block A 3\nblock A 4\n") == CommandResult {
      exit_code: 2,
      stderr: "headway: line 2: this block already has a headway\n",
    }

    expect run_command("check x")
      == CommandResult { exit_code: 2, stderr: "headway: \"x\": no such file or folder\n" }
  })
}

test "a timetable whose lines end in CR alone isn't taken for one long comment" with scenarios {
  input = night.replace("\n", "\r")
  stderr = "headway: line 1: a comment runs on past a line break, which has to be LF or CR LF\n"
  with_tool(() => {
    expect run_command("check -", input: input) == CommandResult { exit_code: 2, stderr }
  })
}

// The first two columns of each row. The others are times.
fn sizes_and_counts(table_text: Str) -> List<Text> {
  table_text.lines()[1..].map(line => line.words().list()[..2].join(" "))
}

test "bench has a row for each size, with the conflicts that the model finds" with scenarios {
  expected = [36, 12].map(size => {
    blocks = scale.generated(size, 7).blocks
    "{size} {blocks.sum(block => expected_conflicts(block).size)}"
  })

  with_tool(() => {
    run = run_command("bench -n 36 -n 12 --seed 7")
    expect run.exit_code == 0 and sizes_and_counts(run.stdout) == expected
  })
}

test "bench refuses a size that's out of range" with scenarios {
  size = each("0", "10000001", "many")
  with_tool(() => { expect run_command("bench -n {size}").exit_code == 2 })
}

test "bench scales a planner's timetable" with scenarios {
  with_tool(() => {
    expect sizes_and_counts(run_command("bench night.txt -n 2 -n 40").stdout) == ["2 1", "40 20"]
    empty = run_command("bench -", input: "block A 3")
    expect empty.exit_code == 2
      and empty.stderr == "headway: the timetable has no trains to scale\n"
  })
}

test "bench keeps a train in one piece over midnight" with scenarios {
  input = "block A 3\ntrain shuttle\nA 23:57 23:59\nA 00:00 00:02\n"
  with_tool(() => {
    expect run_command("check -", input: input).exit_code == 0
    expect sizes_and_counts(run_command("bench - -n 30", input: input).stdout) == ["30 0"]
  })
}

// A train's day, and its passages. They're all within a few minutes of the midnight that ends it.
type Journey { day: Int, passages: Text }

fn any_journey(day_count: Int, edit rng: random.Rng) -> Journey {
  var passages = "", time = 1430 + rng.below(15)
  for _ in 0..rng.between(1, 3) {
    leave = time + rng.below(4)
    passages.add("{["A", "B"][rng.below(2)]} {clock(time)} {clock(leave)}\n")
    time = leave + rng.below(4)
  }

  Journey { day: rng.between(1, day_count), passages }
}

// The journeys again and again on the following days, as a planner would write them out.
fn written_out(journeys: [Journey], day_count: Int, train_count: Int) -> Text {
  var text = "block A 3\nblock B 1\n"
  for train in 0..train_count {
    journey = journeys[train % journeys.size]
    text.add("day {train / journeys.size * day_count + journey.day}\n")
    text.add("train T{train}\n{journey.passages}")
  }

  text + "day {train_count.ceil_div(journeys.size) * day_count}\n"
}

test "bench counts the conflicts of the timetable as if it were written out" with scenarios {
  var rng = random.new(each(u64(1), 2, 3))
  with_tool(() => {
    for size in 1..=20 {
      day_count = rng.between(1, 2)
      journeys = List.filled_by(rng.between(1, 4), _ => any_journey(day_count, edit rng))
      blocks = plain_reader.parse(written_out(journeys, day_count, size)).blocks catch _ {
        panic("the test's timetable is valid")
      }

      expected = "{size} {blocks.sum(block => expected_conflicts(block).size)}"
      input = written_out(journeys, day_count, journeys.size)
      expect sizes_and_counts(run_command("bench - -n {size}", input: input).stdout) == [expected]
    }
  })
}

test "retime refuses what check does, ahead of a kept name" with scenarios {
  input = each(
    close_pair.replace("10:03 10:05", "10:05 10:03"),
    close_pair.replace("Q", "P"),
    with_long_wait("20:30 20:35"),
    "block A 3\n",
    "",
  )
  source = each("-", "t.txt", "missing.txt", ".")
  with_tool(() => {
    write_file("t.txt", input)
    refusal = run_command("check {source}", input: input)
    expect refusal.exit_code == 2 and refusal.stdout == ""
    expect run_command("retime {source} --keep X --timetable", input: input) == refusal
  })
}
