// These tests run the real main on a simulated machine, where the finders take no time.
import random
import server/scenarios { CommandResult, read_file, run_command, write_file }
import ./plain_reader
import ./samples { expected_conflicts }

pub const night: Str = embed "../examples/night.txt"

// For a test that has to wrap main, which is private.
pub fn run_main() -> u8 { main() }

pub fn with_tool(scene: fn()) {
  scenarios.run(main, autostart: false, files: [("night.txt", night)], scene)
}

fn summary(found: Str) -> Text {
  "{found}. Both methods agree: pairwise 0.0 us, sweep 0.0 us.\n"
}

pub fn retimed(stdout: Str, moved: Int, before: Int, after: Int) -> CommandResult {
  CommandResult {
    exit_code: if after == 0 { 0 } else { 1 },
    stdout,
    stderr: "Trains moved: {moved}. Conflicts: {before} before, {after} after.\n",
  }
}

pub fn clock(time: Int) -> Text { "{time / 60}:{(time % 60).zero_pad(2)}" }

test "check lists the example's conflicts" with scenarios {
  stdout = """
    Harbour: 2N14 leaves 23:59, 6F01 enters 00:01, gap 2 min, headway 3 min
    Junction: 2N10 leaves 23:50, 1N12 enters 23:49, gap -1 min (overlap), headway 2 min

    """
  with_tool(() => {
    expect run_command("check night.txt")
      == CommandResult { exit_code: 1, stdout, stderr: summary("2 conflicts among 4 trains") }
  })
}

test "a gap of exactly the headway across midnight is compliant" with scenarios {
  enter = each("00:02", "24:02")
  input = "block A 3\ntrain late\nA 23:55 23:59\ntrain early\nA {enter} 00:06\n"
  with_tool(() => {
    expect run_command("check -", input: input)
      == CommandResult { stderr: summary("0 conflicts among 2 trains") }
  })
}

test "trains meet only on their own days, and the last day runs into the first" with scenarios {
  input = """
    block A 3
    train first
      A 00:01 00:05
    train overnight
      A 23:58 00:03
    day 2
    train second
      A 00:05 00:09
    train last
      A 23:50 23:59
    """
  overnight =
    "A: overnight leaves day 2 00:03, second enters day 2 00:05, gap 2 min, headway 3 min\n"
  last = "A: last leaves day 2 23:59, first enters day 1 00:01, gap 2 min, headway 3 min\n"
  with_tool(() => {
    expect run_command("check -", input: input).stdout == overnight + last
    expect run_command("check -", input: input + "\nday 3").stdout == overnight
  })
}

test "a train doesn't conflict with its own next run, unless that's written out" with scenarios {
  train = "train a\nA 00:00 23:59\n"
  with_tool(() => {
    expect run_command("check -", input: "block A 3\n{train}")
      == CommandResult { stderr: summary("0 conflicts among 1 train") }
    expect run_command("check -", input: "block A 3\n{train}day 2\n{train}").stdout
      == "A: a leaves day 1 23:59, a enters day 2 00:00, gap 1 min, headway 3 min\n"
  })
}

test "a train that leaves before entering stops the run, with its line number" with scenarios {
  input = "block A 3\ntrain a\nA 10:00 10:05\ntrain b\nA 10:01 10:06\ntrain c\nA 10:05 10:00\n"
  stderr = "headway: line 7: the train leaves this block before entering it\n"
  with_tool(() => {
    expect run_command("check -", input: input) == CommandResult { exit_code: 2, stderr }
  })
}

// F stands in A overnight, and passes B on the second evening, one minute ahead of G.
fn with_long_wait(times_in_b: Str) -> Text {
  "block A 3\nblock B 3\ntrain F\n  A 20:00 07:00\n  B {times_in_b}\n"
    + "day 2\ntrain G\n  B 20:36 20:40\nday 3\n"
}

fn left_too_soon(line_number: Int) -> CommandResult {
  message = "the train leaves this block before leaving the previous one"
  CommandResult { exit_code: 2, stderr: "headway: line {line_number}: {message}\n" }
}

test "a long wait after midnight is refused, unless its times name their day" with scenarios {
  with_tool(() => {
    write_file("t.txt", with_long_wait("20:30 20:35"))
    expect run_command("check t.txt") == left_too_soon(5)
    expect run_command("bench t.txt") == left_too_soon(5)

    write_file("t.txt", with_long_wait("44:30 44:35"))
    expect run_command("check t.txt") == CommandResult {
      exit_code: 1,
      stdout: "B: F leaves day 2 20:35, G enters day 2 20:36, gap 1 min, headway 3 min\n",
      stderr: summary("1 conflict among 2 trains"),
    }
  })
}

test "a train may leave two blocks in the same minute" with scenarios {
  input = """
    block A 3
    block B 3
    train F
      A 23:50 00:05
      B 23:55 00:05
    train G
      B 00:07 00:09
      A 00:08 00:10
    """
  with_tool(() => {
    expect run_command("check -", input: input) == CommandResult {
      exit_code: 1,
      stdout: "B: F leaves 00:05, G enters 00:07, gap 2 min, headway 3 min\n",
      stderr: summary("1 conflict among 2 trains"),
    }
  })
}

test "leaving a block a minute too soon is reported, and a later mistake isn't" with scenarios {
  input = """
    block A 3
    block B 3
    train E
      A 23:48 23:49
    train F
      A 23:50 00:05
      # a comment
      B 23:55 00:04
      B 10:05 10:00
    """
  with_tool(() => {
    expect run_command("check -", input: input) == left_too_soon(8)
  })
}

test "a line that leaves too soon and has another mistake is rejected for that one" with scenarios {
  (line, message) = each(
    ("B 10:20 10:10", "the train leaves this block before entering it"),
    ("B 09:50 10:10", "the train enters this block before the one on its previous line"),
    ("C 10:05 10:10", "no `block` line above gives this block a headway"),
  )
  input = "block A 3\nblock B 3\ntrain F\n  A 10:00 10:30\n  {line}\n"
  with_tool(() => {
    expect run_command("check -", input: input)
      == CommandResult { exit_code: 2, stderr: "headway: line 5: {message}\n" }
  })
}

test "a timetable with no trains is refused, whatever else it has" with scenarios {
  input = each("", "# exported\nblock A 3\nblock B 3\nday 2\n", "\u{feff}\r\n# train F\r\n")
  source = each("-", "t.txt")
  with_tool(() => {
    write_file("t.txt", input)
    expect run_command("check {source}", input: input)
      == CommandResult { exit_code: 2, stderr: "headway: the timetable has no trains\n" }
  })
}

test "a train with no blocks is still a train" with scenarios {
  input = each("block A 3\nblock B 3\ntrain F\n", "train F")
  with_tool(() => {
    write_file("t.txt", input)
    expect run_command("check t.txt")
      == CommandResult { stderr: summary("0 conflicts among 1 train") }
  })
}

test "a mistake or a missing file is reported in place of the lack of trains" with scenarios {
  with_tool(() => {
    expect run_command("check -", input: "block A 3\nblock A 4\n") == CommandResult {
      exit_code: 2,
      stderr: "headway: line 2: this block already has a headway\n",
    }

    expect run_command("check x")
      == CommandResult { exit_code: 2, stderr: "headway: \"x\": no such file or folder\n" }
  })
}

test "a timetable whose lines end in CR alone isn't taken for one long comment" with scenarios {
  input = night.replace("\n", "\r")
  stderr = "headway: line 1: a comment runs on past a line break, which has to be LF or CR LF\n"
  with_tool(() => {
    expect run_command("check -", input: input) == CommandResult { exit_code: 2, stderr }
  })
}

// The first two columns of each row. The others are times.
fn sizes_and_counts(table_text: Str) -> List<Text> {
  table_text.lines()[1..].map(line => line.words().list()[..2].join(" "))
}

test "bench has a row for each size, with the conflicts that the model finds" with scenarios {
  expected = [36, 12].map(size => {
    blocks = scale.generated(size, 7).blocks
    "{size} {blocks.sum(block => expected_conflicts(block).size)}"
  })

  with_tool(() => {
    run = run_command("bench -n 36 -n 12 --seed 7")
    expect run.exit_code == 0 and sizes_and_counts(run.stdout) == expected
  })
}

test "bench refuses a size that's out of range" with scenarios {
  size = each("0", "10000001", "many")
  with_tool(() => { expect run_command("bench -n {size}").exit_code == 2 })
}

test "bench scales a planner's timetable" with scenarios {
  with_tool(() => {
    expect sizes_and_counts(run_command("bench night.txt -n 2 -n 40").stdout) == ["2 1", "40 20"]
    empty = run_command("bench -", input: "block A 3")
    expect empty.exit_code == 2
      and empty.stderr == "headway: the timetable has no trains to scale\n"
  })
}

test "bench keeps a train in one piece over midnight" with scenarios {
  input = "block A 3\ntrain shuttle\nA 23:57 23:59\nA 00:00 00:02\n"
  with_tool(() => {
    expect run_command("check -", input: input).exit_code == 0
    expect sizes_and_counts(run_command("bench - -n 30", input: input).stdout) == ["30 0"]
  })
}

// A train's day, and its passages. They're all within a few minutes of the midnight that ends it.
type Journey { day: Int, passages: Text }

fn any_journey(day_count: Int, edit rng: random.Rng) -> Journey {
  var passages = "", time = 1430 + rng.below(15)
  for _ in 0..rng.between(1, 3) {
    leave = time + rng.below(4)
    passages.add("{["A", "B"][rng.below(2)]} {clock(time)} {clock(leave)}\n")
    time = leave + rng.below(4)
  }

  Journey { day: rng.between(1, day_count), passages }
}

// The journeys again and again on the following days, as a planner would write them out.
fn written_out(journeys: [Journey], day_count: Int, train_count: Int) -> Text {
  var text = "block A 3\nblock B 1\n"
  for train in 0..train_count {
    journey = journeys[train % journeys.size]
    text.add("day {train / journeys.size * day_count + journey.day}\n")
    text.add("train T{train}\n{journey.passages}")
  }

  text + "day {train_count.ceil_div(journeys.size) * day_count}\n"
}

test "bench counts the conflicts of the timetable as if it were written out" with scenarios {
  var rng = random.new(each(u64(1), 2, 3))
  with_tool(() => {
    for size in 1..=20 {
      day_count = rng.between(1, 2)
      journeys = List.filled_by(rng.between(1, 4), _ => any_journey(day_count, edit rng))
      blocks = plain_reader.parse(written_out(journeys, day_count, size)).blocks catch _ {
        panic("the test's timetable is valid")
      }

      expected = "{size} {blocks.sum(block => expected_conflicts(block).size)}"
      input = written_out(journeys, day_count, journeys.size)
      expect sizes_and_counts(run_command("bench - -n {size}", input: input).stdout) == [expected]
    }
  })
}

test "retime mends the example, and leaves its file alone" with scenarios {
  with_tool(() => {
    expect run_command("retime night.txt")
      == retimed("1N12: 3 min later\n6F01: 1 min later\n", 2, 2, 0)

    mended = run_command("retime night.txt --timetable").stdout
    expect run_command("check -", input: mended).exit_code == 0
    expect run_command("retime -", input: mended) == retimed("", 0, 0, 0)
    expect read_file("night.txt") == night
  })
}

test "the last train gives way, by the smallest move that clears every block" with scenarios {
  input = "block A 3\nblock B 2\ntrain P\n  A 10:00 10:02\ntrain Q\n  B 10:08 10:09\n"
    + "train R\n  A 10:04 10:05\n  B 10:05 10:06\ntrain S\n  A 12:00 12:02\n"
    + "train T\n  A 12:00 12:02\ntrain U\n  A 14:04 14:06\ntrain V\n  A 14:00 14:02\n"
  with_tool(() => {
    expect run_command("retime -", input: input)
      == retimed("R: 6 min later\nT: 5 min later\nV: 1 min earlier\n", 3, 3, 0)
  })
}

test "trains that are kept, or can't move far enough, are left in conflict" with scenarios {
  input = "block A 3\ntrain P\n  A 10:00 10:02\ntrain Q\n  A 10:03 10:05\n"
    + "train R\n  A 12:00 12:02\ntrain S\n  A 12:02 12:04\ntrain T\n  A 14:00 14:02\n"
    + "train U\n  A 14:04 14:06\ntrain V\n  A 16:00 16:02\n"
  stuck = ["R", "S", "T", "U"].map(name => "{name}: still in conflict\n").join("")
  with_tool(() => {
    expect run_command("retime - --within 2 --keep Q --keep T --keep U", input: input)
      == retimed("P: 2 min earlier\n{stuck}", 1, 3, 2)
  })
}

test "a train that's stuck in one round can move in the next" with scenarios {
  input = "block A 3\nblock B 3\ntrain J\n  B 10:06 10:09\ntrain K\n  A 10:00 10:02\n"
    + "train Y\n  A 10:08 10:10\n  B 10:10 10:12\ntrain Z\n  A 10:03 10:05\n"
  with_tool(() => {
    expect run_command("retime - --within 2 --keep K", input: input)
      == retimed("Y: 2 min later\nZ: 2 min later\n", 2, 2, 0)
  })
}

test "a train is listed with its own day, and can't start before it" with scenarios {
  input = "block A 3\nblock B 3\ntrain E\n  A 00:01 00:03\nday 2\ntrain E\n  B 00:03 00:05\n"
    + "train F\n  B 00:00 00:02\ntrain L\n  A 23:57 00:00\n"
  with_tool(() => {
    expect run_command("retime -", input: input)
      == retimed("F on day 2: 8 min later\nL on day 2: 2 min earlier\n", 2, 2, 0)
  })
}

test "a name is kept on every day, and otherwise its trains move separately" with scenarios {
  input = "block A 3\nday 2\ntrain P\nA 23:55 23:57\ntrain -Q\nA 23:59 00:01\n"
    + "day 1\ntrain P\nA 10:04 10:06\ntrain -Q\nA 10:01 10:03\n"
  with_tool(() => {
    expect run_command("retime -", input: input).stdout
      == "-Q on day 2: 1 min later\n-Q on day 1: 2 min earlier\n"
    expect run_command("retime - --keep -Q --keep -Q", input: input).stdout
      == "P on day 2: 1 min earlier\nP on day 1: 2 min later\n"
  })
}

test "the mended timetable is the draft, but for the moved trains' times" with scenarios {
  above = "# draft 3\r\nblock A 3\r\nblock B 3\r\n\r\ntrain P\r\n  A 23:50 23:54\r\n"
    + "  B 23:54 0:01\r\ntrain Q  # new\r\n"
  draft = "{above}\tA   23:56  23:59 # was 23:56\r\n  # 23:59 00:04\r\n\tB   0:01  0:04\r\n"
    + "train R\r\n  A 9:00 9:02\r\ntrain S\r\n  A 9:04 9:06"
  stdout = "{above}\tA   23:59  24:02 # was 23:56\r\n  # 23:59 00:04\r\n\tB   24:04  24:07\r\n"
    + "train R\r\n  A 9:00 9:02\r\ntrain S\r\n  A 09:05 09:07"
  stderr = "Q: 3 min later\nS: 1 min later\nTrains moved: 2. Conflicts: 3 before, 0 after.\n"
  with_tool(() => {
    write_file("t.txt", draft)
    expect run_command("retime t.txt --timetable") == CommandResult { stdout, stderr }
  })
}

test "a move isn't made if its times would be misread" with scenarios {
  // Q would be clear a minute earlier, but then its entry to B would be read as a day later.
  input = "block A 3\nblock B 3\ntrain P\nB 60:02 60:02\n"
    + "train Q\nA 20:00 40:00\nB 24:00 60:00\nday 4\n"
  with_tool(() => {
    expect run_command("retime -", input: input) == retimed("P on day 1: 1 min later\n", 1, 1, 0)
    expect run_command("retime -", input: input.replace("24:00", "24:01"))
      == retimed("Q on day 1: 1 min earlier\n", 1, 1, 0)
  })
}

const close_pair = "block A 3\ntrain P\n  A 10:00 10:02\ntrain Q\n  A 10:03 10:05\n"

test "the first kept name that no train has is refused" with scenarios {
  with_tool(() => {
    expect run_command("retime - --keep P --keep q --keep X", input: close_pair)
      == CommandResult { exit_code: 2, stderr: "headway: no train is named q\n" }
  })
}

test "a move is of 10 minutes at most, or of 0 to 720 if that's asked for" with scenarios {
  together = "block A HEADWAY\ntrain P\nA 13:00 13:00\ntrain Q\nA 13:00 13:00\nday 2\n"
  (option, most) = each(("", 10), (" --within 0", 0), (" --within 720", 720))
  with_tool(() => {
    expect run_command("retime -{option}", input: together.replace("HEADWAY", "{most}")).exit_code
      == 0
    expect run_command("retime -{option}", input: together.replace("HEADWAY", "{most + 1}"))
      == retimed("P on day 1: still in conflict\nQ on day 1: still in conflict\n", 0, 1, 1)
  })
}

test "retime refuses a bad option, and prints nothing" with scenarios {
  option = each("--within 721", "--within -1", "--within 1.5", "--within", "--keep", "--fast")
  with_tool(() => {
    run = run_command("retime - --timetable {option}", input: close_pair)
    expect run.exit_code == 2 and run.stdout == ""
  })
}

test "retime refuses what check does, ahead of a kept name" with scenarios {
  input = each(
    close_pair.replace("10:03 10:05", "10:05 10:03"),
    close_pair.replace("Q", "P"),
    with_long_wait("20:30 20:35"),
    "block A 3\n",
    "",
  )
  source = each("-", "t.txt", "missing.txt", ".")
  with_tool(() => {
    write_file("t.txt", input)
    refusal = run_command("check {source}", input: input)
    expect refusal.exit_code == 2 and refusal.stdout == ""
    expect run_command("retime {source} --keep X --timetable", input: input) == refusal
  })
}

test "a moved train goes further the same way, by its spare minutes" with scenarios {
  input = "block Harbour 3\nblock Junction 2\n"
    + "train 2N10\n  Harbour  06:00 06:04\n  Junction 06:04 06:10\n"
    + "train 2N20\n  Harbour  09:00 09:04\n  Junction 09:04 09:08\n"
    + "train 1N12\n  Harbour  06:07 06:09\n  Junction 06:09 06:12\n"
    + "train 6F01\n  Harbour  08:54 08:58\n  Junction 08:58 09:01\n"
  (option, later, earlier) = each(("", 3, 1), (" --spare 0", 3, 1), (" --spare 2", 5, 3))
  with_tool(() => {
    expect run_command("retime -{option}", input: input)
      == retimed("1N12: {later} min later\n6F01: {earlier} min earlier\n", 2, 2, 0)
  })
}

test "spare minutes count toward --within, and stop there" with scenarios {
  input = "block A 3\ntrain P\n  A 10:00 10:20\ntrain Q\n  A 10:14 10:18\n"
    + "train R\n  A 14:00 14:20\ntrain S\n  A 14:13 14:17\n"
    + "train T\n  A 18:00 18:20\ntrain U\n  A 18:12 18:16\n"
  list = "Q: 10 min later\nS: 10 min later\nT: still in conflict\nU: still in conflict\n"
  with_tool(() => {
    expect run_command("retime - --within 10 --spare 2", input: input) == retimed(list, 2, 3, 1)
  })
}

test "spare minutes stop at the start of a train's own day" with scenarios {
  above = "block A 2\ntrain P\n  A 00:08 00:30\ntrain Q\n"
  input = "{above}  A 00:03 00:07  # the first train out\n"
  stdout = "{above}  A 00:00 00:04  # the first train out\n"
  stderr = "Q: 3 min earlier\nTrains moved: 1. Conflicts: 1 before, 0 after.\n"
  with_tool(() => {
    expect run_command("retime - --spare 5 --timetable", input: input)
      == CommandResult { stdout, stderr }
  })
}

test "spare minutes stop before a time would be misread, or be too late" with scenarios {
  early = "block A 3\nblock B 3\ntrain P\nB 60:02 60:02\n"
    + "train Q\nA 20:00 40:00\nB 24:03 60:00\nday 4\n"
  late = "block A 3\nday 694444\ntrain P\nA 34:20 34:28\ntrain Q\nA 34:30 34:36\n"
  with_tool(() => {
    expect run_command("retime - --spare 5", input: early)
      == retimed("Q on day 1: 3 min earlier\n", 1, 1, 0)
    expect run_command("retime - --spare 5", input: late)
      == retimed("Q on day 694444: 4 min later\n", 1, 1, 0)
  })
}

test "spare minutes may pass midnight, and only a moved train gets them" with scenarios {
  above = "block A 2\ntrain P\n  A 12:00 12:04\ntrain Q\n  A 12:06 12:10\n"
    + "day 2\ntrain P\n  A 23:54 23:58\ntrain Q\n"
  stderr = "Q on day 2: 9 min later\nTrains moved: 1. Conflicts: 1 before, 0 after.\n"
  with_tool(() => {
    expect run_command("retime - --timetable --spare 3", input: "{above}  A 23:54 23:58\n")
      == CommandResult { stdout: "{above}  A 24:03 24:07\n", stderr }
  })
}

test "later turns see a train where its spare minutes took it" with scenarios {
  input =
    "block A 2\ntrain P\n  A 09:30 10:04\ntrain Q\n  A 10:01 10:05\n" + "train R\n  A 10:02 10:06\n"
  with_tool(() => {
    expect run_command("retime - --within 30 --spare 2", input: input)
      == retimed("Q: 16 min later\nR: 7 min later\n", 2, 3, 0)
  })
}

test "spare minutes never make a conflict, in any block or on the next run" with scenarios {
  // Q is clear a minute later. After three, it would be too close to the next morning's R.
  input = "block A 3\nblock B 3\ntrain R\n  B 00:03 00:05\ntrain P\n  A 23:48 23:50\n"
    + "train Q\n  A 23:52 23:55\n  B 23:55 23:58\n"
  with_tool(() => {
    expect run_command("retime - --spare 4", input: input) == retimed("Q: 2 min later\n", 1, 1, 0)

    mended = run_command("retime - --spare 4 --timetable", input: input).stdout
    expect run_command("check -", input: mended).exit_code == 0
    expect run_command("retime - --spare 4", input: mended) == retimed("", 0, 0, 0)
  })
}

test "a train gets the most spare minutes that leave it clear, even past another" with scenarios {
  input =
    "block A 3\ntrain P\n  A 10:00 10:02\ntrain R\n  A 10:12 10:14\ntrain Q\n  A 10:04 10:06\n"
  with_tool(() => {
    expect run_command("retime - --spare 5", input: input) == retimed("Q: 3 min later\n", 1, 1, 0)
    expect run_command("retime - --within 20 --spare 12", input: input)
      == retimed("Q: 13 min later\n", 1, 1, 0)
  })
}

test "--spare goes from 0 to 60, as the help says" with scenarios {
  input = "block A 3\ntrain P\n  A 07:00 07:04\ntrain Q\n  A 07:05 07:09\n"
  with_tool(() => {
    expect run_command("retime - --keep Q --within 90 --spare 60", input: input)
      == retimed("P: 62 min earlier\n", 1, 1, 0)

    for value in [" 61", " -1", " 1.5", " some", ""] {
      run = run_command("retime - --timetable --spare{value}", input: input)
      expect run.exit_code == 2 and run.stdout == "" and run.stderr.contains("--spare")
    }

    help = run_command("retime --help").stdout.lines()
    expect help.any(line => line.contains("--spare N") and line.contains("(0 to 60)"))
  })
}
