// The rows of `bench`. Its times need a real clock, so test/bench.sh looks at those.
import random
import server/scenarios { CommandResult, run_command }
import ../main { clock, with_tool }
import ../plain_reader
import ../samples { expected_conflicts }
import ../scale

// The first two columns of each row. The others are times.
fn sizes_and_counts(table_text: Str) -> List<Text> {
  table_text.lines()[1..].map(line => line.words().list()[..2].join(" "))
}

test "bench has a row for each size, with the conflicts that the model finds" with scenarios {
  expected = [36, 12].map(size => {
    blocks = scale.generated(size, 7)
    "{size} {blocks.sum(block => expected_conflicts(block).size)}"
  })

  with_tool(() => {
    run = run_command("bench -n 36 -n 12 --seed 7")
    expect run.exit_code == 0 and sizes_and_counts(run.stdout) == expected
  })
}

test "bench refuses a size that's out of range" with scenarios {
  size = each("0", "10000001", "many")
  with_tool(() => { expect run_command("bench -n {size}").exit_code == 2 })
}

test "bench scales a planner's timetable" with scenarios {
  with_tool(() => {
    expect sizes_and_counts(run_command("bench night.txt -n 2 -n 40").stdout) == ["2 1", "40 20"]
    empty = run_command("bench -", input: "block A 3")
    expect empty.exit_code == 2
      and empty.stderr == "headway: the timetable has no trains to scale\n"
  })
}

test "a size that would run for too long is refused, after the heading" with scenarios {
  stdout = "     trains    conflicts     pairwise        sweep      speedup\n"
  stderr = "headway: at that size, the timetable would run for more than 1,000,000,000 minutes\n"
  with_tool(() => {
    expect run_command("bench - -n 30000", input: "block A 3\ntrain P\n  A 10:00 10:02\nday 100\n")
      == CommandResult { exit_code: 2, stdout, stderr }
  })
}

test "bench keeps a train in one piece over midnight" with scenarios {
  input = "block A 3\ntrain shuttle\nA 23:57 23:59\nA 00:00 00:02\n"
  with_tool(() => {
    expect run_command("check -", input: input).exit_code == 0
    expect sizes_and_counts(run_command("bench - -n 30", input: input).stdout) == ["30 0"]
  })
}

// A train's day, and its passages. They're all within a few minutes of the midnight that ends it.
type NightTrain { day: Int, passages: Text }

fn any_night_train(day_count: Int, edit rng: random.Rng) -> NightTrain {
  var passages = "", time = 1430 + rng.below(15)
  for _ in 0..rng.between(1, 3) {
    leave = time + rng.below(4)
    passages.add("{["A", "B"][rng.below(2)]} {clock(time)} {clock(leave)}\n")
    time = leave + rng.below(4)
  }

  NightTrain { day: rng.between(1, day_count), passages }
}

// The trains again and again on the following days, as a planner would write them out.
fn written_out(trains: [NightTrain], day_count: Int, train_count: Int) -> Text {
  var text = "block A 3\nblock B 1\n"
  for train in 0..train_count {
    original = trains[train % trains.size]
    text.add("day {train / trains.size * day_count + original.day}\n")
    text.add("train T{train}\n{original.passages}")
  }

  text + "day {train_count.ceil_div(trains.size) * day_count}\n"
}

test "bench counts the conflicts of the timetable as if it were written out" with scenarios {
  var rng = random.new(each(u64(1), 2, 3))
  with_tool(() => {
    for size in 1..=20 {
      day_count = rng.between(1, 2)
      trains = List.filled_by(rng.between(1, 4), _ => any_night_train(day_count, edit rng))
      blocks = plain_reader.parse(written_out(trains, day_count, size)).blocks catch _ {
        panic("the test's timetable is valid")
      }

      expected = "{size} {blocks.sum(block => expected_conflicts(block).size)}"
      input = written_out(trains, day_count, trains.size)
      expect sizes_and_counts(run_command("bench - -n {size}", input: input).stdout) == [expected]
    }
  })
}
