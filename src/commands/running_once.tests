// README.md's advice for a timetable that runs only once, under every command.
import server/scenarios { run_command }
import ../main { clock, night, retimed, with_tool }

// The example, with its last train written in each of README.md's two other ways.
const at_2401 = night.replace("00:01 00:06", "24:01 24:06").replace("00:06 00:12", "24:06 24:12")
const on_day_2 = night.replace("train 6F01", "day 2\ntrain 6F01")

const harbour_conflict =
  "Harbour: 2N14 leaves day 1 23:59, 6F01 enters day 2 00:01, gap 2 min, headway 3 min\n"

const junction_conflict = "Junction: 2N10 leaves day 1 23:50, 1N12 enters day 1 23:49, "
  + "gap -1 min (overlap), headway 2 min\n"

test "in a timetable that runs once, a train's first time is on its own day" with scenarios {
  input = "{night}day {each(2, 3)}\n"
  with_tool(() => {
    run = run_command("check -", input: input)
    expect run.exit_code == 1 and run.stdout == junction_conflict
    expect run_command("retime -", input: input) == retimed("1N12 on day 1: 3 min later\n", 1, 1, 0)
  })
}

test "a train after the closing midnight is written as 24:01, or under the next day"
    with scenarios {
  (trains, day) = each((at_2401, 1), (on_day_2, 2))
  input = "{trains}day {each(2, 3, 9999)}\n"
  with_tool(() => {
    run = run_command("check -", input: input)
    expect run.exit_code == 1 and run.stdout == harbour_conflict + junction_conflict
    expect run_command("retime -", input: input)
      == retimed("1N12 on day 1: 3 min later\n6F01 on day {day}: 1 min later\n", 2, 2, 0)
  })
}

test "a train that's written from 24:00 on is mended that way too" with scenarios {
  input = "{at_2401}day 3\n"
  mended = input
    .replace("23:47 23:49", "23:50 23:52")
    .replace("23:49 23:52", "23:52 23:55")
    .replace("24:01 24:06", "24:02 24:07")
    .replace("24:06 24:12", "24:07 24:13")
  with_tool(() => {
    run = run_command("retime - --timetable", input: input)
    expect run.exit_code == 0 and run.stdout == mended and run.stderr.contains("6F01")
  })
}

type Few = Int where 0 <= it <= 9

// A train that's near the start or the end of day 1 or 2.
type EdgeTrain { is_on_day_2: Bool, is_late: Bool, minute: Few, stay: Few }

test "no later day changes the answers for README.md's closing day" (
  trains: List<EdgeTrain>,
  headway: Few,
  has_long_headway: Bool,
  within: Few,
) with scenarios {
  longest = headway + (if has_long_headway { 1440 } else { 0 })
  var text = "block A {longest}\ntrain first\nA 00:00 00:00\n", latest = 0
  for at, train in trains {
    day = if train.is_on_day_2 { 2 } else { 1 }
    enter = train.minute + (if train.is_late { 1425 } else { 0 })
    text.add("day {day}\ntrain T{at}\nA {clock(enter)} {clock(enter + train.stay)}\n")
    latest = max(latest, (day - 1) * 1440 + enter + train.stay)
  }

  with_tool(() => {
    for is_retime in [false, true] {
      command = if is_retime { "retime --within {within}" } else { "check" }
      closing_day = (latest + longest + (if is_retime { within } else { 0 })) / 1440 + 1

      // A timetable of one day doesn't name it.
      answers = [closing_day, 99].map(day => {
        run = run_command("{command} -", input: "{text}day {day}\n")
        (run.exit_code, run.stdout.replace(" on day 1", "").replace(" day 1", ""))
      })

      expect answers[0] == answers[1]
    }
  })
}

test "a distant closing day makes a size too long for bench" with scenarios {
  stderr = "headway: at that size, the timetable would run for more than 1,000,000,000 minutes\n"
  with_tool(() => {
    run = run_command("bench - -n 30000", input: "{at_2401}day 100\n")
    expect run.exit_code == 2 and run.stderr == stderr
  })
}
