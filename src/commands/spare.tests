// The spare minutes of `retime --spare`.
import server/scenarios { CommandResult, run_command }
import ../main { retimed, with_tool }

test "a moved train goes further the same way, by its spare minutes" with scenarios {
  input = "block Harbour 3\nblock Junction 2\n"
    + "train 2N10\n  Harbour  06:00 06:04\n  Junction 06:04 06:10\n"
    + "train 2N20\n  Harbour  09:00 09:04\n  Junction 09:04 09:08\n"
    + "train 1N12\n  Harbour  06:07 06:09\n  Junction 06:09 06:12\n"
    + "train 6F01\n  Harbour  08:54 08:58\n  Junction 08:58 09:01\n"
  (option, later, earlier) = each(("", 3, 1), (" --spare 0", 3, 1), (" --spare 2", 5, 3))
  with_tool(() => {
    expect run_command("retime -{option}", input: input)
      == retimed("1N12: {later} min later\n6F01: {earlier} min earlier\n", 2, 2, 0)
  })
}

test "spare minutes count toward --within, and stop there" with scenarios {
  input = "block A 3\ntrain P\n  A 10:00 10:20\ntrain Q\n  A 10:14 10:18\n"
    + "train R\n  A 14:00 14:20\ntrain S\n  A 14:13 14:17\n"
    + "train T\n  A 18:00 18:20\ntrain U\n  A 18:12 18:16\n"
  list = "Q: 10 min later\nS: 10 min later\nT: still in conflict\nU: still in conflict\n"
  with_tool(() => {
    expect run_command("retime - --within 10 --spare 2", input: input) == retimed(list, 2, 3, 1)
  })
}

test "spare minutes stop at the start of a train's own day" with scenarios {
  above = "block A 2\ntrain P\n  A 00:08 00:30\ntrain Q\n"
  input = "{above}  A 00:03 00:07  # the first train out\n"
  stdout = "{above}  A 00:00 00:04  # the first train out\n"
  stderr = "Q: 3 min earlier\nTrains moved: 1. Conflicts: 1 before, 0 after.\n"
  with_tool(() => {
    expect run_command("retime - --spare 5 --timetable", input: input)
      == CommandResult { stdout, stderr }
  })
}

test "spare minutes stop before a time would be misread, or be too late" with scenarios {
  early = "block A 3\nblock B 3\ntrain P\nB 60:02 60:02\n"
    + "train Q\nA 20:00 40:00\nB 24:03 60:00\nday 4\n"
  late = "block A 3\nday 694444\ntrain P\nA 34:20 34:28\ntrain Q\nA 34:30 34:36\n"
  with_tool(() => {
    expect run_command("retime - --spare 5", input: early)
      == retimed("Q on day 1: 3 min earlier\n", 1, 1, 0)
    expect run_command("retime - --spare 5", input: late)
      == retimed("Q on day 694444: 4 min later\n", 1, 1, 0)
  })
}

test "spare minutes may pass midnight, and only a moved train gets them" with scenarios {
  above = "block A 2\ntrain P\n  A 12:00 12:04\ntrain Q\n  A 12:06 12:10\n"
    + "day 2\ntrain P\n  A 23:54 23:58\ntrain Q\n"
  stderr = "Q on day 2: 9 min later\nTrains moved: 1. Conflicts: 1 before, 0 after.\n"
  with_tool(() => {
    expect run_command("retime - --timetable --spare 3", input: "{above}  A 23:54 23:58\n")
      == CommandResult { stdout: "{above}  A 24:03 24:07\n", stderr }
  })
}

test "later turns see a train where its spare minutes took it" with scenarios {
  input =
    "block A 2\ntrain P\n  A 09:30 10:04\ntrain Q\n  A 10:01 10:05\n" + "train R\n  A 10:02 10:06\n"
  with_tool(() => {
    expect run_command("retime - --within 30 --spare 2", input: input)
      == retimed("Q: 16 min later\nR: 7 min later\n", 2, 3, 0)
  })
}

test "spare minutes never make a conflict, in any block or on the next run" with scenarios {
  // Q is clear a minute later. After three, it would be too close to the next morning's R.
  input = "block A 3\nblock B 3\ntrain R\n  B 00:03 00:05\ntrain P\n  A 23:48 23:50\n"
    + "train Q\n  A 23:52 23:55\n  B 23:55 23:58\n"
  with_tool(() => {
    expect run_command("retime - --spare 4", input: input) == retimed("Q: 2 min later\n", 1, 1, 0)

    mended = run_command("retime - --spare 4 --timetable", input: input).stdout
    expect run_command("check -", input: mended).exit_code == 0
    expect run_command("retime - --spare 4", input: mended) == retimed("", 0, 0, 0)
  })
}

test "a train gets the most spare minutes that leave it clear, even past another" with scenarios {
  input =
    "block A 3\ntrain P\n  A 10:00 10:02\ntrain R\n  A 10:12 10:14\ntrain Q\n  A 10:04 10:06\n"
  with_tool(() => {
    expect run_command("retime - --spare 5", input: input) == retimed("Q: 3 min later\n", 1, 1, 0)
    expect run_command("retime - --within 20 --spare 12", input: input)
      == retimed("Q: 13 min later\n", 1, 1, 0)
  })
}

test "spare minutes can take the room that another train needed" with scenarios {
  input = "block A 3\ntrain P\n  A 10:11 10:13\ntrain Q\n  A 10:05 10:07\n"
    + "train R\n  A 10:12 10:14\ntrain S\n  A 10:11 10:13\n"
  with_tool(() => {
    expect run_command("retime -", input: input).exit_code == 0
    expect run_command("retime - --spare 2", input: input)
      == retimed("P: still in conflict\nR: still in conflict\nS: 8 min later\n", 1, 3, 1)
  })
}

test "--spare goes from 0 to 60, as the help says" with scenarios {
  input = "block A 3\ntrain P\n  A 07:00 07:04\ntrain Q\n  A 07:05 07:09\n"
  with_tool(() => {
    expect run_command("retime - --keep Q --within 90 --spare 60", input: input)
      == retimed("P: 62 min earlier\n", 1, 1, 0)

    for value in [" 61", " -1", " 1.5", " some", ""] {
      run = run_command("retime - --timetable --spare{value}", input: input)
      expect run.exit_code == 2 and run.stdout == "" and run.stderr.contains("--spare")
    }

    help = run_command("retime --help").stdout.lines()
    expect help.any(line => line.contains("--spare N") and line.contains("(0 to 60)"))
  })
}
