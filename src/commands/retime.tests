// The moves that `retime` makes, what it prints, and its options apart from `--spare`.
import server/scenarios { CommandResult, read_file, run_command, write_file }
import ../main { close_pair, night, retimed, with_tool }

test "retime mends the example, and leaves its file alone" with scenarios {
  with_tool(() => {
    expect run_command("retime night.txt")
      == retimed("1N12: 3 min later\n6F01: 1 min later\n", 2, 2, 0)

    mended = run_command("retime night.txt --timetable").stdout
    expect run_command("check -", input: mended).exit_code == 0
    expect run_command("retime -", input: mended) == retimed("", 0, 0, 0)
    expect read_file("night.txt") == night
  })
}

test "the last train gives way, by the smallest move that clears every block" with scenarios {
  input = "block A 3\nblock B 2\ntrain P\n  A 10:00 10:02\ntrain Q\n  B 10:08 10:09\n"
    + "train R\n  A 10:04 10:05\n  B 10:05 10:06\ntrain S\n  A 12:00 12:02\n"
    + "train T\n  A 12:00 12:02\ntrain U\n  A 14:04 14:06\ntrain V\n  A 14:00 14:02\n"
  with_tool(() => {
    expect run_command("retime -", input: input)
      == retimed("R: 6 min later\nT: 5 min later\nV: 1 min earlier\n", 3, 3, 0)
  })
}

test "trains that are kept, or can't move far enough, are left in conflict" with scenarios {
  input = "block A 3\ntrain P\n  A 10:00 10:02\ntrain Q\n  A 10:03 10:05\n"
    + "train R\n  A 12:00 12:02\ntrain S\n  A 12:02 12:04\ntrain T\n  A 14:00 14:02\n"
    + "train U\n  A 14:04 14:06\ntrain V\n  A 16:00 16:02\n"
  stuck = ["R", "S", "T", "U"].map(name => "{name}: still in conflict\n").join("")
  with_tool(() => {
    expect run_command("retime - --within 2 --keep Q --keep T --keep U", input: input)
      == retimed("P: 2 min earlier\n{stuck}", 1, 3, 2)
  })
}

test "a train that's stuck in one round can move in the next" with scenarios {
  input = "block A 3\nblock B 3\ntrain J\n  B 10:06 10:09\ntrain K\n  A 10:00 10:02\n"
    + "train Y\n  A 10:08 10:10\n  B 10:10 10:12\ntrain Z\n  A 10:03 10:05\n"
  with_tool(() => {
    expect run_command("retime - --within 2 --keep K", input: input)
      == retimed("Y: 2 min later\nZ: 2 min later\n", 2, 2, 0)
  })
}

test "a train is listed with its own day, and can't start before it" with scenarios {
  input = "block A 3\nblock B 3\ntrain E\n  A 00:01 00:03\nday 2\ntrain E\n  B 00:03 00:05\n"
    + "train F\n  B 00:00 00:02\ntrain L\n  A 23:57 00:00\n"
  with_tool(() => {
    expect run_command("retime -", input: input)
      == retimed("F on day 2: 8 min later\nL on day 2: 2 min earlier\n", 2, 2, 0)
  })
}

test "a name is kept on every day, and otherwise its trains move separately" with scenarios {
  input = "block A 3\nday 2\ntrain P\nA 23:55 23:57\ntrain -Q\nA 23:59 00:01\n"
    + "day 1\ntrain P\nA 10:04 10:06\ntrain -Q\nA 10:01 10:03\n"
  with_tool(() => {
    expect run_command("retime -", input: input).stdout
      == "-Q on day 2: 1 min later\n-Q on day 1: 2 min earlier\n"
    expect run_command("retime - --keep -Q --keep -Q", input: input).stdout
      == "P on day 2: 1 min earlier\nP on day 1: 2 min later\n"
  })
}

test "the mended timetable is the draft, but for the moved trains' times" with scenarios {
  above = "# draft 3\r\nblock A 3\r\nblock B 3\r\n\r\ntrain P\r\n  A 23:50 23:54\r\n"
    + "  B 23:54 0:01\r\ntrain Q  # new\r\n"
  draft = "{above}\tA   23:56  23:59 # was 23:56\r\n  # 23:59 00:04\r\n\tB   0:01  0:04\r\n"
    + "train R\r\n  A 9:00 9:02\r\ntrain S\r\n  A 9:04 9:06"
  stdout = "{above}\tA   23:59  24:02 # was 23:56\r\n  # 23:59 00:04\r\n\tB   24:04  24:07\r\n"
    + "train R\r\n  A 9:00 9:02\r\ntrain S\r\n  A 09:05 09:07"
  stderr = "Q: 3 min later\nS: 1 min later\nTrains moved: 2. Conflicts: 3 before, 0 after.\n"
  with_tool(() => {
    write_file("t.txt", draft)
    expect run_command("retime t.txt --timetable") == CommandResult { stdout, stderr }
  })
}

test "the mended timetable keeps a byte order mark, and a train with no blocks" with scenarios {
  above = "\u{feff}train E\nblock A 3\ntrain P\n\tA\t9:00 9:02\ntrain Q\n"
  stderr = "Q: 2 min later\nTrains moved: 1. Conflicts: 1 before, 0 after.\n"
  with_tool(() => {
    write_file("t.txt", "{above}\tA\t9:03 9:05 # late")
    expect run_command("retime t.txt --timetable")
      == CommandResult { stdout: "{above}\tA\t09:05 09:07 # late", stderr }
  })
}

test "a move isn't made if its times would be misread" with scenarios {
  // Q would be clear a minute earlier, but then its entry to B would be read as a day later.
  input = "block A 3\nblock B 3\ntrain P\nB 60:02 60:02\n"
    + "train Q\nA 20:00 40:00\nB 24:00 60:00\nday 4\n"
  with_tool(() => {
    expect run_command("retime -", input: input) == retimed("P on day 1: 1 min later\n", 1, 1, 0)
    expect run_command("retime -", input: input.replace("24:00", "24:01"))
      == retimed("Q on day 1: 1 min earlier\n", 1, 1, 0)
  })
}

test "the first kept name that no train has is refused" with scenarios {
  with_tool(() => {
    expect run_command("retime - --keep P --keep q --keep X", input: close_pair)
      == CommandResult { exit_code: 2, stderr: "headway: no train is named q\n" }
  })
}

test "a move is of 10 minutes at most, or of 0 to 720 if that's asked for" with scenarios {
  together = "block A HEADWAY\ntrain P\nA 13:00 13:00\ntrain Q\nA 13:00 13:00\nday 2\n"
  (option, most) = each(("", 10), (" --within 0", 0), (" --within 720", 720))
  with_tool(() => {
    expect run_command("retime -{option}", input: together.replace("HEADWAY", "{most}")).exit_code
      == 0
    expect run_command("retime -{option}", input: together.replace("HEADWAY", "{most + 1}"))
      == retimed("P on day 1: still in conflict\nQ on day 1: still in conflict\n", 0, 1, 1)
  })
}

test "retime refuses a bad option, and prints nothing" with scenarios {
  option = each("--within 721", "--within -1", "--within 1.5", "--within", "--keep", "--fast")
  with_tool(() => {
    run = run_command("retime - --timetable {option}", input: close_pair)
    expect run.exit_code == 2 and run.stdout == ""
  })
}
