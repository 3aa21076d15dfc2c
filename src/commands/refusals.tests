// Which timetables are refused and in what words, and the nearest ones that are accepted.
import server/scenarios { CommandResult, run_command, write_file }
import ../main { close_pair, night, summary, with_tool }

test "a train that leaves before entering stops the run, with its line number" with scenarios {
  input = "block A 3\ntrain a\nA 10:00 10:05\ntrain b\nA 10:01 10:06\ntrain c\nA 10:05 10:00\n"
  stderr = "headway: line 7: the train leaves this block before entering it\n"
  with_tool(() => {
    expect run_command("check -", input: input) == CommandResult { exit_code: 2, stderr }
  })
}

// F stands in A overnight, and passes B on the second evening, one minute ahead of G.
fn with_long_wait(times_in_b: Str) -> Text {
  "block A 3\nblock B 3\ntrain F\n  A 20:00 07:00\n  B {times_in_b}\n"
    + "day 2\ntrain G\n  B 20:36 20:40\nday 3\n"
}

fn left_too_soon(line_number: Int) -> CommandResult {
  message = "the train leaves this block before leaving the previous one"
  CommandResult { exit_code: 2, stderr: "headway: line {line_number}: {message}\n" }
}

test "a long wait after midnight is refused, unless its times name their day" with scenarios {
  with_tool(() => {
    write_file("t.txt", with_long_wait("20:30 20:35"))
    expect run_command("check t.txt") == left_too_soon(5)
    expect run_command("bench t.txt") == left_too_soon(5)

    write_file("t.txt", with_long_wait("44:30 44:35"))
    expect run_command("check t.txt") == CommandResult {
      exit_code: 1,
      stdout: "B: F leaves day 2 20:35, G enters day 2 20:36, gap 1 min, headway 3 min\n",
      stderr: summary("1 conflict among 2 trains"),
    }
  })
}

test "a train may leave two blocks in the same minute" with scenarios {
  input = """
    block A 3
    block B 3
    train F
      A 23:50 00:05
      B 23:55 00:05
    train G
      B 00:07 00:09
      A 00:08 00:10
    """
  with_tool(() => {
    expect run_command("check -", input: input) == CommandResult {
      exit_code: 1,
      stdout: "B: F leaves 00:05, G enters 00:07, gap 2 min, headway 3 min\n",
      stderr: summary("1 conflict among 2 trains"),
    }
  })
}

test "leaving a block a minute too soon is reported, and a later mistake isn't" with scenarios {
  input = """
    block A 3
    block B 3
    train E
      A 23:48 23:49
    train F
      A 23:50 00:05
      # a comment
      B 23:55 00:04
      B 10:05 10:00
    """
  with_tool(() => {
    expect run_command("check -", input: input) == left_too_soon(8)
  })
}

test "a line that leaves too soon and has another mistake is rejected for that one" with scenarios {
  (line, message) = each(
    ("B 10:20 10:10", "the train leaves this block before entering it"),
    ("B 09:50 10:10", "the train enters this block before the one on its previous line"),
    ("C 10:05 10:10", "no `block` line above gives this block a headway"),
  )
  input = "block A 3\nblock B 3\ntrain F\n  A 10:00 10:30\n  {line}\n"
  with_tool(() => {
    expect run_command("check -", input: input)
      == CommandResult { exit_code: 2, stderr: "headway: line 5: {message}\n" }
  })
}

test "a timetable with no trains is refused, whatever else it has" with scenarios {
  input = each("", "# exported\nblock A 3\nblock B 3\nday 2\n", "\u{feff}\r\n# train F\r\n")
  source = each("-", "t.txt")
  with_tool(() => {
    write_file("t.txt", input)
    expect run_command("check {source}", input: input)
      == CommandResult { exit_code: 2, stderr: "headway: the timetable has no trains\n" }
  })
}

test "a train with no blocks is still a train" with scenarios {
  input = each("block A 3\nblock B 3\ntrain F\n", "train F")
  with_tool(() => {
    write_file("t.txt", input)
    expect run_command("check t.txt")
      == CommandResult { stderr: summary("0 conflicts among 1 train") }
  })
}

test "a mistake or a missing file is reported in place of the lack of trains" with scenarios {
  with_tool(() => {
    expect run_command("check -", input: "block A 3\nblock A 4\n") == CommandResult {
      exit_code: 2,
      stderr: "headway: line 2: this block already has a headway\n",
    }

    expect run_command("check x")
      == CommandResult { exit_code: 2, stderr: "headway: \"x\": no such file or folder\n" }
  })
}

test "a timetable whose lines end in CR alone isn't taken for one long comment" with scenarios {
  input = night.replace("\n", "\r")
  stderr = "headway: line 1: a comment runs on past a line break, which has to be LF or CR LF\n"
  with_tool(() => {
    expect run_command("check -", input: input) == CommandResult { exit_code: 2, stderr }
  })
}

test "a comment can't hide a train behind a CR" with scenarios {
  input = "block A 3\n# draft\rtrain P\r  A 10:00 10:02\ntrain Q\n  A 10:01 10:03\n"
  stderr = "headway: line 2: a comment runs on past a line break, which has to be LF or CR LF\n"
  with_tool(() => {
    expect run_command("check -", input: input) == CommandResult { exit_code: 2, stderr }
  })
}

test "retime refuses what check does, ahead of a kept name" with scenarios {
  input = each(
    close_pair.replace("10:03 10:05", "10:05 10:03"),
    close_pair.replace("Q", "P"),
    with_long_wait("20:30 20:35"),
    "block A 3\n",
    "",
  )
  source = each("-", "t.txt", "missing.txt", ".")
  with_tool(() => {
    write_file("t.txt", input)
    refusal = run_command("check {source}", input: input)
    expect refusal.exit_code == 2 and refusal.stdout == ""
    expect run_command("retime {source} --keep X --timetable", input: input) == refusal
  })
}

test "a name that's repeated when its day resumes is reported, and a later mistake isn't"
    with scenarios {
  input = "block A 3\ntrain P\n  A 10:00 10:02\nday 2\ntrain P\n  A 10:00 10:02\n"
    + "day 1\ntrain P\n  A 12:05 12:00\n"
  stderr = "headway: line 8: a train with this name already starts on this day\n"
  with_tool(() => {
    expect run_command("check -", input: input) == CommandResult { exit_code: 2, stderr }
  })
}
