// The conflicts that `check` reports, and their order.
import server/scenarios { CommandResult, run_command, write_file }
import ../main { summary, with_tool }

test "check lists the example's conflicts" with scenarios {
  stdout = """
    Harbour: 2N14 leaves 23:59, 6F01 enters 00:01, gap 2 min, headway 3 min
    Junction: 2N10 leaves 23:50, 1N12 enters 23:49, gap -1 min (overlap), headway 2 min

    """
  with_tool(() => {
    expect run_command("check night.txt")
      == CommandResult { exit_code: 1, stdout, stderr: summary("2 conflicts among 4 trains") }
  })
}

test "a gap of exactly the headway across midnight is compliant" with scenarios {
  enter = each("00:02", "24:02")
  input = "block A 3\ntrain late\nA 23:55 23:59\ntrain early\nA {enter} 00:06\n"
  with_tool(() => {
    expect run_command("check -", input: input)
      == CommandResult { stderr: summary("0 conflicts among 2 trains") }
  })
}

test "trains meet only on their own days, and the last day runs into the first" with scenarios {
  input = """
    block A 3
    train first
      A 00:01 00:05
    train overnight
      A 23:58 00:03
    day 2
    train second
      A 00:05 00:09
    train last
      A 23:50 23:59
    """
  overnight =
    "A: overnight leaves day 2 00:03, second enters day 2 00:05, gap 2 min, headway 3 min\n"
  last = "A: last leaves day 2 23:59, first enters day 1 00:01, gap 2 min, headway 3 min\n"
  with_tool(() => {
    expect run_command("check -", input: input).stdout == overnight + last
    expect run_command("check -", input: input + "\nday 3").stdout == overnight
  })
}

test "a train doesn't conflict with its own next run, unless that's written out" with scenarios {
  train = "train a\nA 00:00 23:59\n"
  with_tool(() => {
    expect run_command("check -", input: "block A 3\n{train}")
      == CommandResult { stderr: summary("0 conflicts among 1 train") }
    expect run_command("check -", input: "block A 3\n{train}day 2\n{train}").stdout
      == "A: a leaves day 1 23:59, a enters day 2 00:00, gap 1 min, headway 3 min\n"
  })
}

test "trains that overlap conflict with no headway, even if they aren't neighbours" with scenarios {
  input = "block A 0\ntrain S\n  A 10:00 11:00\ntrain F\n  A 10:10 10:11\n"
    + "train G\n  A 10:50 10:51\ntrain H\n  A 11:00 11:05\n"
  stdout = """
    A: S leaves 11:00, F enters 10:10, gap -50 min (overlap), headway 0 min
    A: S leaves 11:00, G enters 10:50, gap -10 min (overlap), headway 0 min

    """
  with_tool(() => {
    expect run_command("check -", input: input)
      == CommandResult { exit_code: 1, stdout, stderr: summary("2 conflicts among 4 trains") }
  })
}

test "blocks come as declared, and a tie goes to the first to leave, then the first in the file"
    with scenarios {
  input = "block Z 2\nblock A 2\ntrain P\n  A 08:00 08:05\ntrain Q\n  A 08:00 08:02\n"
    + "train R\n  A 08:00 08:05\n  Z 08:05 08:06\ntrain S\n  Z 08:07 08:08\n"
  stdout = """
    Z: R leaves 08:06, S enters 08:07, gap 1 min, headway 2 min
    A: Q leaves 08:02, P enters 08:00, gap -2 min (overlap), headway 2 min
    A: Q leaves 08:02, R enters 08:00, gap -2 min (overlap), headway 2 min
    A: P leaves 08:05, R enters 08:00, gap -5 min (overlap), headway 2 min

    """
  with_tool(() => {
    write_file("t.txt", input)
    expect run_command("check t.txt")
      == CommandResult { exit_code: 1, stdout, stderr: summary("4 conflicts among 4 trains") }
  })
}

test "two trains that conflict twice in a block are listed at the first" with scenarios {
  input = "block A 3\ntrain U\n  A 10:00 10:02\n  A 10:03 10:05\n  A 12:04 12:06\n"
    + "train V\n  A 10:06 10:08\n  A 12:00 12:02\n"
  stdout = "A: U leaves 10:05, V enters 10:06, gap 1 min, headway 3 min\n"
  with_tool(() => {
    expect run_command("check -", input: input)
      == CommandResult { exit_code: 1, stdout, stderr: summary("1 conflict among 2 trains") }
  })
}
