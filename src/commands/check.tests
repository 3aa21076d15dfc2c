// The conflicts that `check` reports, and their order.
import server/scenarios { CommandResult, run_command }
import ../main { summary, with_tool }

test "check lists the example's conflicts" with scenarios {
  stdout = """
    Harbour: 2N14 leaves 23:59, 6F01 enters 00:01, gap 2 min, headway 3 min
    Junction: 2N10 leaves 23:50, 1N12 enters 23:49, gap -1 min (overlap), headway 2 min

    """
  with_tool(() => {
    expect run_command("check night.txt")
      == CommandResult { exit_code: 1, stdout, stderr: summary("2 conflicts among 4 trains") }
  })
}

test "a gap of exactly the headway across midnight is compliant" with scenarios {
  enter = each("00:02", "24:02")
  input = "block A 3\ntrain late\nA 23:55 23:59\ntrain early\nA {enter} 00:06\n"
  with_tool(() => {
    expect run_command("check -", input: input)
      == CommandResult { stderr: summary("0 conflicts among 2 trains") }
  })
}

test "trains meet only on their own days, and the last day runs into the first" with scenarios {
  input = """
    block A 3
    train first
      A 00:01 00:05
    train overnight
      A 23:58 00:03
    day 2
    train second
      A 00:05 00:09
    train last
      A 23:50 23:59
    """
  overnight =
    "A: overnight leaves day 2 00:03, second enters day 2 00:05, gap 2 min, headway 3 min\n"
  last = "A: last leaves day 2 23:59, first enters day 1 00:01, gap 2 min, headway 3 min\n"
  with_tool(() => {
    expect run_command("check -", input: input).stdout == overnight + last
    expect run_command("check -", input: input + "\nday 3").stdout == overnight
  })
}

test "a train doesn't conflict with its own next run, unless that's written out" with scenarios {
  train = "train a\nA 00:00 23:59\n"
  with_tool(() => {
    expect run_command("check -", input: "block A 3\n{train}")
      == CommandResult { stderr: summary("0 conflicts among 1 train") }
    expect run_command("check -", input: "block A 3\n{train}day 2\n{train}").stdout
      == "A: a leaves day 1 23:59, a enters day 2 00:00, gap 1 min, headway 3 min\n"
  })
}
