// How every command treats a file that's being saved, or has just been.
import sim
import tasks
import server/scenarios
import ./save_simulator { Command, Delay, Save, Source, arrive, header, save_at_once, with_saves }

// The two trains conflict whatever the hour, and are too far apart in the text for one read.
fn conflict_at(hour: Int) -> Text {
  filler = "# {"-".repeat(997)}\n".repeat(200)
  "{header}block A 3\ntrain a\nA {hour}:00 {hour}:05\n{filler}train b\nA {hour}:01 {hour}:06\n"
}

test "a file that's saved while it's being read isn't mixed with the new one" with scenarios {
  (old_hour, new_hour) = each((10, 12), (9, 12), (12, 9))
  (before, after) = (conflict_at(old_hour), conflict_at(new_hour))
  command = each(Command.check, Command.retime)
  operation = each(1..=16)
  with_saves(() => {
    answers = [before, after].map(version => command.answer_for(:named, version))
    save_at_once(before)
    (run, save) = sim.pause_at_file_operation(
      operation,
      1m,
      () => command.run_on(:named),
      _ => save_at_once(after),
    )

    if operation == 16 { expect save is none }  // So no operation was left out.
    expect answers.has(run) or save is not none and run == Source.named.refusal()
  })
}

test "a run that overlaps a save gives one version's answer, or is refused" (
  command: Command,
  source: Source,
  save: Save,
  delay: Delay,
) with scenarios {
  (before, after) = (conflict_at(10), conflict_at(12))
  with_saves(() => {
    answers = [before, after].map(version => command.answer_for(source, version))
    save_at_once(before)
    scenarios.wait(1m)
    (run, _) = tasks.all(
      () => {
        _ = tasks.sleep(delay * 1ms)
        command.run_on(source)
      },
      () => save.carry_out(before, after),
    )

    expect answers.has(run) or run == source.refusal()
  })
}

test "a file that one slow write is overwriting gets the new version's report" with scenarios {
  (before, after) = (conflict_at(10), conflict_at(12))
  with_saves(() => {
    answer = Command.check.answer_for(:named, after)
    save_at_once(concat([after.bytes[..1000], before.bytes[1000..]]))
    (run, _) = tasks.all(
      () => Command.check.run_on(:named),
      () => {
        _ = tasks.sleep(200ms)
        arrive(after)
      },
    )

    expect run == answer
  })
}

// A file's time can be ahead of the clock, if it was set on another machine.
test "a file at rest gets its answer, and is only waited for if it's new" with scenarios {
  (age, wait) = each((0s, 1s), (900ms, 1s), (-500ms, 1s), (1100ms, 0s), (24h, 0s), (-1h, 0s))
  command = each(Command.all)
  source = each(Source.all)
  with_saves(() => {
    answer = command.answer_for(source, conflict_at(10))
    save_at_once(conflict_at(10))
    scenarios.move_clock(age)
    start = Clock.monotonic()
    expect command.run_on(source) == answer
    expect wait <= Clock.monotonic() - start < wait + 300ms
  })
}

test "standard input is still read if the file behind it can't be looked at" with scenarios {
  command = each(Command.all)
  with_saves(() => {
    answer = command.answer_for(:past_header, conflict_at(10))
    save_at_once(conflict_at(10))
    scenarios.main_host().edit_disk(disk => { disk.denied = ["/dev/stdin"] })
    expect command.run_on(:past_header) == answer
  })
}
