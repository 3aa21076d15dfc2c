// What the tests in commands/ share. They run the real main on a simulated machine, where the
// finders take no time. A rule that a user would see is tested there:
//
//   check.tests          which conflicts are reported, and in what order
//   retime.tests         moves, `--within`, `--keep` and `--timetable`
//   spare.tests          `--spare`
//   bench.tests          sizes and counts
//   refusals.tests       mistakes in a timetable, under any command
//   running_once.tests   the closing day of a timetable that doesn't repeat
//   saving.tests         a file that changes while it's read
//
// A test of one module goes beside that module. One that needs the built program, for a real clock,
// a real stream or a large input, is a script in test/.
import server/scenarios { CommandResult }

pub const night: Str = embed "../examples/night.txt"

// Q is two minutes too close behind P.
pub const close_pair = "block A 3\ntrain P\n  A 10:00 10:02\ntrain Q\n  A 10:03 10:05\n"

// For a test that has to wrap main, which is private.
pub fn run_main() -> u8 { main() }

pub fn with_tool(scene: fn()) {
  scenarios.run(main, autostart: false, files: [("night.txt", night)], scene)
}

pub fn summary(found: Str) -> Text {
  "{found}. Both methods agree: pairwise 0.0 us, sweep 0.0 us.\n"
}

pub fn retimed(stdout: Str, moved: Int, before: Int, after: Int) -> CommandResult {
  CommandResult {
    exit_code: if after == 0 { 0 } else { 1 },
    stdout,
    stderr: "Trains moved: {moved}. Conflicts: {before} before, {after} after.\n",
  }
}

pub fn clock(time: Int) -> Text { "{time / 60}:{(time % 60).zero_pad(2)}" }
