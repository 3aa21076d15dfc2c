// The command line. README.md describes the commands and their exit codes.
import cli
import io
import system
import unix { Stderr }
import ./checker
import ./compare
import ./journey { Within }
import ./keeping
import ./loader { input_holds, load }
import ./meaning
import ./moves { Spare }
import ./reader
import ./rejection
import ./report
import ./retimer
import ./scale
import ./timetable { Plan }
import ./listing

// Finds trains that follow each other through a block by less than its headway.
type Command =
  | check(file: cli.FileOrDash)           // list a timetable's conflicts, found by both methods
  | retime(file: cli.FileOrDash, Retime)  // move trains to clear their conflicts
  // time both methods as FILE, or a generated timetable, grows
  | bench(file: cli.FileOrDash?, Bench)

data Retime {
  within: Within = 10,      // move a train by N minutes at most
  spare: Spare = 0,         // take a moved train up to N minutes further, if it's clear there
  keep: List<cli.AnyText>,  // hold every train of this name still
  timetable: Bool,          // print the mended timetable, and list the moves on standard error
}

data Bench {
  trains: List<scale.TrainCount>,  // a size to time, in place of the usual seven
  seed: u64 = 1,                   // chooses the generated timetables
}

const default_sizes: List<scale.TrainCount> = [30, 100, 300, 1000, 3000, 10_000, 30_000]

Command is cli.Cli

Retime is cli.Cli {
  within as "--within N", spare as "--spare N", keep as "--keep NAME"
}

Bench is cli.Cli { trains as "-n --trains N", seed as "--seed N" }

type NoTrains {}

const exit_conflicts: u8 = 1
const exit_bad_input: u8 = 2
const exit_disagreement: u8 = 3

fn main() -> u8 {
  // A command's code is the program's, and no failure looks like a finished check.
  claim every run(_) returned code { result == code }
  claim if run(_) called and run(_) never returned _ { result > exit_conflicts }

  command = cli.read<Command>("headway") catch e { return cli.report(e) }
  run(command) catch e {
    match e {
      io.Error(error) => complain(exit_bad_input, "{error}")
      rejection.Rejected(rejected) => {
        complain(exit_bad_input, "line {rejected.line_number}: {rejected.problem.message}")
      }
      NoTrains(_) => complain(exit_bad_input, "the timetable has no trains")
      keeping.UnknownTrain(unknown) => complain(exit_bad_input, "no train is named {unknown.name}")
      scale.CantRepeat(reason) => complain(exit_bad_input, reason.message)
      compare.Disagreement(disagreement) => {
        complain(exit_disagreement, "bug: the two methods disagree in block {disagreement.block}")
      }
    }
  }
}

fn complain(exit_code: u8, message: Str) -> u8 {
  io.report(exit_code, "headway: {system.unquoted_line(message)}")
}

fn run(command: Command) -> u8 {
  claim if succeeds and command is :check(_) {
    any check(_) returned code { result == code }
  }

  claim if succeeds and command is :retime(_, options) {
    any retime(_, given) returned code { given == options and result == code }
  }

  match command {
    :check(file) => check(file.path())
    :retime(file, options) => retime(file.path(), options)
    :bench(file, options) => {
      bench(if file is some(named) { load(named.path()).to_plan() } else { none }, options)
      0
    }
  }
}

// Prints the conflicts and returns the exit code.
fn check(path: Path?) -> u8 {
  claim never uses Stdout except [checker.check]
  claim checker.check.calls.size <= 1

  // The report and the exit code are those of what the text means.
  claim every contents: List<u8> {
    if succeeds and input_holds(path, contents) {
      meaning.of_file(contents) is :accepted(reading)
        and not reading.to_blocks().has(none)
        and result == (if listing.count_in(reading.to_blocks()) == 0 { 0 } else { exit_conflicts })
        and any checker.check(_) returned output {
          output.printed == report.of(reading.trains, reading.to_blocks())
        }
    }
  }

  // An export that has lost its trains never passes for a timetable that's been checked.
  claim every contents: List<u8> {
    if succeeds and input_holds(path, contents) {
      meaning.of_file(contents) is :accepted(reading) and not reading.trains.is_empty()
    }
  }

  // Only a timetable with no trains and no mistake is refused for that, and nothing is printed.
  claim if fails NoTrains(_) { checker.check never called }
  claim every contents: List<u8> {
    if fails NoTrains(_) and input_holds(path, contents) {
      meaning.of_file(contents) is :accepted(reading) and reading.trains.is_empty()
    }
  }

  // The summary has the report's count, and each finder's own time.
  claim before report.summary(conflicts, _, pairwise_ns, sweep_ns) {
    any checker.check(_) returned output {
      output.totals == checker.Totals { conflicts, pairwise_ns, sweep_ns }
    }
  }

  // A timetable is rejected for its first mistake, before anything is printed.
  claim if fails rejection.Rejected(_) { checker.check never called }
  claim every contents: List<u8> {
    if fails rejection.Rejected(rejected) and input_holds(path, contents) {
      reader.is_rejected_as(meaning.of_file(contents), rejected)
    }
  }

  loaded = load(path)
  if loaded.train_count() == 0 { fail NoTrains {} }

  prove every contents: List<u8> {
    if meaning.of_file(contents) is :accepted(reading) and loaded.holds(reading) {
      loaded.to_blocks() == reading.to_blocks()
    }
  }

  totals = checker.check(loaded).totals
  io.print_error(
    report.summary(totals.conflicts, loaded.train_count(), totals.pairwise_ns, totals.sweep_ns)
  )
  if totals.conflicts == 0 { 0 } else { exit_conflicts }
}

// Prints the moves, or the mended timetable, and returns the exit code.
fn retime(path: Path?, options: Retime) -> u8 {
  claim never uses files except [files.read]
  claim loader.read_text.calls.size <= 1 and retimer.retime.calls.size <= 1

  // The timetable that's printed, and the exit code, are those of the text that was read, mended.
  spec kept_names = options.keep.map(name => name.text())
  claim if succeeds {
    any loader.read_text(_) returned text {
      meaning.of_file(text) is :accepted(draft)
        and not draft.trains.is_empty()
        and any retimer.retime(_, _, _, _, _) returned retimed {
          retimed.mends(draft, options.within, keeping.are_named(draft.trains, kept_names))
            and result == (if retimed.after.count == 0 { 0 } else { exit_conflicts })
            and (not options.timetable or io.printed() == retimed.text)
        }
    }
  }

  // It doesn't succeed unless its list has been written, whichever stream that goes to.
  claim if succeeds {
    any report.retimed_trains(_, _) returned list {
      if options.timetable {
        Stderr.write(list.bytes) returned :done
      } else {
        io.printed() == list.bytes
      }
    }
  }

  // Nothing is printed until both methods have agreed.
  claim before io.with_stdout(_) { retimer.retime(_, _, _, _, _) returned _ }
  claim never uses Stdout except [io.with_stdout]

  // A timetable is rejected for its first mistake, as by `check`.
  claim if fails rejection.Rejected(rejected) {
    any loader.read_text(_) returned text { reader.is_rejected_as(meaning.of_file(text), rejected) }
  }

  text = loader.read_text(path)
  draft = loader.parse(text)
  if draft.train_count() == 0 { fail NoTrains {} }

  is_kept = keeping.trains_named(draft, options.keep.map(name => name.text()))
  retimed = retimer.retime(text, draft, options.within, options.spare, is_kept)
  list = report.retimed_trains(draft, retimed)
  io.with_stdout(add => add(if options.timetable { retimed.text[..] } else { list.bytes }))
  if options.timetable { write_stderr(list) }

  io.print_error(report.retime_summary(retimed))
  if retimed.after.count == 0 { 0 } else { exit_conflicts }
}

// Unlike `io.print_error`, it fails if the bytes can't be written.
fn write_stderr(bytes: [u8]) {
  claim if succeeds { Stderr.write(bytes) returned :done }

  if Stderr.write(bytes) is :failed(reason) { fail io.Error { path: "standard error", reason } }
}

// Prints each row as soon as it's measured, since the last ones take a while.
fn bench(original: Plan?, options: Bench) {
  print_now(report.bench_heading())
  for size in if options.trains.is_empty() { default_sizes } else { options.trains } {
    scaled = match original {
      some(plan) => scale.repeated(plan, size)
      none => scale.generated(size, options.seed)
    }

    print_now(report.bench_row(size, compare.measure(scaled)))
  }
}

fn print_now(line: Str) { io.with_stdout(add => add("{line}\n")) }
