// Simulates a planner who saves timetable.txt, and a shell that hands it to the program.
import file_details
import io
import system { Stdin, copy_input_ }
import tasks
import server/scenarios { CommandResult, run_command, write_file }
import ../main { run_main }

// The file has to begin with this line.
pub const header = "# exported\n"

pub table Command | words: Str {
  check           | "check"
  retime          | "retime --timetable"
  bench           | "bench -n 2"
}

// The last two are `check - <> FILE` and `{ read -r header; check -; } < FILE`. A plain `<` gives
// an open file just as a name does, and test/saving.sh tries it.
pub table Source | operand: Str    | shown_as: Str    | start: Size {
  named          | "timetable.txt" | "timetable.txt"  | 0
  read_write     | "-"             | "standard input" | 0
  past_header    | "-"             | "standard input" | header.size
}

// Runs a scene in which the other functions here can be called.
pub fn with_saves(scene: fn()) {
  scenarios.run(main_with_redirection, autostart: false, () => {
    scenarios.main_host().run_function(() => {
      link_standard_input() catch e { panic("{e}") }
    })

    scene()
  })
}

pub fn Command.run_on(self, source: Source) -> CommandResult {
  run_command("SOURCE={source.name} {@words} {source.operand}")
}

// What the command says of a version that can't change, since it comes through a pipe.
pub fn Command.answer_for(self, source: Source, version: Str) -> CommandResult {
  run_command("{@words} -", input: version.bytes[source.start..])
}

// What every command says of a file that it has seen change.
pub fn Source.refusal(self) -> CommandResult {
  stderr = "headway: \"{@shown_as}\": it has changed since it was read\n"
  CommandResult { exit_code: 2, stderr }
}

pub fn save_at_once(contents: [u8]) { write_file("timetable.txt", contents) }

// Changes the file but not its time, which a write sets only as it begins.
pub fn arrive(contents: [u8]) {
  scenarios.main_host().edit_disk(disk => { disk.files["timetable.txt"] = contents })
}

// These are in milliseconds. A save takes three pauses, and so is over within a second.
pub type Delay = Int where 0 <= it <= 1000
type Pause = Int where 0 <= it <= 320

// A save in place, whose bytes arrive in three parts, with a pause before each.
pub type Save { start: SaveStart, is_one_write: Bool, delay: Delay, pause: Pause }

// ext4 empties a large file some time before it sets its time.
type SaveStart = overwrite | truncate | slow_truncate

pub fn Save.carry_out(self, before: Str, after: Str) {
  _ = tasks.sleep(@delay * 1ms)
  kept = if @start is :overwrite { before } else { "" }
  if @start is :slow_truncate { arrive(kept) } else { save_at_once(kept) }
  for part in 1..=3 {
    _ = tasks.sleep(@pause * 1ms)
    end = after.size * part / 3
    contents = concat([after.bytes[..end], kept.bytes[min(end, kept.size)..]])
    has_begun = part > 1 or @start is :overwrite
    if @is_one_write and has_begun { arrive(contents) } else { save_at_once(contents) }
  }
}

// On its own, the simulated machine only has a pipe for standard input.
fn main_with_redirection() -> u8 {
  name = Env.get("SOURCE") else return run_main()
  source = Source.from_name(name) else panic("there's no such source")
  if source is :named { return run_main() }

  file = io.open("timetable.txt") catch e { panic("{e}") }
  with Offset = FileOffset { at: source.start }, Stdin = FileInput { file } { run_main() }
}

fn link_standard_input() {
  io.make_folders("/dev")
  file_details.make_symlink("/here/timetable.txt", "/dev/stdin")
}

// How far standard input has been read. It's apart from `FileInput`, which would otherwise have to
// be shared, and so couldn't wait.
port Offset {
  get() -> Size
  add(count: Size)
}

shared type FileOffset { at: Size }

FileOffset is Offset {
  fn get(self) -> Size { @at }
  fn add(edit self, count: Size) { @at += count }
}

data FileInput { file: io.File }

FileInput is Stdin {
  // Each read takes a while, so that a save can come between two.
  fn read(self, max_bytes: Int) -> Stdin.read {
    _ = tasks.sleep(20ms)
    var bytes = List.filled(min(max_bytes, 64 * 1024), u8(0))
    count = @file.read_at(Offset.get(), edit bytes) catch e { return :failed(e.reason) }
    bytes.truncate(count)
    Offset.add(count)
    if count == 0 { :closed } else { :ok(bytes) }
  }

  fn read_into(self, edit into: [u8]) -> Stdin.read_into {
    copy_input_(@read(into.size), edit into)
  }

  fn open_file(self) -> Stdin.open_file { :stream }
  fn stat_file(self) -> Stdin.stat_file { :stream }
}
