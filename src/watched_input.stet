// Opens a command's input, and watches it for a save while it's being read. Parts of two versions
// of a file can hide a conflict, or show a mistake that's in neither.
import io

// A save that stalls for longer than this looks like a file at rest. README.md gives this limit.
const save_time = 1s

pub type Input =
  | file(io.File)  // It can be read at any offset, whether it was named or given with `<`.
  | stream         // standard input from a pipe, or from a file that's partly read or writable

// Gives the answer of `read_all`, or its failure, unless the input was seen to change meanwhile.
// That's standard input if there's no path. `read_all` also gets its size, or 0 if that's unknown.
pub fn read_with<T: Owned, E>(path: Path?, read_all: fn(Input, Size) -> T fails E) -> T {
  input = open(path)
  before = input.stat() else return read_all(input, 0)
  let_save_finish(before)
  answer = read_all(input, before.size) catch failure {
    input.fail_if_changed_from(before)
    fail failure
  }

  input.fail_if_changed_from(before)
  answer
}

fn open(path: Path?) -> Input {
  if path is some(named) { return :file(io.open(named)) }
  if io.open_stdin() is some(file) { :file(file) } else { :stream }
}

// It's none unless there's a regular file behind the input, since nothing else can be watched.
fn Input.stat(self) -> io.Stat? {
  stat = match self {
    :file(file) => file.stat()
    :stream => try stat_of_stdin()
  }

  if stat.kind is :file { stat } else { none }
}

// Standard input can still be read on a system that won't say what's behind it.
fn stat_of_stdin() -> io.Stat? {
  io.stat("/dev/stdin") catch io.Error { reason: :denied, .. } { none }
}

// A write sets the file's time before its bytes arrive, and a large file is emptied before its time
// is set. So a file that's new or empty may be in the middle of a save. After this wait, that save
// has either finished, or changed the file in a way that `fail_if_changed_from` sees.
fn let_save_finish(stat: io.Stat) {
  age = Clock.now() - stat.modified.moment()
  if age.abs() < save_time or stat.size == 0 { _ = Timer.sleep(save_time) }
}

fn Input.fail_if_changed_from(self, before: io.Stat) {
  if @stat() == before { return }

  path = if self is :file(file) { file.name } else { "standard input" }
  fail io.Error { path, reason: :changed }
}
