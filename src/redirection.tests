// The ways in which a shell can hand draft.txt to the program. On its own, the simulated machine
// only has a pipe. A plain `<` gives an open file just as a name does, and test/saving.sh tries it.
import file_details
import io
import system { Stdin, copy_input_ }
import tasks

// The file has to begin with this line.
pub const header = "# exported\n"

// The last two are `check - <> draft.txt` and `{ read -r header; check -; } < draft.txt`.
pub table Source | operand: Str | shown_as: Str    | start: Size {
  named          | "draft.txt"  | "draft.txt"      | 0
  read_write     | "-"          | "standard input" | 0
  past_header    | "-"          | "standard input" | header.size
}

// Call it once, on the simulated machine.
pub fn link_standard_input() {
  io.make_folders("/dev")
  file_details.make_symlink("/here/draft.txt", "/dev/stdin")
}

// How far standard input has been read. It's apart from `FileInput`, which would otherwise have to
// be shared, and so couldn't wait.
pub port Offset {
  get() -> Size
  add(count: Size)
}

pub shared type FileOffset { pub at: Size }

pub FileOffset is Offset {
  fn get(self) -> Size { @at }
  fn add(edit self, count: Size) { @at += count }
}

pub data FileInput { file: io.File }

pub FileInput is Stdin {
  // Each read takes a while, so that a save can come between two.
  fn read(self, max_bytes: Int) -> Stdin.read {
    _ = tasks.sleep(20ms)
    var bytes = List.filled(min(max_bytes, 64 * 1024), u8(0))
    count = @file.read_at(Offset.get(), edit bytes) catch e { return :failed(e.reason) }
    bytes.truncate(count)
    Offset.add(count)
    if count == 0 { :closed } else { :ok(bytes) }
  }

  fn read_into(self, edit into: [u8]) -> Stdin.read_into {
    copy_input_(@read(into.size), edit into)
  }

  fn open_file(self) -> Stdin.open_file { :stream }
  fn stat_file(self) -> Stdin.stat_file { :stream }
}
