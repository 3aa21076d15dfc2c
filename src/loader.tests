import sim
import system { FakeDisk }
import ./names { Names }
import ./plain_reader { Parsed }
import ./rejection { Rejected }
import ./texts { any_timetable, unpack_all }

with Fs, Disk, FileInfo, FileControl = FakeDisk.new()

type Outcome = accepted(Parsed) | rejected(Rejected)

fn outcome_of(input: [u8], piece_count: Int, buffer_bytes: Size) -> Outcome {
  Fs.files["timetable"] = input
  loaded = load_in_pieces(
    io.open("timetable"),
    input.size,
    piece_count,
    buffer_bytes,
  ) catch Rejected(rejected) {
    return :rejected(rejected)
  }

  :accepted(unpack_all(loaded))
}

fn plain_outcome_of(input: [u8]) -> Outcome {
  Outcome.accepted(plain_reader.parse(input) catch rejected { return :rejected(rejected) })
}

test "a timetable is read, or rejected, as by the plain reader, however it's cut" (size: u8) {
  input = any_timetable(3 * Int(size))
  trace(input.utf8_lossy())
  piece_count = sim.one_of([1, 2, 4, 40])
  buffer_bytes = sim.one_of([1, 100, usual_buffer_bytes])
  expect outcome_of(input, piece_count, buffer_bytes) == plain_outcome_of(input)
}

test "a text that's in memory is read, or rejected, as by the plain reader" (size: u8) {
  input = any_timetable(3 * Int(size))
  outcome = Outcome.accepted(unpack_all(parse(input))) catch rejected { :rejected(rejected) }
  expect outcome == plain_outcome_of(input)
}

test "a file's text is read byte for byte" (size: u8) {
  input = any_timetable(size)
  Fs.files["timetable"] = input
  expect read_text("timetable") == input
}

// These are all that Unicode counts as ending a line, apart from LF and CR LF.
test "no line is lost behind another kind of line break" (size: u8) {
  line_break = sim.one_of(["\r", "\u{b}", "\u{c}", "\u{85}", "\u{2028}", "\u{2029}"])
  input = any_timetable(size / 8)
  :accepted(meant) = outcome_of(input, 1, usual_buffer_bytes) else return
  for at, byte in input {
    if byte != '\n' { continue }

    changed = concat([input[..at], line_break, input[at + 1..]])
    outcome = outcome_of(changed, 1, usual_buffer_bytes)
    expect outcome is :rejected(_) or outcome == :accepted(meant)
    expect outcome == plain_outcome_of(changed)
  }
}

test "the first mistake is found, though it depends on an earlier piece" {
  endings = [
    "block A 4",
    "block A x",
    "train a",
    "day 1\ntrain a\nday 694444\ntrain a",
    "B 0:00 0:01\nblock B 3",
    "B 0:00 bad",
    "A 0:00 23:59\nA 24:00 34:40\nA 34:40 34:41",
  ]
  first = each(endings)
  second = each(endings)
  input = "block A 3\nday 694444\ntrain a\ntrain b\n{first}\ntrain c\n{second}\n"
  expect plain_outcome_of(input) is :rejected(_)
  expect outcome_of(input, input.size, 64) == plain_outcome_of(input)
}

test "a line may be longer than the buffer, and a train longer than a piece" {
  name = "N".repeat(3 * search_bytes)
  input = "block {name} 3\ntrain a\n" + "{name} 0:00 0:00\n".repeat(3) + "train b\n"
  expect outcome_of(input, 4, 1000) == plain_outcome_of(input)
}

test "two names with the same hash are still two trains" {
  var colliding = Names(0)
  for name in ["F691294", "007F663"] { colliding.add(name) }
  expect colliding.hash(0) == colliding.hash(1)
  expect outcome_of("train F691294\ntrain 007F663\n", 1, 64) is :accepted(_)
}

// Enough usual lines that the one between them is decoded in a batch, with its label remembered.
fn among_usual_lines(line: [u8], ending: Str) -> List<u8> {
  above = "block A 3\nday 1\ntrain a\n" + "  A 09:50 09:50\n".repeat(220)
  concat([above.replace("\n", ending), line, ending, "train z\n", "#".repeat(99)])
}

test "a byte that's just out of range spoils a usual line, wherever it is" {
  line = each("  A 19:59 20:09", "train b1")
  ending = each("\n", "\r\n")
  for at in 0..line.size {
    for byte in [u8(0), 0x1f, ' ', '!', '#', '/', '6', '9', ':', ';', 0x7f, 0xb0] {
      var damaged = copy line.bytes
      damaged[at] = byte
      input = among_usual_lines(damaged, ending)
      expect outcome_of(input, 1, usual_buffer_bytes) == plain_outcome_of(input)
    }
  }
}

test "a usual line is carried past midnight, or rejected, like any other" {
  lines = each(
    "  A 23:58 00:03\n  A 00:03 00:04\n  A 00:04 00:05",
    "  A 23:58 24:03\n  A 00:03 00:04\n  A 13:00 13:05",
    "  A 09:50 09:55\n  A 09:51 09:56\n  A 09:50 09:57",
    "  A 09:50 09:55\n  A 09:51 09:55\n  A 09:52 09:54",
    "  A 20:00 07:00\n  A 20:30 20:35",
    "  A 09:55 09:54",
    "  A 10:00 14:15\n  A 14:15 18:31\n  A 68:15 68:16\n  A 68:16 99:59",
    "day 2\n  A 10:00 10:01",
    "day 694444\ntrain a\n  A 34:39 34:40\n  A 34:40 34:41",
    "train 10:00 10:01",
    " 10:00 10:01",
  )
  input = among_usual_lines(lines, "\n")
  expect outcome_of(input, 1, usual_buffer_bytes) == plain_outcome_of(input)
}
