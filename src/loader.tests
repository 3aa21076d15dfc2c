import sim
import system { FakeDisk }
import xxh
import ./plain_reader
import ./rejection { Rejected }
import ./texts { any_timetable }
import ./timetable { Timetable }

with Fs, Disk, FileInfo, FileControl = FakeDisk.new()

type Outcome = accepted(Timetable) | rejected(Rejected)

fn outcome_of(input: [u8], piece_count: Int, buffer_bytes: Size) -> Outcome {
  Fs.files["timetable"] = input
  loaded = load_in_pieces(
    io.open("timetable"),
    input.size,
    piece_count,
    buffer_bytes,
  ) catch Rejected(rejected) {
    return :rejected(rejected)
  }

  :accepted(loaded.unpack_all())
}

fn plain_outcome_of(input: [u8]) -> Outcome {
  Outcome.accepted(plain_reader.parse(input) catch rejected { return :rejected(rejected) })
}

test "a timetable is read, or rejected, as by the plain reader, however it's cut" (lines: u8) {
  input = any_timetable(lines)
  trace(input.utf8_lossy())
  piece_count = sim.one_of([1, 2, 4, 40])
  buffer_bytes = sim.one_of([1, 100, usual_buffer_bytes])
  expect outcome_of(input, piece_count, buffer_bytes) == plain_outcome_of(input)
}

test "the first mistake is found, though it depends on an earlier piece" {
  endings = [
    "block A 4",
    "block A x",
    "train a",
    "day 1\ntrain a\nday 694444\ntrain a",
    "B 0:00 0:01\nblock B 3",
    "B 0:00 bad",
    "A 0:00 23:59\nA 24:00 34:40\nA 34:40 34:41",
  ]
  first = each(endings)
  second = each(endings)
  input = "block A 3\nday 694444\ntrain a\ntrain b\n{first}\ntrain c\n{second}\n"
  expect plain_outcome_of(input) is :rejected(_)
  expect outcome_of(input, input.size, 64) == plain_outcome_of(input)
}

test "a line may be longer than the buffer, and a train longer than a piece" {
  name = "N".repeat(3 * search_bytes)
  input = "block {name} 3\ntrain a\n" + "{name} 0:00 0:00\n".repeat(3) + "train b\n"
  expect outcome_of(input, 4, 1000) == plain_outcome_of(input)
}

test "two names with the same hash are still two trains" {
  input = "train T35542102\ntrain T61615607\n"
  expect xxh.xxh32("T35542102") == xxh.xxh32("T61615607")
  expect outcome_of(input, 1, 64) is :accepted(_)
}
