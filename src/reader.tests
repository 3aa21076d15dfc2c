import io
import system { FakeDisk }
import ./loader
import ./texts { unpack_all }

with Fs, Disk, FileInfo, FileControl = FakeDisk.new()

fn parse(input: [u8]) -> Network fails Rejected {
  Fs.files["timetable"] = input
  loader.load("timetable") catch io.Error(error) { panic("the fake disk failed: {error}") }
}

// Each block's passages, as the train and its times.
fn passages_of(text: Str) -> List<List<(u32, Int, Int)>> {
  unpack_all(parse(text)).blocks.map(block => {
    block.passages().map(passage => (passage.train, Int(passage.enter), Int(passage.leave)))
  })
}

test "blocks, trains and passages are read in order" {
  text = "block A 3\nblock B 0\ntrain up\n  B 6:00 6:02\n  A 6:02 6:02\ntrain down\n  A 7:00 7:05\n"
  expect unpack_all(parse(text)).trains == ["up", "down"]
  expect parse(text).blocks.map(block => "{block.name} {block.headway}") == ["A 3", "B 0"]
  expect passages_of(text) == [[(0, 362, 362), (1, 420, 425)], [(0, 360, 362)]]
}

test "comments, blank lines, tabs, CR LF and a byte-order mark are passed over" {
  text = "\u{feff}# Monday\r\nblock A#1 3 # minutes\r\n\r\ntrain up\r\n\tA#1\t0:01 0:02"
  expect passages_of(text) == [[(0, 1, 2)]]
  expect passages_of("") == []
  expect passages_of("\u{c}# a new page\u{c}\r\r\nblock A 3") == [[]]
}

test "a train's times carry into the next day" {
  train = "block A 3\nblock B 3\ntrain up\nA 23:58 00:03\nB 00:03 00:06\n"
  expect passages_of(train) == [[(0, 1438, 1443)], [(0, 3, 6)]]
  expect passages_of(train + "day 2") == [[(0, 1438, 1443)], [(0, 1443, 1446)]]
}

test "one train's midnight doesn't carry into the next train" {
  text = "block A 3\ntrain up\nA 23:58 00:03\ntrain down\nA 00:10 00:12\nday 2"
  expect passages_of(text) == [[(0, 1438, 1443), (1, 10, 12)]]
}

test "a train may be in two blocks at once, even at midnight" {
  text = "block A 3\nblock B 3\ntrain up\nA 23:55 00:01\nB 23:59 00:04"
  expect passages_of(text) == [[(0, 1435, 1441)], [(0, 1439, 1444)]]
}

test "after midnight, a time 12 hours or more ahead is on the day before, unless it names its day" {
  evening = "block A 3\nblock B 3\nday 2\nday 1\ntrain up\nA 20:00 00:05\n"
  expect passages_of(evening + "B 00:05 12:04")[1] == [(0, 1445, 2164)]
  expect parse(evening + "B 00:05 12:05") fails Rejected { problem: :leaves_before_entry, .. }
  expect passages_of(evening + "B 00:05 36:05")[1] == [(0, 1445, 2165)]
  expect parse(evening + "B 13:00 13:05") fails Rejected { problem: :out_of_sequence, .. }
  expect parse(evening + "B 20:30 20:35") fails Rejected { problem: :leaves_too_soon, .. }
  expect passages_of(evening + "B 20:30 00:05")[1] == [(0, 1230, 1445)]
  expect passages_of(evening + "B 44:30 44:35")[1] == [(0, 2670, 2675)]
}

test "days come in any order, may reuse a train's name, and set the period" {
  text = "block A 3\nday 3\ntrain up\nA 0:01 0:02\nday 1\ntrain up\nA 0:01 0:02"
  expect passages_of(text) == [[(0, 2881, 2882), (1, 1, 2)]]
  expect unpack_all(parse(text)).blocks[0].period == 3 * 1440
}

test "a train that leaves before entering is rejected, with its line number" {
  backwards = each("10:05 10:04", "20:00 08:00", "24:03 23:58", "24:03 00:01", "47:00 25:00")
  expect parse(
    "# A comment counts as a line.\nblock A 3\n\ntrain up\nA {backwards}\n"
  ) fails Rejected { line_number: 5, problem: :leaves_before_entry }
  expect parse("block A 3\nblock B 3\ntrain up\nA 23:50 23:55\nB 00:03 23:58") fails Rejected {
    line_number: 5,
    problem: :leaves_before_entry,
  }
}

// The problem with the last of these lines, which follow a valid start.
fn problem_with(lines: [u8]) -> Problem? {
  _ = parse(concat(["block A 3\ntrain up\nA 6:00 6:05\n", lines])) catch rejected {
    expect rejected.line_number == 3 + lines.split('\n').count()
    return rejected.problem
  }

  none
}

test "each other mistake is named" {
  expect problem_with([0xff]) == :not_text
  expect problem_with(each("train a\u{1b}b", "block a\u{1b}b 3")) == :not_text
  expect problem_with(each("# x\rA 7:00 7:05", "A 7:00 7:05 #\u{2028}train down")) == :hidden_line
  expect problem_with(each("block B", "block B 3 4")) == :bad_block
  expect problem_with(each("block B -1", "block B 2.5", "block B 1000000001")) == :bad_headway
  expect problem_with("block train 3") == :reserved_name
  expect problem_with("block A 3") == :repeated_block
  expect problem_with(each("day", "day 0", "day one", "day 694445")) == :bad_day
  expect problem_with(each("train", "train a b")) == :bad_train
  expect problem_with("train up") == :repeated_train
  expect problem_with(each("A 7:00", "A 7:00 7:01 7:02")) == :bad_passage
  expect problem_with("day 2\nA 7:00 7:05") == :no_train
  expect problem_with("B 7:00 7:05") == :unknown_block
  expect problem_with(each("A 700 7:05", "A 7:00 7:60")) == :bad_time
  expect problem_with("day 694444\ntrain late\nA 0:00 48:00") == :too_late
  expect problem_with("A 16666666:40 12:00") == :too_late
  expect problem_with("A 5:59 6:10") == :out_of_sequence
  expect problem_with(each("A 6:00 6:04", "day 9\ntrain up\nA 6:00 30:05\nA 6:00 30:04"))
    == :leaves_too_soon
}

test "damaged input is read or rejected, and never panics" (position: u16, new_byte: u8?) {
  var input = copy "block A 3 # x\nday 2\ntrain up\n A 23:58 00:03\n A 24:10 24:12\n".bytes
  index = Int(position) % input.size
  if new_byte is some(byte) { input[index] = byte } else { input.truncate(index) }
  _ = parse(input) catch rejected { expect 1 <= rejected.line_number <= 6 }
}
