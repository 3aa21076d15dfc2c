// Reads a piece of a timetable's text, which has four kinds of line:
//
//   block Junction 3        a block and its headway in minutes, before any train uses it
//   day 2                   the trains below start on this day. At first it's day 1
//   train 1A01              a train, whose passages follow in order
//   Junction 23:58 00:03    a passage: the block, and when the train enters and leaves it
//
// A word that begins with # starts a comment.
//
// A piece begins at the top of the file or at a `train` line, and is read without the pieces before
// it. Whatever depends on those is written in a note, for src/reader.stet to settle.
import leb128
import xxh
import ./network { Names }
import ./passage_store { PassageStore }
import ./rejection { Problem }
import ./times
import ./timetable { Minutes, max_minutes, minutes_per_day }

pub data Note { line_number: Int, about: Subject }

pub type Subject =
  | declares(name: Text, headway: Minutes?)  // It's none if the headway isn't valid.
  | first_uses(name: List<u8>, lane: u32)
  | starts_day(day_start: Minutes, trains_before: Size)
  | reaches(time: Minutes)  // the latest time so far, while the piece doesn't know its day
  | mistake(Problem)        // The piece ignores the lines after one.

// Its lines are numbered from 1, and its trains from 0.
pub type Piece {
  pub readonly line_count: Int = 0,
  pub notes: List<Note> = [],
  pub names: Names = Names(),
  pub name_hashes: List<u32> = [],
  pub train_lines: List<u8> = [],  // the lines from each `train` line to the next, in LEB128
  pub passages: PassageStore,
  lanes: Map<List<u8>, u32> = Map(),
  last_train_line: Int = 0,
  journey: Journey? = none,
  knows_day: Bool = false,
  safe_until: Int = -1,  // No time up to this one needs to be checked for being too late.
  has_mistake: Bool = false,
}

// The train that's being read, and its latest passage, in minutes from the start of its day.
type Journey { train: u32, enter: Minutes = 0, leave: Minutes = 0 }

// No usual passage takes fewer bytes of text.
const passage_bytes = "A 00:00 00:00\n".size

pub fn Piece.new(expected_bytes: Size) -> Piece {
  Piece { passages: PassageStore(expected_bytes / passage_bytes) }
}

// Whether a piece can begin at this line.
pub fn is_train_line(line: [u8]) -> Bool { line.words().first() == "train".bytes }

// Reads the lines that end in `text`, and returns their size.
pub fn Piece.add_whole_lines(edit self, text: [u8]) -> Size {
  claim result <= text.size

  var at: Size = 0
  while not @has_mistake {
    size = text[at..].find('\n') else return at
    @add_line(text[at..at + size])
    at += size + 1
  }

  text.size
}

pub fn Piece.add_line(edit self, line: [u8]) {
  if @has_mistake { return }

  @line_count += 1
  @interpret(line) catch problem {
    @note(:mistake(problem))
    @has_mistake = true
  }
}

fn Piece.note(edit self, take about: Subject) {
  @notes.push(Note { line_number: @line_count, about })
}

fn Piece.interpret(edit self, line: [u8]) fails Problem {
  text = line.utf8() else fail :not_text

  // No kind of line has four words.
  var words: [Str; 4] = [""; 4], count: Size = 0
  for word in text.words() {
    if word.starts_with("#") or count == words.size { break }
    words[count] = word
    count += 1
  }

  match words[..count] {
    [] => {}
    ["block", name, headway] => @declare_block(name, headway)
    ["block", ..] => fail :bad_block
    ["day", number] => @start_day(number)
    ["day", ..] => fail :bad_day
    ["train", name] => {
      check_printable(name)
      @start_train(name)
    }
    ["train", ..] => fail :bad_train
    [block, enter, leave] => @add_passage(block, enter, leave)
    else => fail :bad_passage
  }
}

// Names end up in the report, where a control character could hide a line.
fn check_printable(name: Str) fails Problem {
  if name.chars.any(char => char.is_unsafe_to_print()) { fail :not_text }
}

fn Piece.declare_block(edit self, name: Str, headway_digits: Str) fails Problem {
  check_printable(name)
  if name is "block" | "day" | "train" { fail :reserved_name }

  headway = if headway_digits.parse_digits(10) is some(number) { Minutes.of(number) } else { none }
  @note(:declares(name, headway))
}

fn Piece.start_day(edit self, digits: Str) fails Problem {
  day = digits.parse_digits(10) else fail :bad_day
  if not (1 <= day <= max_minutes / minutes_per_day) { fail :bad_day }

  day_start = (day - 1) * minutes_per_day
  @note(:starts_day(day_start, @names.count()))
  @knows_day = true
  @safe_until = max_minutes - day_start
  @journey = none
}

fn Piece.start_train(edit self, name: [u8]) {
  @journey = Journey { train: u32(@names.count()) }
  @names.add(name)
  @name_hashes.push(xxh.xxh32(name))
  leb128.put(edit @train_lines, u64(@line_count - @last_train_line))
  @last_train_line = @line_count
}

// The number of a train's line, from its piece's `train_lines`.
pub fn line_of_train(train_lines: [u8], train: Size) -> Int {
  var line_number = 0, at = 0
  for _ in 0..=train {
    line_number += Int(leb128.read(train_lines, edit at) else panic("each train has a line"))
  }

  line_number
}

fn Piece.add_passage(edit self, block: Str, enter_text: Str, leave_text: Str) fails Problem {
  previous = @journey else fail :no_train
  lane = @lanes.get(block.bytes) else @add_lane(block)
  enter = time_after(previous.leave, enter_text)
  leave = time_after(enter, leave_text)
  if leave < enter { fail :leaves_before_entry }

  // A train may enter before it has left the previous block, since its tail is still there.
  if enter < previous.enter { fail :out_of_sequence }

  if leave > @safe_until {
    if @knows_day { fail :too_late }
    @note(:reaches(leave))
    @safe_until = leave
  }

  @passages.add(lane, previous.train, enter, leave)
  @journey = Journey { train: previous.train, enter, leave }
}

fn Piece.add_lane(edit self, block: [u8]) -> u32 {
  lane = @passages.add_lane()
  @lanes[block] = lane
  @note(:first_uses(block, lane))
  lane
}

fn time_after(previous: Minutes, text: Str) -> Minutes fails Problem {
  written = times.parse(text) else fail :bad_time
  Minutes.of(times.carry(written, previous)) else fail :too_late
}
