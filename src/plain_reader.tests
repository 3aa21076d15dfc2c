// The reader at its plainest, which the tests compare the real one with.
import ./rejection { Problem, Rejected }
import ./times
import ./timetable { Block, Minutes, Passage, Period, minutes_per_day }

// The trains' names, and every block as the finders would get it.
pub data Parsed { trains: List<Text>, blocks: List<Block> }

pub fn parse(input: [u8]) -> Parsed fails Rejected {
  var parser = Parser {}, line_number = 0
  for line in (input.strip_prefix("\u{feff}") else input).split('\n') {
    line_number += 1
    parser.add_line(line) catch problem { fail Rejected { line_number, problem } }
  }

  parser.finish()
}

// A timetable that's being read. Its period isn't known until the last `day` line.
type Parser {
  trains: List<Text> = [],
  names_by_day: Set<(Int, Text)> = Set(),
  blocks: Map<Text, BlockSoFar> = Map(),
  day_start: Minutes = 0,
  period: Period = minutes_per_day,
  latest_passage: LatestPassage? = none,
}

type BlockSoFar { headway: Minutes, passages: List<Passage> = [] }

// The train that's being read, and its latest passage, in minutes from the start of its day.
type LatestPassage { train: u32, enter: Minutes = 0, leave: Minutes = 0 }

fn Parser.add_line(edit self, line: [u8]) fails Problem {
  text = line.utf8() else fail :not_text
  words = words_before_comment(text)
  if words.size < text.words().count() {
    after_mark = text.trim_end().cut('#').1 else panic("a comment has a #")
    if after_mark.chars.any(char => Int(char) is 11..=13 | 0x85 | 0x2028 | 0x2029) {
      fail :hidden_line
    }
  }

  match words {
    [] => {}
    ["block", name, headway] => @add_block(name, headway)
    ["block", ..] => fail :bad_block
    ["day", number] => @start_day(number)
    ["day", ..] => fail :bad_day
    ["train", name] => @start_train(name)
    ["train", ..] => fail :bad_train
    [block, enter, leave] => @add_passage(block, enter, leave)
    else => fail :bad_passage
  }
}

fn words_before_comment(line: Str) -> List<Str> {
  var words = List<Str>()
  for word in line.words() {
    if word.starts_with("#") { break }
    words.push(word)
  }

  words
}

// Names end up in the report, where a control character could hide a line.
fn check_printable(name: Str) fails Problem {
  if name.chars.any(char => char.is_unsafe_to_print()) { fail :not_text }
}

fn Parser.add_block(edit self, name: Str, headway_digits: Str) fails Problem {
  check_printable(name)
  if name is "block" | "day" | "train" { fail :reserved_name }
  if @blocks.has(name) { fail :repeated_block }

  number = headway_digits.parse_digits(10) else fail :bad_headway
  headway = Minutes.of(number) else fail :bad_headway
  @blocks[name] = BlockSoFar { headway }
}

fn Parser.start_day(edit self, digits: Str) fails Problem {
  day = digits.parse_digits(10) else fail :bad_day
  if not (1 <= day <= timetable.max_minutes / minutes_per_day) { fail :bad_day }

  @day_start = (day - 1) * minutes_per_day
  @period = max(@period, day * minutes_per_day)
  @latest_passage = none
}

fn Parser.start_train(edit self, name: Str) fails Problem {
  check_printable(name)
  if not @names_by_day.add((@day_start, name)) { fail :repeated_train }

  @latest_passage = LatestPassage { train: u32(@trains.size) }
  @trains.push(name)
}

fn Parser.add_passage(edit self, block_name: Str, enter_text: Str, leave_text: Str) fails Problem {
  previous = @latest_passage else fail :no_train
  edit block = @blocks.get(block_name) else fail :unknown_block
  enter = time_after(previous.leave, enter_text)
  leave = time_after(enter, leave_text)
  if leave < enter { fail :leaves_before_entry }

  // A train may enter before it has left the previous block, since its tail is still there.
  if enter < previous.enter { fail :out_of_sequence }
  if leave < previous.leave { fail :leaves_too_soon }

  end = Minutes.of(@day_start + leave) else fail :too_late
  block.passages.push(Passage(previous.train, @day_start + enter, end))
  @latest_passage = LatestPassage { train: previous.train, enter, leave }
}

fn time_after(previous: Minutes, text: Str) -> Minutes fails Problem {
  written = times.parse(text) else fail :bad_time
  Minutes.of(times.carry(written, previous)) else fail :too_late
}

fn Parser.finish(take self) -> Parsed {
  period = @period
  blocks = @blocks.map((name, block) => {
    passages = block.passages.map(passage => passage.within(period))
    Block(name, block.headway, period, passages)
  })

  Parsed { trains: @trains, blocks }
}
