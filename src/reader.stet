// Reads a timetable from text, which has four kinds of line:
//
//   block Junction 3        a block and its headway in minutes, before any train uses it
//   day 2                   the trains below start on this day. At first it's day 1
//   train 1A01              a train, whose passages follow in order
//   Junction 23:58 00:03    a passage: the block, and when the train enters and leaves it
//
// A word that begins with # starts a comment.
import ./network { Lane, Names, Network, PackedBlock, Part, Section }
import ./passage_store { PassageStore }
import ./times
import ./timetable { Minutes, Period, minutes_per_day }

pub table Problem     | message: Str {
  not_text            | "the line isn't printable UTF-8 text"
  bad_block           | "expected `block NAME HEADWAY`"
  bad_headway         | "a headway is a whole number of minutes, from 0 to 1,000,000,000"
  reserved_name       | "a block can't be named `block`, `day` or `train`"
  repeated_block      | "this block already has a headway"
  bad_day             | "expected `day NUMBER`, from 1 to 694,444"
  bad_train           | "expected `train NAME`"
  repeated_train      | "a train with this name already starts on this day"
  bad_passage         | "expected `BLOCK ENTER LEAVE`, or a `block`, `day` or `train` line"
  no_train            | "expected a `train` line above this one"
  unknown_block       | "no `block` line above gives this block a headway"
  bad_time            | "expected times such as 06:05 or 24:03"
  too_late            | "the time is more than 1,000,000,000 minutes into the timetable"
  leaves_before_entry | "the train leaves this block before entering it"
  out_of_sequence     | "the train enters this block before the one on its previous line"
}

pub data Rejected { line_number: Int, problem: Problem }

pub fn parse(input: [u8]) -> Network fails Rejected {
  var draft = Draft {}, line_number = 0
  for line in (input.strip_prefix("\u{feff}") else input).split('\n') {
    line_number += 1
    draft.add_line(line) catch problem { fail Rejected { line_number, problem } }
  }

  draft.finish()
}

// A timetable that's being read. Its period isn't known until the last `day` line.
type Draft {
  trains: Names = Names(),
  passages: PassageStore = PassageStore(0),
  sections: List<Section> = [Section { first_train: 0, day_start: 0 }],
  names_by_day: Set<(Int, Text)> = Set(),
  blocks: Map<Text, PackedBlock> = Map(),
  day_start: Minutes = 0,
  period: Period = minutes_per_day,
  journey: Journey? = none,
}

// The train that's being read, and its latest passage, in minutes from the start of its day.
type Journey { train: u32, enter: Minutes = 0, leave: Minutes = 0 }

fn Draft.add_line(edit self, line: [u8]) fails Problem {
  text = line.utf8() else fail :not_text
  words = words_before_comment(text)
  match words {
    [] => {}
    ["block", name, headway] => @add_block(name, headway)
    ["block", ..] => fail :bad_block
    ["day", number] => @start_day(number)
    ["day", ..] => fail :bad_day
    ["train", name] => @start_train(name)
    ["train", ..] => fail :bad_train
    [block, enter, leave] => @add_passage(block, enter, leave)
    else => fail :bad_passage
  }
}

fn words_before_comment(line: Str) -> List<Str> {
  var words = List<Str>()
  for word in line.words() {
    if word.starts_with("#") { break }
    words.push(word)
  }

  words
}

// Names end up in the report, where a control character could hide a line.
fn check_printable(name: Str) fails Problem {
  if name.chars.any(char => char.is_unsafe_to_print()) { fail :not_text }
}

fn Draft.add_block(edit self, name: Str, headway_digits: Str) fails Problem {
  check_printable(name)
  if name is "block" | "day" | "train" { fail :reserved_name }
  if @blocks.has(name) { fail :repeated_block }

  number = headway_digits.parse_digits(10) else fail :bad_headway
  headway = Minutes.of(number) else fail :bad_headway
  @blocks[name] = PackedBlock {
    name,
    headway,
    lanes: [Lane { part: 0, number: @passages.add_lane() }],
  }
}

fn Draft.start_day(edit self, digits: Str) fails Problem {
  day = digits.parse_digits(10) else fail :bad_day
  if not (1 <= day <= timetable.max_minutes / minutes_per_day) { fail :bad_day }

  @day_start = (day - 1) * minutes_per_day
  @sections.push(Section { first_train: u32(@trains.count()), day_start: @day_start })
  @period = max(@period, day * minutes_per_day)
  @journey = none
}

fn Draft.start_train(edit self, name: Str) fails Problem {
  check_printable(name)
  if not @names_by_day.add((@day_start, name)) { fail :repeated_train }

  @journey = Journey { train: u32(@trains.count()) }
  @trains.add(name)
}

fn Draft.add_passage(edit self, block_name: Str, enter_text: Str, leave_text: Str) fails Problem {
  previous = @journey else fail :no_train
  block = @blocks.get(block_name) else fail :unknown_block
  enter = time_after(previous.leave, enter_text)
  leave = time_after(enter, leave_text)
  if leave < enter { fail :leaves_before_entry }

  // A train may enter before it has left the previous block, since its tail is still there.
  if enter < previous.enter { fail :out_of_sequence }

  if @day_start + leave > timetable.max_minutes { fail :too_late }

  @passages.add(block.lanes[0].number, previous.train, enter, leave)
  @journey = Journey { train: previous.train, enter, leave }
}

fn time_after(previous: Minutes, text: Str) -> Minutes fails Problem {
  written = times.parse(text) else fail :bad_time
  Minutes.of(times.carry(written, previous)) else fail :too_late
}

fn Draft.finish(take self) -> Network {
  Network {
    parts: [Part { first_train: 0, names: @trains, passages: @passages }],
    sections: @sections,
    blocks: @blocks.values(),
    period: @period,
  }
}
