// What a timetable's text means, read from the top, a line at a time. The real reader is proved to
// agree with it. None of it is compiled.
//
// It leaves out one rule, that a train's name is used once on each day.
part proofs/meaning

import ./rejection { Problem }
import ./times
import ./timetable { Block, Minutes, max_minutes, minutes_per_day }

// What a line says by itself. A headway or a time is none if it isn't valid.
pub spec type Line =
  | blank
  | block(name: List<u8>, headway: Minutes?)
  | day(start: Minutes)
  | train(name: List<u8>)
  | passage(block: List<u8>, enter: Minutes?, leave: Minutes?)
  | mistake(Problem)

pub spec data Mistake { line_number: Int, problem: Problem }

pub spec type Verdict = accepted(Reading) | rejected(Mistake)

pub spec fn of_file(contents: [u8]) -> Verdict {
  verdict_after(at_the_top(), lines_in(without_mark(contents)))
}

pub spec fn verdict_after(start: Reading, lines: [Line]) -> Verdict {
  Verdict.accepted(after_lines(start, lines) catch mistake { return :rejected(mistake) })
}

pub spec fn without_mark(contents: [u8]) -> [u8] {
  if appears_at(contents, "\u{feff}".bytes, 0) { contents[3..] } else { contents }
}

pub spec fn lines_in(text: [u8]) -> [Line] {
  decreases text.size

  if text.is_empty() { return [] }
  end = text.find('\n') else return [of_line(text)]
  [of_line(text[..end])] + lines_in(text[end + 1..])
}

pub spec fn of_line(line: [u8]) -> Line {
  opaque

  if not is_utf8(line) { return :mistake(:not_text) }
  if hides_a_line(line) { return :mistake(:hidden_line) }
  of_words(before_comment(line.word_list()))
}

// The line has a comment, and after its # there's a line break that isn't just trailing space.
pub spec fn hides_a_line(line: [u8]) -> Bool {
  opaque

  (any word in line.word_list() { word.first() == '#' }) and any at in 0..line.size {
    line[..at].has('#')
      and has_break_at(line, at)
      and any later in at..line.size { not line[later].is_space() }
  }
}

// An editor may end a line at any of these, as well as at a line feed.
pub spec fn has_break_at(line: [u8], at: Int) -> Bool {
  line.get(at) is some('\r' | 0x0b | 0x0c)
    or appears_at(line, "\u{85}".bytes, at)
    or appears_at(line, "\u{2028}".bytes, at)
    or appears_at(line, "\u{2029}".bytes, at)
}

pub spec fn before_comment(words: [[u8]]) -> [[u8]] {
  words[..words.find_where(word => word.first() == '#') else words.size]
}

pub spec fn of_words(words: [[u8]]) -> Line {
  if words.is_empty() { return :blank }

  if words[0] == "block".bytes {
    if words.size != 3 { return :mistake(:bad_block) }
    if not is_printable(words[1]) { return :mistake(:not_text) }
    if is_keyword(words[1]) { return :mistake(:reserved_name) }
    return :block(words[1], as_minutes(words[2].parse_digits(10)))
  }

  if words[0] == "day".bytes {
    if words.size == 2 and words[1].parse_digits(10) is some(day) and 1 <= day <= 694_444 {
      return :day((day - 1) * minutes_per_day)
    }

    return :mistake(:bad_day)
  }

  if words[0] == "train".bytes {
    if words.size != 2 { return :mistake(:bad_train) }
    return if is_printable(words[1]) { :train(words[1]) } else { :mistake(:not_text) }
  }

  if words.size != 3 { return :mistake(:bad_passage) }
  :passage(words[0], times.meaning(words[1]), times.meaning(words[2]))
}

pub spec fn is_keyword(word: [u8]) -> Bool {
  word == "block".bytes or word == "day".bytes or word == "train".bytes
}

pub spec fn is_printable(word: [u8]) -> Bool {
  every char: Char {
    if utf8_chars(word).has(Int(char)) { not char.is_unsafe_to_print() }
  }
}

spec fn as_minutes(number: Int?) -> Minutes? {
  if number is some(minutes) and 0 <= minutes <= max_minutes { minutes } else { none }
}

// All that the lines so far have said.
pub spec data Reading {
  line_count: Int,
  blocks: List<Declared>,
  trains: List<List<u8>>,
  visits: List<(List<u8>, Visit)>,  // each with its block's name
  days: List<Day>,
  period: Int,
  latest: Stay?,  // the last train's latest passage, or none if no train is being read
}

pub spec data Declared { name: List<u8>, headway: Minutes }

// A train's passage through a block. Its times count from the start of the train's own day.
pub spec data Visit { train: Int, enter: Int, leave: Int }

// The trains from this one on start on this day, until the next.
pub spec data Day { first_train: Int, start: Minutes }

pub spec data Stay { enter: Minutes, leave: Minutes }

pub spec fn at_the_top() -> Reading {
  Reading {
    line_count: 0,
    blocks: [],
    trains: [],
    visits: [],
    days: [Day { first_train: 0, start: 0 }],
    period: minutes_per_day,
    latest: none,
  }
}

// The first mistake rejects the file, with its line's number.
pub spec fn after_lines(start: Reading, lines: [Line]) -> Reading fails Mistake {
  decreases lines.size
  claim if succeeds { result.line_count == start.line_count + lines.size }

  last = lines.last() else return start
  above = after_lines(start, lines[..lines.size - 1])
  line_number = above.line_count + 1
  next = above.after(last) catch problem { fail Mistake { line_number, problem } }
  Reading { ..next, line_count: line_number }
}

pub spec fn Reading.after(self, line: Line) -> Reading fails Problem {
  match line {
    :blank => self
    :block(name, headway) => @with_block(name, headway)
    :day(start) => Reading { ..@with_day(@trains.size, start), latest: none }
    :train(name) => Reading {
      ..self,
      trains: @trains + [name],
      latest: Stay { enter: 0, leave: 0 },
    }
    :passage(block, enter, leave) => {
      previous = @latest else fail :no_train
      if not @has_block(block) { fail :unknown_block }

      stay = stay_after(previous, enter, leave)
      if @today() + stay.leave > max_minutes { fail :too_late }
      @with_visit(block, stay)
    }
    :mistake(problem) => fail problem
  }
}

pub spec fn Reading.with_block(self, name: [u8], valid_headway: Minutes?) -> Reading fails Problem {
  if @has_block(name) { fail :repeated_block }

  headway = valid_headway else fail :bad_headway
  Reading { ..self, blocks: @blocks + [Declared { name, headway }] }
}

pub spec fn Reading.with_visit(self, block: [u8], stay: Stay) -> Reading {
  visit = Visit { train: @trains.size - 1, enter: stay.enter, leave: stay.leave }
  Reading { ..self, visits: @visits + [(block, visit)], latest: stay }
}

pub spec fn Reading.with_day(self, first_train: Int, start: Minutes) -> Reading {
  Reading {
    ..self,
    days: @days + [Day { first_train, start }],
    period: max(@period, start + minutes_per_day),
  }
}

// A passage's times, once they've been carried past midnight.
pub spec fn stay_after(previous: Stay, written_enter: Minutes?, written_leave: Minutes?) -> Stay
    fails Problem {
  enter = time_after(previous.leave, written_enter)
  leave = time_after(enter, written_leave)
  if leave < enter { fail :leaves_before_entry }
  if enter < previous.enter { fail :out_of_sequence }
  if leave < previous.leave { fail :leaves_too_soon }
  Stay { enter, leave }
}

pub spec fn time_after(previous: Minutes, written: Minutes?) -> Minutes fails Problem {
  as_minutes(times.carry(written else fail :bad_time, previous)) else fail :too_late
}

pub spec fn Reading.has_block(self, name: [u8]) -> Bool {
  any block in @blocks { block.name == name }
}

pub spec fn Reading.today(self) -> Int { @days.last()?.start else 0 }

pub spec fn Reading.visits_to(self, block: [u8]) -> [Visit] {
  @visits.filter(named => named.0 == block).map(named => named.1)
}

// The blocks as the finders should get them. One is none if it's too large to hold.
pub spec fn Reading.to_blocks(self) -> [Block?] {
  @blocks.map(block => block_of(block, @visits_to(block.name), @days, @period))
}

// A visit is put on its train's day. One that's after the last day is on the first of the next run.
pub spec fn block_of(declared: Declared, visits: [Visit], days: [Day], period: Int) -> Block? {
  opaque

  if not fits_in_a_block(declared, visits, days, period) { return none }
  Block {
    name: try declared.name.utf8(),
    headway: declared.headway,
    period,
    trains: visits.map(visit => u32(visit.train)),
    enters: visits.map(visit => u32(entry_time(visit, days, period))),
    stays: visits.map(visit => u32(visit.leave - visit.enter)),
  }
}

pub spec fn entry_time(visit: Visit, days: [Day], period: Int) -> Int {
  require period > 0

  (day_start_of(days, visit.train) + visit.enter) % period
}

spec fn fits_in_a_block(declared: Declared, visits: [Visit], days: [Day], period: Int) -> Bool {
  declared.name.size <= Size.max_items()
    and 0 < period <= max_minutes
    and visits.size <= u32.max_value()
    and (every at in 1..visits.size { visits[at - 1].train <= visits[at].train })
    and every visit in visits {
      enter = entry_time(visit, days, period)
      0 <= visit.train <= u32.max_value()
        and 0 <= enter <= enter + visit.leave - visit.enter <= max_minutes
    }
}

pub spec fn day_start_of(days: [Day], train: Int) -> Int {
  last = days.last() else return 0
  if last.first_train <= train { last.start } else { day_start_of(days[..days.size - 1], train) }
}

// A line on which a train leaves before it enters is rejected with its own number, unless one above
// it is. A longer step back than this may be a stay over midnight.
pub proof fn leaving_before_entering_is_rejected(
  lines: [Line],
  at: Size,
  block: [u8],
  enter: Minutes,
  leave: Minutes,
) {
  require at < lines.size, lines[at] == :passage(block, enter, leave)
  require leave < enter, enter - leave <= 12 * 60 or leave >= minutes_per_day

  claim after_lines(at_the_top(), lines) fails
  claim if after_lines(at_the_top(), lines[..at]) succeeds {
    after_lines(at_the_top(), lines) fails mistake and mistake.line_number == at + 1
  }

  // That's the reason that's given, if nothing else is wrong with the line.
  claim if after_lines(at_the_top(), lines[..at]) returns above
      and above.has_block(block)
      and above.latest is some(previous)
      and previous.leave <= max_minutes - minutes_per_day {
    after_lines(at_the_top(), lines) fails mistake and mistake.problem is :leaves_before_entry
  }
}

// A line on which a train leaves before it has left its previous block is rejected with its own
// number, unless one above it is. The times are as they've been carried.
pub proof fn leaving_too_soon_is_rejected(
  lines: [Line],
  at: Size,
  block: [u8],
  written_enter: Minutes,
  written_leave: Minutes,
) {
  require at < lines.size, lines[at] == :passage(block, written_enter, written_leave)

  claim if after_lines(at_the_top(), lines[..at]) returns above
      and above.latest is some(previous)
      and time_after(previous.leave, written_enter) returns enter
      and time_after(enter, written_leave) returns leave
      and leave < previous.leave {
    after_lines(at_the_top(), lines) fails mistake
      and mistake.line_number == at + 1
      and (mistake.problem is :leaves_too_soon)
        == (above.has_block(block) and previous.enter <= enter <= leave)
  }
}

// What a planner needs of times of day, whatever the rule for carrying them: if a train leaves a
// block within 24 hours of leaving the previous one, it's never put there on another day.
pub proof fn times_of_day_are_not_misread(previous: Stay, real: Stay) {
  require previous.enter <= real.enter <= real.leave, previous.leave - real.enter <= 12 * 60
  require previous.leave <= real.leave < previous.leave + minutes_per_day

  spec enter = real.enter % minutes_per_day
  spec leave = real.leave % minutes_per_day
  claim if stay_after(previous, enter, leave) returns stay { stay == real }

  // Only a stay or a wait of 12 hours or more may be refused, and it can be written from 24:00 on.
  claim if real.enter - previous.leave < 12 * 60 and real.leave - real.enter < 12 * 60 {
    stay_after(previous, enter, leave) succeeds
  }

  claim stay_after(previous, real.enter, real.leave) returns stay and stay == real
}
