// Reads a piece of a timetable's text, which has four kinds of line:
//
//   block Junction 3        a block and its headway in minutes, before any train uses it
//   day 2                   the trains below start on this day. At first it's day 1
//   train 1A01              a train, whose passages follow in order
//   Junction 23:58 00:03    a passage: the block, and when the train enters and leaves it
//
// A word that begins with # starts a comment.
//
// A piece begins at the top of the file or at a `train` line, and is read without the pieces before
// it. Whatever depends on those is written in a note, for src/reader.stet to settle.
//
// Splitting every line into words would take most of a large timetable's run. So a line is read in
// the quickest of three ways that suits it:
//
//   add_ready_passages   stores a run of passages straight from a batch that was decoded in
//                        vectors, if their blocks are known and their times need no carrying
//   add_from_batch       takes a blank line, a usual `train` line, or any other passage through a
//                        known block that ends in times such as ` 06:05 06:09`
//   add_line             splits any line into words
//
// All three are proved to follow src/piece_model.stet, so a change to the format begins there and
// in src/meaning.stet.
part proofs/piece

import leb128
import ./ledger_cache { LedgerCache }
import ./line_batch { LineBatch }
import ./meaning { Stay, Visit, is_whole, lines_in, of_line }
import ./names { Names }
import ./network
import ./passage_store { PassageStore }
import ./piece_model { Model }
import ./rejection { Problem }
import ./syntax
import ./times
import ./timetable { Minutes, Passage, max_minutes, minutes_per_day }
import ./usual_lines { is_block_word }

pub data Note { line_number: Int, about: Subject }

pub type Subject =
  | declares(name: Text, headway: Minutes?)  // It's none if the headway isn't valid.
  | first_uses(name: List<u8>, ledger: u32)
  | starts_day(day_start: Minutes, trains_before: Size)
  | reaches(time: Minutes)  // the latest time so far, while the piece doesn't know its day
  | mistake(Problem)        // The piece ignores the lines after one.

// Its lines are numbered from 1, and its trains from 0.
pub type Piece {
  pub readonly line_count: Int = 0,
  pub notes: List<Note> = [],
  pub names: Names,
  pub train_lines: List<u8> = [],  // the lines from each `train` line to the next, in LEB128
  pub passages: PassageStore,
  ledgers: Map<List<u8>, u32> = Map(),
  cache: LedgerCache = LedgerCache(),
  last_train_line: Int = 0,
  latest_passage: LatestPassage? = none,
  knows_day: Bool = false,
  safe_until: Int = -1,  // No time up to this one needs to be checked for being too late.
  has_mistake: Bool = false,
  pub readonly text: ProofOnly<List<u8>> = proof_only([]),  // all that it has been given
  heeded: ProofOnly<List<u8>> = proof_only([]),  // the same, but it may stop after a mistake
  ledger_names: ProofOnly<List<List<u8>>> = proof_only([]),
}

// The piece holds just what its text says.
pub spec fn Piece.is_read(self) -> Bool {
  opaque

  @model() == piece_model.of(lines_in(@text))
}

// It's ready for more text.
pub spec fn Piece.is_open(self) -> Bool {
  @is_after(@heeded) and @heeded.is_prefix_of(@text) and (@has_mistake or @heeded == @text)
}

// The train that's being read, and its latest passage, in minutes from the start of its day.
type LatestPassage { train: u32, enter: Minutes = 0, leave: Minutes = 0 }

// Room is reserved for a passage and a train for each so many bytes of text. That's usually more
// than enough, and what isn't used takes no memory.
const passage_bytes = "A 00:00 00:00\n".size
const train_bytes = 8 * passage_bytes

pub fn Piece.new(expected_bytes: Size) -> Piece {
  claim result.is_open() and result.text.is_empty()

  Piece {
    names: Names(expected_bytes / train_bytes),
    passages: PassageStore(expected_bytes / passage_bytes),
  }
}

// Reads the lines that end in `text`, and returns their size.
pub fn Piece.add_whole_lines(edit self, text: [u8]) -> Size {
  proved require @is_open()
  claim result <= text.size
  claim @is_open() and @text == old @text + text[..result] and not text[result..].has('\n')

  var batch = LineBatch(), at: Size = 0
  while not @has_mistake {
    // The piece has read just the lines before `at`, in whichever way.
    invariant at <= text.size and @is_after(@heeded + text[..at])

    if at >= line_batch.end_bytes { at = @add_batches(text, at, edit batch) }

    size = text[at..].find('\n') else break
    proof one_more_line(@heeded, text, at, at + size + 1)
    @add_line(text[at..at + size])
    at += size + 1
  }

  end = if @has_mistake { text.size } else { at }
  @heeded = proof_only(@heeded + text[..at])
  @text = proof_only(@text + text[..end])
  end
}

// Reads what follows the last line feed, which may be nothing.
pub fn Piece.finish(edit self, rest: [u8]) {
  proved require @is_open(), not rest.has('\n')
  claim @is_read() and @text == old @text + rest

  spec unheeded = @text[@heeded.size..] + rest
  proof meaning.lines_join(@heeded, unheeded)
  proof if @has_mistake {
    piece_model.lines_after_a_mistake_are_ignored(lines_in(@heeded), lines_in(unheeded))
  } else {
    meaning.one_line(rest)
  }

  if not rest.is_empty() { @add_line(rest) }
  @text = proof_only(@text + rest)
}

// Returns where the lines start that no batch could take.
simd fn Piece.add_batches(edit self, text: [u8], from: Size, edit batch: LineBatch) -> Size {
  proved require from <= text.size and @is_after(@heeded + text[..from])
  claim from <= result <= text.size and @is_after(@heeded + text[..result])

  var at = from
  while not @has_mistake {
    invariant from <= at <= text.size and @is_after(@heeded + text[..at])

    latest = min(@safe_until, line_batch.latest_time)
    batch.decode(text, at, @cache, latest)
    if batch.count == 0 { break }

    spec above = @heeded + text[..at]
    spec rest = text[at..]
    spec cache = @cache

    // A `day` line may make the batch's times too late.
    var line: Size = 0
    while line < batch.count and not @has_mistake and @safe_until >= latest {
      // The piece has read just the batch's lines above this one.
      invariant line <= batch.count
        and batch.starts[line] <= rest.size
        and @is_after(above + rest[..batch.starts[line]])

      spec before = self
      prove every later in line..batch.count {
        batch.ledgers[later] >= @ledger_names.size or batch.has_storable_times(later, latest)
      } by {
        line_is_ready(self, rest, batch, cache, latest, later)
      }

      count = @add_ready_passages(batch, line)
      proof ready_lines_are_read(before, above, rest, batch, cache, latest, line, count)
      line += count
      if line == batch.count { break }

      proof one_more_from_batch(above, rest, batch, line)
      @add_from_batch(text[at..], batch, line)
      line += 1
    }

    at += batch.starts[line]
  }

  at
}

// Returns how many lines, from this one on, could be stored just as they're written.
inline fn Piece.add_ready_passages(edit self, batch: LineBatch, first: Size) -> Size {
  require first < batch.count
  proved require @is_sound()
  proved require every at in first..batch.count {
    batch.ledgers[at] >= @ledger_names.size or batch.has_storable_times(at, max_minutes)
  }

  claim first + result <= batch.count
    and @model() == (old self).model_after_ready(batch, first, result)
  claim @is_sound(), every at in first..first + result { batch.ledgers[at] < @ledger_names.size }
  claim result == 0
    or old @latest_passage is some(previous) and previous.leave <= batch.enters[first]

  previous = @latest_passage else return 0
  if batch.enters[first] < previous.leave { return 0 }

  ledgers = batch.ledgers[first..batch.count]
  count = @passages.add_packed(previous.train, ledgers, batch.packed_times[first..batch.count])
  if count > 0 {
    last = first + count - 1
    @latest_passage = LatestPassage {
      ..previous,
      enter: batch.enters[last],
      leave: batch.leaves[last],
    }

    @line_count += count
  }

  count
}

// Does what `add_line` would, but more quickly for a blank line, or a usual train or passage.
fn Piece.add_from_batch(edit self, text: [u8], batch: LineBatch, number: Size) {
  proved require @is_sound(), not @has_mistake, batch.has_line(text, number)
  claim @is_sound(), (old @ledger_names).is_prefix_of(@ledger_names)
  claim @model() == (old self).model().after(of_line(batch.line(text, number)))

  onwards = text[batch.starts[number]..]
  line = onwards[..batch.sizes[number]]
  if line.is_empty() {
    @line_count += 1
    return
  }

  if batch.enters[number] == line_batch.no_time {
    if line.strip_prefix("train ") is some(name) and is_plain_name(name) {
      proof usual_lines.usual_train(line, name)
      @line_count += 1
      return @start_train(name)
    }
  } else if @latest_passage is some(previous)
      and @ledger_of(onwards, line.size - line_batch.times_size) is some(ledger) {
    proof usual_lines.usual_passage(line, batch.enters[number], batch.leaves[number])
    proof ledger_is_found(@ledgers, @ledger_names, ledger)
    @line_count += 1
    @add_passage(previous, ledger, batch.enters[number], batch.leaves[number]) catch problem {
      @note_mistake(problem)
    }

    return
  }

  @add_line(line)
}

fn is_plain_name(name: [u8]) -> Bool {
  name.size > 0 and name[0] != '#' and name.all(byte => byte is '!'..='~')
}

// The ledger of the block that's named in the first `size` bytes, if the piece has used it before.
fn Piece.ledger_of(edit self, text: [u8], size: Size) -> u32? {
  proved require @is_sound(), every at in 0..size { text.get(at) != '\n' }
  claim @is_sound(), @model() == (old self).model()
  claim if result is some(ledger) {
    size <= text.size and @ledger_names.get(ledger) == text[..size].trim()
  }

  if size > ledger_cache.longest_label { return try @ledgers.get(text[..size].trim()) }

  key = ledger_cache.key_of(text.load_le64(0), text.load_le64(8), u64(size))
  proof ledger_cache.key_keeps_its_label(text, 0, u64(size))
  if @cache.get(key) is some(ledger) { return ledger }

  ledger = try @ledgers.get(text[..size].trim())
  @cache.add(key, ledger)
  ledger
}

fn Piece.add_line(edit self, line: [u8]) {
  proved require @is_sound()
  claim @is_sound(), (old @ledger_names).is_prefix_of(@ledger_names)
  claim @model() == (old self).model().after(of_line(line))

  if @has_mistake { return }

  @line_count += 1
  @interpret(line) catch problem { @note_mistake(problem) }
}

fn Piece.note_mistake(edit self, problem: Problem) {
  claim @model() == (old self).model().with_mistake(problem)

  @note(:mistake(problem))
  @has_mistake = true
}

fn Piece.note(edit self, take about: Subject) {
  claim @model() == (old self).model().noting(about.model())

  @notes.push(Note { line_number: @line_count, about })
}

fn Piece.interpret(edit self, line: [u8]) fails Problem {
  proved require @is_sound()
  spec expected = (old self).model().with_line(of_line(line))
  claim @is_sound(), (old @ledger_names).is_prefix_of(@ledger_names)
  claim if succeeds { @model() == expected }
  claim if fails problem { @model().with_mistake(problem) == expected }

  text = line.utf8() else fail :not_text
  if hides_a_line(line) { fail :hidden_line }

  // No kind of line has four words.
  var words: [Str; 4] = [""; 4], count: Size = 0
  spec var taken = List<List<u8>>()
  for word in text.words() {
    invariant count <= 4, taken.size == count, taken + _rest.remaining() == line.word_list()
    invariant every at in 0..count { words[at].bytes == taken[at] and taken[at].first() != '#' }

    if word.starts_with("#") or count == words.size { break }
    words[count] = word
    count += 1
    spec taken += [word.bytes]
  }

  proof four_words_are_enough(line, taken)
  match words[..count] {
    [] => {}
    ["block", name, headway] => @declare_block(name, headway)
    ["block", ..] => fail :bad_block
    ["day", number] => @start_day(number)
    ["day", ..] => fail :bad_day
    ["train", name] => {
      check_printable(name)
      @start_train(name)
    }
    ["train", ..] => fail :bad_train
    [block, enter, leave] => @read_passage(block, enter, leave)
    else => fail :bad_passage
  }
}

// If a file's lines ended in CR alone, its first comment would hide all the trains below.
fn hides_a_line(line: [u8]) -> Bool {
  claim result == meaning.hides_a_line(line)

  mark = line.find('#') else return false
  for at in mark + 1..line.trim_end().size {
    if starts_with_break(line[at..]) { return line.words().any(word => word.starts_with("#")) }
  }

  false
}

// The longer ones are U+0085, U+2028 and U+2029.
fn starts_with_break(text: [u8]) -> Bool {
  text is ['\r' | 0x0b | 0x0c, ..] | [0xc2, 0x85, ..] | [0xe2, 0x80, 0xa8 | 0xa9, ..]
}

// Names end up in the report, where a control character could hide a line.
fn check_printable(name: Str) fails Problem {
  claim if meaning.is_printable(name.bytes) { succeeds } else { fails :not_text }

  proof chars_are_printable(name)
  if name.chars.any(char => char.is_unsafe_to_print()) { fail :not_text }
}

fn Piece.declare_block(edit self, name: Str, headway_digits: Str) fails Problem {
  check_printable(name)
  if syntax.is_keyword(name) { fail :reserved_name }

  headway = if headway_digits.parse_digits(10) is some(number) { Minutes.of(number) } else { none }
  @note(:declares(name, headway))
}

fn Piece.start_day(edit self, digits: Str) fails Problem {
  day = digits.parse_digits(10) else fail :bad_day
  if not (1 <= day <= max_minutes / minutes_per_day) { fail :bad_day }

  day_start = (day - 1) * minutes_per_day
  @note(:starts_day(day_start, @names.count()))
  @knows_day = true
  @safe_until = max_minutes - day_start
  @latest_passage = none
}

fn Piece.start_train(edit self, name: [u8]) {
  proved require @is_sound()
  claim @is_sound(), @model() == (old self).model().with_line(:train(name))

  @latest_passage = LatestPassage { train: u32(@names.count()) }
  @names.add(name)
  leb128.put(edit @train_lines, u64(@line_count - @last_train_line))
  @last_train_line = @line_count
}

// The number of a train's line, from its piece's `train_lines`.
pub fn line_of_train(train_lines: [u8], train: Size) -> Int {
  var line_number = 0, at = 0
  for _ in 0..=train {
    line_number += Int(leb128.read(train_lines, edit at) else panic("each train has a line"))
  }

  line_number
}

fn Piece.read_passage(edit self, block: Str, enter_text: Str, leave_text: Str) fails Problem {
  proved require @is_sound(), is_block_word(block.bytes)
  spec expected = (old self).model().with_line(
    :passage(block.bytes, times.meaning(enter_text.bytes), times.meaning(leave_text.bytes))
  )
  claim @is_sound(), (old @ledger_names).is_prefix_of(@ledger_names)
  claim if succeeds { @model() == expected }
  claim if fails problem { @model().with_mistake(problem) == expected }

  previous = @latest_passage else fail :no_train
  ledger = @ledgers.get(block.bytes) else @add_ledger(block)
  proof ledger_is_found(@ledgers, @ledger_names, ledger)
  @add_passage(previous, ledger, times.parse(enter_text), times.parse(leave_text))
}

// The times are as they're written, or none if they aren't valid.
fn Piece.add_passage(
  edit self,
  previous: LatestPassage,
  ledger: u32,
  written_enter: Minutes?,
  written_leave: Minutes?,
) fails Problem {
  proved require @is_sound(), @latest_passage == previous, ledger < @ledger_names.size
  spec expected =
    (old self).model().with_times(ledger, previous.stay(), written_enter, written_leave)
  claim @is_sound()
  claim if succeeds { @model() == expected }
  claim if fails problem { @model().with_mistake(problem) == expected }

  enter = carried(written_enter else fail :bad_time, previous.leave)
  leave = carried(written_leave else fail :bad_time, enter)
  if leave < enter { fail :leaves_before_entry }

  // A train may enter before it has left the previous block, since its tail is still there.
  if enter < previous.enter { fail :out_of_sequence }

  // A long wait after midnight reads as a step back, which would put the passage a day too early.
  if leave < previous.leave { fail :leaves_too_soon }

  if leave > @safe_until {
    if @knows_day { fail :too_late }
    @note(:reaches(leave))
    @safe_until = leave
  }

  proof one_more_visit(@passages.added, ledger, Passage(previous.train, enter, leave))
  @passages.add(ledger, Passage(previous.train, enter, leave))
  @latest_passage = LatestPassage { train: previous.train, enter, leave }
}

fn Piece.add_ledger(edit self, block: [u8]) -> u32 {
  proved require @is_sound(), is_block_word(block), not @ledgers.has(block)
  claim @is_sound(),
    result == old @ledger_names.size,
    @model() == (old self).model().with_ledger(block)

  ledger = @passages.add_ledger()
  @ledgers[block] = ledger
  @ledger_names = proof_only(@ledger_names + [block])
  @note(:first_uses(block, ledger))
  ledger
}

fn carried(written: Minutes, previous: Minutes) -> Minutes fails Problem {
  Minutes.of(times.carry(written, previous)) else fail :too_late
}
