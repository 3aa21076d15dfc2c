// The terms and lemmas of the proof that a piece follows its model.
part of piece

pub spec fn Piece.model(self) -> Model {
  Model {
    line_count: @line_count,
    notes: @notes.map(note => piece_model.Note {
      line_number: note.line_number,
      about: note.about.model(),
    }),
    trains: @names.added,
    ledgers: @ledger_names,
    visits: visits_of(@passages.added),
    latest: if @latest_passage is some(previous) { previous.stay() } else { none },
    knows_day: @knows_day,
    safe_until: @safe_until,
    has_mistake: @has_mistake,
  }
}

pub spec fn Subject.model(self) -> piece_model.Subject {
  match self {
    :declares(name, headway) => :declares(name.bytes, headway)
    :first_uses(name, ledger) => :first_uses(name, ledger)
    :starts_day(day_start, trains_before) => :starts_day(day_start, trains_before)
    :reaches(time) => :reaches(time)
    :mistake(problem) => :mistake(problem)
  }
}

pub spec fn visits_of(added: [[Passage]]) -> [[Visit]] {
  added.map(passages => network.as_visits(passages, 0))
}

spec fn LatestPassage.stay(self) -> Stay { Stay { enter: @enter, leave: @leave } }

// What the model leaves out agrees with it.
spec fn Piece.is_sound(self) -> Bool {
  are_ledgers(@ledgers, @ledger_names)
    and @passages.added.size == @ledger_names.size
    and @cache.is_right(@ledger_names)
    and (@latest_passage is not some(previous)
      or previous.train == @names.added.size - 1 and previous.enter <= previous.leave)
}

spec fn are_ledgers(ledgers: Map<List<u8>, u32>, names: [[u8]]) -> Bool {
  ledgers.size == names.size
    and (every name in names { is_block_word(name) })
    and (every ledger, name in names { ledgers.get(name) == ledger })
    and every name, ledger in ledgers { names.get(ledger) == name }
}

// The piece has taken in these whole lines, and nothing else.
spec fn Piece.is_after(self, text: [u8]) -> Bool {
  @is_sound() and is_whole(text) and @model() == piece_model.of(lines_in(text))
}

proof fn one_more_line(above: [u8], text: [u8], start: Int, end: Int) {
  require line_batch.is_one_line(text, start, end), is_whole(above + text[..start])

  claim is_whole(above + text[..end])
  claim piece_model.of(lines_in(above + text[..end]))
    == piece_model.of(lines_in(above + text[..start])).after(of_line(text[start..end - 1]))

  line = text[start..end - 1]
  meaning.lines_join(above + text[..start], line + ['\n'])
  meaning.one_line(line)
}

proof fn one_more_from_batch(above: [u8], text: [u8], batch: LineBatch, at: Int) {
  require batch.has_line(text, at), is_whole(above + text[..batch.starts[at]])

  claim is_whole(above + text[..batch.starts[at + 1]])
  claim piece_model.of(lines_in(above + text[..batch.starts[at + 1]]))
    == piece_model.of(lines_in(above + text[..batch.starts[at]]))
      .after(of_line(batch.line(text, at)))

  one_more_line(above, text, batch.starts[at], batch.starts[at + 1])
  usual_lines.return_is_ignored(batch.line(text, at))
}

proof fn one_more_visit(added: [[Passage]], ledger: Int, passage: Passage) {
  require 0 <= ledger < added.size

  spec visit = Visit { train: passage.train, enter: passage.enter, leave: passage.leave }
  claim visits_of(passage_store.with_passage(added, ledger, passage))
    == visits_of(added).with_item_at(ledger, visits_of(added)[ledger] + [visit])
}

proof fn ledger_is_found(ledgers: Map<List<u8>, u32>, names: [[u8]], ledger: Int) {
  require are_ledgers(ledgers, names), 0 <= ledger < names.size

  claim names.find(names[ledger]) == ledger
}

// The model after `count` of a batch's lines have been stored just as they're written.
spec fn Piece.model_after_ready(self, batch: LineBatch, first: Int, count: Int) -> Model {
  require 0 <= first, 0 <= count, first + count <= batch.count

  previous = @latest_passage else return @model()
  if count == 0 { return @model() }

  last = first + count - 1
  ledgers = batch.ledgers[first..batch.count]
  times = batch.packed_times[first..batch.count]
  passage = passage_store.unpacked(previous.train, batch.packed_times[last])
  Model {
    ..@model(),
    line_count: @line_count + count,
    visits: visits_of(
      passage_store.with_packed(@passages.added, previous.train, ledgers, times, count)
    ),
    latest: Stay { enter: passage.enter, leave: passage.leave },
  }
}

// A line that has a ledger is a passage through that ledger's block, and needs no carrying or
// checking.
proof fn line_is_ready(
  piece: Piece,
  text: [u8],
  batch: LineBatch,
  cache: LedgerCache,
  latest: Int,
  at: Int,
) {
  require piece.is_sound(), batch.describes(text, cache, latest), cache.is_right(piece.ledger_names)
  require 0 <= at < batch.count, batch.ledgers[at] < piece.ledger_names.size

  claim batch.has_storable_times(at, latest), at == 0 or batch.leaves[at - 1] <= batch.enters[at]
  claim of_line(batch.line(text, at))
    == :passage(piece.ledger_names[batch.ledgers[at]], batch.enters[at], batch.leaves[at])

  prove batch.has_line(text, at), batch.is_ready(at, batch.line(text, at), cache, latest)

  usual_lines.usual_passage(batch.line(text, at), batch.enters[at], batch.leaves[at])
}

// Storing lines just as they're written is what reading them one by one would do.
proof fn ready_lines_are_read(
  piece: Piece,
  above: [u8],
  text: [u8],
  batch: LineBatch,
  cache: LedgerCache,
  latest: Int,
  first: Int,
  count: Int,
) {
  require batch.describes(text, cache, latest),
    cache.is_right(piece.ledger_names),
    latest <= piece.safe_until
  require 0 <= first < batch.count, 0 <= count, first + count <= batch.count
  require batch.starts[first] <= text.size,
    piece.is_after(above + text[..batch.starts[first]]),
    not piece.has_mistake
  require count == 0
    or piece.latest_passage is some(previous) and previous.leave <= batch.enters[first]
  require every at in first..first + count { batch.ledgers[at] < piece.ledger_names.size }
  decreases count

  claim batch.starts[first + count] <= text.size
    and is_whole(above + text[..batch.starts[first + count]])
    and piece.model_after_ready(batch, first, count)
      == piece_model.of(lines_in(above + text[..batch.starts[first + count]]))

  if count > 0 and piece.latest_passage is some(previous) {
    last = first + count - 1
    ready_lines_are_read(piece, above, text, batch, cache, latest, first, count - 1)
    one_more_from_batch(above, text, batch, last)
    line_is_ready(piece, text, batch, cache, latest, last)
    if count > 1 { line_is_ready(piece, text, batch, cache, latest, last - 1) }

    ledger = batch.ledgers[last]
    ledger_is_found(piece.ledgers, piece.ledger_names, ledger)
    before = piece.model_after_ready(batch, first, count - 1)
    stay = Stay { enter: batch.enters[last], leave: batch.leaves[last] }
    piece_model.plain_passage(before, ledger, stay)
    added = passage_store.with_packed(
      piece.passages.added,
      previous.train,
      batch.ledgers[first..batch.count],
      batch.packed_times[first..batch.count],
      count - 1,
    )
    one_more_visit(added, ledger, passage_store.unpacked(previous.train, batch.packed_times[last]))
  }
}

// A line's first four words decide what it means.
proof fn four_words_are_enough(line: [u8], taken: [[u8]]) {
  require is_utf8(line),
    not meaning.hides_a_line(line),
    taken.is_prefix_of(line.word_list()),
    every word in taken { word.first() != '#' }
  require taken.size == 4
    or taken.size == line.word_list().size
    or line.word_list()[taken.size].first() == '#'

  claim of_line(line) == meaning.of_words(taken)
  claim every word in taken { usual_lines.is_word(word) }
}

proof fn chars_are_printable(name: Str) {
  claim meaning.is_printable(name.bytes)
    == every char in name.chars.remaining() { not char.is_unsafe_to_print() }

  chars = name.chars.remaining()
  prove name.char_list() == chars
}
