// Why settling a piece's notes gives what reading its lines after the earlier ones would.
part of reader

// What the notes add to the blocks and the days.
spec fn settled(start: Reading, notes: [Note]) -> Reading fails Mistake {
  decreases notes.size
  claim if succeeds { result.trains == start.trains }

  last = notes.last() else return start
  above = settled(start, notes[..notes.size - 1])
  settled_one(above, last.about) catch problem {
    fail Mistake { line_number: start.line_count + last.line_number, problem }
  }
}

spec fn settled_one(above: Reading, subject: piece_model.Subject) -> Reading fails Problem {
  match subject {
    :declares(name, headway) => above.with_block(name, headway)
    :first_uses(name, _) => if above.has_block(name) { above } else { fail :unknown_block }
    :starts_day(start, trains_before) => above.with_day(above.trains.size + trains_before, start)
    :reaches(time) => if above.today() + time <= max_minutes { above } else { fail :too_late }
    :mistake(problem) => fail problem
  }
}

proof fn one_more_note(start: Reading, notes: [Note], note: Note) {
  claim if settled(start, notes) fails mistake { settled(start, notes + [note]) fails mistake }
  claim if settled(start, notes) returns above and settled_one(above, note.about) returns next {
    settled(start, notes + [note]) == next
  }

  claim if settled(start, notes) returns above and settled_one(above, note.about) fails problem {
    settled(start, notes + [note]) fails mistake
      and mistake == Mistake { line_number: start.line_count + note.line_number, problem }
  }
}

proof fn first_unsettled_note_stands(start: Reading, notes: [Note], count: Int) {
  require 0 <= count <= notes.size
  decreases notes.size

  claim if settled(start, notes[..count]) fails mistake { settled(start, notes) fails mistake }

  if count < notes.size {
    first_unsettled_note_stands(start, notes[..notes.size - 1], count)
  }
}

// The ledgers that the notes give to this block.
spec fn ledgers_noted(notes: [Note], block: [u8]) -> [Int] {
  notes.flat_map(note => if note.about is :first_uses(name, ledger) and name == block {
    [ledger]
  } else {
    []
  })
}

spec fn renumbered(model: Model, ledger: Int, first_train: Int) -> [Visit] {
  (model.visits.get(ledger) else []).map(visit => Visit {
    ..visit,
    train: first_train + visit.train,
  })
}

spec fn ledger_of(model: Model, block: [u8]) -> [Int] {
  if model.ledgers.find(block) is some(ledger) { [ledger] } else { [] }
}

spec fn visits_to(model: Model, block: [u8], first_train: Int) -> [Visit] {
  if model.ledgers.find(block) is some(ledger) {
    renumbered(model, ledger, first_train)
  } else {
    []
  }
}

// The model and what its notes settle have all that reading the lines in turn has found.
spec fn agrees(start: Reading, model: Model, whole: Reading) -> Bool {
  not model.has_mistake
    and model.ledgers.size == model.visits.size
    and whole.latest == model.latest
    and whole.trains == start.trains + model.trains
    and settled(start, model.notes) succeeds
    and has_same_frame(settled(start, model.notes) catch _ { start }, whole)
    and (every block in model.ledgers { whole.has_block(block) })
    and whole.today() + model.safe_until <= max_minutes
    and (not model.knows_day or whole.today() + model.safe_until == max_minutes)
    and every block: List<u8> {
      ledgers_noted(model.notes, block) == ledger_of(model, block)
        and whole.visits_to(block)
          == start.visits_to(block) + visits_to(model, block, start.trains.size)
    }
}

spec fn has_same_frame(a: Reading, b: Reading) -> Bool {
  a.blocks == b.blocks and a.days == b.days and a.period == b.period
}

spec fn stops_at(start: Reading, model: Model, line_number: Int, problem: Problem) -> Bool {
  settled(start, model.notes) fails mistake and mistake == Mistake { line_number, problem }
}

proof fn pieces_are_read_in_turn(start: Reading, lines: [Line]) {
  require start.latest is none
  decreases lines.size

  spec model = piece_model.of(lines)
  claim if after_lines(start, lines) returns whole {
    agrees(start, model, whole) and model.line_count == lines.size
  }

  claim if after_lines(start, lines) fails mistake {
    stops_at(start, model, mistake.line_number, mistake.problem)
  }

  if lines.last() is some(line) {
    above = lines[..lines.size - 1]
    pieces_are_read_in_turn(start, above)
    before = piece_model.of(above)
    if after_lines(start, above) succeeds {
      line_agrees(
        start,
        Model { ..before, line_count: before.line_count + 1 },
        after_lines(start, above),
        line,
      )
    } else {
      notes_only_grow(before, line)
      first_unsettled_note_stands(start, before.after(line).notes, before.notes.size)
    }
  }
}

proof fn notes_only_grow(model: Model, line: Line) {
  claim model.notes.is_prefix_of(model.after(line).notes)
}

proof fn line_agrees(start: Reading, model: Model, whole: Reading, line: Line) {
  require agrees(start, model, whole)

  claim model.with_line(line).line_count == model.line_count
  claim if whole.after(line) returns next { agrees(start, model.with_line(line), next) }
  claim if whole.after(line) fails problem {
    stops_at(start, model.with_line(line), start.line_count + model.line_count, problem)
  }

  if line is :passage(block, enter, leave) and model.latest is some(previous) {
    ledger = model.ledgers.find(block) else model.ledgers.size
    opened = if ledger < model.ledgers.size { model } else { model.with_ledger(block) }
    if ledger == model.ledgers.size { new_ledger_agrees(start, model, whole, block) }
    if whole.has_block(block) {
      times_agree(start, opened, whole, block, ledger, previous, enter, leave)
    }
  }
}

proof fn new_ledger_agrees(start: Reading, model: Model, whole: Reading, block: [u8]) {
  require agrees(start, model, whole), model.ledgers.find(block) is none

  spec opened = model.with_ledger(block)
  claim opened.ledgers.find(block) == model.ledgers.size
  claim if whole.has_block(block) {
    agrees(start, opened, whole)
  } else {
    stops_at(start, opened, start.line_count + model.line_count, :unknown_block)
  }
}

proof fn times_agree(
  start: Reading,
  model: Model,
  whole: Reading,
  block: [u8],
  ledger: Int,
  previous: Stay,
  enter: Minutes?,
  leave: Minutes?,
) {
  require agrees(start, model, whole), model.ledgers.find(block) == ledger, model.latest == previous

  spec timed = model.with_times(ledger, previous, enter, leave)
  claim if whole.after(:passage(block, enter, leave)) returns next { agrees(start, timed, next) }
  claim if whole.after(:passage(block, enter, leave)) fails problem {
    stops_at(start, timed, start.line_count + model.line_count, problem)
  }

  if whole.after(:passage(block, enter, leave)) succeeds {
    stay = meaning.stay_after(previous, enter, leave)
    reached = if stay.leave <= model.safe_until {
      model
    } else {
      Model { ..model.noting(:reaches(stay.leave)), safe_until: stay.leave }
    }

    visit_agrees(start, reached, whole, block, ledger, stay)
  }
}

proof fn visit_agrees(
  start: Reading,
  model: Model,
  whole: Reading,
  block: [u8],
  ledger: Int,
  stay: Stay,
) {
  require agrees(start, model, whole), model.ledgers.find(block) == ledger

  claim agrees(start, model.with_visit(ledger, stay), whole.with_visit(block, stay))

  added = [Visit { train: whole.trains.size - 1, enter: stay.enter, leave: stay.leave }]

  prove every other: List<u8> {
    visits_to(model.with_visit(ledger, stay), other, start.trains.size)
      == visits_to(model, other, start.trains.size) + if other == block { added } else { [] }
  }
}

spec fn Joiner.visits_to(self, block: [u8]) -> [Visit] {
  position = @block_positions.get(block) else return []
  network.visits_in(@network.parts, @network.blocks.get(position)?.ledgers else [])
}

// The joiner has the reading's blocks and days, and can find each block by its name.
spec fn Joiner.has_frame_of(self, reading: Reading) -> Bool {
  @network.has_frame_of(reading)
    and (every at, block in @network.blocks { @block_positions.get(block.name.bytes) == at })
    and (every name, at in @block_positions {
      at < @network.blocks.size and @network.blocks[at].name.bytes == name
    })
    and every block in @network.blocks {
      every ledger in block.ledgers { ledger.part < @network.parts.size }
    }
}

spec fn Joiner.holds(self, reading: Reading) -> Bool {
  @has_frame_of(reading)
    and @line_count == reading.line_count
    and @network.numbers_trains_in_turn()
    and network.names_in(@network.parts) == reading.trains
    and reading.has_days_in_order()
    and every block: List<u8> { @visits_to(block) == reading.visits_to(block) }
}

proof fn earlier_ledgers_stay(parts: [Part], part: Part, ledgers: [Ledger]) {
  require every ledger in ledgers { ledger.part < parts.size }

  claim network.visits_in(parts + [part], ledgers) == network.visits_in(parts, ledgers)
}

proof fn first_rejected_piece_stands(texts: [[u8]], count: Int) {
  require 0 <= count <= texts.size
  decreases texts.size

  claim verdict_on(texts[..count]) is :accepted(_)
    or verdict_on(texts) == verdict_on(texts[..count])

  if count < texts.size { first_rejected_piece_stands(texts[..texts.size - 1], count) }
}
