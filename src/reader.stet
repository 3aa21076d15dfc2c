// Joins the pieces of a timetable, and makes the checks that a piece can't make alone. The result,
// or the mistake that's reported, is the same wherever the text was cut.
part proofs/reader

import sorted/numbers
import ./meaning { Line, Mistake, Reading, Stay, Verdict, Visit, after_lines, lines_in }
import ./network { Ledger, Network, PackedBlock, Part, Section }
import ./piece { Piece, Subject }
import ./piece_model { Model, Note }
import ./rejection { Problem, Rejected }
import ./timetable { Minutes, max_minutes, minutes_per_day }

// Where a part's trains are in the text, in case one of them turns out to be repeated.
type PartLines { lines_before: Int, train_lines: List<u8> }

// The network of the pieces so far, and what it takes to add the next.
type Joiner {
  network: Network,
  block_positions: Map<List<u8>, Size> = Map(),
  lines: List<PartLines> = [],
  line_count: Int = 0,
}

// What the texts mean if each is read after the one before, and begins between two trains.
pub spec fn verdict_on(texts: [[u8]]) -> Verdict {
  decreases texts.size

  last = texts.last() else return :accepted(meaning.at_the_top())
  match verdict_on(texts[..texts.size - 1]) {
    :accepted(above) => meaning.verdict_after(Reading { ..above, latest: none }, lines_in(last))
    :rejected(mistake) => :rejected(mistake)
  }
}

pub spec fn is_accepted_as(verdict: Verdict, loaded: Network) -> Bool {
  verdict is :accepted(reading) and loaded.holds(reading)
}

// It's for the first mistake, unless a train's name is said to be repeated above that.
pub spec fn is_rejected_as(verdict: Verdict, rejected: Rejected) -> Bool {
  :rejected(first) = verdict else return rejected.problem is :repeated_train
  rejected.line_number == first.line_number and rejected.problem == first.problem
    or rejected.line_number < first.line_number and rejected.problem is :repeated_train
}

pub fn join(take pieces: List<Piece>) -> Network fails Rejected {
  require not pieces.is_empty()
  proved require every each in pieces { each.is_read() }
  spec texts = (old pieces).map(each => each.text)
  claim if succeeds { is_accepted_as(verdict_on(texts), result) }
  claim if fails rejected { is_rejected_as(verdict_on(texts), rejected) }

  sections: List<Section> = [Section { first_train: 0, day_start: 0 }]
  var joiner = Joiner {
    network: Network { parts: [], sections, blocks: [], period: minutes_per_day },
  }

  for at, next in take pieces {
    invariant verdict_on(texts[..at]) is :accepted(above) and joiner.holds(above)

    spec start = if verdict_on(texts[..at]) is :accepted(above) {
      Reading { ..above, latest: none }
    } else {
      meaning.at_the_top()
    }

    prove texts[..at + 1][..at] == texts[..at], texts[at] == next.text
    proof first_rejected_piece_stands(texts, at + 1)
    joiner.add(next, proof_only(start)) catch rejected {
      joiner.check_names_above(rejected.line_number)
      fail rejected
    }
  }

  joiner.check_names_above(joiner.line_count + 1)
  prove texts[..texts.size] == texts
  take joiner.network
}

fn Joiner.add(edit self, take next: Piece, start: ProofOnly<Reading>) fails Rejected {
  proved require @holds(start), start.latest is none, next.is_read()
  spec lines = lines_in((old next).text)
  spec model = (old next).model()
  claim if succeeds {
    after_lines(start, lines) succeeds and @holds(after_lines(start, lines))
  }

  claim if fails rejected {
    after_lines(start, lines) fails first
      and first.line_number == rejected.line_number
      and first.problem == rejected.problem
  }

  proof pieces_are_read_in_turn(start, lines)
  proof meaning.days_stay_in_order(start, lines)
  first_train = u32(@network.train_count())
  lines_before = @line_count
  @line_count += next.line_count
  @network.parts.push(Part { first_train, names: take next.names, passages: take next.passages })
  @lines.push(PartLines { lines_before, train_lines: take next.train_lines })

  spec parts = @network.parts
  spec last_part = parts[parts.size - 1]
  prove parts == old @network.parts + [last_part]
  prove every at in 0..parts.size { parts[..at] == (old @network.parts)[..at] }
  prove @network.numbers_trains_in_turn(), network.names_in(parts) == start.trains + model.trains
  prove every block: List<u8> { @visits_to(block) == (old self).visits_to(block) } by {
    if @block_positions.get(block) is some(at) {
      earlier_ledgers_stay(old @network.parts, last_part, @network.blocks[at].ledgers)
    }
  }

  prove every number: u32 {
    network.ledger_visits(parts, Ledger { part: parts.size - 1, number })
      == renumbered(model, number, first_train)
  }

  for at, note in next.notes {
    invariant settled(start, model.notes[..at]) succeeds
      and @has_frame_of(settled(start, model.notes[..at]))
    invariant every block: List<u8> {
      @visits_to(block)
        == start.visits_to(block) + ledgers_noted(model.notes[..at], block)
          .flat_map(ledger => renumbered(model, ledger, first_train))
    }

    prove model.notes[..at + 1] == model.notes[..at] + [model.notes[at]]
    proof one_more_note(start, model.notes[..at], model.notes[at])
    proof first_unsettled_note_stands(start, model.notes, at + 1)
    @settle(note.about, first_train, proof_only(settled(start, model.notes[..at]))) catch problem {
      fail Rejected { line_number: lines_before + note.line_number, problem }
    }
  }

  prove model.notes[..model.notes.size] == model.notes
  prove every block: List<u8> {
    @visits_to(block) == start.visits_to(block) + visits_to(model, block, first_train)
  }
}

fn Joiner.settle(edit self, subject: Subject, first_train: u32, above: ProofOnly<Reading>)
    fails Problem {
  proved require @has_frame_of(above), first_train == above.trains.size
  claim if succeeds {
    settled_one(above, subject.model()) succeeds
      and @has_frame_of(settled_one(above, subject.model()))
  }

  claim if fails problem { settled_one(above, subject.model()) fails problem }
  claim identical(@network.parts, old @network.parts)
  claim if succeeds {
    every block: List<u8> {
      @visits_to(block)
        == (old self).visits_to(block)
          + if subject is :first_uses(name, number) and name == block {
            network.ledger_visits(@network.parts, Ledger { part: @network.parts.size - 1, number })
          } else {
            []
          }
    }
  }

  match subject {
    :declares(name, valid_headway) => {
      if @block_positions.has(name.bytes) { fail :repeated_block }

      headway = valid_headway else fail :bad_headway
      @block_positions[name.bytes] = @network.blocks.size
      @network.blocks.push(PackedBlock { name, headway, ledgers: [] })
    }
    :first_uses(name, number) => {
      position = @block_positions.get(name) else fail :unknown_block
      @network.blocks[position].ledgers.push(Ledger { part: @network.parts.size - 1, number })
    }
    :starts_day(day_start, trains_before) => {
      @network.sections.push(Section { first_train: u32(first_train + trains_before), day_start })
      @network.period = max(@network.period, day_start + minutes_per_day)
    }
    :reaches(time) => {
      section = @network.sections.last() else panic("there's always a section")
      if section.day_start + time > max_minutes { fail :too_late }
    }
    :mistake(problem) => fail problem
  }
}

// Fails at the first train whose name has already been used on its day, if it's above this line.
fn Joiner.check_names_above(self, end_line: Int) fails Rejected {
  claim if fails rejected {
    rejected.problem is :repeated_train and rejected.line_number < end_line
  }

  firsts = @runs_by_day().filter_map((_, runs) => @first_repeated(runs))
  (part, train) = firsts.min() else return

  lines = @lines[part]
  line_number = lines.lines_before + piece.line_of_train(lines.train_lines, train)
  if line_number < end_line { fail Rejected { line_number, problem: :repeated_train } }
}

// Consecutive trains of one part that start on the same day.
type Run { part: Size, first: Size, end: Size }

fn Joiner.runs_by_day(self) -> Map<Int, List<Run>> {
  sections = @network.sections
  var by_day = Map<Int, List<Run>>(), section = 0
  for at, part in @network.parts {
    var first: Size = 0
    while first < part.names.count() {
      end_of_section = if sections.get(section + 1) is some(next) {
        next.first_train - part.first_train
      } else {
        part.names.count()
      }

      end = min(end_of_section, part.names.count())
      by_day.get_or_insert(sections[section].day_start, []).push(Run { part: at, first, end })
      if end < part.names.count() { section += 1 }
      first = end
    }
  }

  by_day
}

// The part and number of the first of a day's trains that has an earlier one's name.
fn Joiner.first_repeated(self, runs: [Run]) -> (Size, Size)? {
  // Names whose hashes all differ needn't be looked at.
  var hashes = List<u32>()
  hashes.reserve(runs.sum(run => run.end - run.first))
  for run in runs {
    names = @network.parts[run.part].names
    for train in run.first..run.end { hashes.push(names.hash(train)) }
  }

  numbers.sort_u32s(edit hashes)
  count = hashes.size
  hashes.dedup()
  if hashes.size == count { return none }

  var seen = Set<List<u8>>()
  for run in runs {
    for train in run.first..run.end {
      if not seen.add(@network.parts[run.part].names.get(train)) { return (run.part, train) }
    }
  }

  none
}
