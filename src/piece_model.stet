// What a piece makes of its lines, without the lines above it. src/piece.stet is proved to follow
// this in each of its three ways of reading a line. None of it is compiled.
import ./meaning { Line, Stay, Visit }
import ./rejection { Problem }
import ./timetable { Minutes, max_minutes }

// These are as in `Piece`.
pub spec data Model {
  line_count: Int,
  notes: List<Note>,
  trains: List<List<u8>>,
  ledgers: List<List<u8>>,    // each ledger's block
  visits: List<List<Visit>>,  // each ledger's
  latest: Stay?,
  knows_day: Bool,
  safe_until: Int,
  has_mistake: Bool,
}

pub spec data Note { line_number: Int, about: Subject }

pub spec type Subject =
  | declares(name: List<u8>, headway: Minutes?)
  | first_uses(name: List<u8>, ledger: Int)
  | starts_day(day_start: Minutes, trains_before: Int)
  | reaches(time: Minutes)
  | mistake(Problem)

pub spec fn of(lines: [Line]) -> Model {
  decreases lines.size

  if lines.last() is some(last) { return of(lines[..lines.size - 1]).after(last) }
  Model {
    line_count: 0,
    notes: [],
    trains: [],
    ledgers: [],
    visits: [],
    latest: none,
    knows_day: false,
    safe_until: -1,
    has_mistake: false,
  }
}

pub spec fn Model.after(self, line: Line) -> Model {
  opaque

  if @has_mistake {
    self
  } else {
    Model { ..self, line_count: @line_count + 1 }.with_line(line)
  }
}

pub spec fn Model.with_line(self, line: Line) -> Model {
  match line {
    :blank => self
    :block(name, headway) => @noting(:declares(name, headway))
    :day(start) => Model {
      ..@noting(:starts_day(start, @trains.size)),
      knows_day: true,
      safe_until: max_minutes - start,
      latest: none,
    }
    :train(name) => Model { ..self, trains: @trains + [name], latest: Stay { enter: 0, leave: 0 } }
    :passage(block, enter, leave) => {
      previous = @latest else return @with_mistake(:no_train)
      ledger = @ledgers.find(block) else @ledgers.size
      opened = if ledger < @ledgers.size { self } else { @with_ledger(block) }
      opened.with_times(ledger, previous, enter, leave)
    }
    :mistake(problem) => @with_mistake(problem)
  }
}

pub spec fn Model.with_ledger(self, block: [u8]) -> Model {
  Model {
    ..@noting(:first_uses(block, @ledgers.size)),
    ledgers: @ledgers + [block],
    visits: @visits + [[]],
  }
}

pub spec fn Model.with_times(
  self,
  ledger: Int,
  previous: Stay,
  enter: Minutes?,
  leave: Minutes?,
) -> Model {
  stay = meaning.stay_after(previous, enter, leave) catch problem { return @with_mistake(problem) }
  if stay.leave <= @safe_until { return @with_visit(ledger, stay) }
  if @knows_day { return @with_mistake(:too_late) }
  Model { ..@noting(:reaches(stay.leave)), safe_until: stay.leave }.with_visit(ledger, stay)
}

pub spec fn Model.with_visit(self, ledger: Int, stay: Stay) -> Model {
  earlier = @visits.get(ledger) else return self
  visit = Visit { train: @trains.size - 1, enter: stay.enter, leave: stay.leave }
  Model { ..self, visits: @visits.with_item_at(ledger, earlier + [visit]), latest: stay }
}

pub spec fn Model.with_mistake(self, problem: Problem) -> Model {
  Model { ..@noting(:mistake(problem)), has_mistake: true }
}

pub spec fn Model.noting(self, about: Subject) -> Model {
  Model { ..self, notes: @notes + [Note { line_number: @line_count, about }] }
}

pub proof fn one_more(lines: [Line], line: Line) {
  claim of(lines + [line]) == of(lines).after(line)
}

pub proof fn lines_after_a_mistake_are_ignored(lines: [Line], more: [Line]) {
  require of(lines).has_mistake
  decreases more.size

  claim of(lines + more) == of(lines)

  if more.last() is some(last) {
    lines_after_a_mistake_are_ignored(lines, more[..more.size - 1])
  }
}

// A passage that neither goes back in time nor is later than any before is taken as it's written.
pub proof fn plain_passage(model: Model, ledger: Int, stay: Stay) {
  require 0 <= ledger < model.ledgers.size,
    model.ledgers.find(model.ledgers[ledger]) == ledger,
    not model.has_mistake
  require model.latest is some(previous) and previous.enter <= previous.leave <= stay.enter
  require stay.enter <= stay.leave <= model.safe_until

  claim model.after(:passage(model.ledgers[ledger], stay.enter, stay.leave))
    == Model { ..model, line_count: model.line_count + 1 }.with_visit(ledger, stay)
}
