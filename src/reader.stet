// Joins the pieces of a timetable, and makes the checks that a piece can't make alone. The result,
// or the mistake that's reported, is the same wherever the text was cut.
import sorted/numbers
import ./network { Lane, Network, PackedBlock, Part, Section }
import ./piece { Piece, Subject }
import ./rejection { Problem, Rejected }
import ./timetable { max_minutes, minutes_per_day }

// Where a part's trains are in the text, in case one of them turns out to be repeated.
type PartLines { lines_before: Int, train_lines: List<u8> }

type Draft {
  network: Network,
  block_positions: Map<List<u8>, Size> = Map(),
  lines: List<PartLines> = [],
  line_count: Int = 0,
}

pub fn join(take pieces: List<Piece>) -> Network fails Rejected {
  require not pieces.is_empty()

  sections: List<Section> = [Section { first_train: 0, day_start: 0 }]
  var draft = Draft {
    network: Network { parts: [], sections, blocks: [], period: minutes_per_day },
  }

  for next in take pieces {
    draft.add(next) catch rejected {
      draft.check_names_above(rejected.line_number)
      fail rejected
    }
  }

  draft.check_names_above(draft.line_count + 1)
  take draft.network
}

fn Draft.add(edit self, take next: Piece) fails Rejected {
  first_train = u32(@network.train_count())
  lines_before = @line_count
  @line_count += next.line_count
  @network.parts.push(Part { first_train, names: take next.names, passages: take next.passages })
  @lines.push(PartLines { lines_before, train_lines: take next.train_lines })

  for note in next.notes {
    @settle(note.about, first_train) catch problem {
      fail Rejected { line_number: lines_before + note.line_number, problem }
    }
  }
}

fn Draft.settle(edit self, subject: Subject, first_train: u32) fails Problem {
  match subject {
    :declares(name, valid_headway) => {
      if @block_positions.has(name.bytes) { fail :repeated_block }

      headway = valid_headway else fail :bad_headway
      @block_positions[name.bytes] = @network.blocks.size
      @network.blocks.push(PackedBlock { name, headway, lanes: [] })
    }
    :first_uses(name, number) => {
      position = @block_positions.get(name) else fail :unknown_block
      @network.blocks[position].lanes.push(Lane { part: @network.parts.size - 1, number })
    }
    :starts_day(day_start, trains_before) => {
      @network.sections.push(Section { first_train: u32(first_train + trains_before), day_start })
      @network.period = max(@network.period, day_start + minutes_per_day)
    }
    :reaches(time) => {
      section = @network.sections.last() else panic("there's always a section")
      if section.day_start + time > max_minutes { fail :too_late }
    }
    :mistake(problem) => fail problem
  }
}

// Fails at the first train whose name has already been used on its day, if it's above this line.
fn Draft.check_names_above(self, end_line: Int) fails Rejected {
  firsts = @runs_by_day().filter_map((_, runs) => @first_repeated(runs))
  (part, train) = firsts.min() else return

  lines = @lines[part]
  line_number = lines.lines_before + piece.line_of_train(lines.train_lines, train)
  if line_number < end_line { fail Rejected { line_number, problem: :repeated_train } }
}

// Consecutive trains of one part that start on the same day.
type Run { part: Size, first: Size, end: Size }

fn Draft.runs_by_day(self) -> Map<Int, List<Run>> {
  sections = @network.sections
  var by_day = Map<Int, List<Run>>(), section = 0
  for at, part in @network.parts {
    var first: Size = 0
    while first < part.names.count() {
      end_of_section = if sections.get(section + 1) is some(next) {
        next.first_train - part.first_train
      } else {
        part.names.count()
      }

      end = min(end_of_section, part.names.count())
      by_day.get_or_insert(sections[section].day_start, []).push(Run { part: at, first, end })
      if end < part.names.count() { section += 1 }
      first = end
    }
  }

  by_day
}

// The part and number of the first of a day's trains that has an earlier one's name.
fn Draft.first_repeated(self, runs: [Run]) -> (Size, Size)? {
  // Names whose hashes all differ needn't be looked at.
  var hashes = List<u32>()
  hashes.reserve(runs.sum(run => run.end - run.first))
  for run in runs {
    names = @network.parts[run.part].names
    for train in run.first..run.end { hashes.push(names.hash(train)) }
  }

  numbers.sort_u32s(edit hashes)
  count = hashes.size
  hashes.dedup()
  if hashes.size == count { return none }

  var seen = Set<List<u8>>()
  for run in runs {
    for train in run.first..run.end {
      if not seen.add(@network.parts[run.part].names.get(train)) { return (run.part, train) }
    }
  }

  none
}
