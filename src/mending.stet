// What it takes for one timetable to be another one mended, in terms of what their texts mean. None
// of it is compiled.
import ./listing
import ./meaning { Reading, Visit }
import ./timetable { Block, Conflict }

// The train breaks the headway with another, in some block.
pub spec fn has_conflict(blocks: [Block?], train: Int) -> Bool {
  any block in blocks { block is some(held) and has_conflict_in(held, train) }
}

pub spec fn has_conflict_in(block: Block, train: Int) -> Bool {
  any conflict: Conflict {
    listing.is_real(block, conflict) and involves(block, conflict, train)
  }
}

pub spec fn involves(block: Block, conflict: Conflict, train: Int) -> Bool {
  block.trains.get(conflict.leader) == train or block.trains.get(conflict.follower) == train
}

// Each train's times are all later by its move, and nothing else differs.
pub spec fn is_moved(draft: Reading, moves: [Int], mended: Reading) -> Bool {
  mended.trains == draft.trains
    and mended.blocks == draft.blocks
    and mended.days == draft.days
    and mended.period == draft.period
    and every block in draft.blocks {
      are_moved(draft.visits_to(block.name), moves, mended.visits_to(block.name))
    }
}

pub spec fn are_moved(visits: [Visit], moves: [Int], moved: [Visit]) -> Bool {
  moved.size == visits.size and every at, visit in visits {
    moves.get(visit.train) is some(move)
      and moved[at] == Visit { ..visit, enter: visit.enter + move, leave: visit.leave + move }
  }
}
