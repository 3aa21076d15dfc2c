// Runs both finders on a block, and gives out its conflicts only if they agree.
import ./pairwise
import ./sweep
import ./timetable { Block, Conflict }

pub data Agreed { conflicts: List<Conflict>, pairwise_ns: Int, sweep_ns: Int }

// Only a bug in one of the finders can cause this.
pub data Disagreement { block: Text }

pub fn find_twice(block: Block) -> Agreed fails Disagreement {
  start = FineClock.nanos()
  by_pairs = pairwise.find(block)
  middle = FineClock.nanos()
  by_sweep = sweep.find(block)
  end = FineClock.nanos()

  require_same(block, by_pairs, by_sweep)
  Agreed { conflicts: by_pairs, pairwise_ns: middle - start, sweep_ns: end - middle }
}

fn require_same(block: Block, by_pairs: [Conflict], by_sweep: [Conflict]) fails Disagreement {
  if by_pairs != by_sweep { fail Disagreement { block: block.name } }
}
