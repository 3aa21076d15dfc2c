// Runs and times both finders, and gives out a result only if they agree.
import extra/timing
import ./listing
import ./pairwise
import ./sweep
import ./timetable { Block, Conflict }

pub data Agreed { conflicts: List<Conflict>, pairwise_ns: Int, sweep_ns: Int }

// Both finders are proved to return `listing.of(block)`, so only a fault of the compiler or the
// machine can cause this.
pub data Disagreement { block: Text }

pub fn find_twice(block: Block) -> Agreed fails Disagreement {
  claim succeeds and result.conflicts == listing.of(block)

  find_twice_if_few(block, Int.max_value()) else panic("no list is that long")
}

// It's none if there are more conflicts than that. The sweep goes first, so it's quick to say so.
pub fn find_twice_if_few(block: Block, most_conflicts: Int) -> Agreed? fails Disagreement {
  claim never fails
  claim if succeeds and result is some(agreed) { agreed.conflicts == listing.of(block) }

  // The claims above would still hold without the comparison, which the spec asks for.
  claim if succeeds and result is not none { require_same(_, _, _) returned _ }

  start = FineClock.nanos()
  by_sweep = sweep.find(block)
  middle = FineClock.nanos()
  if by_sweep.size > most_conflicts { return none }

  by_pairs = pairwise.find(block)
  end = FineClock.nanos()

  require_same(block, by_pairs, by_sweep)
  Agreed { conflicts: by_pairs, pairwise_ns: end - middle, sweep_ns: middle - start }
}

fn require_same(block: Block, by_pairs: [Conflict], by_sweep: [Conflict]) fails Disagreement {
  if by_pairs != by_sweep { fail Disagreement { block: block.name } }
}

// The times are each finder's median for the whole timetable.
pub data Measured { conflict_count: Int, pairwise_ns: F64, sweep_ns: F64 }

// A call that takes longer than this varies little, and more rounds would only add to the wait.
const slow_call_ns = 100_000_000

pub fn measure(subject: List<Block>) -> Measured fails Disagreement {
  claim succeeds and result.conflict_count == subject.sum(block => listing.of(block).size)

  // A finder is only ever timed on the whole timetable.
  claim before pairwise_in_all(blocks) { blocks == subject }
  claim before sweep_in_all(blocks) { blocks == subject }
  claim never uses pairwise.find except [find_twice, pairwise_in_all]
  claim never uses sweep.find except [find_twice, sweep_in_all]

  // The times that are given are those that were taken in that way.
  claim if succeeds {
    any timing.run(_, _) returned timed {
      timed.cases is [by_pairs, by_sweep]
        and identical(result.pairwise_ns, by_pairs.median())
        and identical(result.sweep_ns, by_sweep.median())
    }
  }

  var conflict_count = 0, first_call_ns = 0
  for block in subject {
    agreed = find_twice(block)
    conflict_count += agreed.conflicts.size
    first_call_ns += agreed.pairwise_ns
  }

  rounds = if first_call_ns > slow_call_ns { 3 } else { 25 }
  inputs = timing.inputs([subject])

  // No timed call skips its work, or drops a list, which would let the compiler skip finding it.
  results = timing.run(timing.Options { time_per_case: 250ms, rounds }, (edit bench) => {
    bench.time("pairwise", inputs, blocks => {
      claim any pairwise_in_all(_) returned lists { result == lists }

      pairwise_in_all(blocks)
    })

    bench.time("sweep", inputs, blocks => {
      claim any sweep_in_all(_) returned lists { result == lists }

      sweep_in_all(blocks)
    })
  })

  [by_pairs, by_sweep] = results.cases else panic("two cases were timed")
  Measured { conflict_count, pairwise_ns: by_pairs.median(), sweep_ns: by_sweep.median() }
}

// The work that's timed. Both finders give the same lists, so it takes a claim on the calls to say
// which one ran, and that it ran even on a block with no conflicts.
fn pairwise_in_all(blocks: [Block]) -> List<List<Conflict>> {
  claim every block in blocks { pairwise.find(block) called }
  claim result == blocks.map(block => listing.of(block))

  blocks.map(block => pairwise.find(block))
}

fn sweep_in_all(blocks: [Block]) -> List<List<Conflict>> {
  claim every block in blocks { sweep.find(block) called }
  claim result == blocks.map(block => listing.of(block))

  blocks.map(block => sweep.find(block))
}
