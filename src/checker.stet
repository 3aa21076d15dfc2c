// Checks a timetable's blocks on all cores, and prints their conflicts in order.
import cores
import io
import ./compare
import ./network { Network, PackedBlock }
import ./report

// The times are added up over the blocks, so they're what one core would have taken.
pub data Totals { conflicts: Int = 0, pairwise_ns: Int = 0, sweep_ns: Int = 0 }

fn Totals.add(edit self, more: Totals) {
  @conflicts += more.conflicts
  @pairwise_ns += more.pairwise_ns
  @sweep_ns += more.sweep_ns
}

fn totals_of(agreed: compare.Agreed) -> Totals {
  Totals {
    conflicts: agreed.conflicts.size,
    pairwise_ns: agreed.pairwise_ns,
    sweep_ns: agreed.sweep_ns,
  }
}

// A core takes consecutive blocks with about this many passages at a time.
const batch_passages = 8000

// A crowded block has far more conflicts than trains. So that only one such block is in memory at a
// time, a batch stops at this many conflicts, and does the rest when it's its turn to print.
const batch_conflicts = 20_000

data Batch { first: Size, end: Size }
data Checked { lines: List<u8>, totals: Totals, rest: Batch }

pub fn check(network: Network) -> Totals {
  check_batches(network, batches_of(network, batch_passages), batch_conflicts)
}

fn check_batches(network: Network, batches: [Batch], most_conflicts: Int) -> Totals {
  if batches is [only] { return check_and_print(network, only) }

  cores.fold(
    batches,
    :in_order,
    Totals {},
    batch => check_ahead(network, batch, most_conflicts),
    (edit totals, take checked) => {
      io.with_stdout(add => add(checked.lines))
      totals.add(checked.totals)
      totals.add(check_and_print(network, checked.rest))
    },
  )
}

fn batches_of(network: Network, least_passages: Int) -> List<Batch> {
  var batches = List<Batch>(), first: Size = 0, passages = 0
  for at, packed in network.blocks {
    passages += network.passage_count(packed)
    if passages >= least_passages or at + 1 == network.blocks.size {
      batches.push(Batch { first, end: at + 1 })
      (first, passages) = (at + 1, 0)
    }
  }

  batches
}

fn check_ahead(network: Network, batch: Batch, most_conflicts: Int) -> Checked {
  var checked = Checked { lines: [], totals: Totals {}, rest: batch }
  for packed in network.blocks[batch.first..batch.end] {
    block = network.unpack(packed)
    agreed = compare.find_twice_if_few(block, most_conflicts - checked.totals.conflicts) else break
    report.add_conflicts(edit checked.lines, network, block, agreed.conflicts)
    checked.totals.add(totals_of(agreed))
    checked.rest.first += 1
  }

  checked
}

const lines_at_a_time = 512

fn check_and_print(network: Network, batch: Batch) -> Totals {
  var totals = Totals {}, lines = List<u8>()
  io.with_stdout(add => {
    for packed in network.blocks[batch.first..batch.end] {
      block = network.unpack(packed)
      agreed = compare.find_twice(block)
      for conflicts in agreed.conflicts.chunks(lines_at_a_time) {
        lines.clear()
        report.add_conflicts(edit lines, network, block, conflicts)
        add(lines)
      }

      totals.add(totals_of(agreed))
    }
  })

  totals
}
