// Checks a timetable's blocks on all cores, and prints their conflicts in order.
part proofs/checker

import cores
import io
import ./compare
import ./network { Network, PackedBlock, names_in }
import ./timetable { Block, Conflict }
import ./report
import ./listing

// The times are added up over the blocks, so they're what one core would have taken.
pub data Totals { conflicts: Int = 0, pairwise_ns: Int = 0, sweep_ns: Int = 0 }

fn Totals.add(edit self, more: Totals) {
  @conflicts += more.conflicts
  @pairwise_ns += more.pairwise_ns
  @sweep_ns += more.sweep_ns
}

fn totals_of(agreed: compare.Agreed) -> Totals {
  Totals {
    conflicts: agreed.conflicts.size,
    pairwise_ns: agreed.pairwise_ns,
    sweep_ns: agreed.sweep_ns,
  }
}

// A core takes consecutive blocks with about this many passages at a time.
const batch_passages = 8000

// A crowded block has far more conflicts than trains. So that only one such block is in memory at a
// time, a batch stops at this many conflicts, and does the rest when it's its turn to print.
const batch_conflicts = 20_000

data Batch { first: Size, end: Size }
data Checked { lines: List<u8>, totals: Totals, rest: Batch }

// What the batches have come to so far. A proof can't follow printing from one core to the next, so
// each batch's turn copies what it has printed into `printed`.
pub type Output {
  pub readonly totals: Totals = Totals {},
  pub readonly printed: ProofOnly<List<u8>> = proof_only([]),
}

pub fn check(network: Network) -> Output {
  proved require network.is_valid()
  claim never uses Stdout except [Output.take_turn]

  // Each block's conflicts are printed once, in order, and counted.
  claim if succeeds {
    result.printed == report.of(names_in(network.parts), network.to_blocks())
  }

  claim if succeeds {
    result.totals.conflicts == listing.count_in(network.to_blocks())
  }

  claim if succeeds { not network.to_blocks().has(none) }

  batches = batches_of(network, batch_passages)
  proof batches_add_up(network, batches, network.blocks.size)
  check_batches(network, batches, batch_conflicts)
}

fn check_batches(network: Network, batches: [Batch], most_conflicts: Int) -> Output {
  proved require network.is_valid()
  claim if succeeds {
    result.printed == batches.flat_map(batch => report_of(network, batch))
  }

  claim if succeeds {
    result.totals.conflicts == batches.sum(batch => count_of(network, batch))
  }

  claim if succeeds {
    every batch in batches { are_held(network, batch) }
  }

  // A lone batch has no turn to wait for. It's quicker to print its lines as they come than to
  // gather them ahead, and a crowded block then isn't swept twice.
  if batches is [only] {
    var output = Output {}
    output.take_turn(network, Checked { lines: [], totals: Totals {}, rest: only })
    return output
  }

  cores.fold(
    batches,
    :in_order,
    Output {},
    batch => check_ahead(network, batch, most_conflicts),
    (edit output, take checked) => output.take_turn(network, checked),
  )
}

fn Output.take_turn(edit self, network: Network, checked: Checked) {
  proved require network.is_valid()
  spec turn = checked.lines + report_of(network, checked.rest)
  claim if succeeds { io.printed() == turn and @printed == old @printed + turn }
  claim if succeeds {
    @totals.conflicts
      == old @totals.conflicts + checked.totals.conflicts + count_of(network, checked.rest)
  }

  claim if succeeds { are_held(network, checked.rest) }

  io.with_stdout(add => add(checked.lines))
  @totals.add(checked.totals)
  @totals.add(check_and_print(network, checked.rest))
  @printed = proof_only(@printed + turn)
}

fn batches_of(network: Network, least_passages: Int) -> List<Batch> {
  claim are_all_of(result, network.blocks.size)

  var batches = List<Batch>(), first: Size = 0, passages = 0
  for at, packed in network.blocks {
    invariant first <= at, are_all_of(batches, first), at < network.blocks.size or first == at

    passages += network.passage_count(packed)
    if passages >= least_passages or at + 1 == network.blocks.size {
      batches.push(Batch { first, end: at + 1 })
      (first, passages) = (at + 1, 0)
    }
  }

  batches
}

fn check_ahead(network: Network, batch: Batch, most_conflicts: Int) -> Checked {
  proved require network.is_valid()
  claim if succeeds {
    result.lines + report_of(network, result.rest) == report_of(network, batch)
  }

  claim if succeeds {
    result.totals.conflicts + count_of(network, result.rest) == count_of(network, batch)
  }

  claim if succeeds { are_held(network, result.rest) == are_held(network, batch) }

  var checked = Checked { lines: [], totals: Totals {}, rest: batch }
  for at, packed in network.blocks[batch.first..batch.end] {
    invariant checked.rest == Batch { ..batch, first: batch.first + at }
    invariant checked.lines + report_of(network, checked.rest) == report_of(network, batch)
    invariant checked.totals.conflicts + count_of(network, checked.rest) == count_of(network, batch)
    invariant are_held(network, checked.rest) == are_held(network, batch)

    proof batch_splits(network, checked.rest, checked.rest.first + 1)
    prove blocks_in(network, Batch { ..checked.rest, end: checked.rest.first + 1 })
      == [network.block_of(packed)]
    block = network.unpack(packed)
    agreed = compare.find_twice_if_few(block, most_conflicts - checked.totals.conflicts) else break
    report.add_conflicts(edit checked.lines, network, block, agreed.conflicts)
    checked.totals.add(totals_of(agreed))
    checked.rest.first += 1
  }

  checked
}

const lines_at_a_time = 512

// Lines wait until there are this many bytes of them, since each print is a system call.
const print_bytes = 32 * 1024

fn check_and_print(network: Network, batch: Batch) -> Totals {
  proved require network.is_valid()
  claim if succeeds { io.printed() == report_of(network, batch) }
  claim if succeeds {
    result.conflicts == count_of(network, batch) and are_held(network, batch)
  }

  var totals = Totals {}, lines = List<u8>()
  for at, packed in network.blocks[batch.first..batch.end] {
    spec done = Batch { ..batch, end: batch.first + at }

    invariant io.printed() is some(out) and out + lines == report_of(network, done)
    invariant totals.conflicts == count_of(network, done)
    invariant are_held(network, done)

    proof batch_splits(network, Batch { ..done, end: done.end + 1 }, done.end)
    prove blocks_in(network, Batch { first: done.end, end: done.end + 1 })
      == [network.block_of(packed)]
    block = network.unpack(packed)
    agreed = compare.find_twice(block)
    print_conflicts(network, block, agreed.conflicts, edit lines)
    totals.add(totals_of(agreed))
  }

  io.with_stdout(add => add(lines))
  totals
}

// It leaves the last of its lines waiting.
fn print_conflicts(network: Network, block: Block, conflicts: [Conflict], edit lines: List<u8>) {
  proved require network.is_valid()
  spec trains = names_in(network.parts)
  claim if succeeds {
    io.printed() is some(out)
      and out + lines == old lines + report.lines_for(trains, block, conflicts)
  }

  var done: Size = 0
  while done < conflicts.size {
    // Each line so far has either been printed or is waiting.
    invariant done <= conflicts.size
      and io.printed() is some(out)
      and out + lines == old lines + report.lines_for(trains, block, conflicts[..done])

    end = min(done + lines_at_a_time, conflicts.size)
    report.add_conflicts(edit lines, network, block, conflicts[done..end])
    done = end
    if lines.size >= print_bytes {
      io.with_stdout(add => add(lines))
      lines.clear()
    }
  }
}
