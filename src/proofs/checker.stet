// The terms and lemmas of the proof that the batches add up to the whole report.
part of checker

spec fn blocks_in(network: Network, batch: Batch) -> [Block?] {
  if batch.first <= batch.end <= network.blocks.size {
    network.to_blocks()[batch.first..batch.end]
  } else {
    []
  }
}

spec fn report_of(network: Network, batch: Batch) -> [u8] {
  report.of(names_in(network.parts), blocks_in(network, batch))
}

spec fn are_held(network: Network, batch: Batch) -> Bool { not blocks_in(network, batch).has(none) }

spec fn count_of(network: Network, batch: Batch) -> Int {
  listing.count_in(blocks_in(network, batch))
}

// The batches take the first `count` blocks in turn.
spec fn are_all_of(batches: [Batch], count: Int) -> Bool {
  last = batches.last() else return count == 0
  last.first <= last.end == count and are_all_of(batches[..batches.size - 1], last.first)
}

proof fn batches_add_up(network: Network, batches: [Batch], count: Size) {
  require are_all_of(batches, count), count <= network.blocks.size
  decreases batches.size

  claim batches.flat_map(batch => report_of(network, batch))
    == report_of(network, Batch { first: 0, end: count })
  claim batches.sum(batch => count_of(network, batch))
    == count_of(network, Batch { first: 0, end: count })
  claim if every batch in batches { are_held(network, batch) } {
    are_held(network, Batch { first: 0, end: count })
  }

  if batches.last() is some(last) {
    batches_add_up(network, batches[..batches.size - 1], last.first)
    batch_splits(network, Batch { first: 0, end: count }, last.first)
  }
}

proof fn batch_splits(network: Network, batch: Batch, middle: Size) {
  require batch.first <= middle <= batch.end <= network.blocks.size

  spec early = Batch { ..batch, end: middle }
  spec late = Batch { ..batch, first: middle }
  claim report_of(network, batch) == report_of(network, early) + report_of(network, late)
  claim count_of(network, batch) == count_of(network, early) + count_of(network, late)
  claim are_held(network, batch) == (are_held(network, early) and are_held(network, late))

  prove blocks_in(network, batch) == blocks_in(network, early) + blocks_in(network, late)
}
