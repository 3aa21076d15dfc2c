// Why checking two networks is enough to check what their texts mean.
part of retimer

proof fn blocks_are_as_meant(text: [u8], loaded: Network) {
  require reader.is_accepted_as(meaning.of_file(text), loaded)

  claim meaning.of_file(text) is :accepted(reading)
    and loaded.to_blocks() == reading.to_blocks()
    and names_in(loaded.parts) == reading.trains
}

proof fn plans_show_the_moves(
  draft: Network,
  old_reading: Reading,
  chosen: [Int],
  mended: Network,
  new_reading: Reading,
  old_blocks: [PlannedBlock],
  new_blocks: [PlannedBlock],
) {
  require draft.holds(old_reading), mended.holds(new_reading), mended.sections == draft.sections
  require are_planned(old_blocks, draft), are_planned(new_blocks, mended)
  require new_blocks.size == old_blocks.size
  require every at, block in old_blocks { is_block_moved(block, chosen, new_blocks[at]) }

  claim new_reading.blocks == old_reading.blocks
  claim every block in old_reading.blocks {
    are_moved(old_reading.visits_to(block.name), chosen, new_reading.visits_to(block.name))
  }
}

spec fn are_planned(blocks: [PlannedBlock], timetable: Network) -> Bool {
  blocks.size == timetable.blocks.size and every at, packed in timetable.blocks {
    blocks[at].name == packed.name
      and blocks[at].headway == packed.headway
      and are_on_their_days(
        blocks[at].passages,
        visits_in(timetable.parts, packed.ledgers),
        timetable.days(),
      )
  }
}
