// Mends a timetable. The search for moves only proposes them: the mended text is then read and
// checked as `check` would, and all that's reported comes from that.
part proofs/retimer

import ./compare
import ./journey { Within }
import ./listing
import ./loader
import ./meaning { Reading }
import ./mending { are_moved, has_conflict }
import ./moves { Spare }
import ./network { Network, are_on_their_days, names_in, visits_in }
import ./reader
import ./rewrite
import ./timetable { Block, Conflict, Passage, PlannedBlock }
import ./traffic { Traffic }

// How many conflicts a timetable has, and whether each of its trains is in one.
pub data Findings { count: Int, is_in_conflict: List<Bool> }

pub spec fn Findings.are_of(self, blocks: [Block?]) -> Bool {
  not blocks.has(none)
    and @count == listing.count_in(blocks)
    and every train, is_in_one in @is_in_conflict { is_in_one == has_conflict(blocks, train) }
}

pub data Retimed { text: List<u8>, moves: List<Int>, before: Findings, after: Findings }

// The rules that retiming keeps to, whatever moves it chooses.
pub spec fn Retimed.mends(self, draft: Reading, within: Int, is_kept: [Bool]) -> Bool {
  :accepted(mended) = meaning.of_file(@text) else return false
  mending.is_moved(draft, @moves, mended)
    and @before.are_of(draft.to_blocks())
    and @after.are_of(mended.to_blocks())
    and @moves.size == draft.trains.size
    and @after.is_in_conflict.size == draft.trains.size
    and every train, move in @moves {
      move == 0
        or -within <= move <= within
          and is_kept.get(train) == false
          and has_conflict(draft.to_blocks(), train)
          and not has_conflict(mended.to_blocks(), train)
    }
}

// The draft is what the text was read as.
pub fn retime(
  text: [u8],
  draft: Network,
  within: Within,
  spare: Spare,
  is_kept: [Bool],
) -> Retimed {
  require is_kept.size == draft.train_count()
  proved require reader.is_accepted_as(meaning.of_file(text), draft)
  claim if succeeds {
    meaning.of_file(text) is :accepted(reading) and result.mends(reading, within, is_kept)
  }

  before = findings_in(draft)
  may_move = List.filled_by(is_kept.size, at => before.is_in_conflict[at] and not is_kept[at])
  journeys = journey.all_in(draft)
  traffic = Traffic(draft.period, draft.blocks.map(block => block.headway), journeys)
  chosen = moves.choose(traffic, journeys, within, spare, may_move)

  mended_text = rewrite.with_moves(text, chosen)
  mended = loader.parse(mended_text) catch _ { panic("a mended timetable is accepted") }
  if not is_moved(draft, chosen, mended) { panic("a mended timetable is read as it's meant") }

  after = findings_in(mended)
  for train, move in chosen {
    if move != 0 and after.is_in_conflict[train] { panic("a train that has moved is clear") }
  }

  proof blocks_are_as_meant(text, draft)
  Retimed { text: mended_text, moves: chosen, before, after }
}

fn findings_in(network: Network) -> Findings {
  proved require network.is_valid()
  claim if succeeds { result.are_of(network.to_blocks()) }
  claim if succeeds { result.is_in_conflict.size == names_in(network.parts).size }

  var findings = Findings { count: 0, is_in_conflict: List.filled(network.train_count(), false) }
  for at, packed in network.blocks {
    invariant findings.are_of(network.to_blocks()[..at])

    block = network.unpack(packed)
    findings.add(block, compare.find_twice(block).conflicts)
  }

  findings
}

fn Findings.add(edit self, block: Block, conflicts: [Conflict]) {
  proved require listing.is_listing(block, conflicts)
  claim @count == old @count + conflicts.size and @is_in_conflict.size == old @is_in_conflict.size
  claim every train, is_in_one in @is_in_conflict {
    is_in_one == ((old @is_in_conflict)[train] or mending.has_conflict_in(block, train))
  }

  @count += conflicts.size
  for at, conflict in conflicts {
    invariant every train, is_in_one in @is_in_conflict {
      is_in_one
        == ((old @is_in_conflict)[train]
          or any done in conflicts[..at] { mending.involves(block, done, train) })
    }

    @is_in_conflict[block.trains[conflict.leader]] = true
    @is_in_conflict[block.trains[conflict.follower]] = true
  }
}

// Whether the mended timetable is the draft, with all of each train's times moved by its move.
fn is_moved(draft: Network, chosen: [Int], mended: Network) -> Bool {
  claim every old_reading: Reading, new_reading: Reading {
    if result and draft.holds(old_reading) and mended.holds(new_reading) {
      mending.is_moved(old_reading, chosen, new_reading)
    }
  }

  if mended.sections != draft.sections or mended.period != draft.period { return false }
  if not have_same_trains(draft, mended) { return false }

  (old_blocks, new_blocks) = (draft.to_plan().blocks, mended.to_plan().blocks)
  if new_blocks.size != old_blocks.size { return false }
  for at, block in old_blocks {
    if not is_block_moved(block, chosen, new_blocks[at]) { return false }
  }

  prove every old_reading: Reading, new_reading: Reading {
    if draft.holds(old_reading) and mended.holds(new_reading) {
      mending.is_moved(old_reading, chosen, new_reading)
    }
  } by {
    plans_show_the_moves(draft, old_reading, chosen, mended, new_reading, old_blocks, new_blocks)
  }

  true
}

fn have_same_trains(a: Network, b: Network) -> Bool {
  claim if result and a.is_valid() and b.is_valid() { names_in(a.parts) == names_in(b.parts) }

  if a.train_count() != b.train_count() { return false }
  for train in 0..a.train_count() {
    if a.train_name(u32(train)) != b.train_name(u32(train)) { return false }
  }

  true
}

fn is_block_moved(block: PlannedBlock, chosen: [Int], moved: PlannedBlock) -> Bool {
  moved.name == block.name
    and moved.headway == block.headway
    and are_passages_moved(block.passages, chosen, moved.passages)
}

fn are_passages_moved(passages: [Passage], chosen: [Int], moved: [Passage]) -> Bool {
  moved.size == passages.size and every at, passage in passages {
    moved[at].train == passage.train
      and chosen.get(passage.train) == Int(moved[at].enter) - passage.enter
      and chosen.get(passage.train) == Int(moved[at].leave) - passage.leave
  }
}
