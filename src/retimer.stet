// Mends a timetable. The search for moves only proposes them: the mended text is then read and
// checked as `check` would, and all that's reported comes from that.
import ./compare
import ./journey { Within }
import ./loader
import ./moves
import ./network { Network }
import ./rewrite
import ./timetable { Passage }
import ./traffic { Traffic }

// How many conflicts a timetable has, and whether each of its trains is in one.
pub data Findings { count: Int, is_in_conflict: List<Bool> }

pub data Retimed { text: List<u8>, moves: List<Int>, before: Findings, after: Findings }

// The draft is what the text was read as.
pub fn retime(text: [u8], draft: Network, within: Within, is_kept: [Bool]) -> Retimed {
  require is_kept.size == draft.train_count()

  before = findings_in(draft)
  may_move = List.filled_by(is_kept.size, at => before.is_in_conflict[at] and not is_kept[at])
  journeys = journey.all_in(draft)
  traffic = Traffic(draft.period, draft.blocks.map(block => block.headway), journeys)
  chosen = moves.choose(traffic, journeys, within, may_move)

  mended_text = rewrite.with_moves(text, chosen)
  mended = loader.parse(mended_text) catch _ { panic("a mended timetable is accepted") }
  if not is_moved(draft, chosen, mended) { panic("a mended timetable is read as it's meant") }

  after = findings_in(mended)
  for train, move in chosen {
    if move != 0 and after.is_in_conflict[train] { panic("a train that has moved is clear") }
  }

  Retimed { text: mended_text, moves: chosen, before, after }
}

fn findings_in(network: Network) -> Findings {
  var count = 0, is_in_conflict = List.filled(network.train_count(), false)
  for packed in network.blocks {
    block = network.unpack(packed)
    conflicts = compare.find_twice(block).conflicts
    count += conflicts.size
    for conflict in conflicts {
      is_in_conflict[block.trains[conflict.leader]] = true
      is_in_conflict[block.trains[conflict.follower]] = true
    }
  }

  Findings { count, is_in_conflict }
}

// Whether the mended timetable is the draft, with all of each train's times moved by its move.
fn is_moved(draft: Network, chosen: [Int], mended: Network) -> Bool {
  var expected = draft.to_plan()
  for edit block in expected.blocks {
    for edit passage in block.passages {
      move = chosen[passage.train]
      passage = Passage(passage.train, passage.enter + move, passage.leave + move)
    }
  }

  mended.sections == draft.sections and mended.to_plan() == expected
}
