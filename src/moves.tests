import sim
import ./loader
import ./plain_retimer { Call, Draft, Train, any_draft }

fn moves_for(draft: Draft, within: Within, kept: [Text], spare: Spare = 0) -> List<Int> {
  network = loader.parse(draft.text())
  journeys = journey.all_in(network)
  may_move = draft.trains.map(train => not kept.has(train.name))
  choose(Traffic(network.period, draft.headways, journeys), journeys, within, spare, may_move)
}

test "the moves are those of the plain retimer" (size: u8) {
  draft = any_draft(2 + size % 14)
  within = sim.one_of([0, 1, 2, 3, 4, 6, 10, 10, 25])
  kept = List.filled_by(Sim.below(3), _ => sim.one_of(draft.trains).name)
  trace(draft.text())
  expect moves_for(draft, within, kept) == draft.retimed(within, 0, kept).1
}

test "they are too with minutes to spare" (size: u8) {
  draft = any_draft(2 + size % 14)
  within = sim.one_of([2, 4, 6, 10, 10, 25, 90])
  spare: Spare = sim.one_of([1, 2, 3, 5, 12, 60])
  kept = List.filled_by(Sim.below(3), _ => sim.one_of(draft.trains).name)
  trace(draft.text())
  expect moves_for(draft, within, kept, spare) == draft.retimed(within, spare, kept).1
}

test "they are too for moves of up to 12 hours" (size: u8) {
  draft = any_draft(2 + size % 3)
  trace(draft.text())
  expect moves_for(draft, 720, []) == draft.retimed(720, 0, []).1
}

fn passing(block: Size, time: Int) -> Call { Call { block, enter: time, leave: time } }

// In the first block, a kept train pushes each of the others two minutes one way or the other. In
// each of the rest, two trains are only just clear. So they hold each other up over several rounds,
// and then compete for the room that's made.
test "they are too when the order of the turns decides who moves" (size: u8) {
  count = 5 + size % 4
  trains =
    List.filled_by(count, at => Train { name: "T{at}", day: 1, calls: [passing(0, 20 * at + 9)] })
  var draft = Draft { headways: [3], last_day: 1, trains }
  are_pushed_later = List.filled_by(count, _ => Sim.below(2) == 0)
  for block in 1..=2 * count {
    (first, second) = (Sim.below(count), Sim.below(count))
    if not are_pushed_later[first] and are_pushed_later[second] { continue }

    gap = if are_pushed_later[first] == are_pushed_later[second] { 3 } else { 5 }
    draft.trains[first].calls.push(passing(draft.headways.size, 600 + 20 * block))
    draft.trains[second].calls.push(passing(draft.headways.size, 600 + 20 * block + gap))
    draft.headways.push(3)
  }

  calls =
    List.filled_by(count, at => passing(0, 20 * at + if are_pushed_later[at] { 8 } else { 10 }))
  draft.trains.push(Train { name: "K", day: 1, calls })
  trace(draft.text())
  expect moves_for(draft, 2, ["K"]) == draft.retimed(2, 0, ["K"]).1
}

// Each train passes the block so many minutes after 10:00.
fn in_one_block(headway: Int, minutes: [Int]) -> Draft {
  trains = List.filled_by(minutes.size, at => Train {
    name: "T{at}",
    day: 1,
    calls: [passing(0, 600 + minutes[at])],
  })

  Draft { headways: [headway], last_day: 1, trains }
}

test "the last train gives way, and later wins a tie" {
  expect moves_for(in_one_block(3, [0, 0]), 10, []) == [0, 3]
  expect moves_for(in_one_block(3, [0, 0, 0, 0]), 10, []) == [0, 6, -3, 3]
  expect moves_for(in_one_block(3, [0, 0]), 10, ["T1"]) == [3, 0]
  expect moves_for(in_one_block(3, [0, 0]), 2, []) == [0, 0]
}

test "spare minutes may take a train past another, but never into one" {
  // T2 is clear from 3 to 5 minutes later, and again from 11 on.
  draft = in_one_block(3, [0, 8, 0])
  (spare, move) = each((1, 4), (2, 5), (3, 5), (7, 5), (8, 11), (9, 12))
  expect moves_for(draft, 20, [], spare) == [0, 0, move]
  expect moves_for(draft, 10, [], 9) == [0, 0, 5]
}

test "a train that only just fits between two others still moves there" {
  expect moves_for(in_one_block(3, [0, 6, 1]), 10, [], 2) == [0, 0, 2]
  expect moves_for(in_one_block(3, [0, 6, 5]), 10, [], 2) == [0, 0, -2]
}

test "a train that's clear by its turn gets no spare minutes" {
  expect moves_for(in_one_block(3, [0, 1, 30, 33]), 10, [], 2) == [0, 4, 0, 0]
}
