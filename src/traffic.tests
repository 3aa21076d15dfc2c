import sim
import ./samples { any_block, expected_conflicts }
import ./timetable { Block, Passage, max_minutes }

// The block's trains, all on the first day.
fn journeys_through(block: Block) -> List<Journey> {
  var journeys = List<Journey>()
  for passage in block.passages() {
    while journeys.size <= passage.train { journeys.push(Journey { day_start: 0, legs: [] }) }
    journeys[passage.train].legs.push(Leg { block: 0, enter: passage.enter, leave: passage.leave })
  }

  journeys
}

// It's none if a time would be too late.
fn with_moved(block: Block, train: u32, move: Int) -> Block? {
  var passages = List<Passage>()
  for passage in block.passages() {
    enter = (passage.enter + if passage.train == train { move } else { 0 }).floor_mod(block.period)
    leave = enter + passage.leave - passage.enter
    if leave > max_minutes { return none }
    passages.push(Passage(passage.train, enter, leave))
  }

  Block(block.name, block.headway, block.period, passages)
}

fn trains_against(block: Block, train: u32) -> List<u32> {
  expected_conflicts(block).filter_map(conflict => {
    (leader, follower) = (block.trains[conflict.leader], block.trains[conflict.follower])
    if leader == train { follower } else if follower == train { leader } else { none }
  })
}

fn any_move() -> Int {
  if Sim.below(4) == 0 { Sim.below(1441) - 720 } else { Sim.below(9) - 4 }
}

test "an obstacle is found just if there'd be a conflict, as the trains are moved" (size: u8) {
  var block = any_block(1 + size % 24)
  journeys = journeys_through(block)
  var traffic = Traffic(block.period, [block.headway], journeys)
  for at, journey in journeys {
    (train, move) = (u32(at), any_move())
    moved = with_moved(block, train, move) else continue
    obstacles = journey.legs.filter_map(leg => traffic.obstacle(train, 0, leg, move))
    expect obstacles.is_empty() == trains_against(moved, train).is_empty()

    // It's in the way of all the moves that it's said to be.
    for obstacle in obstacles {
      expect obstacle.from < move < obstacle.until
      for blocked in [obstacle.from + 1, move, obstacle.until - 1] {
        tried = with_moved(block, train, blocked) else continue
        expect trains_against(tried, train).has(obstacle.train)
      }
    }

    traffic.move(train, journey, move)
    block = moved
  }
}
