// Chooses each train's move, by the rule in README.md.
import ./journey { Journey, Leeway, Within }
import ./traffic { Obstacle, Traffic }

// The minutes by which a train is taken past the smallest move that clears it.
pub type Spare = Int where 0 <= it <= 60

// No move makes a conflict, so a train that's once clear is settled for good. One that's stuck
// stays so until a train in its way moves. Only then is it given another turn, since a turn for
// every train in every round would take too long if each round freed just one more.
type State = due | stuck | settled

// Turns are taken by round, and within a round from the last train to the first.
data Turn { round: Int, train: Size }

fn comes_first(a: Turn, b: Turn) -> Bool { (a.round, b.train) < (b.round, a.train) }

// The minutes by which each train is made later, or if they're negative, earlier.
pub fn choose(
  take traffic: Traffic,
  journeys: [Journey],
  within: Within,
  spare: Spare,
  may_move: [Bool],
) -> List<Int> {
  require may_move.size == journeys.size
  claim result.size == journeys.size
  claim every train, move in result { -within <= move <= within and (move == 0 or may_move[train]) }

  var moves = List.filled(journeys.size, 0)
  var states = may_move.map(is_free => if is_free { State.due } else { State.settled })
  var held_up_by = List.filled(journeys.size, List<u32>())
  var turns = Heap<Turn>()
  for train, is_free in may_move {
    if is_free { turns.push(Turn { round: 1, train }, comes_first) }
  }

  while turns.pop(comes_first) is some(Turn { round, train }) {
    invariant every at, state in states { state is :settled or may_move[at] }
    invariant every turn in turns.items() { may_move.get(turn.train) == true }

    mover = Mover { traffic, train: u32(train), journey: journeys[train], within }
    match mover.smallest_move() {
      :blocked_by(others) => {
        states[train] = :stuck
        for other in others {
          if states[other] is not :settled { held_up_by[other].push(u32(train)) }
        }
      }
      :clear_after(0) => states[train] = :settled
      :clear_after(smallest) => {
        move = mover.with_spare(smallest, spare)
        states[train] = :settled
        moves[train] = move
        traffic.move(u32(train), journeys[train], move)
        for other in replace(edit held_up_by[train], []) {
          if states[other] is not :stuck { continue }

          states[other] = :due
          next_round = if other < train { round } else { round + 1 }
          turns.push(Turn { round: next_round, train: other }, comes_first)
        }
      }
    }
  }

  moves
}

// The train whose turn it is, among the others as they stand.
type Mover { traffic: read Traffic, train: u32, journey: read Journey, within: Within }

// The trains that block one are enough, between them, to rule out all of its moves.
type Search = clear_after(Int) | blocked_by(List<u32>)

// Works outwards from no move at all, and skips the moves that each obstacle rules out.
fn Mover.smallest_move(self) -> Search {
  claim if result is :clear_after(move) { -@within <= move <= @within }

  leeway = @journey.leeway(@within)
  var earlier = 0, later = 0, others = List<u32>(), leg: Size = 0
  while next_to_try(earlier, later, leeway) is some(move) {
    obstacle = @first_obstacle(move, edit leg) else return :clear_after(move)
    others.push(obstacle.train)
    if move <= 0 { earlier = obstacle.from }
    if move >= 0 { later = obstacle.until }
  }

  :blocked_by(others)
}

// The smaller of the two moves that's allowed. Later wins a tie.
fn next_to_try(earlier: Int, later: Int, leeway: Leeway) -> Int? {
  if later > leeway.latest {
    return if earlier >= leeway.earliest { earlier } else { none }
  }

  if earlier >= leeway.earliest and -earlier < later { earlier } else { later }
}

// Takes a move further the same way, by the most spare minutes that are allowed and leave the train
// clear. It may pass another train, so the search works back from the farthest.
fn Mover.with_spare(self, smallest: Int, spare: Spare) -> Int {
  claim if smallest > 0 { smallest <= result <= smallest + spare }
  claim if smallest < 0 { smallest - spare <= result <= smallest }

  // No spare minute is taken where there's no room, and none is given up where there is.
  claim result == smallest or @has_room(result)
  claim every move in smallest - spare..=smallest + spare {
    if 0 < smallest <= result < move or move < result <= smallest < 0 { not @has_room(move) }
  }

  leeway = @journey.leeway(@within)
  var leg: Size = 0
  for minutes in reverse 1..=spare {
    move = if smallest > 0 { smallest + minutes } else { smallest - minutes }
    if leeway.earliest <= move <= leeway.latest and @first_obstacle(move, edit leg) is none {
      return move
    }
  }

  smallest
}

spec fn Mover.has_room(self, move: Int) -> Bool {
  leeway = @journey.leeway(@within)
  leeway.earliest <= move <= leeway.latest and @is_unobstructed(move)
}

spec fn Mover.is_unobstructed(self, move: Int) -> Bool {
  every leg in @journey.legs {
    @traffic.obstacle(@train, @journey.day_start, leg, move) is none
  }
}

// It begins with the leg that had the last obstacle, which is the likeliest to have the next.
fn Mover.first_obstacle(self, move: Int, edit leg: Size) -> Obstacle? {
  claim (result is none) == @is_unobstructed(move)

  spec first = leg
  for tried, _ in @journey.legs {
    invariant leg == first + tried or tried > 0 and leg == first + tried - @journey.legs.size
    invariant tried == 0 or first < @journey.legs.size and leg < @journey.legs.size
    invariant every at, each in @journey.legs {
      if first <= at < first + tried or tried > 0 and at < first + tried - @journey.legs.size {
        @traffic.obstacle(@train, @journey.day_start, each, move) is none
      }
    }

    obstacle = @traffic.obstacle(@train, @journey.day_start, @journey.legs[leg], move)
    if obstacle is not none { return obstacle }
    leg = (leg + 1) % @journey.legs.size
  }

  none
}
