// A timetable train by train, and how far each train's times can be moved.
import ./network { Network }
import ./times
import ./timetable { Minutes, Time, max_minutes }

// The most minutes that a train may be moved by.
pub type Within = Int where 0 <= it <= 720

// A train's passage through a block, which is a position in the timetable's list of blocks. Its
// times count from the train's own midnight.
pub data Leg { block: u32, enter: Time, leave: Time } where enter <= leave

// The legs are in the order of their times.
pub data Journey { day_start: Minutes, legs: List<Leg> }

pub fn all_in(network: Network) -> List<Journey> {
  var journeys = List.filled_by(network.train_count(), train => Journey {
    day_start: network.day_start(u32(train)),
    legs: [],
  })

  for at, block in network.to_plan().blocks {
    for passage in block.passages {
      edit journey = journeys[passage.train]
      enter = u32(passage.enter - journey.day_start)
      leave = u32(passage.leave - journey.day_start)
      journey.legs.push(Leg { block: u32(at), enter, leave })
    }
  }

  // A train never enters or leaves a block before its previous one, so this is the file's order.
  for edit journey in journeys { journey.legs.sort_by(leg => (leg.enter, leg.leave)) }
  journeys
}

// The moves from `earliest` to `latest` minutes. One that's negative makes a train earlier.
pub data Leeway { earliest: Int, latest: Int }

// The moves after which the train starts on its own day, and its times are read as they're written.
pub fn Journey.leeway(self, within: Within) -> Leeway {
  claim -within <= result.earliest and result.latest <= within
  claim every move in -within..=within {
    (result.earliest <= move <= result.latest)
      == every at in 0..@legs.size { @is_read_as_moved(at, move) }
  }

  var earliest = -within, latest: Int = within, previous: Minutes = 0
  for leg in @legs {
    earliest = max(earliest, times.earliest_readable(leg.enter, previous) - leg.enter)
    latest = min(latest, max_minutes - @day_start - leg.leave)
    previous = leg.leave
  }

  Leeway { earliest, latest }
}

// The leg's new times are in range, and reading them carries neither past a midnight.
spec fn Journey.is_read_as_moved(self, at: Int, move: Int) -> Bool {
  require 0 <= at < @legs.size

  previous = if at == 0 { 0 } else { @legs[at - 1].leave + move }
  enter = @legs[at].enter + move
  leave = @legs[at].leave + move
  0 <= previous <= max_minutes
    and 0 <= enter <= leave <= max_minutes - @day_start
    and times.carry(enter, previous) == enter
    and times.carry(leave, enter) == leave
}
