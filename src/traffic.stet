// The trains in each block as they stand, for finding what's in the way of a move.
import ./journey { Journey, Leg }
import ./timetable { Minutes, Period, Time }

// Another train, which conflicts after any move that's more than `from` and less than `until`.
pub data Obstacle { train: u32, from: Int, until: Int }

// It enters within the period, and may leave after it.
data Occupant { enter: Time, stay: Time, train: u32 }

Occupant is Ordered

// A search has to look back as far as the longest stay. So a block's occupants are grouped by the
// lengths of their stays, or one long stay would slow every search. Each group is sorted.
type Group {
  occupants: List<Occupant> = [],
  longest_stay: Time = 0,

  // The period is cut into slots of 2^slot_bits minutes, with about one occupant in each. This has
  // the position of each slot's first, which spares most of a binary search's trips to memory.
  slot_starts: List<u32> = [],
  slot_bits: Size = 0,
}

type Track { headway: Minutes, groups: List<Group> = [] }

// The groups have stays of under 8 minutes, under 128, under 2,048 and so on. Any width gives the
// same moves. A search visits every group, so narrower ones cost more visits, and in wider ones it
// has to look further back.
const bits_per_group = 4

fn group_of(stay: Time) -> Size { stay.bit_width() / bits_per_group }

pub type Traffic { period: Period, tracks: List<Track> }

pub fn Traffic.new(period: Period, headways: [Minutes], journeys: [Journey]) -> Traffic {
  var tracks = headways.map(headway => Track { headway })
  for train, journey in journeys {
    for leg in journey.legs {
      occupant = occupant_of(u32(train), leg, journey.day_start, period)
      edit groups = tracks[leg.block].groups
      while groups.size <= group_of(occupant.stay) { groups.push(Group {}) }

      edit group = groups[group_of(occupant.stay)]
      group.occupants.push(occupant)
      group.longest_stay = max(group.longest_stay, occupant.stay)
    }
  }

  for edit track in tracks {
    for edit group in track.groups { group.index(period) }
  }

  Traffic { period, tracks }
}

fn Group.index(edit self, period: Period) {
  @occupants.sort()
  @slot_bits = (period / (@occupants.size + 1)).bit_width()
  @slot_starts = List.filled((period >> @slot_bits) + 2, u32(0))
  for occupant in @occupants { @slot_starts[@slot_of(occupant.enter) + 1] += 1 }
  for slot in 1..@slot_starts.size { @slot_starts[slot] += @slot_starts[slot - 1] }
}

fn Group.slot_of(self, time: Int) -> Int { time >> @slot_bits }

fn occupant_of(train: u32, leg: Leg, offset: Int, period: Period) -> Occupant {
  Occupant {
    enter: u32((leg.enter + offset).floor_mod(period)),
    stay: leg.leave - leg.enter,
    train,
  }
}

// A train that would conflict with this one on this leg, if it were moved by so many minutes.
pub fn Traffic.obstacle(self, train: u32, day_start: Minutes, leg: Leg, move: Int) -> Obstacle? {
  track = @tracks[leg.block]

  // Another train is too close if it leaves after the first of these, and enters before the second.
  after = day_start + leg.enter + move - track.headway
  before = day_start + leg.leave + move + track.headway
  for group in track.groups {
    size = group.occupants.size
    if size == 0 { continue }

    first = group.count_before(after - group.longest_stay + 1, @period)
    end = group.count_before(before, @period)
    for step in 0..min(end - first, size) {
      // The one that's farthest in the direction of the move rules out most of the moves to come.
      other =
        group.occupants[(if move < 0 { first + step } else { end - 1 - step }).floor_mod(size)]

      // If it's too close on any run of the timetable, it is on the last that enters soon enough.
      enter = other.enter + (before - 1 - other.enter).floor_div(@period) * @period
      leave = enter + other.stay
      if leave > after and other.train != train {
        return Obstacle {
          train: other.train,
          from: move - (before - enter),
          until: move + (leave - after),
        }
      }
    }
  }

  none
}

// Counts the entries from time 0, as the timetable repeats. It's negative for those before that.
fn Group.count_before(self, time: Int, period: Period) -> Int {
  in_period = time.floor_mod(period)
  slot = @slot_of(in_period)
  start = @slot_starts[slot]
  in_slot =
    @occupants[start..@slot_starts[slot + 1]].partition_point(each => each.enter < in_period)
  time.floor_div(period) * @occupants.size + start + in_slot
}

// The train has to be where its journey says, so it can only be moved once.
pub fn Traffic.move(edit self, train: u32, journey: Journey, move: Int) {
  for leg in journey.legs {
    was = occupant_of(train, leg, journey.day_start, @period)
    now = occupant_of(train, leg, journey.day_start + move, @period)
    @tracks[leg.block].groups[group_of(was.stay)].replace(was, now)
  }
}

// Only the occupants between the two places are shifted, which are usually few.
fn Group.replace(edit self, was: Occupant, now: Occupant) {
  var at = @occupants.partition_point(occupant => occupant < was)
  if @occupants[at] != was { panic("a train is where its journey says") }

  (old_slot, new_slot) = (@slot_of(was.enter), @slot_of(now.enter))
  for slot in old_slot..new_slot { @slot_starts[slot + 1] -= 1 }
  for slot in new_slot..old_slot { @slot_starts[slot + 1] += 1 }

  @occupants[at] = now
  while at > 0 and now < @occupants[at - 1] {
    @occupants.swap(at - 1, at)
    at -= 1
  }

  while at + 1 < @occupants.size and @occupants[at + 1] < now {
    @occupants.swap(at, at + 1)
    at += 1
  }
}
