// Times as planners write them, and what they mean past midnight.
import ./timetable { Minutes, Period, max_minutes, minutes_per_day }

const half_a_day = minutes_per_day / 2

// Reads a time such as 6:05 or 23:59. The hours may run on past midnight, as in 24:03.
pub fn parse(text: Str) -> Minutes? {
  claim result == meaning(text.bytes)

  (hour_digits, some(minute_digits)) = text.cut(':') else return none
  hours = try Minutes.of(try hour_digits.parse_digits(10))
  minutes = try minute_digits.parse_digits(10)
  if minute_digits.size != 2 or minutes >= 60 { return none }
  Minutes.of(hours * 60 + minutes)
}

pub spec fn meaning(word: [u8]) -> Minutes? {
  colon = word.size - 3
  if word.get(colon) != ':' { return none }

  hours = try word[..colon].parse_digits(10)
  minutes = try word[colon + 1..].parse_digits(10)
  time = 60 * hours + minutes
  if minutes < 60 and 0 <= time <= max_minutes { time } else { none }
}

// Places a written time after the train's previous one. Both count from the start of its first day.
//
// A time of day that would go back by more than 12 hours has passed midnight. A smaller step back
// is left as it is, for the caller to judge, and so is a time from 24:00 on, which names its day.
pub fn carry(written: Minutes, previous: Minutes) -> Int {
  // The time of day is kept, and a time that doesn't go backwards isn't moved.
  claim result % minutes_per_day == written % minutes_per_day
  claim if written >= previous or written >= minutes_per_day { result == written }

  // Midnight never sends a train back a day, and carrying never adds half a day to its journey.
  claim if written < minutes_per_day { result >= previous - half_a_day }
  claim result == written or result < previous + half_a_day

  earliest = previous - half_a_day
  if written >= earliest or written >= minutes_per_day { return written }
  written + (earliest - written).round_up(minutes_per_day)
}

// Writes a time from its train's own midnight, such as 09:05 or 24:03.
pub fn in_full(time: Minutes) -> Text { "{(time / 60).zero_pad(2)}:{(time % 60).zero_pad(2)}" }

// The earliest that this time can be made, along with the one before it, and still be read as it's
// written. A step back of more than 12 hours is only left alone from 24:00 on.
pub fn earliest_readable(time: Minutes, previous: Minutes) -> Minutes {
  if time < previous - half_a_day { minutes_per_day } else { 0 }
}

// The time of day, after the day's number if the timetable has more than one.
pub spec fn text_of(time: Int, period: Period) -> [u8] {
  opaque

  day = if period > minutes_per_day {
    "day {time % period / minutes_per_day + 1} ".bytes
  } else {
    []
  }

  day + two_digits(time % period / 60 % 24) + [':'] + two_digits(time % period % 60)
}

spec fn two_digits(number: Int) -> [u8] {
  [u8('0' + number.floor_mod(100) / 10), u8('0' + number.floor_mod(10))]
}

pub inline fn add_text(edit out: List<u8>, time: u32, period: Period) {
  claim out == old out + text_of(time, period)

  in_period = if time < period { time } else { time % u32(period) }
  if period > minutes_per_day {
    out.extend("day ")
    out.extend_number(in_period / minutes_per_day + 1, 10)
    out.push(' ')
  }

  hours = u8(in_period % minutes_per_day / 60)
  minutes = u8(in_period % 60)
  out.extend(['0' + hours / 10, '0' + hours % 10, ':', '0' + minutes / 10, '0' + minutes % 10])
}
