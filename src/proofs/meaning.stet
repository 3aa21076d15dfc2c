// Lemmas about what text means, for the reader's proofs.
part of meaning

pub proof fn first_mistake_stands(start: Reading, lines: [Line], count: Int) {
  require 0 <= count <= lines.size
  decreases lines.size

  claim if after_lines(start, lines[..count]) fails mistake {
    after_lines(start, lines) fails mistake
  }

  if count < lines.size { first_mistake_stands(start, lines[..lines.size - 1], count) }
}

// The text stops at the end of a line.
pub spec fn is_whole(text: [u8]) -> Bool { text.is_empty() or text.last() == '\n' }

pub proof fn lines_join(a: [u8], b: [u8]) {
  require is_whole(a)
  decreases a.size

  claim lines_in(a + b) == lines_in(a) + lines_in(b)

  if a.find('\n') is some(end) { lines_join(a[end + 1..], b) }
}

pub proof fn one_line(line: [u8]) {
  require not line.has('\n')

  claim lines_in(line + ['\n']) == [of_line(line)]
  claim line.is_empty() or lines_in(line) == [of_line(line)]
}

pub spec fn Reading.has_days_in_order(self) -> Bool {
  every j in 0..@days.size {
    @days[j].first_train <= @trains.size
      and every i in 0..j { @days[i].first_train <= @days[j].first_train }
  }
}

pub proof fn days_stay_in_order(start: Reading, lines: [Line]) {
  require start.has_days_in_order()
  decreases lines.size

  claim if after_lines(start, lines) returns reading { reading.has_days_in_order() }

  if not lines.is_empty() { days_stay_in_order(start, lines[..lines.size - 1]) }
}
