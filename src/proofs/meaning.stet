// Lemmas about what text means, for the reader's proofs.
part of meaning

pub proof fn first_mistake_stands(start: Reading, lines: [Line], count: Int) {
  require 0 <= count <= lines.size
  decreases lines.size

  claim if after_lines(start, lines[..count]) fails mistake {
    after_lines(start, lines) fails mistake
  }

  if count < lines.size {
    prove lines[..lines.size - 1][..count] == lines[..count]
    first_mistake_stands(start, lines[..lines.size - 1], count)
  }
}
