// Writes the moved trains' times into a timetable's text, and leaves every other byte as it is.
import ./syntax
import ./times
import ./timetable { Minutes }

const spaces = ascii_set_where(byte => byte.is_space())

// The text has to be one that the reader accepts, and to have a move for each of its trains.
pub fn with_moves(text: [u8], moves: [Int]) -> List<u8> {
  start = syntax.mark_size(text)
  var out = copy text[..start], train_count = 0, move = 0, previous: Minutes = 0
  for at, line in text[start..].split('\n') {
    if at > 0 { out.push('\n') }
    if syntax.is_train_line(line) {
      (move, previous) = (moves[train_count], 0)
      train_count += 1
    }

    if move != 0 and syntax.is_passage_line(line) {
      add_moved_passage(edit out, line, move, edit previous)
    } else {
      out.extend(line)
    }
  }

  out
}

// `previous` is the train's last time so far, before its move.
fn add_moved_passage(edit out: List<u8>, line: [u8], move: Int, edit previous: Minutes) {
  var copied = next_word(line, 0).end
  out.extend(line[..copied])
  for _ in 0..2 {
    Word { start, end } = next_word(line, copied)
    written = times.parse(line[start..end].utf8_lossy()) else panic("the passage was accepted")
    previous = times.carry(written, previous)
    out.extend(line[copied..start])
    out.extend(times.in_full(previous + move))
    copied = end
  }

  out.extend(line[copied..])
}

data Word { start: Size, end: Size }

fn next_word(line: [u8], from: Size) -> Word {
  start = line.skip(from, spaces)
  Word { start, end: start + (line[start..].find_in(spaces) else line.size - start) }
}
