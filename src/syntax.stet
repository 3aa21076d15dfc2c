// What reading a timetable's text and rewriting it have to agree on. src/meaning.stet and the
// tests' plain reader spell it out for themselves, since they're what this is checked against.
import ./meaning { of_line }

pub const byte_order_mark = "\u{feff}"

// The bytes that come before a file's first line, given at least as many as the mark would take.
pub fn mark_size(top: [u8]) -> Size {
  if top.starts_with(byte_order_mark) { byte_order_mark.size } else { 0 }
}

// A line that begins with any other word is a passage, so no block can have one as its name.
pub fn is_keyword(word: [u8]) -> Bool { word is "block" | "day" | "train" }

pub fn is_train_line(line: [u8]) -> Bool {
  claim if result { of_line(line) is :train(_) | :mistake(_) }

  line.words().first() == "train".bytes
}

pub fn is_passage_line(line: [u8]) -> Bool {
  claim of_line(line) is :mistake(_) or result == (of_line(line) is :passage(_, _, _))

  word = line.words().first() else return false
  not is_keyword(word) and not word.starts_with("#")
}
