// Lemmas about what lines mean when they're written in the usual way, which is how a piece's quick
// paths take them. None of it is compiled.
import ./line_batch { ends_in_times, has_time_at, times_size }
import ./meaning { is_keyword, is_printable, of_line }
import ./times
import ./timetable { Minutes }

pub spec fn is_word(text: [u8]) -> Bool {
  not text.is_empty() and every byte in text { not byte.is_space() }
}

// What a passage's line can begin with.
pub spec fn is_block_word(text: [u8]) -> Bool {
  is_word(text) and is_utf8(text) and text[0] != '#' and not is_keyword(text)
}

pub proof fn usual_passage(line: [u8], enter: Minutes, leave: Minutes) {
  require ends_in_times(line, enter, leave), is_block_word(line[..line.size - times_size].trim())

  claim of_line(line) == :passage(line[..line.size - times_size].trim(), enter, leave)

  label = line[..line.size - times_size]
  first = line[line.size - 11..line.size - 6]
  second = line[line.size - 5..]
  usual_time(line, line.size - 12, enter)
  usual_time(line, line.size - 6, leave)
  trimming_keeps_the_words(label)
  one_word(label.trim())
  words_join(label, ' ', first)
  words_join(label + [' '] + first, ' ', second)
  prove line.word_list() == [label.trim(), first, second]
  prove is_utf8(line)

  prove meaning.before_comment(line.word_list()) == [label.trim(), first, second]
}

proof fn usual_time(line: [u8], at: Int, time: Minutes) {
  require has_time_at(line, at, time)

  spec word = line[at + 1..at + 6]
  claim times.meaning(word) == time, word.word_list() == [word], word[0] != '#'
  claim every byte in line[at..at + 6] { byte < 128 }
}

pub proof fn usual_train(line: [u8], name: [u8]) {
  require line == "train ".bytes + name, not name.is_empty(), name[0] != '#'
  require every byte in name { '!' <= byte <= '~' }

  claim of_line(line) == :train(name)

  prove line == "train".bytes + [' '] + name

  visible_ascii_is_printable(name)
}

proof fn visible_ascii_is_printable(name: [u8]) {
  require every byte in name { '!' <= byte <= '~' }

  claim is_printable(name)
}

pub proof fn return_is_ignored(line: [u8]) {
  claim of_line(line + ['\r']) == of_line(line)

  if is_utf8(line + ['\r']) { utf8_part(line + ['\r'], 0, line.size) }
}

proof fn one_word(text: [u8]) {
  require is_word(text)

  claim text.word_list() == [text]
}

proof fn words_join(a: [u8], space: u8, b: [u8]) {
  require space.is_space()
  decreases a.size

  spec joined = a + [space] + b
  claim joined.word_list() == a.word_list() + b.word_list()

  if not a.is_empty() {
    words_join(a[if a[0].is_space() { 1 } else { a.word_end(1) }..], space, b)
  }
}

proof fn space_is_skipped(text: [u8]) {
  require not text.is_empty(), text[0].is_space()

  claim text.word_list() == text[1..].word_list()
}

proof fn trimming_keeps_the_words(text: [u8]) {
  claim text.word_list() == text.trim().word_list()
  claim if is_utf8(text.trim()) { is_utf8(text) }

  start = spaces_from(text, 0)
  end = spaces_back(text, start, text.size)
  padding_is_ignored(text, start, end)
}

proof fn padding_is_ignored(text: [u8], start: Int, end: Int) {
  require 0 <= start <= end <= text.size
  require every at in 0..text.size { start <= at < end or text[at].is_space() }
  decreases text.size

  claim text.word_list() == text[start..end].word_list()
  claim if is_utf8(text[start..end]) { is_utf8(text) }

  if start > 0 {
    space_is_skipped(text)
    padding_is_ignored(text[1..], start - 1, end - 1)
    if is_utf8(text[1..]) { utf8_join([text[0]], text[1..]) }
  } else if end < text.size {
    shorter = text[..text.size - 1]
    prove text == shorter + [text[text.size - 1]] + [], shorter[start..end] == text[start..end]
    padding_is_ignored(shorter, start, end)
  }
}
