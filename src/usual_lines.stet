// Lemmas about what lines mean when they're written in the usual way, which is how a piece's quick
// paths take them. None of it is compiled.
import ./line_batch { ends_in_times, has_time_at, times_size }
import ./meaning { is_keyword, is_printable, of_line }
import ./times
import ./timetable { Minutes }

pub spec fn is_word(text: [u8]) -> Bool {
  not text.is_empty() and every byte in text { not byte.is_space() }
}

// What a passage's line can begin with.
pub spec fn is_block_word(text: [u8]) -> Bool {
  is_word(text) and is_utf8(text) and text[0] != '#' and not is_keyword(text)
}

pub proof fn usual_passage(line: [u8], enter: Minutes, leave: Minutes) {
  require ends_in_times(line, enter, leave), is_block_word(line[..line.size - times_size].trim())

  claim of_line(line) == :passage(line[..line.size - times_size].trim(), enter, leave)

  label = line[..line.size - times_size]
  first = line[line.size - 11..line.size - 6]
  second = line[line.size - 5..]
  usual_time(line, line.size - 12, enter)
  usual_time(line, line.size - 6, leave)
  prove line == label + [' '] + first + [' '] + second
  trimming_keeps_the_words(label)
  one_word(label.trim())
  words_join(label, ' ', first)
  words_join(label + [' '] + first, ' ', second)
  prove line.word_list() == [label.trim(), first, second]
  prove is_utf8(line) by {
    utf8_ascii(line[label.size..])
    utf8_join(label, line[label.size..])
  }

  prove meaning.before_comment(line.word_list()) == [label.trim(), first, second]
  unfold of_line(line)
}

proof fn usual_time(line: [u8], at: Int, time: Minutes) {
  require has_time_at(line, at, time)

  spec word = line[at + 1..at + 6]
  claim times.meaning(word) == time, word.word_list() == [word], word[0] != '#'
  claim every byte in line[at..at + 6] { byte < 128 }

  one_word(word)
  two_digits(word[..2])
  two_digits(word[3..])
}

proof fn two_digits(digits: [u8]) {
  require digits.size == 2, '0' <= digits[0] <= '9', '0' <= digits[1] <= '9'

  claim digits.parse_digits(10) == 10 * (Int(digits[0]) - '0') + digits[1] - '0'

  unfold value_of_digits(digits, 10) 3
}

pub proof fn usual_train(line: [u8], name: [u8]) {
  require line == "train ".bytes + name, not name.is_empty(), name[0] != '#'
  require every byte in name { '!' <= byte <= '~' }

  claim of_line(line) == :train(name)

  prove line == "train".bytes + [' '] + name

  one_word("train".bytes)
  one_word(name)
  words_join("train".bytes, ' ', name)
  utf8_ascii(line)
  visible_ascii_is_printable(name)
  prove meaning.before_comment(line.word_list()) == ["train".bytes, name]
  unfold of_line(line)
}

proof fn visible_ascii_is_printable(name: [u8]) {
  require every byte in name { '!' <= byte <= '~' }

  claim is_printable(name)

  utf8_ascii(name)
  ascii_chars(name)
}

proof fn ascii_chars(name: [u8]) {
  require every byte in name { '!' <= byte <= '~' }
  decreases name.size

  claim every char in utf8_chars(name) { '!' <= char <= '~' }

  if not name.is_empty() { ascii_chars(name[1..]) }
}

pub proof fn empty_line_is_blank() {
  claim of_line([]) is :blank

  unfold of_line([])
}

pub proof fn return_is_ignored(line: [u8]) {
  claim of_line(line + ['\r']) == of_line(line)

  words_join(line, '\r', [])
  prove (line + ['\r']).word_list() == line.word_list()
  if is_utf8(line) { utf8_join(line, ['\r']) }
  if is_utf8(line + ['\r']) { utf8_part(line + ['\r'], 0, line.size) }
  unfold of_line(line)
  unfold of_line(line + ['\r'])
}

proof fn one_word(text: [u8]) {
  require is_word(text)

  claim text.word_list() == [text]

  prove text.word_start(0) == 0, text.word_end(1) == text.size
}

proof fn words_join(a: [u8], space: u8, b: [u8]) {
  require space.is_space()
  decreases a.size

  spec joined = a + [space] + b
  claim joined.word_list() == a.word_list() + b.word_list()

  if a.is_empty() {
    space_is_skipped(joined)
  } else if a[0].is_space() {
    space_is_skipped(joined)
    space_is_skipped(a)
    prove joined[1..] == a[1..] + [space] + b
    words_join(a[1..], space, b)
  } else {
    end = a.word_end(1)
    prove a.word_start(0) == 0, joined.word_start(0) == 0
    prove joined[end].is_space()
    prove joined.word_end(1) == end
    prove joined[end..] == a[end..] + [space] + b, joined[..end] == a[..end]
    words_join(a[end..], space, b)
  }
}

proof fn space_is_skipped(text: [u8]) {
  require not text.is_empty(), text[0].is_space()

  claim text.word_list() == text[1..].word_list()

  start = text.word_start(0)
  prove text[1..].word_start(0) == start - 1
  if start < text.size {
    end = text.word_end(start + 1)
    prove text[1..].word_end(start) == end - 1
    prove text[1..][end - 1..] == text[end..], text[1..][start - 1..end - 1] == text[start..end]
  }
}

proof fn trimming_keeps_the_words(text: [u8]) {
  claim text.word_list() == text.trim().word_list()
  claim if is_utf8(text.trim()) { is_utf8(text) }

  start = spaces_from(text, 0)
  end = spaces_back(text, start, text.size)
  only_spaces_are_trimmed(text, 0)
  only_spaces_are_trimmed_back(text, start, text.size)
  padding_is_ignored(text, start, end)
}

proof fn only_spaces_are_trimmed(text: [u8], from: Int) {
  require 0 <= from <= text.size

  claim every at in from..spaces_from(text, from) { text[at].is_space() }
}

proof fn only_spaces_are_trimmed_back(text: [u8], start: Int, end: Int) {
  require 0 <= start <= end <= text.size

  claim every at in spaces_back(text, start, end)..end { text[at].is_space() }
}

proof fn padding_is_ignored(text: [u8], start: Int, end: Int) {
  require 0 <= start <= end <= text.size
  require every at in 0..text.size { start <= at < end or text[at].is_space() }
  decreases text.size

  claim text.word_list() == text[start..end].word_list()
  claim if is_utf8(text[start..end]) { is_utf8(text) }

  if start > 0 {
    space_is_skipped(text)
    padding_is_ignored(text[1..], start - 1, end - 1)
    prove text[1..][start - 1..end - 1] == text[start..end], text == [text[0]] + text[1..]
    if is_utf8(text[1..]) { utf8_join([text[0]], text[1..]) }
  } else if end < text.size {
    shorter = text[..text.size - 1]
    prove text == shorter + [text[text.size - 1]] + [], shorter[start..end] == text[start..end]
    words_join(shorter, text[text.size - 1], [])
    padding_is_ignored(shorter, start, end)
    if is_utf8(shorter) { utf8_join(shorter, [text[text.size - 1]]) }
  }
}
