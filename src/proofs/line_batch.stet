// The terms and lemmas of the proof that a batch describes its lines.
part of line_batch

// The first `count` lines have their starts, heads and tails. They start `end_bytes` into the text.
spec fn LineBatch.has_found(self, text: [u8], count: Int) -> Bool {
  0 <= count <= most_lines
    and (every at in 0..count {
      is_one_line(text, end_bytes + @starts[at], end_bytes + @starts[at + 1])
        and is_copied(@tails, at, text, @starts[at + 1] - 1)
    })
    and every at in 0..=count { is_copied(@heads, at, text, end_bytes + @starts[at]) }
}

spec fn is_copied(ends: [u8], line: Int, text: [u8], from: Int) -> Bool {
  0 <= line
    and end_bytes * (line + 1) <= ends.size
    and 0 <= from
    and from + end_bytes <= text.size
    and every at in end_bytes * line..end_bytes * (line + 1) {
      ends[at] == text[from + at - end_bytes * line]
    }
}

// Those are all the lines that end before `end`.
spec fn LineBatch.has_scanned(self, text: [u8], count: Int, end: Int) -> Bool {
  @has_found(text, count) and @starts[count] <= end and has_no_line_feed(text, @starts[count], end)
}

spec fn has_no_line_feed(text: [u8], from: Int, to: Int) -> Bool {
  every at in end_bytes + from..end_bytes + to { text.get(at) != '\n' }
}

// The mask has the window's line feeds from `next` on.
spec fn are_left(text: [u8], start: Int, next: Int, line_feeds: u64) -> Bool {
  start <= next <= start + window and every k in 0..window {
    has_bit(line_feeds, k) == (start + k >= next and text.get(end_bytes + start + k) == '\n')
  }
}

proof fn take_line_feed(text: [u8], start: Int, next: Int, line_feeds: u64) {
  require are_left(text, start, next, line_feeds)

  spec line_feed = start + masks.first_set_bit(line_feeds)
  spec others = masks.clear_first_set_bit(line_feeds)
  claim (line_feeds == 0) == (line_feeds.count_ones() == 0),
    others.count_ones() == max(line_feeds.count_ones() - 1, 0)
  claim next <= line_feed, has_no_line_feed(text, next, line_feed)
  claim line_feeds == 0
    or text.get(end_bytes + line_feed) == '\n' and are_left(text, start, line_feed + 1, others)
}

// All that `end_line` does.
spec fn LineBatch.has_ended(
  self,
  before: LineBatch,
  text: [u8],
  line: Int,
  line_feed: Int,
) -> Bool {
  0 <= line < most_lines
    and @starts[line + 1] == line_feed + 1
    and is_copied(@tails, line, text, line_feed)
    and is_copied(@heads, line + 1, text, end_bytes + line_feed + 1)
    and (every at in 0..=line { @starts[at] == before.starts[at] })
    and (every at in 0..end_bytes * line { @tails[at] == before.tails[at] })
    and every at in 0..end_bytes * (line + 1) { @heads[at] == before.heads[at] }
}

proof fn one_more_line(
  before: LineBatch,
  after: LineBatch,
  text: [u8],
  count: Int,
  next: Int,
  line: Int,
  line_feed: Int,
) {
  require before.has_scanned(text, count, next),
    after.has_ended(before, text, line, line_feed),
    count <= line

  claim after.has_scanned(text, count, next)
  claim if line == count
      and next <= line_feed
      and has_no_line_feed(text, next, line_feed)
      and text.get(end_bytes + line_feed) == '\n' {
    after.has_scanned(text, count + 1, line_feed + 1)
  }
}

spec fn LineBatch.are_decoded(self, count: Int, latest: Int) -> Bool {
  count <= most_lines and every at in 0..count { @is_decoded(at, latest) }
}

// What `decode_times` makes of a line's tail.
spec fn LineBatch.is_decoded(self, at: Int, latest: Int) -> Bool {
  require 0 <= at < most_lines

  ending_size = if @tails[end_bytes * at + 15] == '\r' { 2 } else { 1 }
  times_at = end_bytes * at + 5 - ending_size
  @sizes[at] == max(Int(@starts[at + 1]) - @starts[at] - ending_size, 0)
    and (@enters[at] == no_time
      or @sizes[at] > times_size
        and has_time_at(@tails, times_at, @enters[at])
        and has_time_at(@tails, times_at + 6, @leaves[at]))
    and @has_label_size(at, latest)
}

spec fn LineBatch.has_label_size(self, at: Int, latest: Int) -> Bool {
  require 0 <= at < most_lines

  @label_sizes[at] == 0
    or @label_sizes[at] == @sizes[at] - times_size
      and @label_sizes[at] <= longest_label
      and @has_storable_times(at, latest)
}

spec fn byte_in(word: u32, at: Int) -> u8 {
  require 0 <= at < 4

  u8.wrap(word >> (8 * at))
}

proof fn word_has_bytes(text: [u8], at: Int) {
  require 0 <= at, at + 4 <= text.size

  spec word = text.load_le32(at)
  claim byte_in(word, 0) == text[at],
    byte_in(word, 1) == text[at + 1],
    byte_in(word, 2) == text[at + 2],
    byte_in(word, 3) == text[at + 3]
}

proof fn moving_on_loads(text: [u8], at: Int, is_moved: Bool) {
  require 0 <= at, at + 8 <= text.size

  claim moved_on(text.load_le32(at), text.load_le32(at + 4), is_moved)
    == text.load_le32(at + 4 - Int(is_moved))
}

proof fn words_have_the_times(text: [u8], at: Int, a: u32, b: u32, c: u32) {
  require 0 <= at, at + times_size <= text.size
  require a == text.load_le32(at) ^ 0x3a_30_30_20,
    b == text.load_le32(at + 4) ^ 0x30_20_30_30,
    c == text.load_le32(at + 8) ^ 0x30_30_3a_30
  require excess(a, 0x00_09_09_00) | excess(b, 0x09_00_09_05) | excess(c, 0x09_05_00_09) == 0

  claim has_time_at(
    text,
    at,
    60 * (10 * digit(a, 1) + digit(a, 2)) + 10 * digit(b, 0) + digit(b, 1),
  )
  claim has_time_at(
    text,
    at + 6,
    60 * (10 * digit(b, 3) + digit(c, 0)) + 10 * digit(c, 2) + digit(c, 3),
  )

  word_has_bytes(text, at)
  digits_are_read(text.load_le32(at), 0x3a_30_30_20, 0x00_09_09_00)
  digits_are_read(text.load_le32(at + 4), 0x30_20_30_30, 0x09_00_09_05)
  digits_are_read(text.load_le32(at + 8), 0x30_30_3a_30, 0x09_05_00_09)
}

// Each byte is its pattern's plus a digit that's within its limit.
proof fn digits_are_read(word: u32, pattern: u32, limits: u32) {
  require (pattern, limits) is (0x3a_30_30_20, 0x00_09_09_00)
    | (0x30_20_30_30, 0x09_00_09_05)
    | (0x30_30_3a_30, 0x09_05_00_09)
  require excess(word ^ pattern, limits) == 0

  claim is_digit_of(word, pattern, limits, 0),
    is_digit_of(word, pattern, limits, 1),
    is_digit_of(word, pattern, limits, 2),
    is_digit_of(word, pattern, limits, 3)
}

spec fn is_digit_of(word: u32, pattern: u32, limits: u32, at: Int) -> Bool {
  require 0 <= at < 4

  byte_in(word, at) == byte_in(pattern, at) + digit(word ^ pattern, at)
    and digit(word ^ pattern, at) <= byte_in(limits, at)
}

proof fn tail_is_the_end_of_the_line(
  batch: LineBatch,
  text: [u8],
  from: Int,
  at: Int,
  latest: Int,
) {
  require end_bytes <= from <= text.size, 0 <= at < batch.count
  require batch.has_found(text[from - end_bytes..], batch.count), batch.is_decoded(at, latest)

  claim batch.has_line(text[from..], at)
}

spec fn LineBatch.have_keys(self, count: Int) -> Bool {
  count <= most_lines and every at in 0..count {
    Key { low: @key_lows[at], high: @key_highs[at] } == ledger_cache.key_of(
      @heads.load_le64(end_bytes * at),
      @heads.load_le64(end_bytes * at + 8),
      @label_sizes[at],
    )
  }
}

proof fn head_is_the_label(batch: LineBatch, text: [u8], from: Int, at: Int, latest: Int) {
  require end_bytes <= from <= text.size, 0 <= at < batch.count
  require batch.has_found(text[from - end_bytes..], batch.count), batch.have_keys(batch.count)
  require batch.has_line(text[from..], at), batch.has_label_size(at, latest)

  claim Key { low: batch.key_lows[at], high: batch.key_highs[at] }.label()
    == batch.line(text[from..], at)[..batch.label_sizes[at]]

  ledger_cache.key_keeps_its_label(batch.heads, end_bytes * at, batch.label_sizes[at])
}
