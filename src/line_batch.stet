// Decodes a few hundred lines at once, as if each were a passage that's written in the usual way:
// a label, and then two times such as ` 06:05 06:09`. Each step is a loop of its own over all the
// lines, so that it has no branch to mispredict, and the arithmetic is done in vectors.
part proofs/line_batch

import masks
import ./ledger_cache { Key, LedgerCache, longest_label, no_ledger }
import ./passage_store { PackedTimes }

const most_lines = 256
const most_bytes = 32 * 1024

// Line feeds are looked for in this many bytes at a time, and lines are decoded in rows of 16.
const window = 64
const row_size = 16

// This much is copied from each end of a line. A short line gets some of its neighbours' bytes.
pub const end_bytes = 16

pub const times_size = " 00:00 00:00".size
pub const latest_time = 99 * 60 + 59

// The entry time of a line that doesn't end in the usual way. Its leaving time is 0.
pub const no_time = u32.max_value()

pub type LineBatch {
  pub readonly count: Int where 0 <= it <= most_lines = 0,

  // Where each line starts, counted from the first. After the last, it's where the next does.
  pub readonly starts: [u16; most_lines + 1] = [0; most_lines + 1],

  // The size of each line, without its LF or CR LF.
  pub readonly sizes: [u16; most_lines] = [0; most_lines],

  // The minutes as they're written.
  pub readonly enters: [u32; most_lines] = [0; most_lines],
  pub readonly leaves: [u32; most_lines] = [0; most_lines],

  // A line has a ledger here only if it can be stored just as it's written, provided that the line
  // above was. Then its times are ready for the store too.
  pub readonly ledgers: [u32; most_lines] = [0; most_lines],
  pub readonly packed_times: [PackedTimes; most_lines] = [0; most_lines],

  heads: [u8; end_bytes * (most_lines + 1)] = [0; end_bytes * (most_lines + 1)],
  tails: [u8; end_bytes * most_lines] = [0; end_bytes * most_lines],
  label_sizes: [u32; most_lines] = [0; most_lines],
  key_lows: [u64; most_lines] = [0; most_lines],
  key_highs: [u64; most_lines] = [0; most_lines],
  slots: [u32; most_lines] = [0; most_lines],
}
  claim @starts[0] == 0

pub fn LineBatch.new() -> LineBatch { LineBatch {} }

// All that the batch says about the text's first lines is true.
pub spec fn LineBatch.describes(self, text: [u8], cache: LedgerCache, latest: Int) -> Bool {
  every at in 0..@count {
    @has_line(text, at)
      and (@ledgers[at] == no_ledger or @is_ready(at, @line(text, at), cache, latest))
  }
}

pub spec fn LineBatch.has_line(self, text: [u8], at: Int) -> Bool {
  0 <= at < most_lines
    and is_one_line(text, @starts[at], @starts[at + 1])
    and (@starts[at] + @sizes[at] + 1 == @starts[at + 1]
      or @starts[at] + @sizes[at] + 2 == @starts[at + 1] and text[@starts[at] + @sizes[at]] == '\r')
    and (@enters[at] == no_time or ends_in_times(@line(text, at), @enters[at], @leaves[at]))
}

pub spec fn LineBatch.line(self, text: [u8], at: Int) -> [u8] {
  if 0 <= at < most_lines and @starts[at] + @sizes[at] <= text.size {
    text[@starts[at]..@starts[at] + @sizes[at]]
  } else {
    []
  }
}

// What it means for a line to have a ledger.
pub spec fn LineBatch.is_ready(self, at: Int, line: [u8], cache: LedgerCache, latest: Int) -> Bool {
  require 0 <= at < most_lines

  key = Key { low: @key_lows[at], high: @key_highs[at] }
  cache.has(key, @ledgers[at])
    and (key.label().is_empty()
      or @has_storable_times(at, latest)
        and (at == 0 or @leaves[at - 1] <= @enters[at])
        and line.size > times_size
        and key.label() == line[..line.size - times_size])
}

pub spec fn LineBatch.has_storable_times(self, at: Int, latest: Int) -> Bool {
  require 0 <= at < most_lines

  packed = passage_store.unpacked(0, @packed_times[at])
  @enters[at] == packed.enter and @leaves[at] == packed.leave and @leaves[at] <= latest
}

pub spec fn is_one_line(text: [u8], start: Int, end: Int) -> Bool {
  0 <= start < end <= text.size
    and text[end - 1] == '\n'
    and every at in start..end - 1 { text[at] != '\n' }
}

pub spec fn ends_in_times(line: [u8], enter: Int, leave: Int) -> Bool {
  line.size > times_size
    and has_time_at(line, line.size - times_size, enter)
    and has_time_at(line, line.size - times_size / 2, leave)
}

// A space, and then a time such as 06:05.
pub spec fn has_time_at(text: [u8], at: Int, time: Int) -> Bool {
  0 <= at
    and at + 6 <= text.size
    and text[at] == ' '
    and '0' <= text[at + 1] <= '9'
    and '0' <= text[at + 2] <= '9'
    and text[at + 3] == ':'
    and '0' <= text[at + 4] <= '5'
    and '0' <= text[at + 5] <= '9'
    and time
      == 600 * (Int(text[at + 1]) - '0')
        + 60 * (Int(text[at + 2]) - '0')
        + 10 * (Int(text[at + 4]) - '0')
        + text[at + 5]
        - '0'
}

// Takes the lines from `from` on. It leaves a very long one, and those near the text's end, so it
// may take none. A line with a time after `latest` gets no ledger.
pub simd fn LineBatch.decode(edit self, text: [u8], from: Size, cache: LedgerCache, latest: Int) {
  require end_bytes <= from <= text.size, -1 <= latest <= latest_time
  claim @describes(text[from..], cache, latest)

  @find_lines(text[from - end_bytes..])
  for row in 0..@count.ceil_div(row_size) { @decode_times(row * row_size, i32(latest)) }

  prove every at in 0..@count { @has_line(text[from..], at) and @has_label_size(at, latest) } by {
    tail_is_the_end_of_the_line(self, text, from, at, latest)
  }

  // A passage that enters before the last one has left may have passed midnight.
  for at in 1..@count {
    @label_sizes[at] = if @enters[at] < @leaves[at - 1] { 0 } else { @label_sizes[at] }
  }

  for row in 0..@count.ceil_div(row_size) { @make_keys(row * row_size, cache) }

  for at in 0..@count {
    invariant every i in 0..at {
      @ledgers[i] == no_ledger
        or cache.has(Key { low: @key_lows[i], high: @key_highs[i] }, @ledgers[i])
    }

    @ledgers[at] = cache.ledger_in(@slots[at], Key { low: @key_lows[at], high: @key_highs[at] })
  }

  prove every at in 0..@count {
    @ledgers[at] == no_ledger or @is_ready(at, @line(text[from..], at), cache, latest)
  } by {
    head_is_the_label(self, text, from, at, latest)
  }
}

// The first line starts `end_bytes` into the text.
inline fn LineBatch.find_lines(edit self, text: [u8]) {
  claim @count == 0 or @has_found(text, @count)

  var count: Size = 0, at: Size = 0
  while count + window <= most_lines
      and at < most_bytes
      and at + window + 2 * end_bytes < text.size {
    invariant count <= most_lines,
      @starts[0] == 0,
      if at == 0 { count == 0 } else { @has_scanned(text, count, at) }

    if at == 0 {
      @heads[..end_bytes].copy_from(text[end_bytes..2 * end_bytes])
    }

    var line_feeds = masks.bitmask_x64(offset => text[end_bytes + at + offset] == '\n')
    found = Int(line_feeds.count_ones())
    spec var next = at

    // Few windows have more than four. Taking that many without asking spares a branch for each.
    for nth in 0..4 {
      invariant @starts[0] == 0,
        @has_scanned(text, count + min(nth, found), next),
        are_left(text, at, next, line_feeds)
      invariant line_feeds.count_ones() == max(found - nth, 0)

      proof take_line_feed(text, at, next, line_feeds)
      spec before = self
      @end_line(count + nth, text, at + masks.first_set_bit(line_feeds))
      proof one_more_line(
        before,
        self,
        text,
        count + min(nth, found),
        next,
        count + nth,
        at + masks.first_set_bit(line_feeds),
      )
      spec next = if line_feeds == 0 { next } else { at + masks.first_set_bit(line_feeds) + 1 }
      line_feeds = masks.clear_first_set_bit(line_feeds)
    }

    for nth in 4..found {
      invariant @starts[0] == 0,
        @has_scanned(text, count + min(nth, found), next),
        are_left(text, at, next, line_feeds)
      invariant line_feeds.count_ones() == max(found - nth, 0)

      proof take_line_feed(text, at, next, line_feeds)
      spec before = self
      @end_line(count + nth, text, at + masks.first_set_bit(line_feeds))
      proof one_more_line(
        before,
        self,
        text,
        count + nth,
        next,
        count + nth,
        at + masks.first_set_bit(line_feeds),
      )
      spec next = at + masks.first_set_bit(line_feeds) + 1
      line_feeds = masks.clear_first_set_bit(line_feeds)
    }

    proof take_line_feed(text, at, next, line_feeds)
    count += found
    at += window
  }

  @count = count
}

inline fn LineBatch.end_line(edit self, line: Size, text: [u8], line_feed: Size) {
  claim @has_ended(old self, text, line, line_feed)

  next = end_bytes + line_feed + 1
  @starts[line + 1] = u16(line_feed + 1)
  @tails.chunk(line, end_bytes).copy_from(text[line_feed..line_feed + end_bytes])
  @heads.chunk(line + 1, end_bytes).copy_from(text[next..next + end_bytes])
}

// What this makes of the rest of the last row is never used.
inline fn LineBatch.decode_times(edit self, first: Size, latest: i32) {
  require first + row_size <= most_lines
  proved require @are_decoded(first, latest)
  claim @are_decoded(first + row_size, latest)

  var words = [[u32(0); row_size]; 4]
  for word in 0..4 {
    invariant every w in 0..word {
      every i in 0..row_size {
        words[w][i] == @tails.load_le32(end_bytes * (first + i) + 4 * w)
      }
    }

    for k in 0..row_size {
      words[word][k] = @tails.load_le32(end_bytes * (first + k) + 4 * word)
    }
  }

  for k in 0..row_size {
    invariant @are_decoded(first + k, latest)

    at = first + k
    has_return = words[3][k] >> 24 == '\r'
    size =
      @starts[at + 1].saturating_sub(@starts[at]).saturating_sub(if has_return { 2 } else { 1 })
    @sizes[at] = size

    // The last twelve bytes, as their differences from " 00:00 00:00".
    a = moved_on(words[0][k], words[1][k], has_return) ^ 0x3a_30_30_20
    b = moved_on(words[1][k], words[2][k], has_return) ^ 0x30_20_30_30
    c = moved_on(words[2][k], words[3][k], has_return) ^ 0x30_30_3a_30
    too_large = excess(a, 0x00_09_09_00) | excess(b, 0x09_00_09_05) | excess(c, 0x09_05_00_09)
    label_size = u32(size.saturating_sub(u16(times_size)))
    has_times = (too_large == 0) & (label_size > 0)

    enter = 60 * (10 * digit(a, 1) + digit(a, 2)) + 10 * digit(b, 0) + digit(b, 1)
    leave = 60 * (10 * digit(b, 3) + digit(c, 0)) + 10 * digit(c, 2) + digit(c, 3)
    proof word_has_bytes(@tails, end_bytes * at + 12)
    spec times_at = end_bytes * at + 4 - Int(has_return)
    prove if too_large == 0 {
      has_time_at(@tails, times_at, enter) and has_time_at(@tails, times_at + 6, leave)
    } by {
      moving_on_loads(@tails, end_bytes * at, has_return)
      moving_on_loads(@tails, end_bytes * at + 4, has_return)
      moving_on_loads(@tails, end_bytes * at + 8, has_return)
      words_have_the_times(@tails, times_at, a, b, c)
    }

    @enters[at] = if has_times { enter } else { no_time }
    @leaves[at] = if has_times { leave } else { 0 }
    @packed_times[at] = passage_store.pack_times(enter, leave)

    is_ready = has_times
      & (label_size <= longest_label)
      & (i32(leave) <= latest)
      & passage_store.times_fit(enter, leave)
    @label_sizes[at] = if is_ready { label_size } else { 0 }
  }
}

// The word, or the four bytes that start one earlier.
inline fn moved_on(before: u32, word: u32, is_moved: Bool) -> u32 {
  if is_moved { (before >> 24) | ((word % (1 << 24)) << 8) } else { word }
}

// It's 0 only if no byte is above its limit. One that is reaches its top bit.
inline fn excess(bytes: u32, limits: u32) -> u32 {
  require limits <= 0x7f7f_7f7f

  (bytes | ((bytes & 0x7f7f_7f7f) + (0x7f7f_7f7f - limits))) & 0x8080_8080
}

inline fn digit(bytes: u32, at: Int) -> u32 {
  require 0 <= at < 4

  (bytes >> (8 * at)) % 16
}

inline fn LineBatch.make_keys(edit self, first: Size, cache: LedgerCache) {
  require first + row_size <= most_lines
  proved require @have_keys(first)
  claim @have_keys(first + row_size)

  var lows = [u64(0); row_size], highs = [u64(0); row_size]
  for k in 0..row_size { lows[k] = @heads.load_le64(end_bytes * (first + k)) }
  for k in 0..row_size { highs[k] = @heads.load_le64(end_bytes * (first + k) + 8) }
  for k in 0..row_size {
    key = ledger_cache.key_of(lows[k], highs[k], @label_sizes[first + k])
    @key_lows[first + k] = key.low
    @key_highs[first + k] = key.high
    @slots[first + k] = cache.first_slot(key)
  }
}
