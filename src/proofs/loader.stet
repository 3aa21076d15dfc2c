// Why cutting a file at `train` lines changes nothing.
part of loader

// A line starts here that means the same whichever train is above it.
spec fn is_cut(contents: [u8], at: Int) -> Bool {
  0 < at <= contents.size
    and contents[at - 1] == '\n'
    and contents[at..].find('\n') is some(size)
    and meaning.of_line(contents[at..at + size]) is :train(_) | :mistake(_)
}

spec fn are_starts(contents: [u8], starts: [Size]) -> Bool {
  starts.first() == 0
    and every at in 1..starts.size { starts[at - 1] < starts[at] and is_cut(contents, starts[at]) }
}

// What a piece should be given.
spec fn text_between(contents: [u8], start: Int, limit: Int) -> [u8] {
  end = min(limit, contents.size)
  if not (0 <= start <= end) { return [] }
  if start == 0 { meaning.without_mark(contents[..end]) } else { contents[start..end] }
}

spec fn end_of(starts: [Size], at: Int) -> Int { starts.get(at + 1) else system.no_limit }

proof fn cutting_changes_nothing(contents: [u8], starts: [Size], texts: [[u8]], count: Int) {
  require are_starts(contents, starts), texts.size == starts.size, 0 < count <= texts.size
  require contents.size <= system.no_limit
  require every at, text in texts {
    text == text_between(contents, starts[at], end_of(starts, at))
  }

  decreases count

  spec end = min(end_of(starts, count - 1), contents.size)
  claim reader.verdict_on(texts[..count]) == meaning.of_file(contents[..end])

  if count > 1 {
    start = starts[count - 1]
    cutting_changes_nothing(contents, starts, texts, count - 1)
    piece_follows_on(contents, start, end)
  }
}

proof fn piece_follows_on(contents: [u8], start: Int, end: Int) {
  require is_cut(contents, start),
    start < end <= contents.size,
    end == contents.size or contents[end - 1] == '\n'

  claim meaning.of_file(contents[..end]) == match meaning.of_file(contents[..start]) {
    :accepted(above) =>
      meaning.verdict_after(Reading { ..above, latest: none }, lines_in(contents[start..end]))
    :rejected(mistake) => :rejected(mistake)
  }

  above = meaning.without_mark(contents[..start])
  text = contents[start..end]
  meaning.lines_join(above, text)
  verdicts_join(meaning.at_the_top(), lines_in(above), lines_in(text))
}

proof fn verdicts_join(start: Reading, first: [Line], second: [Line]) {
  require second.first() is some(:train(_) | :mistake(_))
  decreases second.size

  claim meaning.verdict_after(start, first + second) == match meaning.verdict_after(start, first) {
    :accepted(above) => meaning.verdict_after(Reading { ..above, latest: none }, second)
    :rejected(mistake) => :rejected(mistake)
  }

  shorter = second[..second.size - 1]
  if second.size > 1 { verdicts_join(start, first, shorter) }
}
