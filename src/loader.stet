// Reads a timetable from a file or standard input, a buffer at a time. A large file is cut into
// pieces, which are read on all cores.
part proofs/loader

import cores
import io
import system
import ./meaning { Line, Reading, lines_in }
import ./network { Network }
import ./piece { Piece }
import ./reader { is_accepted_as, is_rejected_as }
import ./rejection { Rejected }

const usual_buffer_bytes = 64 * 1024

// A smaller piece isn't worth starting a core for.
const least_piece_bytes = 256 * 1024

// How far to look for a `train` line to cut at.
const search_bytes = 8 * 1024

// A save that stalls for longer than this looks like a file at rest. README.md gives this limit.
const save_time = 1s

pub const byte_order_mark = "\u{feff}"

// All that has been read from the file, or else from standard input, agrees with these contents.
pub spec fn input_holds(path: Path?, contents: [u8]) -> Bool {
  if path is some(named) {
    io.holds(named.display(), contents)
  } else {
    (every io.open_stdin() returned opened {
      opened is not some(file) or io.holds(file.name, contents)
    }) and every io.stdin() returned input { io.holds(input.name, contents) }
  }
}

// Reads standard input if there's no path.
pub fn load(path: Path?) -> Network {
  claim never uses files except [files.read]
  claim if succeeds { result.is_valid() }

  // It gives what the text means, however that's cut and buffered, if the text doesn't change.
  claim every contents: List<u8> {
    if succeeds and input_holds(path, contents) {
      is_accepted_as(meaning.of_file(contents), result)
    }
  }

  claim every contents: List<u8> {
    if fails Rejected(rejected) and input_holds(path, contents) {
      is_rejected_as(meaning.of_file(contents), rejected)
    }
  }

  file = open(path)
  before = stat_of(file)
  let_save_finish(before)
  loaded = match file {
    some(opened) => {
      size = before?.size else 0
      piece_count = min(size / least_piece_bytes, cores.count())
      load_in_pieces(opened, size, piece_count, usual_buffer_bytes)
    }
    none => load_whole(io.stdin(), 0, usual_buffer_bytes)
  } catch failure {
    fail_if_changed(file, before)
    fail failure
  }

  fail_if_changed(file, before)
  loaded
}

// The whole text, for a command that needs more than its meaning. It's refused as by `load`.
pub fn read_text(path: Path?) -> List<u8> {
  claim never uses files except [files.read]

  file = open(path)
  before = stat_of(file)
  let_save_finish(before)
  input = if file is some(opened) { opened.reader() } else { io.stdin() }
  text = input.read_all() catch failure {
    fail_if_changed(file, before)
    fail failure
  }

  fail_if_changed(file, before)
  text
}

pub fn parse(text: [u8]) -> Network fails Rejected {
  claim if succeeds { is_accepted_as(meaning.of_file(text), result) }
  claim if fails rejected { is_rejected_as(meaning.of_file(text), rejected) }

  lines = text.strip_prefix(byte_order_mark) else text
  var whole = Piece(lines.size)
  end = whole.add_whole_lines(lines)
  whole.finish(lines[end..])
  reader.join([whole])
}

// It's none if standard input has to be read in order. That's so of a pipe, and also of a file
// that's partly read or is open for writing too.
fn open(path: Path?) -> io.File? {
  if path is some(named) { io.open(named) } else { io.open_stdin() }
}

// Of what `open` returned, or else of what's behind standard input. It's none unless that's a
// regular file, since nothing else can be watched.
fn stat_of(file: io.File?) -> io.Stat? {
  stat = if file is some(opened) { opened.stat() } else { try stat_of_stdin() }
  if stat.kind is :file { stat } else { none }
}

// Standard input can still be read on a system that won't say what's behind it.
fn stat_of_stdin() -> io.Stat? {
  io.stat("/dev/stdin") catch io.Error { reason: :denied, .. } { none }
}

// A write sets the file's time before its bytes arrive, and a large file is emptied before its time
// is set. So a file that's new or empty may be in the middle of a save. After this wait, that save
// has either finished, or changed the file in a way that `fail_if_changed` sees.
fn let_save_finish(before: io.Stat?) {
  stat = before else return
  age = Clock.now() - stat.modified.moment()
  if age.abs() < save_time or stat.size == 0 { _ = Timer.sleep(save_time) }
}

// Parts of two versions of a file can hide a conflict, or show a mistake that's in neither.
fn fail_if_changed(file: io.File?, before: io.Stat?) {
  if before is not none and stat_of(file) != before {
    fail io.Error { path: file?.name else "standard input", reason: :changed }
  }
}

fn load_whole(take input: io.Reader, expected_bytes: Size, buffer_bytes: Size) -> Network {
  proved require input.position() == 0, input.end == system.no_limit
  claim if succeeds { result.is_valid() }
  claim every contents: List<u8> {
    if succeeds and io.holds(input.name, contents) {
      is_accepted_as(meaning.of_file(contents), result)
    }
  }

  claim every contents: List<u8> {
    if fails Rejected(rejected) and io.holds(input.name, contents) {
      is_rejected_as(meaning.of_file(contents), rejected)
    }
  }

  reader.join([read_piece(input, 0, expected_bytes, buffer_bytes)])
}

// The last piece runs to the end of the file, whatever its size was said to be.
fn load_in_pieces(file: io.File, size: Size, piece_count: Int, buffer_bytes: Size) -> Network {
  claim if succeeds { result.is_valid() }
  claim every contents: List<u8> {
    if succeeds and io.holds(file.name, contents) {
      is_accepted_as(meaning.of_file(contents), result)
    }
  }

  claim every contents: List<u8> {
    if fails Rejected(rejected) and io.holds(file.name, contents) {
      is_rejected_as(meaning.of_file(contents), rejected)
    }
  }

  var starts: List<Size> = [0]
  for number in 1..piece_count {
    invariant every contents: List<u8> {
      if io.holds(file.name, contents) { are_starts(contents, starts) }
    }

    start = train_line_after(file, size / piece_count * number) else continue
    if start > starts[starts.size - 1] { starts.push(start) }
  }

  if starts.size == 1 { return load_whole(file.reader(), size, buffer_bytes) }

  spans = List.filled_by(starts.size, at => (starts[at], starts.get(at + 1).map(end => end)))
  pieces = cores.map(spans, ((start, end)) => {
    input = file.reader(start, if end is some(offset) { offset - start } else { system.no_limit })
    read_piece(input, start, max((end else size) - start, 0), buffer_bytes)
  })

  prove every each in pieces { each.is_read() }
  spec texts = pieces.map(each => each.text)
  prove every contents: List<u8> {
    if io.holds(file.name, contents) {
      every at, each in pieces {
        each.text == text_between(contents, starts[at], end_of(starts, at))
      }
    }
  }

  prove every contents: List<u8> {
    if io.holds(file.name, contents) { reader.verdict_on(texts) == meaning.of_file(contents) }
  } by {
    cutting_changes_nothing(contents, starts, texts, texts.size)
    prove texts[..texts.size] == texts, contents[..contents.size] == contents
  }

  reader.join(pieces)
}

fn train_line_after(file: io.File, offset: Size) -> Size? {
  claim every contents: List<u8> {
    if succeeds and result is some(start) and io.holds(file.name, contents) {
      is_cut(contents, start)
    }
  }

  var window = [u8(0); search_bytes]
  text = window[..file.read_at(offset, edit window)]
  var at = try text.find('\n') + 1
  loop {
    invariant 0 < at <= text.size and text[at - 1] == '\n'

    size = try text[at..].find('\n')
    prove every contents: List<u8> {
      if io.holds(file.name, contents) {
        contents[offset + at..].find('\n') == size
          and contents[offset + at..offset + at + size] == text[at..at + size]
      }
    }

    if piece.is_train_line(text[at..at + size]) { return offset + at }
    at += size + 1
  }
}

fn read_piece(
  take input: io.Reader,
  start: Size,
  expected_bytes: Size,
  buffer_bytes: Size,
) -> Piece {
  require buffer_bytes > 0
  proved require input.position() == start
  claim if succeeds { result.is_read() }
  claim every contents: List<u8> {
    if succeeds and io.holds(input.name, contents) and start <= min(input.end, contents.size) {
      result.text == text_between(contents, start, input.end)
    }
  }

  var filled = Piece(expected_bytes), wanted = buffer_bytes
  if start == 0 {
    _ = input.fill(byte_order_mark.size)
    if input.buffered().starts_with(byte_order_mark) { input.skip(byte_order_mark.size) }
  }

  // The buffer only grows for a line that doesn't fit.
  loop {
    invariant every contents: List<u8> {
      if io.holds(input.name, contents) and start <= min(input.end, contents.size) {
        input.position() <= min(input.end, contents.size)
          and filled.text + contents[input.position()..min(input.end, contents.size)]
            == text_between(contents, start, input.end)
      }
    }

    is_last = input.fill(wanted) < wanted
    input.skip(filled.add_whole_lines(input.buffered()))
    if is_last { break }
    wanted = max(buffer_bytes, 2 * input.buffered().size)
  }

  filled.finish(input.buffered())
  filled
}
