// Reads a timetable from a file or standard input, a buffer at a time. A large file is cut into
// pieces, which are read on all cores. src/watched_input.stet refuses one that's saved meanwhile.
part proofs/loader

import cores
import io
import system
import ./meaning { Line, Reading, lines_in }
import ./network { Network }
import ./piece { Piece }
import ./reader { is_accepted_as, is_rejected_as }
import ./rejection { Rejected }
import ./syntax
import ./watched_input

const usual_buffer_bytes = 64 * 1024

// A smaller piece isn't worth starting a core for.
const least_piece_bytes = 256 * 1024

// How far to look for a `train` line to cut at.
const search_bytes = 8 * 1024

// All that has been read from the file, or else from standard input, agrees with these contents.
pub spec fn input_holds(path: Path?, contents: [u8]) -> Bool {
  if path is some(named) {
    io.holds(named.display(), contents)
  } else {
    (every io.open_stdin() returned opened {
      opened is not some(file) or io.holds(file.name, contents)
    }) and every io.stdin() returned input { io.holds(input.name, contents) }
  }
}

// Reads standard input if there's no path.
pub fn load(path: Path?) -> Network {
  claim never uses files except [files.read]
  claim if succeeds { result.is_valid() }

  // It gives what the text means, however that's cut and buffered, if the text doesn't change.
  claim every contents: List<u8> {
    if succeeds and input_holds(path, contents) {
      is_accepted_as(meaning.of_file(contents), result)
    }
  }

  claim every contents: List<u8> {
    if fails Rejected(rejected) and input_holds(path, contents) {
      is_rejected_as(meaning.of_file(contents), rejected)
    }
  }

  watched_input.read_with(path, (input, size) => match input {
    :file(file) => {
      piece_count = min(size / least_piece_bytes, cores.count())
      load_in_pieces(file, size, piece_count, usual_buffer_bytes)
    }
    :stream => load_whole(io.stdin(), 0, usual_buffer_bytes)
  })
}

// The whole text, for a command that needs more than its meaning.
pub fn read_text(path: Path?) -> List<u8> {
  claim never uses files except [files.read]

  watched_input.read_with(path, (input, _) => match input {
    :file(file) => file.reader().read_all()
    :stream => io.stdin().read_all()
  })
}

pub fn parse(text: [u8]) -> Network fails Rejected {
  claim if succeeds { is_accepted_as(meaning.of_file(text), result) }
  claim if fails rejected { is_rejected_as(meaning.of_file(text), rejected) }

  lines = text[syntax.mark_size(text)..]
  var whole = Piece(lines.size)
  end = whole.add_whole_lines(lines)
  whole.finish(lines[end..])
  reader.join([whole])
}

fn load_whole(take input: io.Reader, expected_bytes: Size, buffer_bytes: Size) -> Network {
  proved require input.position() == 0, input.end == system.no_limit
  claim if succeeds { result.is_valid() }
  claim every contents: List<u8> {
    if succeeds and io.holds(input.name, contents) {
      is_accepted_as(meaning.of_file(contents), result)
    }
  }

  claim every contents: List<u8> {
    if fails Rejected(rejected) and io.holds(input.name, contents) {
      is_rejected_as(meaning.of_file(contents), rejected)
    }
  }

  reader.join([read_piece(input, 0, expected_bytes, buffer_bytes)])
}

// The last piece runs to the end of the file, whatever its size was said to be.
fn load_in_pieces(file: io.File, size: Size, piece_count: Int, buffer_bytes: Size) -> Network {
  claim if succeeds { result.is_valid() }
  claim every contents: List<u8> {
    if succeeds and io.holds(file.name, contents) {
      is_accepted_as(meaning.of_file(contents), result)
    }
  }

  claim every contents: List<u8> {
    if fails Rejected(rejected) and io.holds(file.name, contents) {
      is_rejected_as(meaning.of_file(contents), rejected)
    }
  }

  var starts: List<Size> = [0]
  for number in 1..piece_count {
    invariant every contents: List<u8> {
      if io.holds(file.name, contents) { are_starts(contents, starts) }
    }

    start = train_line_after(file, size / piece_count * number) else continue
    if start > starts[starts.size - 1] { starts.push(start) }
  }

  if starts.size == 1 { return load_whole(file.reader(), size, buffer_bytes) }

  spans = List.filled_by(starts.size, at => (starts[at], starts.get(at + 1)))
  pieces = cores.map(spans, ((start, end)) => {
    input = file.reader(start, if end is some(offset) { offset - start } else { system.no_limit })
    read_piece(input, start, max((end else size) - start, 0), buffer_bytes)
  })

  prove every each in pieces { each.is_read() }
  spec texts = pieces.map(each => each.text)
  prove every contents: List<u8> {
    if io.holds(file.name, contents) {
      every at, each in pieces {
        each.text == text_between(contents, starts[at], end_of(starts, at))
      }
    }
  }

  prove every contents: List<u8> {
    if io.holds(file.name, contents) { reader.verdict_on(texts) == meaning.of_file(contents) }
  } by {
    cutting_changes_nothing(contents, starts, texts, texts.size)
    prove texts[..texts.size] == texts, contents[..contents.size] == contents
  }

  reader.join(pieces)
}

fn train_line_after(file: io.File, offset: Size) -> Size? {
  claim every contents: List<u8> {
    if succeeds and result is some(start) and io.holds(file.name, contents) {
      is_cut(contents, start)
    }
  }

  var window = [u8(0); search_bytes]
  text = window[..file.read_at(offset, edit window)]
  var at = try text.find('\n') + 1
  loop {
    invariant 0 < at <= text.size and text[at - 1] == '\n'

    size = try text[at..].find('\n')
    prove every contents: List<u8> {
      if io.holds(file.name, contents) {
        contents[offset + at..].find('\n') == size
          and contents[offset + at..offset + at + size] == text[at..at + size]
      }
    }

    if syntax.is_train_line(text[at..at + size]) { return offset + at }
    at += size + 1
  }
}

fn read_piece(
  take input: io.Reader,
  start: Size,
  expected_bytes: Size,
  buffer_bytes: Size,
) -> Piece {
  require buffer_bytes > 0
  proved require input.position() == start
  claim if succeeds { result.is_read() }
  claim every contents: List<u8> {
    if succeeds and io.holds(input.name, contents) and start <= min(input.end, contents.size) {
      result.text == text_between(contents, start, input.end)
    }
  }

  var filled = Piece(expected_bytes), wanted = buffer_bytes
  if start == 0 {
    _ = input.fill(syntax.byte_order_mark.size)
    input.skip(syntax.mark_size(input.buffered()))
  }

  // The buffer only grows for a line that doesn't fit.
  loop {
    invariant every contents: List<u8> {
      if io.holds(input.name, contents) and start <= min(input.end, contents.size) {
        input.position() <= min(input.end, contents.size)
          and filled.text + contents[input.position()..min(input.end, contents.size)]
            == text_between(contents, start, input.end)
      }
    }

    is_last = input.fill(wanted) < wanted
    input.skip(filled.add_whole_lines(input.buffered()))
    if is_last { break }
    wanted = max(buffer_bytes, 2 * input.buffered().size)
  }

  filled.finish(input.buffered())
  filled
}
