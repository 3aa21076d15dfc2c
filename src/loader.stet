// Reads a timetable from a file or standard input, a buffer at a time. A large file is cut into
// pieces, which are read on all cores.
import cores
import io
import system
import ./network { Network }
import ./piece { Piece }
import ./reader

const usual_buffer_bytes = 64 * 1024

// A smaller piece isn't worth starting a core for.
const least_piece_bytes = 256 * 1024

// How far to look for a `train` line to cut at.
const search_bytes = 8 * 1024

const byte_order_mark = "\u{feff}"

// Reads standard input if there's no path.
pub fn load(path: Path?) -> Network {
  opened = if path is some(named) { io.open(named) } else { io.open_stdin() }
  file = opened else return reader.join([read_piece(io.stdin(), 0, 0, usual_buffer_bytes)])

  stat = file.stat()
  size = if stat.kind is :file { stat.size } else { 0 }
  load_in_pieces(file, size, min(size / least_piece_bytes, cores.count()), usual_buffer_bytes)
}

// The last piece runs to the end of the file, whatever its size was said to be.
fn load_in_pieces(file: io.File, size: Size, piece_count: Int, buffer_bytes: Size) -> Network {
  var starts: List<Size> = [0]
  for number in 1..piece_count {
    start = train_line_after(file, size / piece_count * number) else continue
    if start > starts[starts.size - 1] { starts.push(start) }
  }

  if starts.size == 1 {
    return reader.join([read_piece(file.reader(), 0, size, buffer_bytes)])
  }

  spans = List.filled_by(starts.size, at => (starts[at], starts.get(at + 1).map(end => end)))
  pieces = cores.map(spans, ((start, end)) => {
    input = file.reader(start, if end is some(offset) { offset - start } else { system.no_limit })
    read_piece(input, start, max((end else size) - start, 0), buffer_bytes)
  })

  prove every each in pieces { each.is_read() }
  reader.join(pieces)
}

fn train_line_after(file: io.File, offset: Size) -> Size? {
  var window = [u8(0); search_bytes]
  text = window[..file.read_at(offset, edit window)]
  var at = try text.find('\n') + 1
  loop {
    size = try text[at..].find('\n')
    if piece.is_train_line(text[at..at + size]) { return offset + at }
    at += size + 1
  }
}

fn read_piece(
  take input: io.Reader,
  start: Size,
  expected_bytes: Size,
  buffer_bytes: Size,
) -> Piece {
  require buffer_bytes > 0
  claim if succeeds { result.is_read() }

  var filled = Piece(expected_bytes), wanted = buffer_bytes
  if start == 0 {
    _ = input.fill(byte_order_mark.size)
    if input.buffered().starts_with(byte_order_mark) { input.skip(byte_order_mark.size) }
  }

  // The buffer only grows for a line that doesn't fit.
  loop {
    invariant filled.is_open()

    is_last = input.fill(wanted) < wanted
    input.skip(filled.add_whole_lines(input.buffered()))
    if is_last { break }
    wanted = max(buffer_bytes, 2 * input.buffered().size)
  }

  filled.finish(input.buffered())
  filled
}
