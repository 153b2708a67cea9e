// Reads the chromosomes from a file, a piece on each core, or else in order from a stream. It
// also reads the genetic map.
import cores
import io
import ./genetic_map { Draft, GeneticMap }
import ./samples { Piece, Samples }

// A piece has the lines that begin in it, and its shelf is large enough to waste little memory. A
// buffer should stay in a core's cache while it's parsed.
pub data Sizes { piece: Size = 32 << 20, buffer: Size = 256 << 10 }

// Huge pages make it quicker to visit many rows, but a smaller input would only take more memory.
const huge_input = 64 << 20

const byte_order_mark: [u8] = [0xef, 0xbb, 0xbf]

// `long_line` is where the piece's last line begins, if that was left out for being longer than a
// piece. Such lines are read one at a time, since each can take gigabytes.
type Parsed { piece: Piece, long_line: Size? = none }

// The input was probably lost on its way.
pub data NoChromosomes {}

NoChromosomes is Shown {
  fn text(self) -> LogLine { "the input has no chromosomes" }
}

pub fn read_map(path: Path?) -> GeneticMap {
  given = path else return GeneticMap.uniform()
  var draft = Draft.new()
  io.reader(given).each_line(line => draft.add_line(line))
  draft.finish()
}

// Reads standard input if there's no path.
pub fn read_samples(path: Path?, sizes: Sizes = Sizes {}) -> Samples {
  claim if succeeds { result.panel.sample_count() > 0 }

  file = if path is some(given) { io.open(given) } else { io.open_stdin() }
  samples = match take file {
    some(opened) => {
      stat = opened.stat()
      if stat.kind is :file and stat.size > sizes.buffer {
        read_pieces(opened, stat.size, sizes)
      } else {
        read_stream(opened.into_reader())
      }
    }

    none => read_stream(io.stdin())
  }

  if samples.panel.sample_count() == 0 { fail NoChromosomes {} }
  samples
}

fn read_stream(take reader: io.Reader) -> Samples {
  var samples = Samples.new(), size = 0
  reader.each_line(line => {
    if size < huge_input <= size + line.size { cores.use_huge_pages() }
    size += line.size
    samples.add_line(line)
  })

  samples
}

// Like a Reader, it stops at `size` even if the file has grown since.
fn read_pieces(file: io.File, size: Size, sizes: Sizes) -> Samples {
  if size >= huge_input { cores.use_huge_pages() }
  begin = if file.read_exact(0, 3) is some(bytes) and bytes == byte_order_mark { 3 } else { 0 }
  starts = List.filled_by((size - begin).ceil_div(sizes.piece), i => begin + i * sizes.piece)
  cores.fold(
    starts,
    :in_order,
    Samples.new(),
    from => {
      to = min(from + sizes.piece, size)
      var buffer = List.filled(sizes.buffer, u8(0))
      first = if from == begin { from } else { line_end(file, from - 1, to, edit buffer) }
      parse_piece(file, first, to, size, sizes, edit buffer)
    },
    (edit samples, take parsed) => {
      samples.add_piece(take parsed.piece)
      if parsed.long_line is some(from) {
        var buffer = List.filled(sizes.buffer, u8(0))
        var line = List.filled(line_end(file, from, size, edit buffer) - from, u8(0))
        fill(file, from, edit line)
        samples.add_line(line)
      }
    },
  )
}

// Parses the lines that begin from `from`, where one does, up to `to`.
fn parse_piece(
  file: io.File,
  from: Size,
  to: Size,
  size: Size,
  sizes: Sizes,
  edit buffer: List<u8>,
) -> Parsed {
  var piece = Piece.new(), at = from, line_size: Size = 1
  while at < to {
    // What's read of a line that doesn't fit is read again, so this aims just past a line's end.
    lines = max(min(buffer.size / line_size, (to - at).ceil_div(line_size)), 1)
    wanted = min(lines * line_size + buffer.size / 256, min(buffer.size, size - at))
    edit text = buffer[..wanted]
    fill(file, at, edit text)

    var used: Size = 0
    while at + used < to {
      was_empty = piece.is_empty()
      line_size = piece.add_first_line(text[used..], at + wanted == size) else break
      used += line_size
      if was_empty { piece.reserve(max(to - at - used, 0).ceil_div(line_size)) }
      if piece.has_bad_line() { return Parsed { piece } }
    }

    if used == 0 {
      line_size = line_end(file, at, min(at + sizes.piece + 1, size), edit buffer) - at
      if line_size > sizes.piece { return Parsed { piece, long_line: at } }
      buffer.grow_to(line_size + line_size / 128, 0)
    }

    at += used
  }

  Parsed { piece }
}

// Returns the offset after the first LF from `from` up to `to`, or else `to`.
fn line_end(file: io.File, from: Size, to: Size, edit buffer: [u8]) -> Size {
  var at = from
  while at < to {
    edit text = buffer.first_items(min(to - at, buffer.size.ceil_div(8)))
    fill(file, at, edit text)
    if text.find('\n') is some(found) { return at + found + 1 }
    at += text.size
  }

  to
}

// Like a Reader, it fails if the file has become shorter.
fn fill(file: io.File, at: Size, edit text: [u8]) {
  if file.read_at(at, edit text) < text.size { fail file.error(:busy) }
}
