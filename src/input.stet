// Reads the input on all cores. Each takes a stretch of it, and holds only a little at a time.
import cores
import io
import ./blanks
import ./descriptions { Descriptions }
import ./results { Layout, Part, Results }
import ./scanner { Scanner, margin }

// `buffer` is how many bytes a core reads at once, and `part` is how many are worth a core.
data Sizes { buffer: Size = 64 * 1024, part: Size = 1 << 20 }

// Each part has its own table of names, and with more parts, joining those would take too long.
const max_parts = 16

// Reads standard input if there's no path.
pub fn read(path: Path?, described: Descriptions) -> Results {
  opened: io.File? = if path is some(named) { io.open(named) } else { io.open_stdin() }
  file = take opened else return from_bytes(io.read_stdin(), described)
  stat = file.stat()
  if stat.kind is not :file or stat.size == 0 {
    return from_bytes(file.into_reader().read_all(), described)
  }

  scan(stat.size, described, Sizes {}, (at, edit into) => file.read_at(at, edit into))
    else Results.parse(file.into_reader().read_all(), described)
}

fn from_bytes(take bytes: List<u8>, described: Descriptions) -> Results {
  scan_bytes(bytes, described, Sizes {}) else Results.parse(bytes, described)
}

fn scan_bytes(bytes: [u8], described: Descriptions, sizes: Sizes) -> Results? {
  scan(bytes.size, described, sizes, (at, edit into) => {
    into.copy_from(bytes[at..at + into.size])
    into.size
  })
}

// `read_at` fills a buffer from an offset, and returns how many bytes it got.
fn scan<E: Copy>(
  size: Size,
  described: Descriptions,
  sizes: Sizes,
  read_at: concurrent fn(Int, edit [u8]) -> Int fails E,
) -> Results? {
  start = header_start(size, sizes, read_at)
  header = try line_at(start, size, sizes, read_at)
  layout = try Layout.of_header(header)

  var cuts: List<Size> = [start + header.size]
  part_count = min(min(cores.count(), max_parts), size.ceil_div(sizes.part))
  for part in 1..part_count {
    at = max(size / part_count * part, cuts[part - 1])
    if line_at(at, size, sizes, read_at) is some(rest) { cuts.push(at + rest.size) } else { break }
  }

  cuts.push(size)
  scan_parts(layout, described, cuts, sizes, read_at) else {
    // A cut may have fallen on a line break inside quotes.
    if cuts.size > 2 {
      scan_parts(layout, described, [cuts[0], size], sizes, read_at)
    } else {
      none
    }
  }
}

// Skips any byte order mark, and then the empty rows that each fit in a buffer.
fn header_start<E>(
  size: Size,
  sizes: Sizes,
  read_at: concurrent fn(Int, edit [u8]) -> Int fails E,
) -> Size {
  var start: Size = 0
  loop {
    buffer = buffer_at(start, size, sizes, read_at)
    var at = if start == 0 { blanks.first_row_start(buffer) } else { 0 }
    while blanks.skip_row(buffer, at) is some(next) and buffer[next - 1] == '\n' { at = next }
    if at == 0 { return start }
    start += at
  }
}

fn buffer_at<E>(
  start: Size,
  size: Size,
  sizes: Sizes,
  read_at: concurrent fn(Int, edit [u8]) -> Int fails E,
) -> List<u8> {
  var buffer = List.filled(min(sizes.buffer, size - start), u8(0))
  buffer.truncate(read_at(start, edit buffer))
  buffer
}

// Returns the bytes from `start` to the end of the line, with any LF, if they fit in a buffer.
fn line_at<E>(
  start: Size,
  size: Size,
  sizes: Sizes,
  read_at: concurrent fn(Int, edit [u8]) -> Int fails E,
) -> List<u8>? {
  buffer = buffer_at(start, size, sizes, read_at)
  if buffer.find('\n') is some(at) { return copy buffer[..at + 1] }
  if start + buffer.size == size { buffer } else { none }
}

fn scan_parts<E: Copy>(
  layout: Layout,
  described: Descriptions,
  cuts: [Size],
  sizes: Sizes,
  read_at: concurrent fn(Int, edit [u8]) -> Int fails E,
) -> Results? {
  ranges = List.filled_by(cuts.size - 1, part => (cuts[part], cuts[part + 1]))
  scanned =
    cores.map(ranges, ((start, end)) => scan_part(layout, described, start, end, sizes, read_at))
  var parts = List<Part>()
  for part in take scanned { parts.push(try part) }
  results.join_parts(parts, described)
}

// Returns none unless the bytes from `start` to `end` are whole rows, and nothing's wrong in them.
fn scan_part<E>(
  layout: Layout,
  described: Descriptions,
  start: Size,
  end: Size,
  sizes: Sizes,
  read_at: concurrent fn(Int, edit [u8]) -> Int fails E,
) -> Part? {
  var rows = Scanner.new(layout, described), buffer = List<u8>(), at = start, held: Size = 0
  while at < end {
    // What's held over is an unfinished row. If it's long, the buffer doubles.
    count = min(max(sizes.buffer, held), end - at)
    buffer.grow_to(held + count + 1 + margin, 0)
    if read_at(at, edit buffer[held..held + count]) < count { return none }
    (at, held) = (at + count, held + count)

    // The file's last line needn't end in LF, but that doesn't excuse a lone CR.
    if at == end and buffer[held - 1] != '\n' and buffer[held - 1] != '\r' {
      buffer[held] = '\n'
      held += 1
    }

    used = rows.add_rows(buffer, held) catch _ { return none }
    held -= used
    buffer.copy_items(used, 0, held)
  }

  if held > 0 { return none }
  rows.finish() catch _ { return none }
}
