// Reads rows of CSV quickly. It gives up on anything that's wrong with them, without saying what,
// and leaves that to the csv library.
import unicode
import ./cells { Cells }
import ./descriptions { Descriptions }
import ./names { NameList }
import ./numbers { Numbers, chunk_size, not_short }
import ./results { Layout, Part }
import ./rows { Rows }
import ./series { Code, Series }
import ./sheet
import ./spellings { Spellings }
import ./tags { Tag, no_tag }

pub type GaveUp {}

// How many bytes have to be readable after the rows. What they are doesn't matter.
pub const margin = max(cells.margin, tags.margin)

pub type Scanner {
  layout: Layout,
  found: Cells = Cells.new(),
  filled: Rows = Rows.new(),
  extracts: Spellings = Spellings.new(),
  assays: Assays,
}

// All spellings of an assay get the same number, so that replicates stay in the file's order.
// `latest` and `latest_tag` are for the one that was named last, and the run is its results since
// then. Gathering those lets a column be allocated at its exact size, if the file goes assay by
// assay.
type Assays {
  described: read Descriptions,
  spellings: Spellings = Spellings.new(),
  by_spelling: List<u32> = [],
  by_name: Map<Text, u32> = Map(),
  columns: List<Series> = [],
  are_described: List<Bool> = [],
  latest: u32 = 0,
  latest_spelling: u32 = 0,
  latest_tag: Tag = no_tag,
  run_extracts: List<u32> = [],
  run_codes: List<Code> = [],
}

pub fn Scanner.new(layout: Layout, described: Descriptions) -> Scanner {
  Scanner { layout, assays: Assays { described } }
}

// Reads the whole rows in `text[..size]`, and returns where the last of them ends.
pub fn Scanner.add_rows(edit self, text: [u8], size: Size) -> Size {
  require size + margin <= text.size

  end = (text[..size].find_last('\n') else return 0) + 1
  if text[..end].utf8() is none { fail GaveUp {} }
  Layout { cell_count, extract_at, assay_at, value_at } = @layout
  @found.find(text, u32.of(end) else fail GaveUp {})
  used = @filled.find(text[..end], @found, cell_count)

  // Each stage takes a chunk of rows, in a short loop of its own.
  var tags = [no_tag; chunk_size], values = Numbers.new()
  var extract_numbers: [u32; chunk_size] = [0; chunk_size]
  var codes: [Code; chunk_size] = [0; chunk_size]
  starts = @found.starts()
  for first_cells in @filled.first_cells.chunks(chunk_size) {
    count = first_cells.size
    extracts = Strip { text, starts: starts[extract_at..], first_cells }
    assays = Strip { text, starts: starts[assay_at..], first_cells }
    value_cells = Strip { text, starts: starts[value_at..], first_cells }
    read_extracts(extracts, edit tags[..count], edit @extracts, edit extract_numbers[..count])
    read_values(value_cells, edit values)
    values.decode(edit codes)
    @assays.add(assays, value_cells, extract_numbers[..count], edit codes[..count])
  }

  used
}

// One of the file's columns, in a chunk of rows. `starts` begins at that column's first cell, so
// the number of a row's first cell picks out the row's cell in this column.
data Strip { text: [u8], starts: [u32], first_cells: [u32] }

// Returns where the row's cell starts and ends.
inline fn Strip.span(self, row: Size) -> (Int, Int) {
  at = Int(@first_cells[row])
  (@starts[at], Int(@starts[at + 1]) - 1)
}

fn Strip.cell(self, row: Size) -> [u8] {
  (start, end) = @span(row)
  @text[start..end]
}

inline fn Strip.tag(self, row: Size) -> Tag {
  (start, end) = @span(row)
  Tag.of(@text, start, end)
}

simd fn read_extracts(names: Strip, edit tags: [Tag], edit known: Spellings, edit numbers: [u32]) {
  for row in 0..tags.size { tags[row] = names.tag(row) }
  known.number_all(tags, row => names.cell(row), edit numbers)
}

simd fn read_values(cells: Strip, edit values: Numbers) {
  require cells.first_cells.size <= chunk_size

  for row in 0..cells.first_cells.size {
    (start, end) = cells.span(row)
    values.set(row, cells.text, start, end - Int(cells.text[max(end - 1, 0)] == '\r'))
  }
}

// Adds each row's result to its assay, and reads any value that wasn't short.
simd fn Assays.add(edit self, names: Strip, values: Strip, extracts: [u32], edit codes: [Code]) {
  require extracts.size == codes.size

  var row: Size = 0
  while row < codes.size {
    @switch_to(names.cell(row), names.tag(row))
    first = row
    row = @end_of_run(names, first + 1, codes.size)
    if codes[first..row].has(not_short) {
      for i in first..row {
        if codes[i] == not_short { codes[i] = @slow_code(values.cell(i)) }
      }
    }

    @run_extracts.extend(extracts[first..row])
    @run_codes.extend(codes[first..row])
  }
}

// Returns the first row from `from` on that doesn't name the latest assay in the same way.
inline fn Assays.end_of_run(self, names: Strip, from: Size, count: Size) -> Size {
  latest = @spellings.names.get(@latest_spelling)
  tag = @latest_tag
  for row in from..count {
    (start, end) = names.span(row)
    if end - start != latest.size { return row }
    if latest.size <= 16 {
      if Tag.of(names.text, start, start + latest.size) != tag { return row }
    } else if names.text[start..end] != latest {
      return row
    }
  }

  count
}

fn Assays.switch_to(edit self, cell: [u8], tag: Tag) {
  spelling = @spellings.find_or_add(cell, tag)
  if spelling == @by_spelling.size {
    number = with_name(cell, name => copy @by_name.get_or_insert(name, u32(@columns.size)))
    @by_spelling.push(number)
    if number == @columns.size {
      @columns.push(Series.new())
      @are_described.push(with_name(cell, name => @described.has(name)))
    }
  }

  if @by_spelling[spelling] != @latest { @end_run() }
  (@latest, @latest_spelling, @latest_tag) = (@by_spelling[spelling], spelling, tag)
}

fn Assays.slow_code(edit self, cell: [u8]) -> Code {
  var number = contents(cell)
  if @are_described[@latest] and sheet.after_inequality(number) is some(rest) {
    // Most of a screen's results can be like ">100", so they mustn't take more room than others.
    code = numbers.code_of_cell(rest)
    if code != not_short { return code }
    number = rest
  }

  @columns[@latest].long_code(number.to_float() else fail GaveUp {})
}

fn Assays.end_run(edit self) {
  if @run_codes.is_empty() { return }
  @columns[@latest].extend(@run_extracts, @run_codes)
  @run_extracts.clear()
  @run_codes.clear()
}

pub fn Scanner.finish(take self) -> Part {
  @assays.end_run()
  for name, number in @assays.by_name {
    description = @assays.described.of(name)
    if description.is_log
        and @assays.columns[number].values().any(value => description.refuses(value)) {
      fail GaveUp {}
    }
  }

  spelled = (take @extracts).into_names()
  var extracts = NameList.with_room_of(spelled)
  for number in 0..spelled.size() { with_name(spelled.get(number), name => extracts.push(name)) }

  Part.new(extracts, NameList.of(@assays.by_name), take @assays.columns)
}

// Removes any CR after a cell, and the quotes and the spaces around it.
fn contents(cell: [u8]) -> Str {
  bare = cell.strip_suffix("\r") else cell
  inside = if bare.starts_with("\"") { bare[1..bare.size - 1] } else { bare }
  unicode.trim(inside.utf8() else panic("its row was UTF-8"))
}

// Passes `f` the name that a cell spells.
fn with_name<R: Owned>(spelling: [u8], f: fn(Str) -> R) -> R {
  name = contents(spelling)
  if name.is_empty() { fail GaveUp {} }
  if name.has('"') { f(name.replace("\"\"", "\"")) } else { f(name) }
}
