// Reads rows of CSV quickly. It gives up on anything that's wrong with them, without saying what,
// and leaves that to the csv library.
import masks
import unicode
import ./numbers
import ./results { Layout, Part }
import ./series { Code, Entry, Series }
import ./spellings { Name, Place, Spellings }

pub type GaveUp {}

// A line is searched this many bytes at a time.
const block_size = 64

// How many bytes have to be readable after the rows. What they are doesn't matter.
pub const margin = block_size + spellings.margin

const cell_end = ascii_set(",\"\r\n")

// Rows are split this many at a time, and then their extracts are looked up together, so that the
// waits for memory overlap.
const rows_at_once = 128

data Row { extract: Name, assay: u32, code: Code }

// `run` has the latest results, which are all in `run_assay`. Gathering them there lets a column be
// allocated at its exact size, if the file goes assay by assay.
pub type Scanner {
  layout: Layout,
  extracts: Spellings = Spellings.new(),
  assays: Assays = Assays {},
  columns: List<Series> = [],
  run: List<Entry> = [],
  run_assay: u32 = 0,
}

// All spellings of an assay get the same number, so that replicates stay in the file's order.
// `latest` and `latest_place` are for the one that was named last.
type Assays {
  spellings: Spellings = Spellings.new(),
  by_spelling: List<u32> = [],
  by_name: Map<Text, u32> = Map(),
  latest: u32 = 0,
  latest_place: Place = 0,
}

pub fn Scanner.new(layout: Layout) -> Scanner { Scanner { layout } }

// Reads the whole rows in `text[..size]`, and returns where the last of them ends.
pub fn Scanner.add_rows(edit self, text: [u8], size: Size) -> Size {
  require size + margin <= text.size

  end = (text[..size].find_last('\n') else return 0) + 1
  if text[..end].utf8() is none { fail GaveUp {} }

  var rows = [Row { extract: Name { start: 0, size: 0, hash: 0 }, assay: 0, code: 0 }; rows_at_once]
  var starts = List<Size>.filled(@layout.cell_count + 1, 0), at: Size = 0
  loop {
    (count, next) = @split_rows(text, at, end, edit starts, edit rows)
    @store_rows(text, rows[..count])
    if count < rows_at_once { return next }
    at = next
  }
}

// Fills as much of `rows` as it can from `text[start..end]`, and returns how many it filled and
// where it stopped. In `starts`, cell i is from `starts[i]` up to the byte before `starts[i + 1]`.
simd fn Scanner.split_rows(
  edit self,
  text: [u8],
  start: Size,
  end: Size,
  edit starts: [Size],
  edit rows: [Row; rows_at_once],
) -> (Size, Size) {
  require end + margin <= text.size

  Layout { extract_at, assay_at, value_at, .. } = @layout
  var at = start, count: Size = 0
  while at < end and count < rows_at_once {
    next = split_simple_row(text, at, edit starts) else {
      if text[at] == '\n' or text[at..end].starts_with("\r\n") {
        at += 1
        continue
      }

      split_any_row(text[..end], at, edit starts) else break
    }

    extract = Name.of(text, starts[extract_at], starts[extract_at + 1] - 1)
    @extracts.prefetch_slot(extract)

    (assay_start, assay_end) = (starts[assay_at], starts[assay_at + 1] - 1)
    if not @assays.spellings.matches(
      @assays.latest_place,
      text,
      assay_start,
      assay_end - assay_start,
    ) {
      @switch_assay(text, assay_start, assay_end)
    }

    assay = @assays.latest
    (value_start, value_end) = (starts[value_at], starts[value_at + 1] - 1)
    code = numbers.short_code(text, value_start, value_end)
      else @code_of_any_cell(assay, text[value_start..value_end])
    rows[count] = Row { extract, assay, code }
    (at, count) = (next, count + 1)
  }

  (count, at)
}

simd fn Scanner.store_rows(edit self, text: [u8], rows: [Row]) {
  for row in rows { @extracts.prefetch_record(row.extract) }
  for row in rows {
    if row.assay != @run_assay {
      @end_run()
      @run_assay = row.assay
    }

    place = @extracts.find_or_add(text, row.extract)
    @run.push(Entry { extract: @extracts.number_at(place), code: row.code })
  }
}

// Splits a row that fits in a block and has no quotes, and returns where the next begins. Returns
// none for any other row.
inline fn split_simple_row(text: [u8], at: Size, edit starts: [Size]) -> Size? {
  block = text[at..at + block_size]
  size = masks.first_set_bit(masks.bitmask_x64(k => block[k] == '\n'))
  if size == block_size { return none }
  in_line = (u64(1) << size) - 1
  var commas = masks.bitmask_x64(k => block[k] == ',') & in_line
  odd = masks.bitmask_x64(k => (block[k] == '"') | (block[k] == '\r')) & in_line
  if commas.count_ones() != starts.size - 2 { return none }

  var cells_size = size
  if odd != 0 {
    if masks.first_set_bit(odd) != size - 1 or block[size - 1] != '\r' { return none }
    cells_size -= 1
  }

  starts[0] = at
  for i in 1..starts.size - 1 {
    starts[i] = at + masks.first_set_bit(commas) + 1
    commas = masks.clear_first_set_bit(commas)
  }

  starts[starts.size - 1] = at + cells_size + 1
  at + size + 1
}

// Splits a row of a text that ends in LF, and returns where the next begins. Returns none if the
// text ends inside quotes. A cell keeps its quotes.
fn split_any_row(text: [u8], start: Size, edit starts: [Size]) -> Size? {
  var at = start
  for i in 0..starts.size - 1 {
    if i > 0 {
      if text[at] != ',' { fail GaveUp {} }
      at += 1
    }

    starts[i] = at
    if text[at] != '"' { at += text[at..].find_in_or_end(cell_end) }

    // A doubled quote looks like two quoted stretches in a row.
    while text[starts[i]] == '"' and text[at] == '"' { at += 2 + try text[at + 1..].find('"') }
  }

  starts[starts.size - 1] = at + 1
  if text[at] == '\r' { at += 1 }
  if text[at] != '\n' { fail GaveUp {} }
  at + 1
}

simd fn Scanner.switch_assay(edit self, text: [u8], start: Size, end: Size) {
  place = @assays.spellings.find_or_add(text, Name.of(text, start, end))
  spelling = @assays.spellings.number_at(place)
  if spelling == @assays.by_spelling.size {
    number = @assays.by_name.get_or_insert(name_of(text[start..end]), u32(@columns.size))
    @assays.by_spelling.push(number)
    if number == @columns.size { @columns.push(Series {}) }
  }

  (@assays.latest, @assays.latest_place) = (@assays.by_spelling[spelling], place)
}

fn Scanner.end_run(edit self) {
  if @run.is_empty() { return }
  edit entries = @columns[@run_assay].entries
  if entries.is_empty() { entries.reserve_exact(@run.size) }
  entries.extend(@run)
  @run.clear()
}

fn Scanner.code_of_any_cell(edit self, assay: u32, cell: [u8]) -> Code {
  value = inside_quotes(cell).trim().to_float() else fail GaveUp {}
  @columns[assay].long_code(value)
}

fn inside_quotes(cell: [u8]) -> [u8] {
  if cell.starts_with("\"") { cell[1..cell.size - 1] } else { cell }
}

pub fn Scanner.finish(take self) -> Part {
  @end_run()
  extracts = @extracts.all().map(spelling => name_of(spelling))
  Part { extracts, assays: @assays.by_name.keys(), columns: take @columns }
}

fn name_of(spelling: [u8]) -> Text {
  cell = inside_quotes(spelling).utf8() else panic("its row was UTF-8")
  name = unicode.trim(cell).replace("\"\"", "\"")
  if name.is_empty() { fail GaveUp {} }
  name
}
