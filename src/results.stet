// Reads the chemists' file of results into a sparse table.
part joining

import csv
import parallel
import unicode
import ./names { NameList }
import ./series { Series }

// The names are sorted, so that their numbers don't depend on the order of the file's lines.
pub data Names { extracts: List<Text>, assays: List<Text> }

// Says that a name stands for just one extract, or just one assay.
pub spec fn Names.are_different(self) -> Bool {
  names.are_different(@extracts) and names.are_different(@assays)
}

// `columns[i]` has the results of `names.assays[i]`, in order of extract.
pub type Results { pub readonly names: Names, pub readonly columns: List<Series> }
  // No pair of names has two results.
  claim @names.are_different() and @columns.size == @names.assays.size
  claim every column in @columns { column.is_merged() }

pub spec fn Results.has_pair(self, extract: Str, assay: Str) -> Bool {
  any a, column in @columns {
    @names.assays[a] == assay and any number: u32 {
      column.has(number) and @names.extracts.get(number) == extract
    }
  }
}

pub fn Results.untested_count(self) -> Int {
  @names.extracts.size * @names.assays.size - series.count(@columns)
}

pub fn Results.take_apart(take self) -> (Names, List<Series>) { (take @names, take @columns) }

pub type Problem = not_csv(csv.ErrorKind) | missing_column(Text) | blank_name | not_a_number(Text)

pub data BadLine { line: Int, problem: Problem }

pub fn BadLine.message(self) -> Text {
  reason: Text = match @problem {
    :not_csv(kind) => "{kind.message()}"
    :missing_column(name) => "the header has no column called {name}"
    :blank_name => "an extract or an assay has no name"
    :not_a_number(cell) =>
      "\"{cell}\" isn't a finite number (leave out the pairs that are untested)"
  }

  "line {@line}: {reason}"
}

// Reads CSV whose header has the columns extract, assay and value.
pub fn Results.parse(text: Str) -> Results {
  as_written = read_lines(text) catch csv.ParseError(e) {
    kind: csv.ErrorKind = if e.kind is :too_many_cells { :wrong_cell_count } else { e.kind }
    fail BadLine { line: e.line, problem: :not_csv(kind) }
  }

  join_parts([as_written])
}

// The results in a stretch of the file, in its order. A name's position is its number in `columns`.
// An extract may have several, if it was spelled in several ways.
pub type Part { extracts: NameList, assays: NameList, columns: List<Series> }
  claim @extracts.is_utf8() and @assays.is_utf8()

pub fn Part.new(
  take extracts: NameList,
  take assays: NameList,
  take columns: List<Series>,
) -> Part {
  proved require extracts.is_utf8() and assays.is_utf8()

  Part { extracts, assays, columns }
}

spec fn Part.has_pair(self, extract: Str, assay: Str) -> Bool {
  any a, column in @columns {
    @assays.has_at(a, assay)
      and any number: u32 { column.has(number) and @extracts.has_at(number, extract) }
  }
}

// How many cells a row has, and which of them matter.
pub data Layout { cell_count: Size, extract_at: Size, assay_at: Size, value_at: Size }

// Reads the header as a row, since the library's named readers let no two columns share a name.
fn Layout.of(edit reader: csv.Reader) -> Layout {
  headings: List<Text> = if reader.next() {
    reader.row.map(name => unicode.trim(name).lower_ascii())
  } else {
    []
  }

  Layout {
    cell_count: headings.size,
    extract_at: find_column(headings, "extract", reader.line),
    assay_at: find_column(headings, "assay", reader.line),
    value_at: find_column(headings, "value", reader.line),
  }
}

// Returns none unless the line is a whole header that `Results.parse` accepts.
pub fn Layout.of_header(line: [u8]) -> Layout? {
  var reader = csv.reader(try line.utf8(), ',')
  Layout.of(edit reader) catch _ { return none }
}

fn read_lines(text: Str) -> Part {
  var reader = csv.reader(text, ',')
  Layout { cell_count, extract_at, assay_at, value_at } = Layout.of(edit reader)
  reader.max_cells = cell_count
  var extracts = Map<Text, Size>(), assays = Map<Text, Size>(), columns = List<Series>()
  while reader.next() {
    if reader.row.size < cell_count {
      fail BadLine { line: reader.line, problem: :not_csv(:wrong_cell_count) }
    }

    extract_name = unicode.trim(reader.row[extract_at])
    assay_name = unicode.trim(reader.row[assay_at])
    if extract_name.is_empty() or assay_name.is_empty() {
      fail BadLine { line: reader.line, problem: :blank_name }
    }

    cell = unicode.trim(reader.row[value_at])
    value = finite_number(cell)
      else fail BadLine { line: reader.line, problem: :not_a_number(cell) }
    assay = number_of(edit assays, assay_name)
    if assay == columns.size { columns.push(Series.new()) }
    code = columns[assay].long_code(value)
    extract = u32(number_of(edit extracts, extract_name))
    columns[assay].extend([extract], [code])
  }

  Part { extracts: NameList.of(extracts), assays: NameList.of(assays), columns }
}

fn find_column(headings: [Text], name: Str, line: Int) -> Int {
  if headings.count(heading => heading == name) > 1 {
    fail BadLine { line, problem: :not_csv(:duplicate_column) }
  }

  headings.find_where(heading => heading == name)
    else fail BadLine { line, problem: :missing_column(name) }
}

fn finite_number(cell: Str) -> F64? {
  number = try cell.to_float()
  if number.is_finite() { number } else { none }
}

// Numbers names in the order that they first appear.
fn number_of(edit numbers: Map<Text, Size>, name: Str) -> Size {
  next = numbers.size
  numbers.get_or_insert(name, next)
}
