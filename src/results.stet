// Reads the chemists' file of results into a sparse table.
part joining, joining_proof

import csv
import parallel
import unicode
import ./blanks
import ./descriptions { Description, Descriptions }
import ./ignoring { Ignored }
import ./names { NameList }
import ./series { Series }
import ./sheet { BadLine, Header }

// The names are sorted, so that their numbers don't depend on the order of the file's lines.
pub data Names { extracts: List<Text>, assays: List<Text> }

// Says that a name stands for just one extract, or just one assay.
pub spec fn Names.are_different(self) -> Bool {
  names.are_different(@extracts) and names.are_different(@assays)
}

// `columns[i]` has the results of `names.assays[i]`, in order of extract. For a log assay, they're
// logarithms. `ignored[i]` has that assay's other tested pairs.
pub type Results {
  pub readonly names: Names,
  pub readonly columns: List<Series>,
  pub readonly ignored: List<Ignored>,
}
  // No pair of names has two results.
  claim @names.are_different() and @columns.size == @names.assays.size
  claim @ignored.size == @columns.size
  claim every column in @columns { column.is_merged() }

  // Nor does a pair that has one count as having only ignored values.
  claim every assay, column in @columns {
    every extract in @ignored[assay].extracts { not column.has(extract) }
  }

// Says that the pair was tested, whether or not it has a result.
pub spec fn Results.has_pair(self, extract: Str, assay: Str) -> Bool {
  any a, column in @columns {
    @names.assays[a] == assay and any number: u32 {
      (column.has(number) or @ignored[a].extracts.has(number))
        and @names.extracts.get(number) == extract
    }
  }
}

spec fn Results.has_result(self, extract: Str, assay: Str) -> Bool {
  any a, column in @columns {
    @names.assays[a] == assay and any number: u32 {
      column.has(number) and @names.extracts.get(number) == extract
    }
  }
}

pub fn Results.untested_count(self) -> Int {
  @names.extracts.size * @names.assays.size - series.count(@columns) - ignoring.pair_count(@ignored)
}

// Counts the ignored lines of each assay that had some.
pub fn Results.ignored_counts(self) -> Map<Text, Size> {
  var counts = Map<Text, Size>()
  for assay, each in @ignored {
    if each.line_count > 0 { counts[@names.assays[assay]] = each.line_count }
  }

  counts
}

pub fn Results.take_apart(take self) -> (Names, List<Series>, List<Ignored>) {
  (take @names, take @columns, take @ignored)
}

pub type NotUtf8 {}

// Reads a whole file of CSV, whose header has the columns extract, assay and value. It's slower
// than the scanner, but says what's wrong with a bad one.
pub fn Results.parse(take file: List<u8>, described: Descriptions) -> Results {
  blanks.erase_rows(edit file)
  join_parts([read_lines(file.utf8() else fail NotUtf8 {}, described)], described)
}

// The results in a stretch of the file, in its order. A name's position is its number in `columns`.
// An extract may have several, if it was spelled in several ways.
pub type Part { extracts: NameList, assays: NameList, columns: List<Series> }
  claim @extracts.is_utf8() and @assays.is_utf8()

pub fn Part.new(
  take extracts: NameList,
  take assays: NameList,
  take columns: List<Series>,
) -> Part {
  proved require extracts.is_utf8() and assays.is_utf8()

  Part { extracts, assays, columns }
}

// How many cells a row has, and which of them matter.
pub data Layout { cell_count: Size, extract_at: Size, assay_at: Size, value_at: Size }

fn Layout.of(header: Header) -> Layout {
  Layout {
    cell_count: header.headings.size,
    extract_at: header.position("extract"),
    assay_at: header.position("assay"),
    value_at: header.position("value"),
  }
}

// Returns none unless the line is a whole header that `Results.parse` accepts. Any byte order mark
// counts as part of a heading, since the line comes after the file's own.
pub fn Layout.of_header(line: [u8]) -> Layout? {
  var reader = csv.reader_with_blank_lines(try line.utf8(), ',')
  Layout.of(Header.read(edit reader)) catch _ { return none }
}

fn read_lines(text: Str, described: Descriptions) -> Part {
  var reader = csv.reader(text, ',')
  header = Header.read(edit reader)
  Layout { extract_at, assay_at, value_at, .. } = Layout.of(header)
  var extracts = Map<Text, Size>(), assays = Map<Text, Size>(), columns = List<Series>()
  while header.read_row(edit reader) {
    extract_name = unicode.trim(reader.row[extract_at])
    assay_name = unicode.trim(reader.row[assay_at])
    if extract_name.is_empty() or assay_name.is_empty() {
      fail BadLine { line: reader.line, problem: :blank_name }
    }

    cell = unicode.trim(reader.row[value_at])
    number = if described.has(assay_name) { sheet.after_inequality(cell) else cell } else { cell }
    value = sheet.finite_number(number)
      else fail BadLine { line: reader.line, problem: :not_a_number(cell) }
    if value <= 0.0 and described.of(assay_name).refuses(value) {
      fail BadLine { line: reader.line, problem: :no_logarithm(cell) }
    }

    assay = number_of(edit assays, assay_name)
    if assay == columns.size { columns.push(Series.new()) }
    code = columns[assay].long_code(value)
    extract = u32(number_of(edit extracts, extract_name))
    columns[assay].extend([extract], [code])
  }

  Part { extracts: NameList.of(extracts), assays: NameList.of(assays), columns }
}

// Numbers names in the order that they first appear.
fn number_of(edit numbers: Map<Text, Size>, name: Str) -> Size {
  next = numbers.size
  numbers.get_or_insert(name, next)
}
