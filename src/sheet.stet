// How the lines of a CSV file are read, and what can be wrong with one.
import csv
import unicode

pub type Problem =
  | not_csv(csv.ErrorKind)
  | missing_column(Text)
  | blank_name
  | not_a_number(Text)
  | no_logarithm(Text)
  | blank_assay
  | repeated_assay(Text)
  | unknown_word(cell: Text, choices: Text)
  | not_finite(noun: Text, cell: Text)
  | min_above_max
  | log_max_not_positive
  | bounds_out_of_order

pub data BadLine { line: Int, problem: Problem }

pub fn BadLine.message(self) -> Text {
  reason: Text = match @problem {
    :not_csv(kind) => "{kind.message()}"
    :missing_column(name) => "the header has no column called {name}"
    :blank_name => "an extract or an assay has no name"
    :not_a_number(cell) =>
      "\"{cell}\" isn't a finite number (leave out the pairs that are untested)"
    :no_logarithm(cell) => "\"{cell}\" isn't above zero, as the values of a log assay have to be"
    :blank_assay => "the assay has no name"
    :repeated_assay(name) => "\"{name}\" is already described"
    :unknown_word(cell, choices) => "\"{cell}\" isn't {choices}"
    :not_finite(noun, cell) => "the {noun} \"{cell}\" isn't a finite number"
    :min_above_max => "the min is above the max"
    :log_max_not_positive => "the max of a log assay has to be above zero"
    :bounds_out_of_order => "the ignore_below is above the ignore_above"
  }

  "line {@line}: {reason}"
}

pub fn text_of(bytes: [u8]) -> Str {
  bytes.utf8() else {
    at = bytes.split('\n').list().find_where(line => line.utf8() is none)
      else panic("some line isn't UTF-8")
    fail BadLine { line: at + 1, problem: :not_csv(:invalid_utf8) }
  }
}

// The headings are as they were written, without the spaces around them.
pub data Header { line: Int, headings: List<Text> }

// Reads the header as a row, since the library's named readers let no two columns share a name.
pub fn Header.read(edit reader: csv.Reader) -> Header {
  headings: List<Text> = if next_row(edit reader) {
    reader.row.map(name => copy unicode.trim(name))
  } else {
    []
  }

  reader.max_cells = headings.size
  Header { line: reader.line, headings }
}

// Returns the position of a column that may be left out.
pub fn Header.find(self, name: Str) -> Size? {
  if @headings.count(heading => heading.equals_no_case_ascii(name)) > 1 {
    fail BadLine { line: @line, problem: :not_csv(:duplicate_column) }
  }

  @headings.find_where(heading => heading.equals_no_case_ascii(name))
}

pub fn Header.position(self, name: Str) -> Size {
  @find(name) else fail BadLine { line: @line, problem: :missing_column(name) }
}

// Returns the headings that aren't blank, and aren't at any of these positions.
pub fn Header.besides(self, positions: [Size]) -> List<Text> {
  var others = List<Text>()
  for at, heading in @headings {
    if not heading.is_empty() and not positions.has(at) { others.push(heading) }
  }

  others
}

// Moves on to the next row, if there is one. It has to have a cell for each heading.
pub fn Header.read_row(self, edit reader: csv.Reader) -> Bool {
  if not next_row(edit reader) { return false }
  if reader.row.size < @headings.size {
    fail BadLine { line: reader.line, problem: :not_csv(:wrong_cell_count) }
  }

  true
}

fn next_row(edit reader: csv.Reader) -> Bool {
  reader.next() catch e {
    kind: csv.ErrorKind = if e.kind is :too_many_cells { :wrong_cell_count } else { e.kind }
    fail BadLine { line: e.line, problem: :not_csv(kind) }
  }
}

pub fn finite_number(cell: Str) -> F64? {
  number = try cell.to_float()
  if number.is_finite() { number } else { none }
}

// Returns what follows the sign in a cell such as ">100" or "< 0.5".
pub fn after_inequality(cell: Str) -> Str? {
  unicode.trim(try (cell.strip_prefix(">") else cell.strip_prefix("<")))
}
