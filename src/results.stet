// Reads the chemists' file of results into a sparse table.
import csv
import unicode

// One extract's result in one assay. `assay` is a position in `Results.assays`.
pub data Measurement { assay: Size, value: F64 }

// `rows[i]` has the measurements of `extracts[i]`, in order of assay, with one for each pair that
// was tested. The names are sorted, so that nothing depends on the order of the file's lines.
pub data Results { extracts: List<Text>, assays: List<Text>, rows: List<List<Measurement>> }

pub type Problem = not_csv(csv.ErrorKind) | missing_column(Text) | blank_name | not_a_number(Text)

pub data BadLine { line: Int, problem: Problem }

pub fn BadLine.message(self) -> Text {
  reason: Text = match @problem {
    :not_csv(kind) => "{kind.message()}"
    :missing_column(name) => "the header has no column called {name}"
    :blank_name => "an extract or an assay has no name"
    :not_a_number(cell) =>
      "\"{cell}\" isn't a finite number (leave out the pairs that are untested)"
  }

  "line {@line}: {reason}"
}

// Reads CSV whose header has the columns extract, assay and value.
pub fn Results.parse(text: Str) -> Results {
  as_written = read_lines(text) catch csv.ParseError(e) {
    fail BadLine { line: e.line, problem: :not_csv(e.kind) }
  }

  tidy(as_written)
}

// The results in the file's order. Each Map gives a name's number, and `rows` is by extract.
type AsWritten {
  extracts: Map<Text, Size> = Map(),
  assays: Map<Text, Size> = Map(),
  rows: List<List<Measurement>> = [],
}

fn read_lines(text: Str) -> AsWritten {
  var reader = csv.named_reader(text, ',')
  reader.rename_columns(name => name.trim().lower_ascii())
  extract_at = find_column(reader, "extract")
  assay_at = find_column(reader, "assay")
  value_at = find_column(reader, "value")

  var file = AsWritten {}
  while reader.next() {
    extract_name = unicode.trim(reader.row[extract_at])
    assay_name = unicode.trim(reader.row[assay_at])
    if extract_name.is_empty() or assay_name.is_empty() {
      fail BadLine { line: reader.line, problem: :blank_name }
    }

    cell = reader.row[value_at].trim()
    value = finite_number(cell)
      else fail BadLine { line: reader.line, problem: :not_a_number(cell) }
    extract = number_of(edit file.extracts, extract_name)
    if extract == file.rows.size { file.rows.push([]) }
    file.rows[extract].push(Measurement { assay: number_of(edit file.assays, assay_name), value })
  }

  file
}

fn find_column(reader: csv.Reader, name: Str) -> Int {
  reader.names.find_where(column => column == name)
    else fail BadLine { line: reader.line, problem: :missing_column(name) }
}

fn finite_number(cell: Str) -> F64? {
  number = try cell.to_float()
  if number.is_finite() { number } else { none }
}

// Numbers names in the order that they first appear.
fn number_of(edit numbers: Map<Text, Size>, name: Str) -> Size {
  next = numbers.size
  numbers.get_or_insert(name, next)
}

fn tidy(file: AsWritten) -> Results {
  extracts = file.extracts.entry_list().sorted_by(entry => entry.key[..])
  assays = file.assays.entry_list().sorted_by(entry => entry.key[..])
  var sorted_position = List<Size>.filled(assays.size, 0)
  for position, entry in assays { sorted_position[entry.value] = position }

  rows = extracts.map(entry => {
    var row =
      file.rows[entry.value].map(each => Measurement { ..each, assay: sorted_position[each.assay] })
    row.sort_by_int(each => each.assay)
    merge_replicates(row)
  })

  Results {
    extracts: extracts.map(entry => entry.key),
    assays: assays.map(entry => entry.key),
    rows,
  }
}

// A pair that was measured several times gets the mean, so that it's withheld or fitted as a whole.
fn merge_replicates(sorted_row: [Measurement]) -> List<Measurement> {
  var merged = List<Measurement>()
  for replicates in sorted_row.chunks_by(each => each.assay) {
    // Unlike a sum, a running mean can't overflow, and it's exact if the values are all the same.
    var mean = replicates[0].value
    for i in 1..replicates.size { mean += replicates[i].value / F64(i + 1) - mean / F64(i + 1) }
    merged.push(Measurement { assay: replicates[0].assay, value: mean })
  }

  merged
}

pub fn count(rows: [List<Measurement>]) -> Int { rows.sum(row => row.size) }
