// Made-up results for tests.
import random
import ./plain { Measurement, Table }
import ./results { Results }
import ./series { Entry, Series }

// Each pair is tested with the given chance. Its value is the product of two hidden numbers for
// the extract with two for the assay, plus an offset for the assay.
pub fn planted_rows(
  extract_count: Size,
  assay_count: Size,
  chance: F64,
  seed: u64,
) -> List<List<Measurement>> {
  var rng = random.new(seed)
  assays = List.filled_by(assay_count, _ => (rng.normal(), rng.normal(), 10.0 * rng.normal()))
  List.filled_by(extract_count, _ => {
    (a, b) = (rng.normal(), rng.normal())
    var row = List<Measurement>()
    for assay, (x, y, offset) in assays {
      if rng.chance(chance) {
        row.push(Measurement { assay, value: a * x + b * y + offset })
      }
    }

    row
  })
}

// Tests are easier to read with a row for each extract, but the code keeps a column for each assay.
pub fn columns_of(rows: [List<Measurement>], assay_count: Size) -> List<Series> {
  var columns = List.filled(assay_count, Series {})
  for extract, row in rows {
    for each in row {
      code = columns[each.assay].long_code(each.value)
      columns[each.assay].entries.push(Entry { extract: u32(extract), code })
    }
  }

  columns
}

pub fn rows_of(columns: [Series], extract_count: Size) -> List<List<Measurement>> {
  var rows = List.filled(extract_count, List<Measurement>())
  for assay, column in columns {
    expect column.entries.is_sorted_by(entry => entry.extract)
    for entry in column.entries {
      rows[entry.extract].push(Measurement { assay, value: column.value(entry.code) })
    }
  }

  rows
}

pub fn table_of(known: Results) -> Table {
  rows = rows_of(known.columns, known.names.extracts.size)
  Table { extracts: known.names.extracts, assays: known.names.assays, rows }
}
