import ./helpers { columns_of, rows_of }
import ./plain { Measurement, Table }

fn full_grid(side: Size) -> Table {
  names = List.filled_by(side, i => "n{i.zero_pad(3)}")
  row = List.filled_by(side, assay => Measurement { assay, value: F64(assay) })
  Table { extracts: names, assays: names, rows: List.filled(side, row) }
}

data Rows { fitted: List<List<Measurement>>, withheld: List<List<Measurement>> }

fn split_rows(known: Table, percent: Percent, seed: u64) -> Rows {
  names = Names { extracts: known.extracts, assays: known.assays }
  parts = split(columns_of(known.rows, known.assays.size), names, percent, seed)
  Rows {
    fitted: rows_of(parts.fitted, known.rows.size),
    withheld: rows_of(parts.withheld, known.rows.size),
  }
}

fn count(rows: [List<Measurement>]) -> Int { rows.sum(row => row.size) }

test "the split withholds the same pairs as the plain version" (percent: Percent, seed: u64) {
  parts = split_rows(full_grid(7), percent, seed)
  expect (parts.fitted, parts.withheld) == plain.split(full_grid(7), percent, seed)
}

test "each result ends up on exactly one side" (percent: Percent, seed: u64) {
  known = full_grid(5)
  parts = split_rows(known, percent, seed)
  for extract, row in known.rows {
    expect (parts.fitted[extract] + parts.withheld[extract]).sorted_by(each => each.assay) == row
  }
}

test "about the given share is withheld, and the seed picks which" {
  known = full_grid(100)
  expect count(split_rows(known, 0, 1).withheld) == 0
  expect 900 < count(split_rows(known, 10, 1).withheld) < 1100
  expect 4850 < count(split_rows(known, 50, 1).withheld) < 5150
  expect split_rows(known, 10, 1).withheld != split_rows(known, 10, 2).withheld
}

test "a pair stays on its side when the file grows" (percent: Percent, seed: u64) {
  before = split_rows(full_grid(4), percent, seed)
  after = split_rows(full_grid(6), percent, seed)
  for extract, row in before.withheld {
    expect after.withheld[extract].filter(each => each.assay < 4) == row
  }
}

test "the fitted side keeps no trace of the withheld values" (percent: Percent, seed: u64) {
  known = full_grid(7)
  names = Names { extracts: known.extracts, assays: known.assays }
  (fitted, _) = plain.split(known, percent, seed)
  expect split(columns_of(known.rows, 7), names, percent, seed).fitted == columns_of(fitted, 7)
}
