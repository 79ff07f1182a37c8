fn full_grid(side: Size) -> Results {
  names = List.filled_by(side, i => "n{i.zero_pad(3)}")
  row = List.filled_by(side, assay => Measurement { assay, value: F64(assay) })
  Results { extracts: names, assays: names, rows: List.filled(side, row) }
}

test "each result ends up on exactly one side" (percent: Percent, seed: u64) {
  known = full_grid(5)
  parts = split(known, percent, seed)
  for extract, row in known.rows {
    expect (parts.fitted[extract] + parts.withheld[extract]).sorted_by(each => each.assay) == row
  }
}

test "about the given share is withheld, and the seed picks which" {
  known = full_grid(100)
  expect results.count(split(known, 0, 1).withheld) == 0
  expect 900 < results.count(split(known, 10, 1).withheld) < 1100
  expect 4850 < results.count(split(known, 50, 1).withheld) < 5150
  expect split(known, 10, 1).withheld != split(known, 10, 2).withheld
}

test "a pair stays on its side when the file grows" (percent: Percent, seed: u64) {
  before = split(full_grid(4), percent, seed)
  after = split(full_grid(6), percent, seed)
  for extract, row in before.withheld {
    expect after.withheld[extract].filter(each => each.assay < 4) == row
  }
}
