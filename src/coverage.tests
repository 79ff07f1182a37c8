import ./helpers { columns_of, planted_rows }

test "coverage has exactly the tested pairs, whether they're few or many" (seed: u64) {
  rows = planted_rows(130, 3, each(0.0, 0.02, 0.5, 1.0), seed)
  for assay, covered in of_assays(columns_of(rows, 3), List.filled(3, Ignored.nothing()), 130) {
    for extract, row in rows {
      expect covered.has(extract) == row.any(each => each.assay == assay)
    }

    expect covered.extracts() == columns_of(rows, 3)[assay].extracts()
  }
}

test "a pair is tested even if its values were all ignored" (seed: u64) {
  rows = planted_rows(300, 1, each(0.0, 0.01, 0.5), seed)
  ignored_rows = planted_rows(300, 1, each(0.01, 0.5), ~seed)
  columns = columns_of(rows, 1)
  ignored = Ignored.of(columns_of(ignored_rows, 1)[0].extracts(), columns[0], 300)
  covered = of_assays(columns, [ignored], 300)[0]
  for extract in 0..300 {
    expect covered.has(extract) == (rows[extract].size + ignored_rows[extract].size > 0)
  }
}
