import ./helpers { columns_of, planted_rows }

test "it has exactly the tested pairs, whether they're few or many" (seed: u64) {
  rows = planted_rows(130, 3, each(0.0, 0.02, 0.5, 1.0), seed)
  for assay, covered in of_assays(columns_of(rows, 3), 130) {
    for extract, row in rows {
      expect covered.has(extract) == row.any(each => each.assay == assay)
    }
  }
}
