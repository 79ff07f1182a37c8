import ./helpers { columns_of, planted_rows }
import ./plain

test "groups link just the pairs that a plain search does" (seed: u64) {
  for chance in [0.03, 0.08, 0.15] {
    rows = planted_rows(24, 16, chance, seed)
    columns = columns_of(rows, 16)
    found = Groups.of(columns, 24, scale.of_assays(columns))
    expected = plain.linked_assays(rows, 16)
    for extract in 0..24 {
      for assay in 0..16 {
        expect found.link(extract, assay) == expected[extract].has(assay)
      }
    }

    expect found.count == Set.of(expected.filter(assays => not assays.is_empty())).size
  }
}
