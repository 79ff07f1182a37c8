import random
import ./helpers { columns_of, coverage_of }
import ./plain { Measurement }

// Nothing is withheld, and every assay is shown.
fn listed(rows: [List<Measurement>], assay_count: Size) -> List<Size> {
  tested = coverage_of(rows, assay_count, rows.size)
  shown = List<Size>.filled_by(assay_count, i => i).reversed()
  among(shown, standings(columns_of(rows, assay_count), tested), tested, rows.size)
}

// The last ten of the screen's extracts get the retest.
fn is_retest_listed(screen: [F64]) -> Bool {
  rows = List.filled_by(screen.size, i => {
    var row: List<Measurement> = [Measurement { assay: 0, value: screen[i] }]
    if i >= screen.size - 10 { row.push(Measurement { assay: 1, value: F64(i) }) }
    row
  })

  listed(rows, 2) == [1]
}

test "a result is extreme if it's beyond three quarters, but not if it's tied, even by rounding" {
  (sign, unit) = (each(1.0, -1.0), each(1e-300, 1.0, 1e307))
  for (misses, last_miss, hit, is_listed) in [
    (30, 1.0, 2.0, true),
    (29, 1.0, 2.0, false),
    (30, 2.0, 2.0, false),
    (33, 2.0, 2.0, false),
    (34, 2.0, 2.0, true),
    (30, 1.5, 1.50000000001, true),
    (30, 1.5, 1.5000000000000004, false),
  ] {
    screen = List.filled(misses - 1, 0.0) + [last_miss] + List.filled(10, hit)
    expect is_retest_listed(screen.map(value => sign * unit * value)) == is_listed
  }
}

test "retests are found as the plain version finds them, among more than 64 assays of any size" {
  var rng = random.new(each(1..=3)), rows = List.filled(each(60, 1500), List<Measurement>())
  for assay in 0..140 {
    // The first few are screens, which rank the first 60 extracts in turn from their own starts.
    (first, count) = (rng.below(60), if assay < 5 { 60 } else { 9 + rng.below(4) })
    for rank in 0..count {
      rows[(first + rank) % 60].push(Measurement { assay, value: F64(rank) })
    }
  }

  expected = List<Size>.filled_by(140, i => i).filter(i => plain.is_run_on_extremes(rows, i, 140))
  expect listed(rows, 140) == expected and 20 < expected.size < 120
}
