import ./descriptions { Descriptions }
import ./factors { Factors }
import ./groups { Groups }
import ./helpers { columns_of }
import ./plain { Measurement }
import ./scale

fn only(first: F32) -> Factors {
  var found = [F32(0); 16]
  found[0] = first
  found
}

fn row(cells: [(Size, F64)]) -> List<Measurement> {
  cells.map(((assay, value)) => Measurement { assay, value })
}

// With an even number of extracts, assay 0 has a mean of 20 and a deviation of 10. Assay 1 is
// always 5, and assay 2 has no results.
fn model_of(extract_count: Size) -> Model {
  rows = List.filled_by(extract_count, i => row([(0, [10.0, 30.0][i % 2]), (1, 5.0)]))
  fitted = columns_of(rows, 3)
  scales = scale.of_assays(fitted)
  groups = Groups.of(fitted, extract_count, scales)
  var extracts = List<Factors?>.filled(extract_count, none)
  extracts[0] = only(2.0)
  Model { scales, groups, extracts, assays: [only(0.5), none, none] }
}

// Describes the three assays, given the first one's and the second one's cells for min and max.
fn limited(first: Str, second: Str) -> List<Description> {
  described = Descriptions.parse("assay,min,max\n0,{first}\n1,{second}")
  List.filled_by(3, assay => described.of("{assay}"))
}

fn defaults() -> List<Description> { limited(",", ",") }

fn matches(errors: Errors?, count: Size, fit_squares: F64, baseline_squares: F64) -> Bool {
  errors is some(found)
    and found.count == count
    and (found.fit - (fit_squares / F64(count)).sqrt()).abs() < 1e-9
    and (found.baseline - (baseline_squares / F64(count)).sqrt()).abs() < 1e-9
}

test "the errors match sums that were worked out by hand" {
  // The estimates are 30, 5 and none for the first extract, and 20 for the second.
  withheld = columns_of([row([(0, 34.0), (1, 7.0), (2, 99.0)]), row([(0, 17.0)])], 3)
  found = measure(model_of(6), withheld, defaults())
  expect matches(found.measured, 3, 16.0 + 4.0 + 9.0, 196.0 + 4.0 + 9.0)
  expect matches(found.scored, 2, 0.16 + 0.09, 1.96 + 0.09)
  expect found.small_count == 0

  // With four fitted results, both assays are small, though only one of them varies.
  expect measure(model_of(4), withheld, defaults())
    == Accuracy { ..found, scored: none, small_count: 3 }
}

test "limits hold for the fit's estimates in both rows, but not for the mean or the results" {
  // The estimates of 30 and 5 become 28 and 6, and the second extract's 20 becomes 21.
  withheld = columns_of([row([(0, 34.0), (1, 7.0)]), row([(0, 17.0)])], 3)
  found = measure(model_of(6), withheld, limited("21,28", "6,"))
  expect matches(found.measured, 3, 36.0 + 1.0 + 16.0, 196.0 + 4.0 + 9.0)
  expect matches(found.scored, 2, 0.36 + 0.16, 1.96 + 0.09)
}

test "with nothing to compare, there's no error rather than an error of zero" {
  withheld = columns_of([row([(2, 1.0)]), []], 3)
  expect measure(model_of(6), withheld, defaults())
    == Accuracy { measured: none, scored: none, small_count: 0 }
}

test "extreme units neither overflow nor vanish" {
  size = each(1e300, 1e-300)
  errors = Tally.of(List.filled(4, Miss { fit: size, baseline: -size })).errors()
  expect errors is some(found) and (found.fit / size - 1.0).abs() < 1e-9
}

test "tallies add up to the plain version's error, even with misses of zero or infinity" {
  sizes = [0.0, 1e-300, -2.5, 1.7e308, F64.infinity()]
  for a in sizes {
    for b in sizes {
      var total = Tally {}
      for added in [[a, a], [a, b], [b, b]] {
        total.add(Tally.of(added.map(size => Miss { fit: size, baseline: 0.0 })))
      }

      expected = plain.root_mean_square([a, a, a, b, b, b])
      found = total.errors() else panic("there are misses")
      expect found.fit == expected or (found.fit / expected - 1.0).abs() < 1e-14
      expect found.baseline == 0.0
    }
  }
}
