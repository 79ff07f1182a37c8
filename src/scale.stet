// Assays have their own units, so the fit works on scores. A result's score is how many standard
// deviations it is above its assay's mean.
import parallel
import ./series { Series }

// `mean` and `deviation` are in multiples of `unit`, which is the largest magnitude among the
// assay's values. That keeps every sum and square in range, however large or small the values are.
// `count` is how many values there were.
pub type Scale { pub readonly count: Size, unit: F64, mean: F64, deviation: F64 }

// The most results that a small assay has.
pub const largest_small_count = 4

// Returns each assay's scale, or none for an assay that has no results.
pub fn of_assays(columns: [Series]) -> List<Scale?> {
  parallel.map(columns, column => Scale.of_values(column.values()))
}

simd fn Scale.of_values(take values: List<F64>) -> Scale? {
  if values.is_empty() { return none }
  count = values.size
  var unit = 0.0
  for value in values { unit = max(unit, value.abs()) }
  if unit == 0.0 { return Scale { count, unit: 1.0, mean: 0.0, deviation: 0.0 } }

  for edit value in values { value /= unit }
  mean = values.sum() / F64(count)
  if values.all(value => (value - values[0]).abs() <= series.rounding_error) {
    return Scale { count, unit, mean, deviation: 0.0 }
  }

  variance = values.sum(value => (value - mean).powi(2)) / F64(count)
  Scale { count, unit, mean, deviation: variance.sqrt() }
}

// An assay whose results are all the same has no scores, since it can't tell extracts apart.
pub fn Scale.has_scores(self) -> Bool { @deviation > 0.0 }

// A few results can lie close together by chance, so their deviation is no measure of an error.
pub fn Scale.is_small(self) -> Bool { @count <= largest_small_count }

pub fn Scale.score(self, value: F64) -> F64? {
  if @has_scores() { (value / @unit - @mean) / @deviation } else { none }
}

// Returns each value's score, as the fit takes it.
pub simd fn Scale.scores(self, values: [F64]) -> List<F32> {
  require @has_scores()

  values.map(value => F32((value / @unit - @mean) / @deviation))
}

// Turns a score back into the assay's own units.
pub fn Scale.value(self, score: F64) -> F64 { (@mean + score * @deviation) * @unit }
