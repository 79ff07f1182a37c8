// Measures a model's error on the withheld results.
import parallel
import ./descriptions { Description }
import ./model { Model }
import ./series { Series }

// The root mean square errors over `count` results. `baseline` is the error of guessing each
// assay's mean, which the fit has to beat to be of any use.
pub data Errors { count: Size, fit: F64, baseline: F64 }

// `measured` is in the file's own units, and covers the assays that have fitted results. `scored`
// is in standard deviations, and covers those whose fitted results vary, unless they're small.
// `small_count` is how many withheld results the small assays have, whether or not they vary.
pub data Accuracy { measured: Errors?, scored: Errors?, small_count: Int }

// `withheld` is by assay.
pub fn measure(
  learned: Model,
  withheld: [Series],
  descriptions_by_assay: [Description],
) -> Accuracy {
  // The error in standard deviations counts all the results of the assays that it covers, and no
  // others.
  claim (result.scored?.count else 0)
    == range_list(0, withheld.size).sum(assay => scored_count(learned, withheld, assay))

  by_assay = parallel.filled_by(withheld.size, assay => {
    tally(learned, assay, withheld[assay], descriptions_by_assay[assay])
  })

  var measured = Tally {}, scored = Tally {}
  for done, (more_measured, more_scored) in by_assay {
    invariant scored.count
      == range_list(0, done).sum(assay => scored_count(learned, withheld, assay))

    measured.add(more_measured)
    scored.add(more_scored)
  }

  var small_count = 0
  for assay, column in withheld {
    if learned.scales[assay]?.is_small() == true { small_count += column.size() }
  }

  Accuracy { measured: measured.errors(), scored: scored.errors(), small_count }
}

spec fn scored_count(learned: Model, withheld: [Series], assay: Int) -> Int {
  if counts_in_deviations(learned, assay) { withheld.get(assay)?.size() else 0 } else { 0 }
}

// Says that the assay has at least five fitted results, and that they vary.
spec fn counts_in_deviations(learned: Model, assay: Int) -> Bool {
  learned.scales.get(assay) is some(some(scale)) and scale.count >= 5 and scale.has_scores()
}

// Adds up one assay's misses, as measured and in standard deviations.
simd fn tally(
  learned: Model,
  assay: Size,
  column: Series,
  description: Description,
) -> (Tally, Tally) {
  // Whatever a small assay's withheld results are, they add nothing in standard deviations.
  claim if not counts_in_deviations(learned, assay) { identical(result.1, Tally {}) }
  claim result.1.count == if counts_in_deviations(learned, assay) { column.size() } else { 0 }

  scale = learned.scales[assay] else return (Tally {}, Tally {})
  mean = description.to_file_units(scale.value(0.0))
  var measured = List<Miss>(), scored = List<Miss>()
  measured.reserve(column.size())
  scored.reserve(column.size())
  for i, value in column.values() {
    // Either all of the results so far count in standard deviations, or none does.
    invariant scored.size == if counts_in_deviations(learned, assay) { i } else { 0 }

    // Where nothing was learned, the estimate is the assay's mean, which is a score of 0.
    score = learned.score(column.extract(i), assay) else 0.0
    unlimited = description.to_file_units(scale.value(score))
    estimate = description.estimate(unlimited)
    as_measured = description.to_file_units(value)
    measured.push(Miss { fit: estimate - as_measured, baseline: mean - as_measured })
    if not scale.is_small() and scale.score(value) is some(actual) {
      limited_score = if description.is_beyond_limits(unlimited) {
        scale.score(description.to_fit_units(estimate)) else panic("the assay has scores")
      } else {
        score
      }

      scored.push(Miss { fit: limited_score - actual, baseline: -actual })
    }
  }

  (Tally.of(measured), Tally.of(scored))
}

data Miss { fit: F64, baseline: F64 }
data Tally { count: Size = 0, fit: Squares = Squares {}, baseline: Squares = Squares {} }

fn Tally.of(misses: [Miss]) -> Tally {
  Tally {
    count: misses.size,
    fit: Squares.of(misses, miss => miss.fit),
    baseline: Squares.of(misses, miss => miss.baseline),
  }
}

fn Tally.add(edit self, more: Tally) {
  @count += more.count
  @fit.add(more.fit)
  @baseline.add(more.baseline)
}

fn Tally.errors(self) -> Errors? {
  if @count == 0 { return none }
  Errors { count: @count, fit: @fit.root_mean(@count), baseline: @baseline.root_mean(@count) }
}

// A sum of squares, with each number in multiples of `unit`, which is the largest of them. That
// keeps it in range for very large and very small units.
data Squares { unit: F64 = 0.0, sum: F64 = 0.0 }

inline fn Squares.of(misses: [Miss], part: fn(Miss) -> F64) -> Squares {
  var unit = 0.0
  for miss in misses {
    if part(miss).abs() > unit { unit = part(miss).abs() }
  }

  Squares { unit, sum: misses.sum(miss => share(part(miss).abs(), unit).powi(2)) }
}

fn Squares.add(edit self, more: Squares) {
  unit = max(@unit, more.unit)
  @sum = @sum * share(@unit, unit).powi(2) + more.sum * share(more.unit, unit).powi(2)
  @unit = unit
}

// Unlike a plain division, this has an answer when both are zero or infinite.
fn share(size: F64, unit: F64) -> F64 {
  if size == unit { 1.0 } else { size / unit }
}

fn Squares.root_mean(self, count: Size) -> F64 { @unit * (@sum / F64(count)).sqrt() }
