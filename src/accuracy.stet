// Measures a model's error on the withheld results.
import ./model { Model }
import ./series { Series }

// The root mean square errors over `count` results. `baseline` is the error of guessing each
// assay's mean, which the fit has to beat to be of any use.
pub data Errors { count: Size, fit: F64, baseline: F64 }

// `measured` is in the file's own units, and covers the assays that have fitted results. `scored`
// is in standard deviations, and covers those whose fitted results vary.
pub data Accuracy { measured: Errors?, scored: Errors? }

pub fn measure(learned: Model, withheld: [Series]) -> Accuracy {
  var measured = List<Miss>(), scored = List<Miss>()
  for assay, column in withheld {
    scale = learned.scales[assay] else continue
    for entry in column.entries {
      value = column.value(entry.code)

      // Where nothing was learned, the estimate is the assay's mean, which is a score of 0.
      estimate = learned.score(entry.extract, assay) else 0.0
      measured.push(Miss { fit: scale.value(estimate) - value, baseline: scale.value(0.0) - value })

      if scale.score(value) is some(actual) {
        scored.push(Miss { fit: estimate - actual, baseline: -actual })
      }
    }
  }

  Accuracy { measured: summarize(measured), scored: summarize(scored) }
}

data Miss { fit: F64, baseline: F64 }

fn summarize(misses: [Miss]) -> Errors? {
  if misses.is_empty() { return none }

  // Unlike a sum of squares, hypot stays in range for very large and very small units.
  weight = 1.0 / F64(misses.size).sqrt()
  var errors = Errors { count: misses.size, fit: 0.0, baseline: 0.0 }
  for miss in misses {
    errors.fit = errors.fit.hypot(weight * miss.fit)
    errors.baseline = errors.baseline.hypot(weight * miss.baseline)
  }

  errors
}
