// Finds the assays that were run only on another's extremes, such as a retest of a screen's hits.
// The results say nothing of how the other extracts would do in those, and the error on withheld
// results doesn't show it, since those are extremes too.
import masks
import parallel
import sorted
import ./bits { has_bit, is_set }
import ./coverage { Coverage }
import ./series { Series, rounding_error }

// The two assays need this many extracts in common.
const min_shared = 10

// A fitted result is low if at least three quarters of its assay's are above it, and high if as
// many are below it. The fit uses up the values, so this is all that's kept of them.
//
// Both lists have a bit for each extract that was tested in the assay, in order. No result is both
// low and high, so an extract has neither bit just if it has no fitted result.
pub type Standings { not_low: List<u64>, not_high: List<u64> }

// Returns none for an assay that has too few fitted results to matter.
pub fn standings(fitted: [Series], tested: [Coverage]) -> List<Standings?> {
  parallel.filled_by(fitted.size, assay => Standings.of(fitted[assay], tested[assay]))
}

simd fn Standings.of(fitted: Series, tested: Coverage) -> Standings? {
  if fitted.size() < min_shared { return none }
  (values, extracts) = (fitted.values(), tested.extracts())
  (low_end, high_end) = middle_of(values)
  var not_low = List.filled(extracts.size.ceil_div(64), u64(0)), not_high = copy not_low
  var at: Size = 0
  for i, value in values {
    while extracts[at] != fitted.extract(i) { at += 1 }
    not_low[at / 64] |= u64(value >= low_end) << (at % 64)
    not_high[at / 64] |= u64(value <= high_end) << (at % 64)
    at += 1
  }

  Standings { not_low, not_high }
}

// Returns the ends of the range of values that are neither low nor high.
fn middle_of(take values: List<F64>) -> (F64, F64) {
  quarter = values.size / 4
  last = values.size - 1 - quarter
  sorted.select_nth(edit values, last, (a, b) => a < b)
  sorted.select_nth(edit values[..last], quarter, (a, b) => a < b)
  (low, high) = (values[quarter], values[last])
  (low - rounding_error * low.abs(), high + rounding_error * high.abs())
}

// Returns those of the `shown` assays whose extracts are all low, or all high, in some other assay
// that has enough of them. They're in order, and none is repeated.
pub fn among(
  shown: [Size],
  by_assay: [Standings?],
  tested: [Coverage],
  extract_count: Size,
) -> List<Size> {
  var found = List<Size>()
  candidates = Set.of(shown).keys().filter(assay => by_assay[assay] is not none).sorted()

  // One pass over the results settles 64 assays, which each get a bit of a word.
  for chunk in candidates.chunks(64) {
    var members = List.filled(extract_count, u64(0))
    for bit, assay in chunk {
      own = by_assay[assay] else panic("a candidate has standings")
      for at, extract in tested[assay].extracts() {
        members[extract] |= u64(has_bit(own.not_low, at) or has_bit(own.not_high, at)) << bit
      }
    }

    matches = parallel.filled_by(by_assay.size, other => {
      by_assay[other]?.matches(tested[other], members) else 0
    })

    for bit, assay in chunk {
      if matches.any(mask => is_set(mask, bit)) { found.push(assay) }
    }
  }

  found
}

// `members[extract]` marks the assays of a chunk in which that extract has a fitted result. Returns
// the ones that were run only on this assay's extremes. It's never one of them itself, since most
// of its own results aren't low, and most aren't high.
simd fn Standings.matches(self, tested: Coverage, members: [u64]) -> u64 {
  var has_not_low = u64(0), has_not_high = u64(0), shared = [0; 64]
  for at, extract in tested.extracts() {
    (not_low, not_high) = (has_bit(@not_low, at), has_bit(@not_high, at))
    has_not_low |= members[extract] * u64(not_low)
    has_not_high |= members[extract] * u64(not_high)
    var running = (members[extract] * u64(not_low | not_high)) & ~(has_not_low & has_not_high)
    while running != 0 {
      shared[masks.first_set_bit(running)] += 1
      running = masks.clear_first_set_bit(running)
    }
  }

  masks.bitmask_x64(bit => shared[bit] >= min_shared) & ~(has_not_low & has_not_high)
}
