// Picks the most promising of the pairs that have never been tested.
import parallel
import ./model { Model }
import ./results { Measurement }

pub data Suggestion { extract: Size, assay: Size, score: F64 }

// Which end of an assay's range is the promising one.
pub table Goal | sign: F64 {
  highest      | 1.0
  lowest       | -1.0
}

const extracts_per_job = 256

// Returns the `count` best untested pairs, with ties in order of extract and then assay. `tested`
// has to have all of the results, including those that were withheld.
pub fn best(
  learned: Model,
  tested: [List<Measurement>],
  goal: Goal,
  count: Size,
) -> List<Suggestion> {
  claim every pair in result { is_untested(pair, tested) }

  if count == 0 { return [] }
  shortlists = parallel.filled_by(tested.size.ceil_div(extracts_per_job), job => {
    first = job * extracts_per_job
    shortlist(learned, tested, first, min(first + extracts_per_job, tested.size), goal, count)
  })

  var found = shortlists.flatten()
  keep_best(edit found, goal, count)
  found
}

spec fn is_untested(pair: Suggestion, tested: [List<Measurement>]) -> Bool {
  pair.extract < tested.size and every each in tested[pair.extract] { each.assay != pair.assay }
}

// Does the same for the extracts from `first` up to `end`.
simd fn shortlist(
  learned: Model,
  tested: [List<Measurement>],
  first: Size,
  end: Size,
  goal: Goal,
  count: Size,
) -> List<Suggestion> {
  claim every pair in result { is_untested(pair, tested) }

  // Candidates pile up and are culled now and then, which raises the bar for later ones.
  var found = List<Suggestion>(), bar = -F64.infinity()
  for extract in first..end {
    is_tested = tested_assays(tested[extract], learned.assays.size)
    for assay in 0..is_tested.size {
      score = learned.score(extract, assay) else continue
      if goal.sign * score <= bar or is_tested[assay] { continue }
      found.push(Suggestion { extract, assay, score })
      if found.size == 2 * count {
        keep_best(edit found, goal, count)
        bar = goal.sign * found[count - 1].score
      }
    }
  }

  keep_best(edit found, goal, count)
  found
}

fn tested_assays(row: [Measurement], assay_count: Size) -> List<Bool> {
  claim every each in row { each.assay < result.size and result[each.assay] }

  var is_tested = List.filled(assay_count, false)
  for each in row { is_tested[each.assay] = true }
  is_tested
}

fn keep_best(edit found: List<Suggestion>, goal: Goal, count: Size) {
  claim every pair in found {
    any had in old found { identical(had, pair) }
  }

  found.sort_by(each => -goal.sign * each.score)
  found.truncate(count)
}
