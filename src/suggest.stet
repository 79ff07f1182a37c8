// Picks the most promising of the pairs that have never been tested.
import parallel
import ./coverage { Coverage }
import ./factors
import ./model { Model }

pub data Suggestion { extract: Size, assay: Size, score: F64 }

// Which end of an assay's range is the promising one.
pub table Goal | sign: F64 {
  highest      | 1.0
  lowest       | -1.0
}

// The extracts are searched in this many jobs. The longer a job is, the more of it can be skipped.
const job_count = 16

// Returns the `count` best untested pairs, with ties in order of extract and then assay. `tested`
// is by assay, and has to have all of the results, including those that were withheld.
pub fn best(learned: Model, tested: [Coverage], goal: Goal, count: Size) -> List<Suggestion> {
  claim every pair in result { is_untested(pair, tested) }

  if count == 0 { return [] }
  extract_count = learned.extracts.size
  reach =
    learned.assays.map(each => factors.length_bound(each else [0.0; factors.width])).max() else 0.0
  shortlists = parallel.filled_by(job_count, job => {
    (first, end) = (extract_count * job / job_count, extract_count * (job + 1) / job_count)
    shortlist(learned, tested, first, end, reach, goal, count)
  })

  var found = shortlists.flatten()
  keep_best(edit found, goal, count)
  found
}

spec fn is_untested(pair: Suggestion, tested: [Coverage]) -> Bool {
  pair.assay < tested.size and not tested[pair.assay].has(pair.extract)
}

// Does the same for the extracts from `first` up to `end`. No assay's factors are longer than
// `reach`.
simd fn shortlist(
  learned: Model,
  tested: [Coverage],
  first: Size,
  end: Size,
  reach: F64,
  goal: Goal,
  count: Size,
) -> List<Suggestion> {
  claim every pair in result { is_untested(pair, tested) }

  // Candidates pile up and are culled now and then, which raises the bar for later ones.
  var found = List<Suggestion>(), bar = -F64.infinity()
  for extract in first..end {
    // A dot product is at most the product of the lengths, so most extracts can't clear the bar.
    own = learned.extracts[extract] else continue
    if factors.length_bound(own) * reach < bar { continue }
    for assay in 0..learned.assays.size {
      score = learned.score(extract, assay) else continue
      if goal.sign * score <= bar or tested[assay].has(extract) { continue }
      found.push(Suggestion { extract, assay, score })
      if found.size == 2 * count {
        keep_best(edit found, goal, count)
        bar = goal.sign * found[count - 1].score
      }
    }
  }

  keep_best(edit found, goal, count)
  found
}

fn keep_best(edit found: List<Suggestion>, goal: Goal, count: Size) {
  claim every pair in found {
    any had in old found { identical(had, pair) }
  }

  found.sort_by(each => -goal.sign * each.score)
  found.truncate(count)
}
