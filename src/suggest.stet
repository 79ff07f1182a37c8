// Picks the most promising of the pairs that have never been tested.
import parallel
import ./bounds { Bounds }
import ./coverage { Coverage }
import ./factors { Factors }
import ./model { Model }
import ./ranking { Goal, Suggestion, are_different, is_in_order, is_settled, keep_best }

// The extracts are searched in this many jobs. The longer a job is, the more of it can be skipped.
const job_count = 16

// Returns the `count` best untested pairs, with ties in order of extract and then assay. `tested`
// is by assay, and has to have all of the results, including those that were withheld.
pub fn best(learned: Model, tested: [Coverage], goal: Goal, count: Size) -> List<Suggestion> {
  claim every pair in result { is_untested(pair, tested) }

  // Each has the model's own score. They're in order, and none is repeated.
  claim every pair in result { is_candidate(pair, learned, tested, goal) }
  claim result.size <= count and is_in_order(result, goal) and are_different(result)

  // A pair is only left out if the list is full of better ones.
  claim every pair: Suggestion {
    if is_candidate(pair, learned, tested, goal) and not pair.is_in(result) {
      result.size == count and every listed in result { goal.prefers(listed, pair) }
    }
  }

  if count == 0 { return [] }
  limits = Limits.of(learned.assays)
  starts = List<Size>.filled_by(job_count + 1, job => learned.extracts.size * job / job_count)
  shortlists = parallel.filled_by(job_count, job => {
    shortlist(learned, tested, starts[job], starts[job + 1], limits, goal, count)
  })

  var found = List<Suggestion>()
  for job, more in shortlists {
    invariant every pair in found {
      is_candidate(pair, learned, tested, goal) and pair.extract < starts[job]
    }

    invariant every pair: Suggestion {
      if is_candidate(pair, learned, tested, goal) and pair.extract < starts[job] {
        is_settled(pair, found, goal, count)
      }
    }

    found.extend(more)
  }

  keep_best(edit found, goal, count)
  found
}

spec fn is_untested(pair: Suggestion, tested: [Coverage]) -> Bool {
  pair.assay < tested.size and not tested[pair.assay].has(pair.extract)
}

// An untested pair, with the score that the model gives it. If the arithmetic overflowed, that may
// not be a number, or be infinitely bad, and then the pair doesn't count.
spec fn is_candidate(pair: Suggestion, learned: Model, tested: [Coverage], goal: Goal) -> Bool {
  is_untested(pair, tested)
    and learned.groups.link(pair.extract, pair.assay)
    and learned.extracts.get(pair.extract) is some(some(extract))
    and learned.assays.get(pair.assay) is some(some(assay))
    and identical(pair.score, factors.dot(extract, assay))
    and goal.merit(pair.score) > -F32.infinity()
}

// Bounds on all of the assays' factors, and tighter ones on each `group_size` of them.
type Limits { overall: Bounds, by_group: List<Bounds> }

const group_size = 16

spec fn Limits.contain(self, assays: [Factors?]) -> Bool {
  @by_group.size == assays.size.ceil_div(group_size) and every i, each in assays {
    if each is some(assay) {
      @overall.contain(assay) and @by_group[i / group_size].contain(assay)
    }
  }
}

fn Limits.of(assays: [Factors?]) -> Limits {
  claim result.contain(assays)

  by_group = List.filled_by(
    assays.size.ceil_div(group_size),
    group => Bounds.of(assays.chunk_up_to(group, group_size)),
  )
  Limits { overall: Bounds.of(assays), by_group }
}

// Returns some untested pairs of the extracts from `first` up to `end`, including the best `count`.
simd fn shortlist(
  learned: Model,
  tested: [Coverage],
  first: Size,
  end: Size,
  limits: Limits,
  goal: Goal,
  count: Size,
) -> List<Suggestion> {
  proved require count > 0 and limits.contain(learned.assays)
  claim are_different(result)
  claim every pair in result {
    is_candidate(pair, learned, tested, goal) and first <= pair.extract < end
  }

  claim every pair: Suggestion {
    if is_candidate(pair, learned, tested, goal) and first <= pair.extract < end {
      is_settled(pair, result, goal, count)
    }
  }

  var pile = ranking.Pile.new(goal, count)
  for extract in first..end {
    invariant has_searched(pile, learned, tested, first, extract, 0)

    // Many extracts can't clear the bar in any assay, and the rest can only in a few groups.
    own = learned.extracts[extract] else continue
    if best_merit(own, limits.overall, goal) <= pile.bar { continue }
    for group, group_limits in limits.by_group {
      invariant has_searched(pile, learned, tested, first, extract, group_size * group)

      if best_merit(own, group_limits, goal) <= pile.bar { continue }
      for assay in group_size * group..min(group_size * (group + 1), learned.assays.size) {
        invariant has_searched(pile, learned, tested, first, extract, assay)

        score = factors.dot(own, learned.assays[assay] else continue)
        if goal.merit(score) > pile.bar
            and learned.groups.link(extract, assay)
            and not tested[assay].has(extract) {
          pile.add(Suggestion { extract, assay, score })
        }
      }
    }
  }

  pile.found
}

// Says that the pile has taken in just the pairs from extract `first` up to the given one.
spec fn has_searched(
  pile: ranking.Pile,
  learned: Model,
  tested: [Coverage],
  first: Int,
  extract: Int,
  assay: Int,
) -> Bool {
  (every pair in pile.found {
    is_candidate(pair, learned, tested, pile.goal)
      and first <= pair.extract
      and pair.is_before(extract, assay)
  })
    and every pair: Suggestion {
      if is_candidate(pair, learned, tested, pile.goal) and first <= pair.extract {
        if pair.is_before(extract, assay) or pile.goal.merit(pair.score) <= pile.bar {
          is_settled(pair, pile.found, pile.goal, pile.count)
        }
      }
    }
}

inline fn best_merit(extract: Factors, limits: Bounds, goal: Goal) -> F32 {
  claim every assay: Factors {
    if limits.contain(assay) { not (goal.merit(factors.dot(extract, assay)) > result) }
  }

  match goal {
    :highest => limits.highest_score(extract)
    :lowest => -limits.lowest_score(extract)
  }
}
