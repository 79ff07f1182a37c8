// Picks the most promising of the pairs that have never been tested.
import parallel
import ./envelopes { Envelope }
import ./coverage { Coverage }
import ./factors { Factors }
import ./model { Model }
import ./ranking { Goal, Suggestion, are_different, is_in_order, is_settled, keep_best }

// The extracts are searched in this many jobs. The longer a job is, the more of it can be skipped.
const job_count = 16

// Returns the `count` best untested pairs, with ties in order of extract and then assay. `tested`
// is by assay, and has to have all of the results, including those that were withheld. `goals` is
// by assay too, and is none for one that's never suggested.
pub fn best(learned: Model, tested: [Coverage], goals: [Goal?], count: Size) -> List<Suggestion> {
  claim every pair in result { is_untested(pair, tested) }

  // Each has the model's own score. They're in order, and none is repeated.
  claim every pair in result { is_candidate(pair, learned, tested, goals) }
  claim result.size <= count and is_in_order(result) and are_different(result)

  // A pair is only left out if the list is full of better ones.
  claim every pair: Suggestion {
    if is_candidate(pair, learned, tested, goals) and not pair.is_in(result) {
      result.size == count and every listed in result { listed.beats(pair) }
    }
  }

  if count == 0 { return [] }
  sieves = Sieves.of(learned.assays, goals)
  starts = List<Size>.filled_by(job_count + 1, job => learned.extracts.size * job / job_count)
  shortlists = parallel.filled_by(job_count, job => {
    shortlist(learned, tested, starts[job], starts[job + 1], sieves, goals, count)
  })

  var found = List<Suggestion>()
  for job, more in shortlists {
    invariant every pair in found {
      is_candidate(pair, learned, tested, goals) and pair.extract < starts[job]
    }

    invariant every pair: Suggestion {
      if is_candidate(pair, learned, tested, goals) and pair.extract < starts[job] {
        is_settled(pair, found, count)
      }
    }

    found.extend(more)
  }

  keep_best(edit found, count)
  found
}

spec fn is_untested(pair: Suggestion, tested: [Coverage]) -> Bool {
  pair.assay < tested.size and not tested[pair.assay].has(pair.extract)
}

// An untested pair, with its assay's goal and the score that the model gives it. If the arithmetic
// overflowed, that may not be a number, or be infinitely bad, and then the pair doesn't count.
spec fn is_candidate(pair: Suggestion, learned: Model, tested: [Coverage], goals: [Goal?]) -> Bool {
  is_untested(pair, tested)
    and goals.get(pair.assay) is some(some(goal))
    and pair.goal == goal
    and learned.groups.link(pair.extract, pair.assay)
    and learned.extracts.get(pair.extract) is some(some(extract))
    and learned.assays.get(pair.assay) is some(some(assay))
    and identical(pair.score, factors.dot(extract, assay))
    and pair.merit() > -F32.infinity()
}

// Rules out the extracts that can't score well enough in any of some assays. It has an envelope of
// their factors for each goal that any of them has.
type Sieve { highest: Envelope?, lowest: Envelope? }

spec fn Sieve.contains(self, assay: Factors, goal: Goal) -> Bool {
  match goal {
    :highest => @highest is some(envelope) and envelope.contains(assay)
    :lowest => @lowest is some(envelope) and envelope.contains(assay)
  }
}

fn Sieve.of(assays: [Factors?], goals: [Goal?]) -> Sieve {
  require goals.size == assays.size
  claim every i, each in assays {
    if each is some(assay) and goals[i] is some(goal) { result.contains(assay, goal) }
  }

  Sieve {
    highest: envelope_for(:highest, assays, goals),
    lowest: envelope_for(:lowest, assays, goals),
  }
}

fn envelope_for(goal: Goal, assays: [Factors?], goals: [Goal?]) -> Envelope? {
  require goals.size == assays.size
  claim every i, each in assays {
    if each is some(assay) and goals[i] == goal {
      result is some(envelope) and envelope.contains(assay)
    }
  }

  if not goals.has(goal) { return none }
  Envelope.of(List<Factors?>.filled_by(assays.size, i => if goals[i] == goal {
    assays[i]
  } else {
    none
  }))
}

// Says that the extract can't clear the bar in any of those assays.
inline fn Sieve.rules_out(self, extract: Factors, bar: F32) -> Bool {
  claim every assay: Factors {
    every goal: Goal {
      if result and @contains(assay, goal) { not (goal.merit(factors.dot(extract, assay)) > bar) }
    }
  }

  (if @highest is some(envelope) { envelope.highest_score(extract) <= bar } else { true })
    and (if @lowest is some(envelope) { -envelope.lowest_score(extract) <= bar } else { true })
}

// A sieve for all of the assays, and a finer one for each `chunk_size` of them.
type Sieves { overall: Sieve, by_chunk: List<Sieve> }

const chunk_size = 16

spec fn Sieves.contain(self, assays: [Factors?], goals: [Goal?]) -> Bool {
  @by_chunk.size == assays.size.ceil_div(chunk_size)
    and goals.size == assays.size
    and every i, each in assays {
      if each is some(assay) and goals[i] is some(goal) {
        @overall.contains(assay, goal) and @by_chunk[i / chunk_size].contains(assay, goal)
      }
    }
}

fn Sieves.of(assays: [Factors?], goals: [Goal?]) -> Sieves {
  require goals.size == assays.size
  claim result.contain(assays, goals)

  by_chunk = List.filled_by(assays.size.ceil_div(chunk_size), chunk => {
    Sieve.of(assays.chunk_up_to(chunk, chunk_size), goals.chunk_up_to(chunk, chunk_size))
  })

  Sieves { overall: Sieve.of(assays, goals), by_chunk }
}

// Returns some untested pairs of the extracts from `first` up to `end`, including the best `count`.
simd fn shortlist(
  learned: Model,
  tested: [Coverage],
  first: Size,
  end: Size,
  sieves: Sieves,
  goals: [Goal?],
  count: Size,
) -> List<Suggestion> {
  proved require count > 0 and sieves.contain(learned.assays, goals)
  claim are_different(result)
  claim every pair in result {
    is_candidate(pair, learned, tested, goals) and first <= pair.extract < end
  }

  claim every pair: Suggestion {
    if is_candidate(pair, learned, tested, goals) and first <= pair.extract < end {
      is_settled(pair, result, count)
    }
  }

  var pile = ranking.Pile.new(count)
  for extract in first..end {
    // No better pair of an earlier extract has been skipped.
    invariant has_searched(pile, learned, tested, goals, first, extract, 0)

    // Many extracts can't clear the bar in any assay, and the rest can only in a few chunks.
    own = learned.extracts[extract] else continue
    if sieves.overall.rules_out(own, pile.bar) { continue }
    for chunk, sieve in sieves.by_chunk {
      invariant has_searched(pile, learned, tested, goals, first, extract, chunk_size * chunk)

      if sieve.rules_out(own, pile.bar) { continue }
      for assay in chunk_size * chunk..min(chunk_size * (chunk + 1), learned.assays.size) {
        invariant has_searched(pile, learned, tested, goals, first, extract, assay)

        goal = goals[assay] else continue
        score = factors.dot(own, learned.assays[assay] else continue)
        if goal.merit(score) > pile.bar
            and learned.groups.link(extract, assay)
            and not tested[assay].has(extract) {
          pile.add(Suggestion { extract, assay, score, goal })
        }
      }
    }
  }

  pile.found
}

// Says that the pile has taken in just the pairs from extract `first` up to the given one.
spec fn has_searched(
  pile: ranking.Pile,
  learned: Model,
  tested: [Coverage],
  goals: [Goal?],
  first: Int,
  extract: Int,
  assay: Int,
) -> Bool {
  (every pair in pile.found {
    is_candidate(pair, learned, tested, goals)
      and first <= pair.extract
      and pair.is_before(extract, assay)
  })
    and every pair: Suggestion {
      if is_candidate(pair, learned, tested, goals) and first <= pair.extract {
        if pair.is_before(extract, assay) or pair.merit() <= pile.bar {
          is_settled(pair, pile.found, pile.count)
        }
      }
    }
}
