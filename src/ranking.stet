// The order of suggestions, and how to keep the best few of many.

// `goal` is the assay's own.
pub data Suggestion { extract: Size, assay: Size, score: F32, goal: Goal }

// Which end of an assay's range is the promising one.
pub type Goal = highest | lowest

pub inline fn Goal.merit(self, score: F32) -> F32 {
  match self {
    :highest => score
    :lowest => -score
  }
}

pub inline fn Suggestion.merit(self) -> F32 { @goal.merit(@score) }

pub spec fn Suggestion.is_before(self, extract: Int, assay: Int) -> Bool {
  @extract < extract or (@extract == extract and @assay < assay)
}

// How far the score lies in its assay's good direction.
spec fn Suggestion.lead(self) -> F32 {
  if @goal is :lowest { -@score } else { @score }
}

pub spec fn Suggestion.beats(self, other: Suggestion) -> Bool {
  if @lead() == other.lead() { return @is_before(other.extract, other.assay) }
  @lead() > other.lead()
}

pub spec fn Suggestion.is_in(self, pairs: [Suggestion]) -> Bool {
  any pair in pairs { identical(pair, self) }
}

pub spec fn is_in_order(pairs: [Suggestion]) -> Bool {
  every j in 0..pairs.size {
    every i in 0..j { pairs[i].beats(pairs[j]) }
  }
}

pub spec fn are_different(pairs: [Suggestion]) -> Bool {
  every j in 0..pairs.size {
    every i in 0..j {
      pairs[i].extract != pairs[j].extract or pairs[i].assay != pairs[j].assay
    }
  }
}

// Says that the pair needs no more thought: it's been found, or `count` better ones have.
pub spec fn is_settled(pair: Suggestion, found: [Suggestion], count: Int) -> Bool {
  opaque
  pair.is_in(found) or found.count(each => each.beats(pair)) >= count
}

// Pairs pile up and are culled now and then, which raises the bar for later ones.
pub type Pile {
  pub readonly count: Size,
  pub readonly found: List<Suggestion> = [],
  pub readonly bar: F32 = -F32.infinity(),
}
  claim are_different(@found)
    and not @bar.is_nan()
    and every pair in @found { not pair.score.is_nan() }

pub inline fn Pile.new(count: Size) -> Pile { Pile { count } }

pub fn Pile.add(edit self, added: Suggestion) {
  proved require not added.score.is_nan()
    and every pair in @found { pair.is_before(added.extract, added.assay) }
  claim @count == old @count
  claim every pair in @found { identical(pair, added) or pair.is_in(old @found) }
  claim is_settled(added, @found, @count)
  claim every pair: Suggestion {
    if is_settled(pair, old @found, @count) { is_settled(pair, @found, @count) }
  }

  // A later pair that doesn't clear a new bar can be ignored.
  claim identical(@bar, old @bar) or every pair: Suggestion {
    if added.is_before(pair.extract, pair.assay) and pair.merit() <= @bar {
      is_settled(pair, @found, @count)
    }
  }

  @found.push(added)
  if @found.size == 2 * @count {
    keep_best(edit @found, @count)
    @bar = @found[@count - 1].merit()
  }
}

// Sorts the pairs, best first, and drops all but `count` of them.
pub fn keep_best(edit found: List<Suggestion>, count: Size) {
  proved require are_different(found) and every pair in found { not pair.score.is_nan() }
  claim every pair in found { pair.is_in(old found) }
  claim found.size == min(old found.size, count) and is_in_order(found) and are_different(found)
  claim every pair: Suggestion {
    if is_settled(pair, old found, count) {
      is_settled(pair, found, count)
        and (pair.is_in(found)
          or (found.size == count and every listed in found { listed.beats(pair) }))
    }
  }

  found.sort_by(each => (-each.merit(), each.extract, each.assay))
  prove is_in_order(found)
  spec sorted = found
  found.truncate(count)
  prove every pair: Suggestion {
    if is_settled(pair, old found, count) {
      pair.is_in(found) or (found.size == count and every listed in found { listed.beats(pair) })
    }
  } by {
    better_ones_come_first(sorted, pair)
  }
}

proof fn better_ones_come_first(sorted: [Suggestion], pair: Suggestion) {
  require is_in_order(sorted)
  claim every i in 0..sorted.count(each => each.beats(pair)) { sorted[i].beats(pair) }

  if sorted.size > 0 { better_ones_come_first(sorted[..sorted.size - 1], pair) }
}
