// Sorts different numbers without comparing them, by setting a bit for each.

// A set of keys. `before[i]` counts the bits that are set in the words before `words[i]`.
pub type Ranks { words: List<u64>, before: List<Size>, pub readonly size: Size }

// Each key has to be below `bound`. A key that's repeated counts once.
pub inline fn Ranks.of(keys: [u32], bound: Size) -> Ranks {
  var words = List.filled(bound.ceil_div(64), u64(0))
  for key in keys { words[key >> 6] |= u64(1) << (key & 63) }

  var before = List<Size>.filled(words.size, 0), size: Size = 0
  for i, word in words {
    before[i] = size
    size += word.count_ones()
  }

  Ranks { words, before, size }
}

// Returns how many of the keys are below this one.
pub inline fn Ranks.rank(self, key: u32) -> Size {
  below = (u64(1) << (key & 63)) - 1
  @before[key >> 6] + (@words[key >> 6] & below).count_ones()
}
