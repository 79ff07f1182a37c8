// Sorts different numbers without comparing them, by setting a bit for each.
import masks { Lane64 }
import ./bits { is_set, with_bit }

// A set of keys. `before[i]` counts the bits that are set in the words before `words[i]`.
pub type Ranks { words: List<u64>, before: List<Size>, pub readonly size: Size }
  claim @before.size == @words.size and @size == keys_below(@words, 64 * @words.size).size
  claim every i, count in @before { count == keys_below(@words, 64 * i).size }

// The keys, in order.
pub spec fn Ranks.keys(self) -> [Int] {
  claim result.size == @size
  claim every j in 0..result.size {
    every i in 0..j { result[i] < result[j] }
  }

  keys_below(@words, 64 * @words.size)
}

// Each key has to be below `end`. A key that's repeated counts once.
pub inline fn Ranks.of(keys: [u32], end: Size) -> Ranks {
  claim every key in keys { result.keys().has(key) }
  claim every key in result.keys() {
    any given in keys { given == key }
  }

  var words = List.filled(end.ceil_div(64), u64(0))
  for i, key in keys {
    invariant every k in 0..i { has_key(words, keys[k]) }
    invariant every other in 0..64 * words.size {
      if has_key(words, other) {
        any k in 0..i { keys[k] == other }
      }
    }

    words[key / 64] = with_bit(words[key / 64], key % 64)
  }

  var before = List<Size>.filled(words.size, 0), size: Size = 0
  for i, word in words {
    invariant size == keys_below(words, 64 * i).size
    invariant every k in 0..i { before[k] == keys_below(words, 64 * k).size }

    proof counts_word(words, i)
    before[i] = size
    size += word.count_ones()
  }

  Ranks { words, before, size }
}

// Returns how many of the keys are below this one.
pub inline fn Ranks.rank(self, key: u32) -> Size {
  claim if @keys().has(key) { result < @size and @keys()[result] == key }

  word = @words[key / 64]
  proof counts_bits(@words, key / 64, key % 64)
  proof keeps_position(@words, key, 64 * @words.size)
  @before[key / 64] + count_below(word, key % 64)
}

inline fn count_below(word: u64, bit: Lane64) -> Int { (word & ((u64(1) << bit) - 1)).count_ones() }

spec fn has_key(words: [u64], key: Int) -> Bool {
  0 <= key < 64 * words.size and is_set(words[key / 64], key % 64)
}

spec fn keys_below(words: [u64], end: Int) -> [Int] {
  claim every key in result { key < end and has_key(words, key) }
  claim every key in 0..end {
    if has_key(words, key) { result.has(key) }
  }

  claim every j in 0..result.size {
    every i in 0..j { result[i] < result[j] }
  }

  if end <= 0 { return [] }
  lower = keys_below(words, end - 1)
  if has_key(words, end - 1) { lower + [end - 1] } else { lower }
}

proof fn keeps_position(words: [u64], key: Int, end: Int) {
  claim if key < end and has_key(words, key) {
    keys_below(words, end).get(keys_below(words, key).size) == key
  }

  if end > 0 { keeps_position(words, key, end - 1) }
}

proof fn counts_bits(words: [u64], i: Int, bit: Lane64) {
  require 0 <= i < words.size
  claim keys_below(words, 64 * i + bit).size
    == keys_below(words, 64 * i).size + count_below(words[i], bit)

  word = words[i]
  if bit > 0 {
    counts_bits(words, i, bit - 1)
    prove count_below(word, bit) == count_below(word, bit - 1) + Int(is_set(word, bit - 1)) by bits
  }
}

proof fn counts_word(words: [u64], i: Int) {
  require 0 <= i < words.size
  claim keys_below(words, 64 * (i + 1)).size
    == keys_below(words, 64 * i).size + words[i].count_ones()

  counts_bits(words, i, 63)
}
