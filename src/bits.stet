// One bit of a word, or of a list of words.
import masks { Lane64 }

pub inline fn is_set(word: u64, bit: Lane64) -> Bool { (word >> bit) & 1 == 1 }

pub inline fn with_bit(word: u64, bit: Lane64) -> u64 {
  claim every other: Lane64 {
    is_set(result, other) == (other == bit or is_set(word, other))
  } by bits

  word | (u64(1) << bit)
}

pub inline fn has_bit(words: [u64], at: Size) -> Bool {
  at / 64 < words.size and is_set(words[at / 64], at % 64)
}

pub inline fn set_bit(edit words: [u64], at: Size) {
  claim has_bit(words, at)
  claim every other: Size {
    other == at or has_bit(words, other) == has_bit(old words, other)
  }

  words[at / 64] = with_bit(words[at / 64], at % 64)
}
