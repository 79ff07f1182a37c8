// One bit of a word.
import masks { Lane64 }

pub inline fn is_set(word: u64, bit: Lane64) -> Bool { (word >> bit) & 1 == 1 }

pub inline fn with_bit(word: u64, bit: Lane64) -> u64 {
  claim every other: Lane64 {
    is_set(result, other) == (other == bit or is_set(word, other))
  } by bits

  word | (u64(1) << bit)
}
