// One assay's results, at eight bytes each.
import ./ranks { Ranks }

// `extract` is an extract's number, and `code` stands for the value, which its Series can give.
pub data Entry { extract: u32, code: Code }

// Nearly every value is written with a few digits, so its code holds just those. From the top, the
// bits are a zero, the sign, three for the number of decimal places and 27 for the digits. For any
// other value, the top bit is set and the rest are a position in `Series.long_values`.
pub type Code = u32

const long_bit: Code = 1 << 31
pub type Digits = Int where 0 <= it < 1 << 27
pub type Places = Int where 0 <= it < 8

// A negative value has its own divisors, so that -0 keeps its sign.
const divisors: [F64; 16] = [
  1.0, 1e1, 1e2, 1e3, 1e4, 1e5, 1e6, 1e7,
  -1.0, -1e1, -1e2, -1e3, -1e4, -1e5, -1e6, -1e7,
]

pub data Series { entries: List<Entry> = [], long_values: List<F64> = [] }

pub inline fn short_code(is_negative: Bool, digits: Digits, places: Places) -> Code {
  u32(((8 * Int(is_negative) + places) << 27) | digits)
}

// Stores a value that has no short code, and returns a code that's good for this series alone.
pub fn Series.long_code(edit self, value: F64) -> Code {
  @long_values.push(value)
  long_bit + u32(@long_values.size - 1)
}

// The digits and the divisor are both exact, so the quotient is the F64 that's nearest the text.
pub inline fn Series.value(self, code: Code) -> F64 {
  if code >= long_bit { return @long_values[code - long_bit] }
  F64(code & ((1 << 27) - 1)) / divisors[code >> 27]
}

pub fn Series.values(self) -> List<F64> { @entries.map(entry => @value(entry.code)) }

// Returns this series' code for a value of another's.
inline fn Series.code_for(edit self, other: Series, code: Code) -> Code {
  if code >= long_bit { @long_code(other.value(code)) } else { code }
}

// Adds some of another series' entries after this one's.
pub fn Series.extend(edit self, other: Series, entries: [Entry]) {
  @entries.reserve_exact(entries.size)
  for entry in entries {
    code = @code_for(other, entry.code)
    @entries.push(Entry { ..entry, code })
  }
}

// Puts the results in order of extract. A pair that was measured several times gets the mean, so
// that it's withheld or fitted as a whole.
pub simd fn Series.merge_replicates(edit self, extract_count: Size) {
  unsorted = copy @entries
  order = Ranks.of(unsorted, extract_count, entry => entry.extract)
  @entries.truncate(order.size)

  var counts = List.filled(order.size, u32(0))
  for entry in unsorted {
    at = order.rank(entry.extract)
    counts[at] += 1
    if counts[at] == 1 {
      @entries[at] = entry
    } else {
      @entries[at].code = @add_to_mean(@entries[at].code, counts[at], entry.code)
    }
  }
}

// Unlike a sum, a running mean can't overflow, and it's exact if the values are all the same.
fn Series.add_to_mean(edit self, mean_code: Code, count: u32, code: Code) -> Code {
  (mean, share) = (@value(mean_code), F64(count))
  next = mean + (@value(code) / share - mean / share)
  if mean_code < long_bit { return @long_code(next) }
  @long_values[mean_code - long_bit] = next
  mean_code
}

pub fn count(columns: [Series]) -> Int { columns.sum(column => column.entries.size) }
