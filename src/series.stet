// One assay's results, at six bytes each as a rule.
import ./ranks { Ranks }

// Stands for a value. Nearly every value is written with a few digits, so its code holds just
// those. From the top, the bits are a zero, the sign, three for the number of decimal places and 27
// for the digits. For any other value, the top bit is set and the rest are a position in
// `long_values`.
pub type Code = u32

const long_bit: Code = 1 << 31
const sign_bit: Code = 1 << 30
pub type Digits = Int where 0 <= it < 1 << 27
pub type Places = Int where 0 <= it < 8

pub inline fn short_code(is_negative: Bool, digits: Digits, places: Places) -> Code {
  u32(((8 * Int(is_negative) + places) << 27) | digits)
}

// The digits and the divisor are both exact, so the quotient is the F64 that's nearest the text.
inline fn short_value(code: Code) -> F64 {
  divisor = (if code & (1 << 27) == 0 { 1.0 } else { 1e1 })
    * (if code & (1 << 28) == 0 { 1.0 } else { 1e2 })
    * (if code & (1 << 29) == 0 { 1.0 } else { 1e4 })
    * (if code & sign_bit == 0 { 1.0 } else { -1.0 })
  F64(i32(code & ((1 << 27) - 1))) / divisor
}

// Each result has an extract's number and a code. `lows` and `highs` have the two halves of those
// numbers, but `highs` stays empty for as long as it would be all zeros.
//
// If `is_log` is set, a short code stands for the logarithm of its number, which would otherwise
// have to be stored as a long value. Long values are always stored as they're meant.
pub type Series {
  lows: List<u16> = [],
  highs: List<u16> = [],
  pub readonly codes: List<Code> = [],
  long_values: List<F64> = [],
  pub readonly is_log: Bool = false,
}
  claim @lows.size == @codes.size and (@highs.is_empty() or @highs.size == @lows.size)

pub fn Series.new() -> Series { Series {} }

// Returns an empty series that can be extended from this one.
pub fn Series.empty_like(self) -> Series { Series { is_log: @is_log } }

pub inline fn Series.size(self) -> Size { @codes.size }

pub fn count(columns: [Series]) -> Int { columns.sum(column => column.size()) }

pub inline fn Series.extract(self, i: Size) -> u32 {
  if @highs.is_empty() { @lows[i] } else { 65_536 * u32(@highs[i]) + @lows[i] }
}

pub simd fn Series.extracts(self) -> List<u32> {
  claim result.size == @size() and every i in 0..result.size { result[i] == @extract(i) }

  if @highs.is_empty() { return @lows.map(low => u32(low)) }
  List.filled_by(@size(), i => @extract(i))
}

pub inline fn Series.value(self, code: Code) -> F64 {
  if code >= long_bit { return @long_values[code - long_bit] }
  if @is_log { short_value(code).ln() } else { short_value(code) }
}

// What a code stands for, or none if it points past the end of `long_values`.
spec fn meaning(code: Code, long_values: [F64], is_log: Bool) -> F64? {
  if code >= long_bit { return long_values.get(code - long_bit) }
  if is_log { short_value(code).ln() } else { short_value(code) }
}

pub spec fn Series.meaning(self, code: Code) -> F64? { meaning(code, @long_values, @is_log) }

// Each result's extract and value.
pub spec fn Series.results(self) -> [(u32, F64?)] {
  range_list(0, @size()).map(i => (@extract(i), @meaning(@codes[i])))
}

// Says that it holds no value besides those of its results.
pub spec fn Series.has_nothing_else(self) -> Bool {
  every slot in 0..@long_values.size {
    any code in @codes { code == long_bit + slot }
  }
}

// Treating every code as short at first lets that loop be vectorized.
pub simd fn Series.values(self) -> List<F64> {
  claim result.size == @size()
  claim every i, code in @codes {
    if @meaning(code) is some(value) { identical(result[i], value) }
  }

  var values = if @is_log {
    @codes.map(code => short_value(code).ln())
  } else {
    @codes.map(code => short_value(code))
  }

  if not @long_values.is_empty() {
    for i, code in @codes {
      if code >= long_bit { values[i] = @value(code) }
    }
  }

  values
}

// Replaces each value, which has to be above zero, with its logarithm.
pub simd fn Series.take_logarithms(edit self) {
  require not @is_log

  for edit value in @long_values { value = value.ln() }
  @is_log = true
}

// Stores a value that has no short code, and returns a code that's good for this series alone.
pub fn Series.long_code(edit self, value: F64) -> Code {
  @long_values.push(value)
  long_bit + u32(@long_values.size - 1)
}

// Adds results whose codes are short, or this series' own. The first that it gets take no more room
// than they need.
pub simd fn Series.extend(edit self, extracts: [u32], codes: [Code]) {
  require extracts.size == codes.size
  claim @size() == old @size() + extracts.size
  claim every i in 0..extracts.size { @extract(old @size() + i) == extracts[i] }
  claim every i in 0..old @size() { @extract(i) == (old self).extract(i) }
  claim @codes == old @codes + codes and identical(@long_values, old @long_values)

  if @codes.is_empty() {
    @lows.reserve_exact(codes.size)
    @codes.reserve_exact(codes.size)
  }

  if not @highs.is_empty() or extracts.any(extract => extract >= 65_536) {
    @highs.grow_to(@lows.size, 0)
    for extract in extracts { @highs.push(u16(extract / 65_536)) }
  }

  for extract in extracts { @lows.push(u16(extract % 65_536)) }
  @codes.extend(codes)
}

// Adds results whose codes are another series'.
pub fn Series.extend_from(edit self, other: Series, extracts: [u32], codes: [Code]) {
  require @is_log == other.is_log
  claim @size() == old @size() + extracts.size
  claim every i in 0..extracts.size { @extract(old @size() + i) == extracts[i] }
  claim codes.size == extracts.size
  claim every i, code in codes {
    identical(@meaning(@codes[old @size() + i]), other.meaning(code))
  }

  claim if (old self).has_nothing_else() { @has_nothing_else() }

  first = @size()
  @extend(extracts, codes)
  for i in first..@size() {
    invariant every k in i..@size() { @codes[k] == codes[k - first] }
    invariant every k in first..i { @codes[k] < long_bit + @long_values.size }

    invariant if (old self).has_nothing_else() {
      every slot in 0..@long_values.size {
        any k in 0..i { @codes[k] == long_bit + slot }
      }
    }

    if @codes[i] >= long_bit { @codes[i] = @long_code(other.value(@codes[i])) }
  }
}

// Replaces the results with others, whose codes are short or this series' own.
fn Series.refill(edit self, extracts: [u32], codes: [Code]) {
  claim @size() == extracts.size and every i in 0..extracts.size { @extract(i) == extracts[i] }

  @lows.clear()
  @highs.clear()
  @codes.clear()
  @extend(extracts, codes)
}

pub spec fn Series.has(self, extract: u32) -> Bool {
  any i in 0..@size() { @extract(i) == extract }
}

// Says that the results are in order of extract, and that no extract has two.
pub spec fn Series.is_merged(self) -> Bool {
  every j in 0..@size() {
    every i in 0..j { @extract(i) < @extract(j) }
  }
}

// Says that it has exactly one result for each of these extracts, and no other.
pub spec fn Series.is_merge_of(self, extracts: [u32]) -> Bool {
  @is_merged()
    and (every extract in extracts { @has(extract) })
    and (every i in 0..@size() { extracts.has(@extract(i)) })
}

// Puts the results in order of extract, where `extracts` has new numbers for them. A pair that was
// measured several times gets the mean, so that it's withheld or fitted as a whole.
pub simd fn Series.merge_replicates(edit self, take extracts: List<u32>, extract_count: Size) {
  require extracts.size == @size()
  claim @is_merge_of(old extracts)

  if extracts.is_sorted() {
    @merge_neighbors(extracts)
  } else {
    @sort_and_merge(extracts, extract_count)
  }
}

inline fn Series.merge_neighbors(edit self, take extracts: List<u32>) {
  proved require every j in 0..extracts.size {
    every i in 0..j { extracts[i] <= extracts[j] }
  }

  claim @is_merge_of(old extracts)

  spec given = extracts
  var codes = copy @codes, size: Size = 0, count = 0, previous = -1
  for i in 0..extracts.size {
    invariant if i == 0 {
      previous == -1
    } else {
      size > 0 and previous == given[i - 1] and previous == extracts[size - 1]
    }

    invariant every k in i..given.size { extracts[k] == given[k] }
    invariant every j in 0..size {
      every k in 0..j { extracts[k] < extracts[j] }
    }

    invariant every k in 0..i {
      any j in 0..size { extracts[j] == given[k] }
    }

    if extracts[i] == previous {
      count += 1
      codes[size - 1] = @add_to_mean(codes[size - 1], count, codes[i])
    } else {
      (previous, count) = (extracts[i], 1)
      (extracts[size], codes[size]) = (extracts[i], codes[i])
      size += 1
    }
  }

  @refill(extracts[..size], codes[..size])
}

inline fn Series.sort_and_merge(edit self, extracts: [u32], extract_count: Size) {
  claim @is_merge_of(extracts)

  order = Ranks.of(extracts, extract_count)
  var sorted = List.filled(order.size, u32(0)), codes = List.filled(order.size, u32(0))
  var counts = List.filled(order.size, u32(0))
  for i, extract in extracts {
    invariant every k in 0..i {
      every j, key in order.keys() {
        if key == extracts[k] { sorted[j] == key }
      }
    }

    at = order.rank(extract)
    counts[at] += 1
    sorted[at] = extract
    codes[at] = if counts[at] == 1 {
      @codes[i]
    } else {
      @add_to_mean(codes[at], counts[at], @codes[i])
    }
  }

  prove every j, key in order.keys() { sorted[j] == key }
  @refill(sorted, codes)
}

// A mean of replicates is rounded, so a difference of up to this share of a value isn't a real one.
pub const rounding_error = 1e-12

// Unlike a sum, a running mean can't overflow, and it's exact if the values are all the same.
fn Series.add_to_mean(edit self, mean_code: Code, count: Int, code: Code) -> Code {
  (mean, share) = (@value(mean_code), F64(count))
  var next = mean + (@value(code) / share - mean / share)
  if next.abs() <= rounding_error * mean.abs() { next = 0.0 }
  if mean_code < long_bit { return @long_code(next) }
  @long_values[mean_code - long_bit] = next
  mean_code
}
