// The short lists of numbers that the fit learns.
import random

// Sixteen F32s are one cache line's worth, and one or two vector registers.
pub const width = 16

// The numbers that are learned for an extract or an assay. A pair's estimated score is the dot
// product of its two lists.
pub type Factors = [F32; width]
pub type FactorCount = Int where 1 <= it <= width

// Returns small random factors. Those after the first `count` are zero, and descent keeps them so.
pub fn starting(count: FactorCount, edit rng: random.Rng) -> Factors {
  var factors = [F32(0); width]
  for k in 0..count { factors[k] = F32(0.1 * rng.normal()) }
  factors
}

pub inline fn dot(a: Factors, b: Factors) -> F32 {
  var eight = [F32(0); 8], four = [F32(0); 4]
  for k in 0..8 { eight[k] = a[k] * b[k] + a[k + 8] * b[k + 8] }
  for k in 0..4 { four[k] = eight[k] + eight[k + 4] }
  (four[0] + four[2]) + (four[1] + four[3])
}
