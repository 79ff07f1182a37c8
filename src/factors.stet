// The arithmetic of the fit: stochastic gradient descent on one assay's column.
import random

// Sixteen F32s are one cache line's worth, and one or two vector registers.
pub const width = 16

// The numbers that are learned for an extract or an assay. A pair's estimated score is the dot
// product of its two lists.
pub type Factors = [F32; width]
pub type FactorCount = Int where 1 <= it <= width

// A known score in some column. `extract` is a position among one thread's extracts.
pub data Cell { extract: u32, score: F32 }

// `rate` is the size of a step, and `penalty` is how strongly factors are pulled toward zero.
pub data Step { rate: F32, penalty: F32 }

// The cells of a batch all see the column as it was when the batch began. No cell then has to wait
// for the one before it, which is over three times as fast as taking them one at a time.
const batch_size = 8

// An error counts as at most this many standard deviations (Huber's loss), so that a wild outlier
// can't make the descent diverge.
const max_error: F32 = 3.0

// A factor that the data doesn't support would shrink until it was a subnormal float, which made a
// fit 30 times as slow. Adding this at each step stops it well short of that.
const trickle: F32 = 1e-15

// Returns small random factors. Those after the first `count` are zero, and descent keeps them so.
pub fn starting(count: FactorCount, edit rng: random.Rng) -> Factors {
  var factors = [F32(0); width]
  for k in 0..count { factors[k] = F32(0.1 * rng.normal()) }
  factors
}

pub inline fn dot(a: Factors, b: Factors) -> F32 {
  var eight = [F32(0); 8], four = [F32(0); 4]
  for k in 0..8 { eight[k] = a[k] * b[k] + a[k + 8] * b[k + 8] }
  for k in 0..4 { four[k] = eight[k] + eight[k + 4] }
  (four[0] + four[2]) + (four[1] + four[3])
}

// Takes a step for each cell, which moves the column's and the extract's factors so that their
// product is nearer to the cell's score.
pub simd fn descend(edit column: Factors, edit extracts: [Factors], cells: [Cell], step: Step) {
  shrink = 1.0 - step.rate * step.penalty
  var trickles = [F32(0); width]
  for k in 0..width {
    trickles[k] = if column[k] == 0.0 { 0.0 } else { trickle }
  }

  var moved = column, pulls = [F32(0); batch_size]
  for batch in cells.chunks(batch_size) {
    before = moved
    for i, cell in batch { pulls[i] = cell.score - dot(extracts[cell.extract], before) }
    for i in 0..batch_size { pulls[i] = step.rate * pulls[i].clamp(-max_error, max_error) }
    for i, cell in batch {
      edit extract = extracts[cell.extract]
      for k in 0..width {
        moved[k] = pulls[i].mul_add(extract[k], shrink.mul_add(moved[k], trickles[k]))
      }

      for k in 0..width {
        extract[k] = pulls[i].mul_add(before[k], shrink.mul_add(extract[k], trickles[k]))
      }
    }
  }

  column = moved
}
