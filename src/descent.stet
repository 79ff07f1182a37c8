// The arithmetic of the fit: stochastic gradient descent on the assays' columns.
import ./factors { Factors, width }

// The cells of a batch all see the column as it was when the batch began, so none of them has to
// wait for the one before it.
pub const batch_size = 8

// Known scores in one column. Each offset is where an extract's factors begin in a thread's table.
pub data Batch { offsets: [u32; batch_size], scores: [F32; batch_size] }

// Only `last_size` cells of the last batch count. The others are for spare rows of the table.
pub data Run { batches: [Batch], last_size: LastSize }
pub type LastSize = Int where 1 <= it <= batch_size

// `rate` is the size of a step, and `penalty` is how strongly factors are pulled toward zero.
pub data Step { rate: F32, penalty: F32 }

// An error counts as at most this many standard deviations (Huber's loss), so that a wild outlier
// can't make the descent diverge.
const max_error: F32 = 3.0

// A factor that the data doesn't support would shrink until it was a subnormal float, which made a
// fit 30 times as slow. Adding this at each step stops it well short of that.
const trickle: F32 = 1e-15

// A column's factors during a visit, and what each step does to them.
pub type Mover { pub readonly factors: Factors, trickles: Factors, rate: F32, shrink: F32 }

pub inline fn Mover.new(factors: Factors, step: Step) -> Mover {
  var trickles = [F32(0); width]
  for k in 0..width {
    trickles[k] = if factors[k] == 0.0 { 0.0 } else { trickle }
  }

  Mover { factors, trickles, rate: step.rate, shrink: 1.0 - step.rate * step.penalty }
}

// Takes a step for each cell, which moves the column's and the extract's factors so that their
// product is nearer to the cell's score.
pub simd fn descend(edit column: Mover, edit table: [F32], run: Run) {
  var mover = column
  rates = [mover.rate; 2 * batch_size]
  for n, batch in run.batches {
    before = mover.factors
    sums = partial_dots(table, batch, before)
    pulls = pulls_of(sums, sums, batch, batch, rates)
    if n + 1 < run.batches.size {
      for i in 0..batch_size { mover.step(edit table, batch.offsets[i], pulls[i], before) }
    } else {
      for i in 0..run.last_size { mover.step(edit table, batch.offsets[i], pulls[i], before) }
    }
  }

  column = mover
}

// Each batch of a column has to wait for the one before, which leaves most of a core idle. Four
// columns keep it busy.
pub const lane_count = 4

// Does what `descend` does for four columns, as far as the end of the shortest run, and returns how
// many batches that is. No two runs may have a row of the table in common.
pub simd fn descend_together(
  edit columns: [Mover; lane_count],
  edit table: [F32],
  runs: [Run; lane_count],
) -> Size {
  count = min(
    min(runs[0].batches.size, runs[1].batches.size),
    min(runs[2].batches.size, runs[3].batches.size),
  )

  var movers = copy columns, rates = [[F32(0); 2 * batch_size]; 2]
  for pair in 0..2 {
    for k in 0..2 * batch_size {
      rates[pair][k] = if k < batch_size {
        movers[2 * pair].rate
      } else {
        movers[2 * pair + 1].rate
      }
    }
  }

  (a, b) = (runs[0].batches[..count], runs[1].batches[..count])
  (c, d) = (runs[2].batches[..count], runs[3].batches[..count])
  for n in 0..count - 1 {
    before = [movers[0].factors, movers[1].factors, movers[2].factors, movers[3].factors]
    p = pair_pulls(table, a[n], b[n], before[0], before[1], rates[0])
    q = pair_pulls(table, c[n], d[n], before[2], before[3], rates[1])
    for i in 0..batch_size {
      movers[0].step(edit table, a[n].offsets[i], p[i], before[0])
      movers[1].step(edit table, b[n].offsets[i], p[i + batch_size], before[1])
      movers[2].step(edit table, c[n].offsets[i], q[i], before[2])
      movers[3].step(edit table, d[n].offsets[i], q[i + batch_size], before[3])
      table.prefetch(a[n + 1].offsets[i])
      table.prefetch(b[n + 1].offsets[i])
      table.prefetch(c[n + 1].offsets[i])
      table.prefetch(d[n + 1].offsets[i])
    }
  }

  // Any of the last four batches may be short. Every cell is stepped anyway, which takes no branch,
  // and each column then goes back to where it was after its last real one.
  n = count - 1
  before = [movers[0].factors, movers[1].factors, movers[2].factors, movers[3].factors]
  p = pair_pulls(table, a[n], b[n], before[0], before[1], rates[0])
  q = pair_pulls(table, c[n], d[n], before[2], before[3], rates[1])
  var trail = [before; batch_size]
  for i in 0..batch_size {
    movers[0].step(edit table, a[n].offsets[i], p[i], before[0])
    movers[1].step(edit table, b[n].offsets[i], p[i + batch_size], before[1])
    movers[2].step(edit table, c[n].offsets[i], q[i], before[2])
    movers[3].step(edit table, d[n].offsets[i], q[i + batch_size], before[3])
    for lane in 0..lane_count { trail[i][lane] = movers[lane].factors }
  }

  for lane in 0..lane_count {
    size = if runs[lane].batches.size == count { runs[lane].last_size } else { batch_size }
    columns[lane].factors = trail[size - 1][lane]
  }

  count
}

inline fn Mover.step(edit self, edit table: [F32], offset: u32, pull: F32, before: Factors) {
  edit row = table[offset..Int(offset) + width]
  var extract = [F32(0); width]
  for k in 0..width { extract[k] = row[k] }
  for k in 0..width {
    @factors[k] = pull.mul_add(extract[k], @shrink.mul_add(@factors[k], @trickles[k]))
  }

  for k in 0..width {
    row[k] = pull.mul_add(before[k], @shrink.mul_add(extract[k], @trickles[k]))
  }
}

type Vector = [F32; 16]

inline fn pair_pulls(
  table: [F32],
  a: Batch,
  b: Batch,
  a_column: Factors,
  b_column: Factors,
  rates: Vector,
) -> Vector {
  pulls_of(partial_dots(table, a, a_column), partial_dots(table, b, b_column), a, b, rates)
}

// Returns each cell's error times the rate, for one batch and then the other.
inline fn pulls_of(a_sums: Vector, b_sums: Vector, a: Batch, b: Batch, rates: Vector) -> Vector {
  dots = fold(a_sums, b_sums, 1, k => 16 * (k / 8) + 4 * (k % 4) + 2 * (k / 4 % 2))
  var pulls = [F32(0); 16]
  for k in 0..batch_size { pulls[k] = a.scores[k] }
  for k in 0..batch_size { pulls[k + batch_size] = b.scores[k] }
  for k in 0..16 {
    pulls[k] = rates[k] * (pulls[k] - dots[k]).clamp(-max_error, max_error)
  }

  pulls
}

// Works out a batch's eight dot products side by side, all but the last addition of each. They add
// in the same order as `factors.dot`.
inline fn partial_dots(table: [F32], batch: Batch, column: Factors) -> Vector {
  var products = [[F32(0); width]; batch_size], eights = [[F32(0); 16]; 4]
  for i in 0..batch_size {
    row = table[batch.offsets[i]..Int(batch.offsets[i]) + width]
    for k in 0..width { products[i][k] = row[k] * column[k] }
  }

  for i in 0..4 {
    eights[i] = fold(products[2 * i], products[2 * i + 1], 8, k => k + 8 * (k / 8))
  }

  low = fold(eights[0], eights[1], 4, k => k + 4 * (k / 4))
  high = fold(eights[2], eights[3], 4, k => k + 4 * (k / 4))
  fold(low, high, 2, k => 16 * (k / 2 % 2) + 4 * (k / 4) + k % 2)
}

// With `a` and `b` end to end, item k of the result is item `pick(k)` plus the one `gap` after it.
inline fn fold(a: Vector, b: Vector, gap: Int, pick: fn(Int) -> Int) -> Vector {
  var both = [F32(0); 32], x = [F32(0); 16], y = [F32(0); 16]
  for k in 0..16 { both[k] = a[k] }
  for k in 0..16 { both[k + 16] = b[k] }
  for k in 0..16 { x[k] = both[pick(k)] }
  for k in 0..16 { y[k] = both[pick(k) + gap] }
  for k in 0..16 { x[k] += y[k] }
  x
}
