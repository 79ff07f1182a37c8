// The arithmetic of the fit: stochastic gradient descent on the assays' columns.
import ./factors { Factors, width }

// The cells of a batch all see the column as it was when the batch began, so none of them has to
// wait for the one before it.
pub const batch_size = 8

// Says where an extract's factors are in a thread's table.
pub trait Offset {
  of_row(row: Size) -> Self
  position(self) -> Size
}

// A u16 will do for a table of up to `narrow_rows` rows. It's smaller, and since every table has at
// least `narrow_reach` numbers, it also needs no bounds check. It counts in quarters of a row,
// which keeps that reach small.
pub const narrow_rows = 16_384
pub const narrow_reach = (narrow_rows + 1) * width

pub u16 is Offset {
  fn of_row(row: Size) -> u16 { u16(4 * row) }
  fn position(self) -> Size { width / 4 * Int(self) }
}

pub u32 is Offset {
  fn of_row(row: Size) -> u32 { u32(row) }
  fn position(self) -> Size { width * Int(self) }
}

// Known scores in one column.
pub data Batch<O> { offsets: [O; batch_size], scores: [F32; batch_size] }

// A thread's cells in one column. Only `last_size` cells of the last batch count, and the others
// are for spare rows of the table.
pub data Run<O> { batches: [Batch<O>], last_size: LastSize }
pub type LastSize = Int where 1 <= it <= batch_size

// `rate` is the size of a step, and `penalty` is how strongly factors are pulled toward zero.
pub data Step { rate: F32, penalty: F32 }

// An error counts as at most this many standard deviations (Huber's loss), so that a wild outlier
// can't make the descent diverge.
const max_error: F32 = 3.0

// A factor that the data doesn't support would shrink until it was a subnormal float, which made a
// fit 30 times as slow. Adding this at each step stops it well short of that.
const trickle: F32 = 1e-15

// A column that took thousands of full steps in a round would follow each stretch of extracts as it
// passed, and the stretches would never have to agree with one another. So a long column takes only
// a share of each step, and they add up to at most this many.
const steps_per_round = 1024

// Returns that share for a column that has `cell_count` cells on all threads. It's a power of two,
// so that scaling by it doesn't round.
pub fn pace_of(cell_count: Size) -> F32 {
  var slowness = 1
  while slowness * steps_per_round < cell_count { slowness *= 2 }
  1.0 / F32(slowness)
}

// A column during a visit, and what each step does to it. `stretched` is its factors divided by its
// pace. Those take full steps, which saves a multiplication for each cell.
pub type Mover {
  stretched: Factors,
  trickles: Factors,
  rate: F32,
  pace: F32,
  extract_shrink: F32,
  column_shrink: F32,
}

pub inline fn Mover.new(factors: Factors, step: Step, pace: F32) -> Mover {
  var stretched = [F32(0); width], trickles = [F32(0); width]
  for k in 0..width {
    stretched[k] = factors[k] / pace
    trickles[k] = if factors[k] == 0.0 { 0.0 } else { trickle }
  }

  decay = step.rate * step.penalty
  Mover {
    stretched,
    trickles,
    rate: step.rate,
    pace,
    extract_shrink: 1.0 - decay,
    column_shrink: 1.0 - pace * decay,
  }
}

pub inline fn Mover.factors(self) -> Factors { @unstretch(@stretched) }

inline fn Mover.unstretch(self, stretched: Factors) -> Factors {
  var factors = [F32(0); width]
  for k in 0..width { factors[k] = @pace * stretched[k] }
  factors
}

// Takes a step for each cell, which moves the column's and the extract's factors so that their
// product is nearer to the cell's score.
pub simd fn descend<O: Offset + Plain>(edit column: Mover, edit table: [F32], run: Run<O>) {
  require narrow_reach <= table.size

  mover = column
  var moved = column.stretched
  for n, batch in run.batches {
    run.batches.prefetch(n + batches_ahead)
    before = mover.unstretch(moved)
    sums = partial_dots(table, batch, before)
    pulls = pulls_of(sums, sums, batch, batch, mover.rate, mover.rate)
    if n + 1 < run.batches.size {
      prefetch_rows(table, run.batches[n + 1])
      for i in 0..batch_size {
        mover.step(edit moved, edit table, batch.offsets[i], pulls[i], before)
      }
    } else {
      for i in 0..run.last_size {
        mover.step(edit moved, edit table, batch.offsets[i], pulls[i], before)
      }
    }
  }

  column.stretched = moved
}

// Each batch of a column has to wait for the one before, which leaves most of a core idle. Four
// columns keep it busy.
pub const lane_count = 4

// A thread's batches don't fit in its cache, so they're fetched this far in advance.
const batches_ahead = 8

// Fetches the batches that come too early in a run for that. Every other one reaches nearly all of
// their cache lines.
pub inline fn prefetch_start<O>(batches: [Batch<O>]) {
  for i in 0..min(batches.size, batches_ahead) by 2 { batches.prefetch(i) }
}

// Scratch space for `descend_together`: each lane's column after each cell of a batch.
pub type Trail = [[Factors; lane_count]; batch_size]

pub fn new_trail() -> Trail { [[[0.0; width]; lane_count]; batch_size] }

// Does what `descend` does for `columns[picks[lane]]` and `runs[lane]` in each lane, but only for
// the first `count` batches. No two lanes may have the same column. `upcoming` is the run that will
// begin next, whose first rows are fetched in advance.
//
// The lanes' batches go in fours, whose errors are all worked out before any step is taken. So if
// an extract is in several of them, it takes each step, but by an error from before the first.
pub simd fn descend_together<O: Offset + Plain>(
  edit columns: [Mover],
  picks: [Size; lane_count],
  edit table: [F32],
  runs: [Run<O>; lane_count],
  count: Size,
  upcoming: [Batch<O>],
  edit trail: Trail,
) {
  require count > 0, narrow_reach <= table.size

  movers = [columns[picks[0]], columns[picks[1]], columns[picks[2]], columns[picks[3]]]
  var moved = [movers[0].stretched, movers[1].stretched, movers[2].stretched, movers[3].stretched]
  (a, b) = (runs[0].batches[..count], runs[1].batches[..count])
  (c, d) = (runs[2].batches[..count], runs[3].batches[..count])
  for n in 0..count - 1 {
    a.prefetch(n + batches_ahead)
    b.prefetch(n + batches_ahead)
    c.prefetch(n + batches_ahead)
    d.prefetch(n + batches_ahead)
    batches: Abreast<O> = (a[n], b[n], c[n], d[n])
    following: Abreast<O> = (a[n + 1], b[n + 1], c[n + 1], d[n + 1])
    step_together(movers, edit moved, edit table, batches, following, (_, _, _) => {})
  }

  // Any of the last four batches may be short. Every cell is stepped anyway, which takes no branch,
  // and each column then goes back to where it was after its last real one.
  var rests = [upcoming; lane_count]
  for lane in 0..lane_count {
    if count < runs[lane].batches.size { rests[lane] = runs[lane].batches[count..] }
  }

  last: Abreast<O> = (a[count - 1], b[count - 1], c[count - 1], d[count - 1])
  after_last: Abreast<O> = (rests[0][0], rests[1][0], rests[2][0], rests[3][0])
  step_together(movers, edit moved, edit table, last, after_last, (i, lane, found) => {
    trail[i][lane] = found
  })

  for lane in 0..lane_count {
    size = if runs[lane].batches.size == count { runs[lane].last_size } else { batch_size }
    columns[picks[lane]].stretched = trail[size - 1][lane]
  }
}

// A batch for each lane.
type Abreast<O> = (read Batch<O>, read Batch<O>, read Batch<O>, read Batch<O>)

// Steps one batch in each lane, and starts fetching the rows of the following ones. `after_cell` is
// given each cell's position, its lane, and the column's stretched factors after it.
inline fn step_together<O: Offset + Plain>(
  movers: [Mover; lane_count],
  edit moved: [Factors; lane_count],
  edit table: [F32],
  batches: Abreast<O>,
  following: Abreast<O>,
  after_cell: fn(Size, Size, Factors),
) {
  (a, b, c, d) = batches
  before = [
    movers[0].unstretch(moved[0]),
    movers[1].unstretch(moved[1]),
    movers[2].unstretch(moved[2]),
    movers[3].unstretch(moved[3]),
  ]
  a_sums = partial_dots(table, a, before[0])
  prefetch_rows(table, following.0)
  b_sums = partial_dots(table, b, before[1])
  prefetch_rows(table, following.1)
  p = pulls_of(a_sums, b_sums, a, b, movers[0].rate, movers[1].rate)
  c_sums = partial_dots(table, c, before[2])
  prefetch_rows(table, following.2)
  d_sums = partial_dots(table, d, before[3])
  prefetch_rows(table, following.3)
  q = pulls_of(c_sums, d_sums, c, d, movers[2].rate, movers[3].rate)
  for i in 0..batch_size {
    movers[0].step(edit moved[0], edit table, a.offsets[i], p[i], before[0])
    movers[1].step(edit moved[1], edit table, b.offsets[i], p[i + batch_size], before[1])
    movers[2].step(edit moved[2], edit table, c.offsets[i], q[i], before[2])
    movers[3].step(edit moved[3], edit table, d.offsets[i], q[i + batch_size], before[3])
    for lane in 0..lane_count { after_cell(i, lane, moved[lane]) }
  }
}

inline fn prefetch_rows<O: Offset>(table: [F32], batch: Batch<O>) {
  for i in 0..batch_size { table.prefetch(batch.offsets[i].position()) }
}

inline fn Mover.step<O: Offset>(
  self,
  edit moved: Factors,
  edit table: [F32],
  offset: O,
  pull: F32,
  before: Factors,
) {
  at = offset.position()
  edit row = table[at..at + width]
  var extract = [F32(0); width]
  for k in 0..width { extract[k] = row[k] }
  for k in 0..width {
    moved[k] = pull.mul_add(extract[k], @column_shrink.mul_add(moved[k], @trickles[k]))
  }

  for k in 0..width {
    row[k] = pull.mul_add(before[k], @extract_shrink.mul_add(extract[k], @trickles[k]))
  }
}

type Vector = [F32; 16]

// Returns each cell's error times the rate, for one batch and then the other.
inline fn pulls_of<O>(
  a_sums: Vector,
  b_sums: Vector,
  a: Batch<O>,
  b: Batch<O>,
  a_rate: F32,
  b_rate: F32,
) -> Vector {
  dots = fold(a_sums, b_sums, 1, first_ones)
  var pulls = [F32(0); 16], rates = [F32(0); 16]
  for k in 0..16 {
    rates[k] = if k < batch_size { a_rate } else { b_rate }
  }

  for k in 0..batch_size { pulls[k] = a.scores[k] }
  for k in 0..batch_size { pulls[k + batch_size] = b.scores[k] }
  for k in 0..16 {
    pulls[k] = rates[k] * (pulls[k] - dots[k]).clamp(-max_error, max_error)
  }

  pulls
}

// Works out a batch's eight dot products side by side, all but the last addition of each. They add
// in the same order as `factors.dot`.
inline fn partial_dots<O: Offset>(table: [F32], batch: Batch<O>, column: Factors) -> Vector {
  var products = [[F32(0); width]; batch_size], eights = [[F32(0); 16]; 4]
  for i in 0..batch_size {
    at = batch.offsets[i].position()
    row = table[at..at + width]
    for k in 0..width { products[i][k] = row[k] * column[k] }
  }

  for i in 0..4 {
    eights[i] = fold(products[2 * i], products[2 * i + 1], 8, first_eights)
  }

  low = fold(eights[0], eights[1], 4, first_fours)
  high = fold(eights[2], eights[3], 4, first_fours)
  fold(low, high, 2, first_twos)
}

// Each fold halves how many terms a product has. These pick its first half, in orders that suit the
// shuffle instructions, and that together leave the products in order.
type Picks = [u8; 16]

const first_eights: Picks = [0, 1, 2, 3, 4, 5, 6, 7, 16, 17, 18, 19, 20, 21, 22, 23]
const first_fours: Picks = [0, 1, 2, 3, 8, 9, 10, 11, 16, 17, 18, 19, 24, 25, 26, 27]
const first_twos: Picks = [0, 1, 16, 17, 4, 5, 20, 21, 8, 9, 24, 25, 12, 13, 28, 29]
const first_ones: Picks = [0, 4, 8, 12, 2, 6, 10, 14, 16, 20, 24, 28, 18, 22, 26, 30]

// With `a` and `b` end to end, item k of the result is item `picks[k]` plus the one `gap` after it.
inline fn fold(a: Vector, b: Vector, gap: Int, picks: Picks) -> Vector {
  var both = [F32(0); 32], x = [F32(0); 16], y = [F32(0); 16]
  for k in 0..16 { both[k] = a[k] }
  for k in 0..16 { both[k + 16] = b[k] }
  for k in 0..16 { x[k] = both[Int(picks[k])] }
  for k in 0..16 { y[k] = both[Int(picks[k]) + gap] }
  for k in 0..16 { x[k] += y[k] }
  x
}
