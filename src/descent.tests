import random
import ./factors { FactorCount, dot, starting }
import ./plain

data Cell { extract: u32, score: F32 }

// Lays out the cells of the extracts from `first` on, with spare rows after the last extract's.
fn batches_of(cells: [Cell], first: Size, spare_row: Size) -> List<Batch<u16>> {
  cells.chunks(batch_size).map(chunk => {
    var batch = Batch<u16> { offsets: [0; batch_size], scores: [0.0; batch_size] }
    for i in 0..batch_size {
      row = if i < chunk.size { first + chunk[i].extract } else { spare_row + i }
      batch.offsets[i] = u16.of_row(row)
      batch.scores[i] = if i < chunk.size { chunk[i].score } else { 0.0 }
    }

    batch
  })
}

fn table_of(extracts: [Factors]) -> List<F32> {
  extracts.flat_map(extract => extract.list()) + List.filled(narrow_reach, F32(0))
}

fn descend_cells(
  edit column: Factors,
  edit extracts: [Factors],
  cells: [Cell],
  step: Step,
  pace: F32 = 1.0,
) {
  if cells.is_empty() { return }
  var mover = Mover.new(column, step, pace), table = table_of(extracts)
  batches = batches_of(cells, 0, extracts.size)
  descend(edit mover, edit table, Run { batches, last_size: (cells.size - 1) % batch_size + 1 })

  column = mover.factors()
  for row, edit extract in extracts { extract.copy_from(table.chunk(row, width)) }
}

fn widen(factors: Factors) -> List<F64> { factors.map(factor => F64(factor)) }

fn is_close(fast: Factors, plain: [F64]) -> Bool {
  every k in 0..width { (F64(fast[k]) - plain[k]).abs() < 1e-5 }
}

// The textbook's update, in F64 and without vectors.
fn plain_descend(
  edit column: List<F64>,
  edit extracts: [List<F64>],
  cells: [Cell],
  step: Step,
  pace: F64,
) {
  (rate, penalty) = (F64(step.rate), F64(step.penalty))
  var seen = copy column
  for i, cell in cells {
    if i % 8 == 0 { seen = copy column }
    edit extract = extracts[cell.extract]
    var error = F64(cell.score)
    for k in 0..16 { error -= extract[k] * seen[k] }
    error = max(-3.0, min(error, 3.0))
    for k in 0..16 {
      column[k] += pace * rate * (error * extract[k] - penalty * column[k])
      extract[k] += rate * (error * seen[k] - penalty * extract[k])
    }
  }
}

type CellCount = Int where 0 <= it <= 30

test "a column's descent agrees with the plain version" (
  seed: u64,
  count: FactorCount,
  cell_count: CellCount,
) {
  var rng = random.new(seed)
  var column = starting(count, edit rng)
  var extracts = List.filled_by(40, _ => starting(count, edit rng))
  cells = rng.sample(List.filled_by(40, i => u32(i)), cell_count)
    .map(extract => Cell { extract, score: F32(3.0 * rng.normal()) })
  var plain_column = widen(column), plain_extracts = extracts.map(widen)
  step = Step { rate: 0.05, penalty: 0.1 }
  pace = each(F32(1), 0.125)

  descend_cells(edit column, edit extracts, cells, step, pace)
  plain_descend(edit plain_column, edit plain_extracts, cells, step, pace)
  expect is_close(column, plain_column)
  for i, extract in extracts { expect is_close(extract, plain_extracts[i]) }
  expect column[count..].all(factor => factor == 0.0)
}

fn for_each_lane<T>(f: fn(Size) -> T) -> [T; lane_count] { [f(0), f(1), f(2), f(3)] }

test "four columns with no extract in common get exactly what each would alone" (
  seed: u64,
  count: FactorCount,
  cell_counts: [CellCount; lane_count],
) {
  var rng = random.new(seed)
  var columns = cell_counts.map(_ => starting(count, edit rng))
  var extracts = List.filled_by(lane_count * 40, _ => starting(count, edit rng))
  cells = cell_counts.map(cell_count => {
    rng.sample(List.filled_by(40, i => u32(i)), cell_count + 1)
      .map(extract => Cell { extract, score: F32(3.0 * rng.normal()) })
  })

  lanes = [0, 1, 2, 3]
  steps = lanes.map(lane => Step { rate: 0.05 / F32(lane + 1), penalty: 0.1 })
  paces = lanes.map(lane => 1.0 / F32(1 << lane))
  batches = lanes.map(lane => batches_of(cells[lane], 40 * lane, extracts.size))
  runs = for_each_lane(lane => Run {
    batches: batches[lane],
    last_size: cell_counts[lane] % batch_size + 1,
  })

  var movers = for_each_lane(lane => Mover.new(columns[lane], steps[lane], paces[lane]))
  var table = table_of(extracts)
  var trail = new_trail()
  done = 1 + rng.below(batches.map(each => each.size).min() else 0)
  descend_together(edit movers, [0, 1, 2, 3], edit table, runs, done, batches[0], edit trail)

  for lane in lanes {
    pairs = cells[lane].first_items(done * batch_size)
      .map(cell => { (Size(40 * lane + cell.extract), cell.score) })

    Step { rate, penalty } = steps[lane]
    plain.descend(edit columns[lane], edit extracts, pairs, rate, penalty, paces[lane])
    expect movers[lane].factors() == columns[lane]
  }

  for row, extract in extracts { expect table.chunk(row, width) == extract[..] }
}

test "only a long column is slowed" {
  expect pace_of(1) == 1.0 and pace_of(1024) == 1.0
  expect pace_of(1025) == 0.5 and pace_of(20_000) == 0.03125
}

test "repeated steps reach the scores" {
  var rng = random.new(1)
  var column = starting(2, edit rng), extracts = List.filled_by(2, _ => starting(2, edit rng))
  cells = [Cell { extract: 0, score: 1.5 }, Cell { extract: 1, score: -0.5 }]
  for _ in 0..500 {
    descend_cells(edit column, edit extracts, cells, Step { rate: 0.05, penalty: 0.0 })
  }

  for cell in cells {
    expect (dot(column, extracts[cell.extract]) - cell.score).abs() < 1e-3
  }
}

test "factors that the penalty wears away never become subnormal, and nor do their products" {
  var rng = random.new(1)
  var column = starting(4, edit rng), extracts = List.filled_by(1, _ => starting(4, edit rng))
  cells = [Cell { extract: 0, score: 0.0 }]
  pace = each(F32(1), 0.25)
  for _ in 0..3000 {
    descend_cells(edit column, edit extracts, cells, Step { rate: 0.05, penalty: 1.0 }, pace)
  }

  for k in 0..4 {
    expect F32.smallest_normal() < column[k] * extracts[0][k] < 1e-20
  }
}

test "wild outliers don't make the descent diverge, even with no penalty" (seed: u64) {
  var rng = random.new(seed)
  var columns = List.filled_by(2, _ => starting(2, edit rng))
  var extracts = List.filled_by(8, _ => starting(2, edit rng))
  cells = List.filled_by(2, _ => {
    List.filled_by(8, i => Cell { extract: u32(i), score: F32(100.0 * rng.normal()) })
  })

  for round in 0..400 {
    descend_cells(edit columns[round % 2], edit extracts, cells[round % 2], Step {
      rate: 0.05,
      penalty: 0.0,
    })
  }

  for column in columns {
    expect extracts.all(extract => dot(column, extract).abs() < 1000.0)
  }
}
