import random
import ./descent { Batch, Step, batch_size }
import ./factors { Factors }
import ./helpers { cells_of, planted_rows, shards_of }
import ./plain
import ./shard { Portion, Shard }

type AssayCount = Int where 0 <= it <= 12

test "a hand gets exactly what the plain version gives it" (seed: u64, assay_count: AssayCount) {
  // Some columns are long, and some have less than a batch.
  var rng = random.new(seed)
  chances = List.filled_by(assay_count, _ => rng.float().powi(3))
  rows = planted_rows(250, assay_count, 1.0, seed)
    .map(row => row.filter(each => rng.chance(chances[each.assay])))
  check_hand(shards_of<u16>(rows, assay_count, 2, edit rng)[1], edit rng)
  check_hand(shards_of<u32>(rows, assay_count, 2, edit rng)[0], edit rng)
}

fn check_hand<O: Offset + Plain>(own: Shard<O>, edit rng: random.Rng) {
  var assays = List<Size>.filled_by(own.portions.size, i => i).filter(assay => own.needs(assay))
  rng.shuffle(edit assays)
  var table = own.new_table(() => factors.starting(5, edit rng))
  var extracts = List<Factors>.filled(250, [0.0; 16])
  for (extract, found) in own.read_table(table) { extracts[extract] = found }
  var expected = assays.map(_ => factors.starting(5, edit rng))
  paces = assays.map(_ => 1.0 / F32(1 << rng.below(4)))
  step = Step { rate: 0.05, penalty: 0.1 }
  var columns = List.filled_by(assays.size, i => Mover.new(expected[i], step, paces[i]))

  work_through(edit columns, assays.map(assay => own.run(assay)), edit table)
  cells = assays.map(assay => cells_of(own, assay))
  plain.descend_hand(edit expected, edit extracts, cells, 0.05, 0.1, paces)

  expect columns.map(column => column.factors()) == expected
  for (extract, found) in own.read_table(table) { expect found == extracts[extract] }
}

test "wild outliers don't make the four lanes diverge, even with no penalty" (seed: u64) {
  // Every extract is in every lane, so it takes four steps by errors from before the first. If the
  // columns are alike, those all go the same way.
  are_alike = each(false, true)
  var rng = random.new(seed)
  portions = List.filled_by(8, assay => {
    var draws = random.stream(seed, if are_alike { 0 } else { assay })
    var batch = Batch<u16> { offsets: [0; batch_size], scores: [0.0; batch_size] }
    for i in 0..batch_size {
      batch.offsets[i] = u16.of_row(batch_size + i)
      batch.scores[i] = F32(100.0 * draws.normal())
    }

    Portion { batches: [batch] }
  })

  own = Shard { extracts: List<Size>.filled_by(batch_size, i => i), portions }
  runs = List.filled_by(portions.size, assay => own.run(assay))
  step = Step { rate: 0.05, penalty: 0.0 }
  var table = own.new_table(() => factors.starting(2, edit rng))
  var columns = runs.map(_ => Mover.new(factors.starting(2, edit rng), step, 1.0))
  for _ in 0..200 { work_through(edit columns, runs, edit table) }

  for (_, extract) in own.read_table(table) {
    for column in columns { expect factors.dot(column.factors(), extract).abs() < 1000.0 }
  }
}
