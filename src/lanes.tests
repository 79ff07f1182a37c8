import random
import ./descent { Step }
import ./factors { Factors }
import ./helpers { cells_of, columns_of, planted_rows }
import ./plain
import ./scale
import ./shard

type AssayCount = Int where 0 <= it <= 12

test "each column goes through each band once, just as if the runs were done in turn" (
  seed: u64,
  assay_count: AssayCount,
) {
  // Some columns are long, and some have no cells in some bands.
  var rng = random.new(seed)
  chances = List.filled_by(assay_count, _ => rng.float().powi(3))
  rows = planted_rows(250, assay_count, 1.0, seed)
    .map(row => row.filter(each => rng.chance(chances[each.assay])))
  fitted = columns_of(rows, assay_count)
  shards = shard.deal(fitted, 250, scale.of_assays(fitted), 2, edit rng)
  own = shards[1]

  var table = own.new_table(() => factors.starting(5, edit rng))
  var extracts = List<Factors>.filled(250, [0.0; 16])
  for (extract, found) in own.read_table(table) { extracts[extract] = found }
  var expected = List.filled_by(assay_count, _ => factors.starting(5, edit rng))
  var columns = expected.map(column => Mover.new(column, Step { rate: 0.05, penalty: 0.1 }))
  var portions = List<read Portion>(), runs = List<(Size, Size)>()
  for portion in own.portions { portions.push(portion) }

  work_through(edit columns, portions, edit table, (job, band) => runs.push((job, band)))

  for (job, band) in runs {
    plain.descend(edit expected[job], edit extracts, cells_of(own, job, band), 0.05, 0.1)
  }

  expect columns.map(column => column.factors) == expected
  for (extract, found) in own.read_table(table) { expect found == extracts[extract] }
  for job in 0..assay_count {
    for band in 0..lane_count {
      expect runs.count(run => run == (job, band)) == Int(not cells_of(own, job, band).is_empty())
    }
  }
}
