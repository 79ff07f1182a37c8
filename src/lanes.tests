import random
import ./descent { Step }
import ./factors { Factors }
import ./helpers { cells_of, planted_rows, shards_of }
import ./plain

type AssayCount = Int where 0 <= it <= 12

test "each column goes through each band once, just as if the runs were done in turn" (
  seed: u64,
  assay_count: AssayCount,
) {
  // Some columns are long, and some have no cells in some bands.
  var rng = random.new(seed)
  chances = List.filled_by(assay_count, _ => rng.float().powi(3))
  rows = planted_rows(250, assay_count, 1.0, seed)
    .map(row => row.filter(each => rng.chance(chances[each.assay])))
  check_hand(shards_of<u16>(rows, assay_count, 2, edit rng)[1], edit rng)
  check_hand(shards_of<u32>(rows, assay_count, 2, edit rng)[0], edit rng)
}

fn check_hand<O: Offset + Plain>(own: Shard<O>, edit rng: random.Rng) {
  assay_count = own.portions.size
  var table = own.new_table(() => factors.starting(5, edit rng))
  var extracts = List<Factors>.filled(250, [0.0; 16])
  for (extract, found) in own.read_table(table) { extracts[extract] = found }
  var expected = List.filled_by(assay_count, _ => factors.starting(5, edit rng))
  var columns = expected.map(column => Mover.new(column, Step { rate: 0.05, penalty: 0.1 }))
  var assays = List<Size>.filled_by(assay_count, i => i), runs = List<(Size, Size)>()
  rng.shuffle(edit assays)

  work_through(edit columns, assays, own, edit table, (job, band) => runs.push((job, band)))

  for (job, band) in runs {
    plain.descend(edit expected[job], edit extracts, cells_of(own, assays[job], band), 0.05, 0.1)
  }

  expect columns.map(column => column.factors) == expected
  for (extract, found) in own.read_table(table) { expect found == extracts[extract] }
  for job in 0..assay_count {
    for band in 0..lane_count {
      expect runs.count(run => run == (job, band))
        == Int(not cells_of(own, assays[job], band).is_empty())
    }
  }
}
