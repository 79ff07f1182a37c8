import ./helpers { cells_of, columns_of, planted_rows, shards_of }

test "each score is in exactly one shard, with its extract" (seed: u64, threads: ThreadCount) {
  rows = planted_rows(8, 5, 0.3, seed)
  scales = scale.of_assays(columns_of(rows, 5))
  var rng = random.new(seed)
  shards = shards_of<u16>(rows, 5, threads, edit rng)

  var expected = List<(Size, Size, F32)>(), found = List<(Size, Size, F32)>()
  for extract, row in rows {
    for each in row {
      if scales[each.assay] is some(scale) and scale.score(each.value) is some(score) {
        expected.push((extract, each.assay, F32(score)))
      }
    }
  }

  for shard in shards {
    for assay in 0..5 {
      cells = cells_of(shard, assay)
      for (extract, score) in cells { found.push((extract, assay, score)) }

      // Every column has the extracts in the same order.
      expect cells.is_sorted_by(cell => shard.extracts.find(cell.0) else -1)
    }
  }

  expect shards.size == threads
  expect found.sorted_by(cell => (cell.0, cell.1)) == expected
  expect shards.flat_map(shard => shard.extracts).sorted()
    == Set.of(expected.map(cell => cell.0)).keys()
}

fn load_of(shard: Shard<u16>) -> Int {
  List.filled_by(shard.portions.size, assay => cells_of(shard, assay).size).sum()
}

test "the threads' loads differ by at most one extract's" (seed: u64) {
  rows = planted_rows(60, 6, 0.5, seed)
  var rng = random.new(seed)
  loads = shards_of<u16>(rows, 6, 4, edit rng).map(shard => load_of(shard)).sorted()
  expect loads[3] - loads[0] <= 6
}

test "offsets are narrow just as long as the last row of a table can be reached" {
  for count in [narrow_rows - batch_size, narrow_rows - batch_size + 1] {
    rows = planted_rows(count, 1, 1.0, 1)
    columns = columns_of(rows, 1)
    scales = scale.of_assays(columns)
    var rng = random.new(1)
    seating = deal(columns, count, scales, 1, edit rng)
    expect seating.is_narrow() == (count + batch_size == narrow_rows)
    if seating.is_narrow() {
      expect seating.shards<u16>(columns, scales)[0].portions[0].batches.last()?.offsets.max()
        == 65_532
    }
  }
}
