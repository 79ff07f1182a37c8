import ./helpers { columns_of, planted_rows }

test "each score is in exactly one shard, with its extract" (seed: u64, threads: ThreadCount) {
  rows = planted_rows(8, 5, 0.3, seed)
  scales = scale.of_assays(columns_of(rows, 5))
  var rng = random.new(seed)
  shards = deal(columns_of(rows, 5), 8, scales, threads, edit rng)

  var expected = List<(Size, Size, F32)>(), found = List<(Size, Size, F32)>()
  for extract, row in rows {
    for each in row {
      if scales[each.assay] is some(scale) and scale.score(each.value) is some(score) {
        expected.push((extract, each.assay, F32(score)))
      }
    }
  }

  for shard in shards {
    for assay, cells in shard.cells {
      for cell in cells {
        found.push((shard.extracts[cell.extract], assay, cell.score))
      }
    }
  }

  expect shards.size == threads
  expect found.sorted_by(cell => (cell.0, cell.1)) == expected
  expect shards.flat_map(shard => shard.extracts).sorted()
    == Set.of(expected.map(cell => cell.0)).keys()
}

test "the threads' loads differ by at most one extract's" (seed: u64) {
  rows = planted_rows(60, 6, 0.5, seed)
  var rng = random.new(seed)
  columns = columns_of(rows, 6)
  loads = deal(columns, 60, scale.of_assays(columns), 4, edit rng)
    .map(shard => shard.cells.sum(cells => cells.size))
    .sorted()
  expect loads[3] - loads[0] <= 6
}
