// Divides the extracts among the threads.
import parallel
import random
import ./ranks { Ranks }
import ./descent { Batch, Run, batch_size, lane_count }
import ./factors { Factors, width }
import ./route { max_threads }
import ./scale { Scale }
import ./series { Series }

pub type ThreadCount = Int where 1 <= it <= max_threads

// One thread's extracts, in a band for each lane. `portions[assay]` has their scores in that assay.
//
// The thread keeps their factors in a table, with a row for each extract. Each band's rows come
// after a batch's worth of spare ones, which pad its short batches.
pub data Shard { bands: [List<Size>; lane_count], portions: List<Portion> }

// Each band's cells start a new batch. `ends[band]` is where they end, counted in cells.
pub data Portion { batches: List<Batch> = [], ends: [Size; lane_count] = [0; lane_count] }

// Returns a shard for each thread, with about the same number of scores in each. An extract that
// has no scores is in none of them.
pub fn deal(
  take columns: List<Series>,
  extract_count: Size,
  scales: [Scale?],
  thread_count: ThreadCount,
  edit rng: random.Rng,
) -> List<Shard> {
  score_counts = count_scores(columns, extract_count, scales)
  var extracts = List<Size>.filled_by(extract_count, i => i).filter(i => score_counts[i] > 0)

  // Related extracts often have neighboring names. Unshuffled, they'd reach a column in runs, and
  // each run would drag the column its own way.
  rng.shuffle(edit extracts)

  var hands = List.filled(thread_count, List<Size>()), loads = List.filled(thread_count, 0)
  for extract in extracts {
    lightest = loads.find_min_by(load => load) else panic("there's at least one thread")
    hands[lightest].push(extract)
    loads[lightest] += score_counts[extract]
  }

  // Lanes reorder the steps. A lone thread uses just one, so that its columns take strict turns.
  lanes_used = if thread_count == 1 { 1 } else { lane_count }
  var shards = List.filled_by(thread_count, thread => {
    Shard { bands: cut_into_bands(hands[thread], score_counts, lanes_used), portions: [] }
  })

  // Each column is freed as soon as it's been divided.
  seating = Seating.of(shards, extract_count)
  var portions = List.filled(columns.size, List<Portion>())
  parallel.each_index(columns.size, assay => {
    cells = in_dealt_order(replace(edit columns[assay], Series {}), scales[assay], seating.seats)
    portions[assay] = seating.divide(cells)
  })

  for column in take portions {
    for thread, portion in take column { shards[thread].portions.push(portion) }
  }

  shards
}

fn count_scores(columns: [Series], extract_count: Size, scales: [Scale?]) -> List<u32> {
  parallel.fold(
    columns.size,
    8,
    List.filled(extract_count, u32(0)),
    (edit counts, assay) => {
      if scales[assay]?.has_scores() == true {
        for entry in columns[assay].entries { counts[entry.extract] += 1 }
      }
    },
    (edit counts, take more) => {
      for extract, count in more { counts[extract] += count }
    },
  )
}

// Cuts a thread's extracts into `count` bands, with about the same number of scores in each.
fn cut_into_bands(hand: [Size], score_counts: [u32], count: Int) -> [List<Size>; lane_count] {
  total = hand.sum(extract => score_counts[extract])
  var bands: [List<Size>; lane_count] = [[], [], [], []], dealt = 0
  for extract in hand {
    bands[count * dealt / total].push(extract)
    dealt += score_counts[extract]
  }

  bands
}

// Numbers the extracts through all of the bands of all of the threads. `seats` has each extract's
// number, and `band_starts` has each band's first, and then the total.
type Seating { seats: List<u32>, band_starts: List<Size> }

fn Seating.of(shards: [Shard], extract_count: Size) -> Seating {
  var seats = List.filled(extract_count, u32(0)), band_starts: List<Size> = [0], next: Size = 0
  for shard in shards {
    for band in shard.bands {
      for position, extract in band { seats[extract] = u32(next + position) }
      next += band.size
      band_starts.push(next)
    }
  }

  Seating { seats, band_starts }
}

data Cell { seat: u32, score: F32 }

// Returns the column's scores, if it has any, in order of seat.
simd fn in_dealt_order(column: Series, assay_scale: Scale?, seats: [u32]) -> List<Cell> {
  scale = assay_scale else return []
  if not scale.has_scores() { return [] }
  order = Ranks.of(column.entries, seats.size, entry => seats[entry.extract])
  var cells = List.filled(order.size, Cell { seat: 0, score: 0.0 })
  for entry in column.entries {
    seat = seats[entry.extract]
    score = scale.score(column.value(entry.code)) else panic("it has scores")
    cells[order.rank(seat)] = Cell { seat, score: F32(score) }
  }

  cells
}

// Returns each thread's portion of one column's cells.
simd fn Seating.divide(self, cells: [Cell]) -> List<Portion> {
  cuts = @band_starts.map(start => cells.partition_point(cell => cell.seat < start))
  List.filled_by(cuts.size / lane_count, thread => {
    first = thread * lane_count
    var portion = Portion {}, batch_count = 0
    for band in first..first + lane_count {
      batch_count += (cuts[band + 1] - cuts[band]).ceil_div(batch_size)
    }

    portion.batches.reserve_exact(batch_count)
    for lane in 0..lane_count {
      band_cells = cells[cuts[first + lane]..cuts[first + lane + 1]]
      portion.ends[lane] = batch_size * portion.batches.size + band_cells.size
      start = @band_starts[first + lane]
      spare_row = start - @band_starts[first] + lane * batch_size
      for chunk in band_cells.chunks(batch_size) {
        var batch = Batch { offsets: [0; batch_size], scores: [0.0; batch_size] }
        for i in 0..batch_size { batch.offsets[i] = u32(width * (spare_row + i)) }
        for i, cell in chunk {
          batch.offsets[i] = u32(width * (spare_row + batch_size + cell.seat - start))
          batch.scores[i] = cell.score
        }

        portion.batches.push(batch)
      }
    }

    portion
  })
}

pub fn Portion.is_empty(self) -> Bool { @batches.is_empty() }

inline fn Portion.first_batch(self, band: Size) -> Size {
  if band == 0 { 0 } else { @ends[band - 1].ceil_div(batch_size) }
}

// Returns the band's cells, or none if it has none.
pub inline fn Portion.run(self, band: Size) -> Run? {
  (first, end) = (@first_batch(band), @ends[band])
  if end == batch_size * first { return none }
  Run { batches: @batches[first..end.ceil_div(batch_size)], last_size: (end - 1) % batch_size + 1 }
}

// Starts loading the beginning of the band's cells.
pub inline fn Portion.prefetch(self, band: Size) {
  first = @first_batch(band)
  for i in 0..4 { @batches.prefetch(first + i) }
}

// Says whether the assay's column has to visit this shard's thread.
pub fn Shard.needs(self, assay: Size) -> Bool { not @portions[assay].is_empty() }

// Returns a table in which each extract's factors come from `starting`.
pub fn Shard.new_table(self, starting: fn() -> Factors) -> List<F32> {
  var table = List<F32>()
  table.reserve_exact(width * @bands.sum(band => batch_size + band.size))
  for band in @bands {
    table.grow_by(width * batch_size, 0.0)
    for _ in band { table.extend(starting()) }
  }

  table
}

// Returns each extract's number and its factors.
pub fn Shard.read_table(self, table: [F32]) -> List<(Size, Factors)> {
  var found = List<(Size, Factors)>(), row = 0
  for band in @bands {
    row += batch_size
    for extract in band {
      var learned = [F32(0); width]
      learned.copy_from(table.chunk(row, width))
      found.push((extract, learned))
      row += 1
    }
  }

  found
}
