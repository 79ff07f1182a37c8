// Divides the extracts among the threads.
import parallel
import random
import ./ranks { Ranks }
import ./descent { Batch, Offset, Run, batch_size, lane_count, narrow_reach, narrow_rows }
import ./factors { Factors, width }
import ./route { max_threads }
import ./scale { Scale }
import ./series { Series }

pub type ThreadCount = Int where 1 <= it <= max_threads

// One thread's extracts, in a band for each lane.
pub type Bands = [List<Size>; lane_count]

// Says which extracts each thread has. It also numbers them, through all of the bands of all of the
// threads: `seats` has each extract's number, and `band_seats` each band's first, and then the
// total.
pub type Seating { threads: List<Bands>, seats: List<u32>, band_seats: List<Size> }

// One thread's extracts, and in `portions[assay]` their scores in that assay.
//
// The thread keeps their factors in a table, with a row for each extract. A band begins at its
// position in `band_starts` with a batch's worth of spare rows, which pad its short batches.
pub data Shard<O> { bands: Bands, band_starts: [Size; lane_count], portions: List<Portion<O>> = [] }

// Each band's cells start a new batch. `ends[band]` is where they end, counted in cells.
pub data Portion<O> { batches: List<Batch<O>> = [], ends: [Size; lane_count] = [0; lane_count] }

// Gives each thread about the same number of scores. An extract that has no scores goes to none.
pub fn deal(
  columns: [Series],
  extract_count: Size,
  scales: [Scale?],
  thread_count: ThreadCount,
  edit rng: random.Rng,
) -> Seating {
  score_counts = count_scores(columns, extract_count, scales)
  var extracts = List<Size>.filled_by(extract_count, i => i).filter(i => score_counts[i] > 0)

  // Related extracts often have neighboring names. Unshuffled, they'd reach a column in runs, and
  // each run would drag the column its own way.
  rng.shuffle(edit extracts)

  var hands = List.filled(thread_count, List<Size>()), loads = List.filled(thread_count, 0)
  for extract in extracts {
    lightest = loads.find_min_by(load => load) else panic("there's at least one thread")
    hands[lightest].push(extract)
    loads[lightest] += score_counts[extract]
  }

  // Lanes reorder the steps. A lone thread uses just one, so that its columns take strict turns.
  lanes_used = if thread_count == 1 { 1 } else { lane_count }
  Seating.of(hands.map(hand => cut_into_bands(hand, score_counts, lanes_used)), extract_count)
}

fn count_scores(columns: [Series], extract_count: Size, scales: [Scale?]) -> List<u32> {
  parallel.fold(
    columns.size,
    8,
    List.filled(extract_count, u32(0)),
    (edit counts, assay) => {
      if scales[assay]?.has_scores() == true {
        column = columns[assay]
        for i in 0..column.size() { counts[column.extract(i)] += 1 }
      }
    },
    (edit counts, take more) => {
      for extract, count in more { counts[extract] += count }
    },
  )
}

// Cuts a thread's extracts into `count` bands, with about the same number of scores in each.
fn cut_into_bands(hand: [Size], score_counts: [u32], count: Int) -> Bands {
  total = hand.sum(extract => score_counts[extract])
  var bands: Bands = [[], [], [], []], dealt = 0
  for extract in hand {
    bands[count * dealt / total].push(extract)
    dealt += score_counts[extract]
  }

  bands
}

fn Seating.of(take threads: List<Bands>, extract_count: Size) -> Seating {
  var seats = List.filled(extract_count, u32(0)), band_seats: List<Size> = [0], next: Size = 0
  for bands in threads {
    for band in bands {
      for position, extract in band { seats[extract] = u32(next + position) }
      next += band.size
      band_seats.push(next)
    }
  }

  Seating { threads, seats, band_seats }
}

// Says whether u16 will do for the shards' offsets.
pub fn Seating.is_narrow(self) -> Bool {
  @threads.all(bands => bands.all(band => batch_size + band.size <= narrow_rows))
}

// Returns a shard for each thread. Each column is freed as soon as it's been divided among them.
pub fn Seating.shards<O: Offset + Plain>(
  self,
  take columns: List<Series>,
  scales: [Scale?],
) -> List<Shard<O>> {
  var portions = List.filled(columns.size, List<Portion<O>>())
  parallel.each_index(columns.size, assay => {
    cells = in_dealt_order(replace(edit columns[assay], Series.new()), scales[assay], @seats)
    portions[assay] = @divide<O>(cells)
  })

  var shards = @threads.map(bands => Shard<O>.new(bands))
  for column in take portions {
    for thread, portion in take column { shards[thread].portions.push(portion) }
  }

  shards
}

data Cell { seat: u32, score: F32 }

// Returns the column's scores, if it has any, in order of seat.
simd fn in_dealt_order(column: Series, assay_scale: Scale?, seats: [u32]) -> List<Cell> {
  scale = assay_scale else return []
  if not scale.has_scores() { return [] }
  scores = scale.scores(column.values())
  var taken = column.extracts()
  for edit number in taken { number = seats[number] }
  order = Ranks.of(taken, seats.size)
  var cells = List.filled(order.size, Cell { seat: 0, score: 0.0 })
  for i, seat in taken { cells[order.rank(seat)] = Cell { seat, score: scores[i] } }
  cells
}

// Returns each thread's portion of one column's cells.
simd fn Seating.divide<O: Offset + Plain>(self, cells: [Cell]) -> List<Portion<O>> {
  cuts = @band_seats.map(first => cells.partition_point(cell => cell.seat < first))
  List.filled_by(@threads.size, thread => {
    first = thread * lane_count
    var portion = Portion<O> {}, batch_count = 0
    for band in first..first + lane_count {
      batch_count += (cuts[band + 1] - cuts[band]).ceil_div(batch_size)
    }

    portion.batches.reserve_exact(batch_count)
    for lane in 0..lane_count {
      band_cells = cells[cuts[first + lane]..cuts[first + lane + 1]]
      portion.ends[lane] = batch_size * portion.batches.size + band_cells.size
      for chunk in band_cells.chunks(batch_size) {
        portion.batches.push(batch_of<O>(chunk, @band_seats[first + lane]))
      }
    }

    portion
  })
}

inline fn batch_of<O: Offset + Plain>(cells: [Cell], first_seat: Size) -> Batch<O> {
  var batch = Batch { offsets: [O.of_row(0); batch_size], scores: [0.0; batch_size] }
  for i in 0..batch_size {
    if cells.get(i) is some(cell) {
      batch.offsets[i] = O.of_row(batch_size + Int(cell.seat) - first_seat)
      batch.scores[i] = cell.score
    } else {
      batch.offsets[i] = O.of_row(i)
    }
  }

  batch
}

pub fn Shard.new(take bands: Bands) -> Shard<O> {
  var band_starts: [Size; lane_count] = [0; lane_count]
  for band in 1..lane_count {
    band_starts[band] = band_starts[band - 1] + width * (batch_size + bands[band - 1].size)
  }

  Shard { bands, band_starts }
}

// Says whether the assay's column has to visit this shard's thread.
pub fn Shard.needs(self, assay: Size) -> Bool { not @portions[assay].batches.is_empty() }

// Returns the assay's cells in a band, or none if it has none there.
pub inline fn Shard.run(self, assay: Size, band: Size) -> Run<O>? {
  portion = @portions[assay]
  first = if band == 0 { 0 } else { portion.ends[band - 1].ceil_div(batch_size) }
  end = portion.ends[band]
  if end == batch_size * first { return none }
  Run {
    band_start: @band_starts[band],
    batches: portion.batches[first..end.ceil_div(batch_size)],
    last_size: (end - 1) % batch_size + 1,
  }
}

// Returns a table in which each extract's factors come from `starting`.
pub fn Shard.new_table(self, starting: fn() -> Factors) -> List<F32> {
  last = lane_count - 1
  size = @band_starts[last] + max(width * (batch_size + @bands[last].size), narrow_reach)
  var table = List.filled(size, F32(0))
  @each_row((_, at) => table[at..at + width].copy_from(starting()))
  table
}

// Returns each extract's number and its factors.
pub fn Shard.read_table(self, table: [F32]) -> List<(Size, Factors)> {
  var found = List<(Size, Factors)>()
  found.reserve_exact(@bands.sum(band => band.size))
  @each_row((extract, at) => {
    var learned = [F32(0); width]
    learned.copy_from(table[at..at + width])
    found.push((extract, learned))
  })

  found
}

// Passes `f` each extract, and the position of its row in the table.
fn Shard.each_row(self, f: fn(Size, Size)) {
  for band, extracts in @bands {
    for i, extract in extracts { f(extract, @band_starts[band] + width * (batch_size + i)) }
  }
}
