// Divides the extracts among the threads.
import parallel
import random
import ./descent { Batch, LastSize, Offset, Run, batch_size, narrow_reach, narrow_rows }
import ./factors { Factors, width }
import ./ranks { Ranks }
import ./route { max_threads }
import ./scale { Scale }
import ./series { Series }

pub type ThreadCount = Int where 1 <= it <= max_threads

// `by_thread` has each thread's extracts. They're numbered through all of the threads: `seats`
// has each extract's number, and `first_seats` each thread's first, and then the total.
pub type Seating { by_thread: List<List<Size>>, seats: List<u32>, first_seats: List<Size> }

// One thread's extracts, and in `portions[assay]` their scores in that assay.
//
// The thread keeps their factors in a table, with a row for each extract. Before those comes a
// batch's worth of spare rows, which pad the short batches.
pub data Shard<O> { extracts: List<Size>, portions: List<Portion<O>> = [] }
pub data Portion<O> { batches: List<Batch<O>> = [], last_size: LastSize = batch_size }

// Gives each thread about the same number of scores. An extract that has no scores goes to none.
pub fn deal(
  columns: [Series],
  extract_count: Size,
  scales: [Scale?],
  thread_count: ThreadCount,
  edit rng: random.Rng,
) -> Seating {
  score_counts = count_scores(columns, extract_count, scales)
  var extracts = List<Size>.filled_by(extract_count, i => i).filter(i => score_counts[i] > 0)

  // Related extracts often have neighboring names. Unshuffled, they'd reach a column in runs, and
  // each run would drag the column its own way.
  rng.shuffle(edit extracts)

  var by_thread = List.filled(thread_count, List<Size>()), loads = List.filled(thread_count, 0)
  for extract in extracts {
    lightest = loads.find_min_by(load => load) else panic("there's at least one thread")
    by_thread[lightest].push(extract)
    loads[lightest] += score_counts[extract]
  }

  Seating.of(by_thread, extract_count)
}

fn count_scores(columns: [Series], extract_count: Size, scales: [Scale?]) -> List<u32> {
  parallel.fold(
    columns.size,
    8,
    List.filled(extract_count, u32(0)),
    (edit counts, assay) => {
      if scales[assay]?.has_scores() == true {
        column = columns[assay]
        for i in 0..column.size() { counts[column.extract(i)] += 1 }
      }
    },
    (edit counts, take more) => {
      for extract, count in more { counts[extract] += count }
    },
  )
}

fn Seating.of(take by_thread: List<List<Size>>, extract_count: Size) -> Seating {
  var seats = List.filled(extract_count, u32(0)), first_seats: List<Size> = [0], next: Size = 0
  for own in by_thread {
    for position, extract in own { seats[extract] = u32(next + position) }
    next += own.size
    first_seats.push(next)
  }

  Seating { by_thread, seats, first_seats }
}

// Says whether u16 will do for the shards' offsets.
pub fn Seating.is_narrow(self) -> Bool {
  @by_thread.all(own => batch_size + own.size <= narrow_rows)
}

// Returns a shard for each thread. Each column is freed as soon as it's been divided among them.
pub fn Seating.shards<O: Offset + Plain>(
  self,
  take columns: List<Series>,
  scales: [Scale?],
) -> List<Shard<O>> {
  var portions = List.filled(columns.size, List<Portion<O>>())
  parallel.each_index(columns.size, assay => {
    cells = in_dealt_order(replace(edit columns[assay], Series.new()), scales[assay], @seats)
    portions[assay] = @divide<O>(cells)
  })

  var shards = @by_thread.map(own => Shard<O> { extracts: own })
  for column in take portions {
    for thread, portion in take column { shards[thread].portions.push(portion) }
  }

  shards
}

data Cell { seat: u32, score: F32 }

// Returns the column's scores, if it has any, in order of seat.
simd fn in_dealt_order(column: Series, assay_scale: Scale?, seats: [u32]) -> List<Cell> {
  scale = assay_scale else return []
  if not scale.has_scores() { return [] }
  scores = scale.scores(column.values())
  var taken = column.extracts()
  for edit number in taken { number = seats[number] }
  order = Ranks.of(taken, seats.size)
  var cells = List.filled(order.size, Cell { seat: 0, score: 0.0 })
  for i, seat in taken { cells[order.rank(seat)] = Cell { seat, score: scores[i] } }
  cells
}

// Returns each thread's portion of one column's cells.
simd fn Seating.divide<O: Offset + Plain>(self, cells: [Cell]) -> List<Portion<O>> {
  cuts = @first_seats.map(first => cells.partition_point(cell => cell.seat < first))
  List.filled_by(@by_thread.size, thread => {
    own = cells[cuts[thread]..cuts[thread + 1]]
    Portion {
      batches: List.filled_by(own.size.ceil_div(batch_size), n => {
        batch_of<O>(own.chunk_up_to(n, batch_size), @first_seats[thread])
      }),
      last_size: (own.size - 1).floor_mod(batch_size) + 1,
    }
  })
}

inline fn batch_of<O: Offset + Plain>(cells: [Cell], first_seat: Size) -> Batch<O> {
  var batch = Batch { offsets: [O.of_row(0); batch_size], scores: [0.0; batch_size] }
  for i in 0..batch_size {
    if cells.get(i) is some(cell) {
      batch.offsets[i] = O.of_row(batch_size + Int(cell.seat) - first_seat)
      batch.scores[i] = cell.score
    } else {
      batch.offsets[i] = O.of_row(i)
    }
  }

  batch
}

// Says whether the assay's column has to visit this shard's thread.
pub fn Shard.needs(self, assay: Size) -> Bool { not @portions[assay].batches.is_empty() }

pub spec fn Shard.has_cells(self, assay: Int) -> Bool {
  @portions.get(assay) is some(portion) and portion.batches.size > 0
}

// Returns how many columns have to visit this shard's thread.
pub fn Shard.column_count(self) -> Size {
  @portions.count(portion => not portion.batches.is_empty())
}

pub fn Shard.cell_count(self, assay: Size) -> Size {
  portion = @portions[assay]
  if portion.batches.is_empty() { return 0 }
  batch_size * (portion.batches.size - 1) + portion.last_size
}

pub inline fn Shard.run(self, assay: Size) -> Run<O> {
  Run { batches: @portions[assay].batches, last_size: @portions[assay].last_size }
}

// Returns a table in which each extract's factors come from `starting`.
pub fn Shard.new_table(self, starting: fn() -> Factors) -> List<F32> {
  var table = List.filled(max(width * (batch_size + @extracts.size), narrow_reach), F32(0))
  for i in 0..@extracts.size { table.chunk(batch_size + i, width).copy_from(starting()) }
  table
}

// Returns each extract's number and its factors.
pub fn Shard.read_table(self, table: [F32]) -> List<(Size, Factors)> {
  List.filled_by(@extracts.size, i => {
    var learned = [F32(0); width]
    learned.copy_from(table.chunk(batch_size + i, width))
    (@extracts[i], learned)
  })
}
