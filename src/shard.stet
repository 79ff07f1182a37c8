// Divides the extracts among the threads.
import parallel
import random
import ./ranks { Ranks }
import ./factors { Cell }
import ./route { max_threads }
import ./scale { Scale }
import ./series { Series }

pub type ThreadCount = Int where 1 <= it <= max_threads

// One thread's extracts. `cells[assay]` has their scores in that assay.
pub data Shard { extracts: List<Size>, cells: List<List<Cell>> }

// Returns a shard for each thread, with about the same number of scores in each. An extract that
// has no scores is in none of them.
pub fn deal(
  take columns: List<Series>,
  extract_count: Size,
  scales: [Scale?],
  thread_count: ThreadCount,
  edit rng: random.Rng,
) -> List<Shard> {
  score_counts = count_scores(columns, extract_count, scales)
  var extracts = List<Size>.filled_by(extract_count, i => i).filter(i => score_counts[i] > 0)

  // Related extracts often have neighboring names. Unshuffled, they'd reach a column in runs, and
  // each run would drag the column its own way.
  rng.shuffle(edit extracts)

  var hands = List.filled(thread_count, List<Size>()), loads = List.filled(thread_count, 0)
  for extract in extracts {
    lightest = loads.find_min_by(load => load) else panic("there's at least one thread")
    hands[lightest].push(extract)
    loads[lightest] += score_counts[extract]
  }

  // An extract's place is its position in all of the hands, laid end to end.
  var places = List.filled(extract_count, u32(0)), starts: List<Size> = [0]
  for hand in hands {
    start = starts[starts.size - 1]
    for position, extract in hand { places[extract] = u32(start + position) }
    starts.push(start + hand.size)
  }

  // Each column is freed as soon as it's been divided.
  var portions = List.filled(columns.size, List<List<Cell>>())
  parallel.each_index(columns.size, assay => {
    cells = in_dealt_order(replace(edit columns[assay], Series {}), scales[assay], places)
    portions[assay] = divide(cells, starts)
  })

  var shards = hands.map(hand => Shard { extracts: hand, cells: [] })
  for column in take portions {
    for thread, cells in take column { shards[thread].cells.push(cells) }
  }

  shards
}

fn count_scores(columns: [Series], extract_count: Size, scales: [Scale?]) -> List<u32> {
  parallel.fold(
    columns.size,
    8,
    List.filled(extract_count, u32(0)),
    (edit counts, assay) => {
      if scales[assay]?.has_scores() == true {
        for entry in columns[assay].entries { counts[entry.extract] += 1 }
      }
    },
    (edit counts, take more) => {
      for extract, count in more { counts[extract] += count }
    },
  )
}

// Returns the column's scores in order of place, with that place as each one's `extract`.
simd fn in_dealt_order(column: Series, assay_scale: Scale?, places: [u32]) -> List<Cell> {
  scale = assay_scale else return []
  if not scale.has_scores() { return [] }
  order = Ranks.of(column.entries, places.size, entry => places[entry.extract])
  var cells = List.filled(order.size, Cell { extract: 0, score: 0.0 })
  for entry in column.entries {
    place = places[entry.extract]
    score = scale.score(column.value(entry.code)) else panic("it has scores")
    cells[order.rank(place)] = Cell { extract: place, score: F32(score) }
  }

  cells
}

fn divide(cells: [Cell], starts: [Size]) -> List<List<Cell>> {
  cuts = starts.map(start => cells.partition_point(cell => cell.extract < start))
  List.filled_by(starts.size - 1, thread => {
    cells[cuts[thread]..cuts[thread + 1]].map(cell => Cell {
      ..cell,
      extract: u32(cell.extract - starts[thread]),
    })
  })
}

// Says whether the assay's column has to visit this shard's thread.
pub fn Shard.needs(self, assay: Size) -> Bool { not @cells[assay].is_empty() }
