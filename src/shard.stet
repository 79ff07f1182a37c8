// Divides the extracts among the threads.
import parallel
import random
import ./factors { Cell }
import ./results { Measurement }
import ./route { max_threads }
import ./scale { Scale }

pub type ThreadCount = Int where 1 <= it <= max_threads

// One thread's extracts. `cells[assay]` has their scores in that assay.
pub data Shard { extracts: List<Size>, cells: List<List<Cell>> }

// Returns a shard for each thread, with about the same number of scores in each. An extract that
// has no scores is in none of them.
pub fn deal(
  rows: [List<Measurement>],
  scales: [Scale?],
  thread_count: ThreadCount,
  edit rng: random.Rng,
) -> List<Shard> {
  score_counts = rows.map(row => row.count(each => score_of(each, scales) is not none))
  var extracts = List<Size>.filled_by(rows.size, i => i).filter(i => score_counts[i] > 0)

  // Related extracts often have neighboring names. Unshuffled, they'd reach a column in runs, and
  // each run would drag the column its own way.
  rng.shuffle(edit extracts)

  var hands = List.filled(thread_count, List<Size>()), loads = List.filled(thread_count, 0)
  for extract in extracts {
    lightest = loads.find_min_by(load => load) else panic("there's at least one thread")
    hands[lightest].push(extract)
    loads[lightest] += score_counts[extract]
  }

  parallel.map(hands, hand => Shard.gather(hand, rows, scales))
}

fn Shard.gather(extracts: [Size], rows: [List<Measurement>], scales: [Scale?]) -> Shard {
  var cells = List.filled(scales.size, List<Cell>())
  for position, extract in extracts {
    for each in rows[extract] {
      if score_of(each, scales) is some(score) {
        cells[each.assay].push(Cell { extract: u32(position), score: F32(score) })
      }
    }
  }

  Shard { extracts, cells }
}

fn score_of(measurement: Measurement, scales: [Scale?]) -> F64? {
  scale = try scales[measurement.assay]
  scale.score(measurement.value)
}

// Says whether the assay's column has to visit this shard's thread.
pub fn Shard.needs(self, assay: Size) -> Bool { not @cells[assay].is_empty() }
