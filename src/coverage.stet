// Remembers which pairs were tested, in far less room than their results take.
import parallel
import ./bits { has_bit, set_bit }
import ./series { Series }

// The extracts that have a result in one assay: either a bit for each extract, or a sorted list of
// their numbers, whichever is smaller.
pub type Coverage = dense(List<u64>) | sparse(List<u32>)

pub fn of_assays(columns: [Series], extract_count: Size) -> List<Coverage> {
  claim result.size == columns.size
  claim every assay, column in columns {
    every i in 0..column.size() { result[assay].has(column.extract(i)) }
  }

  // Nor does any untested pair count as tested.
  claim every assay, column in columns {
    every extract: u32 {
      if result[assay].has(extract) { column.has(extract) }
    }
  }

  parallel.map(columns, column => Coverage.of(column, extract_count))
}

fn Coverage.of(column: Series, extract_count: Size) -> Coverage {
  claim every i in 0..column.size() { result.has(column.extract(i)) }
  claim every extract: u32 {
    if result.has(extract) { column.has(extract) }
  }

  // A column is in order already, but sorting it spares the proof from showing that.
  if 32 * column.size() < extract_count { return :sparse(column.extracts().sorted()) }

  var words = List.filled(extract_count.ceil_div(64), u64(0))
  for i in 0..column.size() { set_bit(edit words, column.extract(i)) }

  :dense(words)
}

pub fn Coverage.has(self, extract: Size) -> Bool {
  match self {
    :dense(words) => has_bit(words, extract)
    :sparse(numbers) => {
      at = numbers.partition_point(number => number < extract)
      at < numbers.size and numbers[at] == extract
    }
  }
}
