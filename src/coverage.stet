// Remembers which pairs were tested, in far less room than their results take.
import parallel
import ./series { Series }

// The extracts that have a result in one assay: either a bit for each extract, or a sorted list of
// their numbers, whichever is smaller.
pub type Coverage = dense(List<u64>) | sparse(List<u32>)

pub fn of_assays(columns: [Series], extract_count: Size) -> List<Coverage> {
  parallel.map(columns, column => Coverage.of(column, extract_count))
}

fn Coverage.of(column: Series, extract_count: Size) -> Coverage {
  if 32 * column.size() < extract_count { return :sparse(column.extracts()) }

  var words = List.filled(extract_count.ceil_div(64), u64(0))
  for i in 0..column.size() {
    extract = column.extract(i)
    words[extract >> 6] |= u64(1) << (extract & 63)
  }

  :dense(words)
}

pub fn Coverage.has(self, extract: Size) -> Bool {
  match self {
    :dense(words) => (words[extract >> 6] >> (extract & 63)) & 1 == 1
    :sparse(numbers) => {
      at = numbers.partition_point(number => number < extract)
      at < numbers.size and numbers[at] == extract
    }
  }
}
