// Remembers which pairs were tested, in far less room than their results take.
import masks
import parallel
import ./bits { has_bit, set_bit }
import ./ignoring { Ignored }
import ./series { Series }

// The extracts that were tested in one assay: either a bit for each extract, or a sorted list of
// their numbers, whichever is smaller.
pub type Coverage = dense(List<u64>) | sparse(List<u32>)

// A pair was tested even if all of its values were ignored.
pub fn of_assays(columns: [Series], ignored: [Ignored], extract_count: Size) -> List<Coverage> {
  claim result.size == columns.size
  claim every assay, column in columns {
    every i in 0..column.size() { result[assay].has(column.extract(i)) }
  }

  claim every assay in 0..columns.size {
    every extract in ignored[assay].extracts { result[assay].has(extract) }
  }

  // Nor does any untested pair count as tested.
  claim every assay, column in columns {
    every extract: u32 {
      if result[assay].has(extract) { column.has(extract) or ignored[assay].extracts.has(extract) }
    }
  }

  parallel.filled_by(columns.size, assay => {
    Coverage.of(columns[assay], ignored[assay].extracts, extract_count)
  })
}

fn Coverage.of(column: Series, others: [u32], extract_count: Size) -> Coverage {
  claim every i in 0..column.size() { result.has(column.extract(i)) }
  claim every extract in others { result.has(extract) }
  claim every extract: u32 {
    if result.has(extract) { column.has(extract) or others.has(extract) }
  }

  if 32 * (column.size() + others.size) < extract_count {
    return :sparse((column.extracts() + others).sorted())
  }

  var words = List.filled(extract_count.ceil_div(64), u64(0))
  for i in 0..column.size() { set_bit(edit words, column.extract(i)) }
  for extract in others { set_bit(edit words, extract) }

  :dense(words)
}

pub fn Coverage.has(self, extract: Size) -> Bool {
  match self {
    :dense(words) => has_bit(words, extract)
    :sparse(numbers) => {
      at = numbers.partition_point(number => number < extract)
      at < numbers.size and numbers[at] == extract
    }
  }
}

// Returns the extracts' numbers, in order.
pub simd fn Coverage.extracts(self) -> List<u32> {
  match self {
    :sparse(numbers) => numbers
    :dense(words) => {
      var numbers = List.filled(words.sum(word => word.count_ones()), u32(0)), count: Size = 0
      for i, word in words {
        var left = word
        while left != 0 {
          numbers[count] = u32(64 * i + masks.first_set_bit(left))
          count += 1
          left = masks.clear_first_set_bit(left)
        }
      }

      numbers
    }
  }
}
