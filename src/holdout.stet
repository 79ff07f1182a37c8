// Sets some results aside, to measure the fit's error on results that it has never seen.
import parallel
import splitmix
import xxh
import ./results { Names }
import ./series { Series }

pub type Percent = Int where 0 <= it < 100

// Both have a column for each assay.
pub data Split { fitted: List<Series>, withheld: List<Series> }

// A pair's fate depends on its two names and the seed, and never on a value or on another line. So
// it stays on the same side as the file grows.
pub fn split(take columns: List<Series>, names: Names, percent: Percent, seed: u64) -> Split {
  claim result.fitted.size == old columns.size and result.withheld.size == old columns.size

  // No result is lost, and no pair is on both sides.
  claim every assay, column in old columns {
    result.fitted[assay].size() + result.withheld[assay].size() == column.size()
  }

  claim every assay in 0..result.fitted.size {
    every shown in result.fitted[assay].extracts() {
      every hidden in result.withheld[assay].extracts() { shown != hidden }
    }
  }

  // The mix keeps an extract and an assay of the same name from canceling out.
  extract_keys = names.extracts.map(name => splitmix.mix(xxh.xxh64(name, seed)))
  var withheld = List.filled(columns.size, Series.new())
  parallel.each_index(columns.size, assay => {
    assay_key = xxh.xxh64(names.assays[assay], seed)
    withheld[assay] = withhold(edit columns[assay], extract_keys, assay_key, percent)
  })

  Split { fitted: columns, withheld }
}

// Removes one assay's withheld results, and returns them.
fn withhold(edit column: Series, extract_keys: [u64], assay_key: u64, percent: Percent) -> Series {
  claim column.size() + result.size() == old column.size()
  claim every i in 0..column.size() {
    has_fate(column.extract(i), false, extract_keys, assay_key, percent)
  }

  claim every i in 0..result.size() {
    has_fate(result.extract(i), true, extract_keys, assay_key, percent)
  }

  // Each result is written to both sides and counted on one, which takes no branch.
  var extracts = column.extracts(), codes = copy column.codes, count: Size = 0
  var aside = List.filled(codes.size, u32(0)), aside_codes = List.filled(codes.size, u32(0))
  for i in 0..codes.size {
    invariant every k in 0..i - count {
      has_fate(extracts[k], false, extract_keys, assay_key, percent)
    }

    invariant every k in 0..count { has_fate(aside[k], true, extract_keys, assay_key, percent) }

    (extract, code) = (extracts[i], codes[i])
    (extracts[i - count], codes[i - count]) = (extract, code)
    (aside[count], aside_codes[count]) = (extract, code)
    count += Int(is_withheld(extract_keys[extract], assay_key, percent))
  }

  var withheld = Series.new()
  withheld.extend_from(column, aside[..count], aside_codes[..count])
  column.refill(extracts[..codes.size - count], codes[..codes.size - count])
  withheld
}

spec fn has_fate(
  extract: u32,
  is_hidden: Bool,
  keys: [u64],
  assay_key: u64,
  percent: Percent,
) -> Bool {
  keys.get(extract) is some(key) and is_withheld(key, assay_key, percent) == is_hidden
}

fn is_withheld(extract_key: u64, assay_key: u64, percent: Percent) -> Bool {
  splitmix.mix(extract_key ^ assay_key) % 100 < u64(percent)
}
