// Sets some results aside, to measure the fit's error on results that it has never seen.
import splitmix
import xxh
import ./results { Measurement, Results }

pub type Percent = Int where 0 <= it < 100

// Both have a row for each extract.
pub data Split { fitted: List<List<Measurement>>, withheld: List<List<Measurement>> }

// A pair's fate depends on its two names and the seed, and never on a value or on another line. So
// it stays on the same side as the file grows.
pub fn split(known: Results, percent: Percent, seed: u64) -> Split {
  claim result.fitted.size == known.rows.size and result.withheld.size == known.rows.size

  // No result is lost, and no pair is on both sides.
  claim every extract, row in known.rows {
    result.fitted[extract].size + result.withheld[extract].size == row.size
  }

  claim every extract in 0..known.rows.size {
    every shown in result.fitted[extract] {
      every hidden in result.withheld[extract] { shown.assay != hidden.assay }
    }
  }

  extract_keys = known.extracts.map(name => xxh.xxh64(name, seed))
  assay_keys = known.assays.map(name => xxh.xxh64(name, seed))
  var fitted = List<List<Measurement>>(), withheld = List<List<Measurement>>()
  for extract, row in known.rows {
    (to_fit, to_withhold) = split_row(row, extract_keys[extract], assay_keys, percent)
    fitted.push(to_fit)
    withheld.push(to_withhold)
  }

  Split { fitted, withheld }
}

// Returns one extract's fitted and withheld results.
fn split_row(
  row: [Measurement],
  extract_key: u64,
  assay_keys: [u64],
  percent: Percent,
) -> (List<Measurement>, List<Measurement>) {
  claim result.0.size + result.1.size == row.size
  claim every shown in result.0 {
    assay_keys.get(shown.assay) is some(key) and not is_withheld(extract_key, key, percent)
  }

  claim every hidden in result.1 {
    assay_keys.get(hidden.assay) is some(key) and is_withheld(extract_key, key, percent)
  }

  var fitted = List<Measurement>(), withheld = List<Measurement>()
  for each in row {
    if is_withheld(extract_key, assay_keys[each.assay], percent) {
      withheld.push(each)
    } else {
      fitted.push(each)
    }
  }

  (fitted, withheld)
}

fn is_withheld(extract_key: u64, assay_key: u64, percent: Percent) -> Bool {
  // The inner mix keeps an extract and an assay of the same name from canceling out.
  splitmix.mix(splitmix.mix(extract_key) ^ assay_key) % 100 < u64(percent)
}
