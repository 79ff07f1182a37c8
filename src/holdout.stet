// Sets some results aside, to measure the fit's error on results that it has never seen.
import splitmix
import xxh
import ./results { Measurement, Results }

pub type Percent = Int where 0 <= it < 100

// Both have a row for each extract.
pub data Split { fitted: List<List<Measurement>>, withheld: List<List<Measurement>> }

// A pair's fate depends on its two names and the seed, and never on a value or on another line. So
// it stays on the same side as the file grows.
pub fn split(known: Results, percent: Percent, seed: u64) -> Split {
  extract_keys = known.extracts.map(name => xxh.xxh64(name, seed))
  assay_keys = known.assays.map(name => xxh.xxh64(name, seed))
  var fitted = List<List<Measurement>>(), withheld = List<List<Measurement>>()
  for extract, row in known.rows {
    key = extract_keys[extract]
    fitted.push(row.filter(each => not is_withheld(key, assay_keys[each.assay], percent)))
    withheld.push(row.filter(each => is_withheld(key, assay_keys[each.assay], percent)))
  }

  Split { fitted, withheld }
}

fn is_withheld(extract_key: u64, assay_key: u64, percent: Percent) -> Bool {
  // The inner mix keeps an extract and an assay of the same name from canceling out.
  splitmix.mix(splitmix.mix(extract_key) ^ assay_key) % 100 < u64(percent)
}
