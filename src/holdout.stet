// Sets some results aside, to measure the fit's error on results that it has never seen.
import parallel
import splitmix
import xxh
import ./results { Names }
import ./series { Series }

pub type Percent = Int where 0 <= it < 100

// Both have a column for each assay.
pub data Split { fitted: List<Series>, withheld: List<Series> }

// A pair's fate depends on its two names and the seed, and never on a value or on another line. So
// it stays on the same side as the file grows.
pub fn split(take columns: List<Series>, names: Names, percent: Percent, seed: u64) -> Split {
  claim result.fitted.size == old columns.size and result.withheld.size == old columns.size

  // No result is lost, and no pair is on both sides.
  claim every assay, column in old columns {
    result.fitted[assay].size() + result.withheld[assay].size() == column.size()
  }

  claim every assay in 0..result.fitted.size {
    every shown in result.fitted[assay].extracts() {
      every hidden in result.withheld[assay].extracts() { shown != hidden }
    }
  }

  // Each side has just the results that their names put there, in order and with their own values.
  claim every assay, column in old columns {
    identical(
      result.fitted[assay].results(),
      column.results().filter(each => not is_hidden(names, each.0, assay, percent, seed)),
    )
  }

  claim every assay, column in old columns {
    identical(
      result.withheld[assay].results(),
      column.results().filter(each => is_hidden(names, each.0, assay, percent, seed)),
    )
  }

  // No withheld value is left behind in what the fit is given.
  claim every column in result.fitted { column.has_nothing_else() }

  extract_keys = names.extracts.map(name => key_of_extract(name, seed))
  var withheld = List.filled(columns.size, Series.new())
  parallel.each_index(columns.size, assay => {
    assay_key = xxh.xxh64(names.assays[assay], seed)
    withheld[assay] = withhold(edit columns[assay], extract_keys, assay_key, percent)
  })

  prove every assay, column in old columns {
    identical(
      columns[assay].results(),
      column.results().filter(each => not is_hidden(names, each.0, assay, percent, seed)),
    )
      and identical(
        withheld[assay].results(),
        column.results().filter(each => is_hidden(names, each.0, assay, percent, seed)),
      )
  } by {
    prove assay < names.assays.size
    key = xxh.xxh64(names.assays[assay], seed)
    prove every extract: u32 {
      is_picked(extract, extract_keys, key, percent)
        == is_hidden(names, extract, assay, percent, seed)
    }

    filter_same(
      column.results(),
      each => is_picked(each.0, extract_keys, key, percent),
      each => is_hidden(names, each.0, assay, percent, seed),
    )
    filter_same(
      column.results(),
      each => not is_picked(each.0, extract_keys, key, percent),
      each => not is_hidden(names, each.0, assay, percent, seed),
    )
  }

  Split { fitted: columns, withheld }
}

spec fn is_hidden(names: Names, extract: u32, assay: Int, percent: Percent, seed: u64) -> Bool {
  names.extracts.get(extract) is some(extract_name)
    and names.assays.get(assay) is some(assay_name)
    and is_withheld(key_of_extract(extract_name, seed), xxh.xxh64(assay_name, seed), percent)
}

// The mix keeps an extract and an assay of the same name from canceling out.
fn key_of_extract(name: Str, seed: u64) -> u64 { splitmix.mix(xxh.xxh64(name, seed)) }

// Removes one assay's withheld results, and returns them.
fn withhold(edit column: Series, extract_keys: [u64], assay_key: u64, percent: Percent) -> Series {
  claim column.size() + result.size() == old column.size()
  claim every i in 0..column.size() {
    not is_picked(column.extract(i), extract_keys, assay_key, percent)
  }

  claim every i in 0..result.size() {
    is_picked(result.extract(i), extract_keys, assay_key, percent)
  }

  claim identical(
    column.results(),
    (old column).results().filter(each => not is_picked(each.0, extract_keys, assay_key, percent)),
  )
  claim identical(
    result.results(),
    (old column).results().filter(each => is_picked(each.0, extract_keys, assay_key, percent)),
  )
  claim column.has_nothing_else()

  // Each result is written to both sides and counted on one, which takes no branch.
  var extracts = column.extracts(), codes = copy column.codes, count: Size = 0
  var aside = List.filled(codes.size, u32(0)), aside_codes = List.filled(codes.size, u32(0))
  spec all = column.results()
  spec var kept = all[..0]
  spec var picked = all[..0]
  for i in 0..codes.size {
    invariant kept.size == i - count and picked.size == count
    invariant identical(
      kept,
      all[..i].filter(each => not is_picked(each.0, extract_keys, assay_key, percent)),
    )
    invariant identical(
      picked,
      all[..i].filter(each => is_picked(each.0, extract_keys, assay_key, percent)),
    )
    invariant every k in i..codes.size {
      extracts[k] == column.extract(k) and codes[k] == column.codes[k]
    }

    invariant every k in 0..i - count {
      identical(kept[k], (extracts[k], column.meaning(codes[k])))
    }

    invariant every k in 0..count {
      identical(picked[k], (aside[k], column.meaning(aside_codes[k])))
    }

    (extract, code) = (extracts[i], codes[i])
    (extracts[i - count], codes[i - count]) = (extract, code)
    (aside[count], aside_codes[count]) = (extract, code)
    is_aside = is_withheld(extract_keys[extract], assay_key, percent)
    count += Int(is_aside)
    spec kept = if is_aside { kept } else { kept + [all[i]] }
    spec picked = if is_aside { picked + [all[i]] } else { picked }
  }

  // Both sides are made afresh, so that neither has the other's long values.
  var fitted = column.empty_like(), withheld = column.empty_like()
  fitted.extend_from(column, extracts[..codes.size - count], codes[..codes.size - count])
  withheld.extend_from(column, aside[..count], aside_codes[..count])
  prove identical(fitted.results(), kept)
  prove identical(withheld.results(), picked)
  column = fitted
  withheld
}

spec fn is_picked(extract: u32, keys: [u64], assay_key: u64, percent: Percent) -> Bool {
  keys.get(extract) is some(key) and is_withheld(key, assay_key, percent)
}

fn is_withheld(extract_key: u64, assay_key: u64, percent: Percent) -> Bool {
  splitmix.mix(extract_key ^ assay_key) % 100 < u64(percent)
}
