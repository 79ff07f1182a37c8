// Takes the impossible values out of an assay's results, and remembers that their pairs were
// tested.
import ./bits { has_bit, set_bit }
import ./descriptions { Description }
import ./series { Series }

// What's left of one assay's ignored lines, which is none of their values. `extracts` are those
// that were tested in it but have no result, since all of their lines were ignored.
pub type Ignored { pub readonly line_count: Size = 0, pub readonly extracts: List<u32> = [] }

pub fn Ignored.nothing() -> Ignored { Ignored {} }

// `removed` has the extract of each ignored line, and `kept` has the assay's results.
pub fn Ignored.of(removed: [u32], kept: Series, extract_count: Size) -> Ignored {
  if removed.is_empty() { return Ignored {} }
  var seen = List.filled(extract_count.ceil_div(64), u64(0)), extracts = List<u32>()
  for i in 0..kept.size() { set_bit(edit seen, kept.extract(i)) }
  for extract in removed {
    if not has_bit(seen, extract) {
      set_bit(edit seen, extract)
      extracts.push(extract)
    }
  }

  Ignored { line_count: removed.size, extracts }
}

// Counts the pairs that were tested, but have no result.
pub fn pair_count(by_assay: [Ignored]) -> Int { by_assay.sum(each => each.extracts.size) }

// Removes the lines that the description ignores, and returns the extract of each. The values have
// to be as they were read, with no logarithms taken and no repeats averaged.
pub simd fn remove_from(edit lines: Series, description: Description) -> List<u32> {
  if not description.has_bounds() { return [] }
  var extracts = lines.extracts(), codes = copy lines.codes, removed = List<u32>()
  for i, value in lines.values() {
    if description.ignores(value) {
      removed.push(extracts[i])
    } else {
      (extracts[i - removed.size], codes[i - removed.size]) = (extracts[i], codes[i])
    }
  }

  // The rest are stored afresh, so that no ignored value stays behind among the long ones.
  size = codes.size - removed.size
  var kept = lines.empty_like()
  kept.extend_from(lines, extracts[..size], codes[..size])
  lines = kept
  removed
}
