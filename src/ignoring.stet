// Takes the impossible values out of an assay's results, and remembers that their pairs were
// tested.
import ./bits { has_bit, set_bit }
import ./descriptions { Description }
import ./series { Series }

// What's left of one assay's ignored lines, which is none of their values. `extracts` are those
// that were tested in it but have no result, since all of their lines were ignored.
pub type Ignored { pub readonly line_count: Size = 0, pub readonly extracts: List<u32> = [] }
  // No pair is counted twice.
  claim every j in 0..@extracts.size {
    every i in 0..j { @extracts[i] != @extracts[j] }
  }

pub fn Ignored.nothing() -> Ignored { Ignored {} }

// `removed` has the extract of each ignored line, and `kept` has the assay's results.
pub fn Ignored.of(removed: [u32], kept: Series, extract_count: Size) -> Ignored {
  claim result.line_count == removed.size
  claim every extract: u32 {
    result.extracts.has(extract) == (removed.has(extract) and not kept.has(extract))
  }

  if removed.is_empty() { return Ignored {} }
  var seen = List.filled(extract_count.ceil_div(64), u64(0)), extracts = List<u32>()
  for i in 0..kept.size() {
    invariant every other: u32 {
      has_bit(seen, other) == any k in 0..i { kept.extract(k) == other }
    }

    set_bit(edit seen, kept.extract(i))
  }

  for i, extract in removed {
    invariant every other: u32 {
      has_bit(seen, other) == (kept.has(other) or extracts.has(other))
    }

    invariant every other: u32 {
      extracts.has(other) == (removed[..i].has(other) and not kept.has(other))
    }

    if not has_bit(seen, extract) {
      set_bit(edit seen, extract)
      extracts.push(extract)
    }
  }

  Ignored { line_count: removed.size, extracts }
}

// Counts the pairs that were tested, but have no result.
pub fn pair_count(by_assay: [Ignored]) -> Int { by_assay.sum(each => each.extracts.size) }

spec fn is_ignored(value: F64?, description: Description) -> Bool {
  value is some(number) and (number < description.ignore_below or number > description.ignore_above)
}

// Says that the extract has a line that the description doesn't ignore.
pub spec fn keeps_any(lines: Series, extract: u32, description: Description) -> Bool {
  any i in 0..lines.size() {
    lines.extract(i) == extract and not is_ignored(lines.meaning(lines.codes[i]), description)
  }
}

// Removes the lines that the description ignores, and returns the extract of each. The values have
// to be as they were read, with no logarithms taken and no repeats averaged.
pub simd fn remove_from(edit lines: Series, description: Description) -> List<u32> {
  // Just the lines within the bounds are left, in order and with their own values.
  claim identical(
    lines.results(),
    (old lines).results().filter(each => not is_ignored(each.1, description)),
  )
  claim lines.size() + result.size == old lines.size()

  // No ignored value is left behind, and no tested pair is forgotten.
  claim result.is_empty() or lines.has_nothing_else()
  claim every extract: u32 {
    lines.has(extract) == keeps_any(old lines, extract, description)
  }

  claim every extract: u32 {
    (lines.has(extract) or result.has(extract)) == (old lines).has(extract)
  }

  if not description.has_bounds() {
    proof filter_all(lines.results(), each => not is_ignored(each.1, description))
    return []
  }

  var extracts = lines.extracts(), codes = copy lines.codes, removed = List<u32>()
  spec all = lines.results()
  spec var within = all[..0]
  for i, code in lines.codes {
    invariant within.size == i - removed.size
    invariant identical(within, all[..i].filter(each => not is_ignored(each.1, description)))
    invariant every k in i..codes.size {
      extracts[k] == lines.extract(k) and codes[k] == lines.codes[k]
    }

    invariant every k in 0..within.size {
      identical(within[k], (extracts[k], lines.meaning(codes[k])))
    }

    invariant every extract in removed { lines.has(extract) }
    invariant every k in 0..i {
      if is_ignored(all[k].1, description) { removed.has(all[k].0) }
    }

    is_removed = description.ignores(lines.value(code))
    if is_removed {
      removed.push(extracts[i])
    } else {
      (extracts[i - removed.size], codes[i - removed.size]) = (extracts[i], code)
    }

    spec within = if is_removed { within } else { within + [all[i]] }
  }

  // The rest are stored afresh, so that no ignored value stays behind among the long ones.
  size = codes.size - removed.size
  var kept = lines.empty_like()
  kept.extend_from(lines, extracts[..size], codes[..size])
  prove identical(kept.results(), within)
  lines = kept
  removed
}
