test "the errors are a table, with a note about any results that it leaves out" {
  found = Accuracy {
    measured: Errors { count: 12, fit: 3.14159265, baseline: 2.5e-9 },
    scored: Errors { count: 9, fit: 0.25, baseline: 1.0 },
    small_count: 0,
  }

  expected = """
    Error on withheld results (root mean square):
    unit                 results  this fit  assay's mean
    as measured               12    3.1416       2.5e-09
    standard deviations        9      0.25             1

    """
  expect errors(found, 12) == expected
  expect errors(found, 13)
    == expected + "This leaves out 1 result whose assay has no fitted result.\n"
}

test "the report says why an error is unknown" {
  nothing = Accuracy { measured: none, scored: none, small_count: 0 }
  expect errors(nothing, 0).starts_with("No results were withheld")
  expect errors(nothing, 2).starts_with("Every withheld result's assay has no fitted result")
}

test "the report warns of a fit that hasn't beaten the baseline" {
  (fit, is_useless) = each((0.9, false), (0.999, true), (1.2, true))
  found = Errors { count: 5, fit, baseline: 1.0 }
  text = errors(Accuracy { measured: found, scored: found, small_count: 0 }, 5)
  expect text.contains("don't rely") == is_useless
}

test "the report warns of an error that overflowed" {
  found = Errors { count: 5, fit: each(F64.infinity(), F64.nan()), baseline: F64.infinity() }
  expect errors(Accuracy { measured: found, scored: found, small_count: 0 }, 5)
    .contains("don't rely")
}

test "without a row of standard deviations, the report warns just if small assays were left out" {
  small_count = each(0, 1, 5)
  measured = Errors { count: 5, fit: 1.0, baseline: 1.0 }
  text = errors(Accuracy { measured, scored: none, small_count }, 5)
  expect text.contains("too few results to judge") == (small_count > 0)
  expect not text.contains("no better")
}

test "names that differ are printed differently" {
  names: List<Text> = ["ab", "a\u{200e}b", "a\nb", "a\tb", "a\u{fffd}b", `a\u{a}b`, `a\u{5c}u{a}b`]
  printed = names.map(name => unicode.format_table([[printable(name)]], []))
  expect Set.of(printed).size == names.size
  expect printable(`Salvia 5\6 é`) == `Salvia 5\6 é`
}
