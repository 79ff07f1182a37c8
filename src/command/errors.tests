// The error on withheld results, with its notes and warnings.
import server/scenarios
import ../holdout
import ../main { report_of }
import ../plain { Measurement }
import ./samples { FewThreads, as_csv, example, header, planted, with_tail }

with scenarios

const no_better = "The fit does little or no better than each assay's mean"

test "a withheld result that's wildly off gets the warning of a poor fit, however large it is" (
  seed: u64,
) {
  var known = planted(seed, 60, 3)
  for edit row in known.rows {
    for edit each in row { each.value *= 1e-9 }
  }

  (_, withheld) = plain.split(known, 30, seed)
  extract = withheld.find_where(row => not row.is_empty()) else return
  at = known.rows[extract].find(withheld[extract][0]) else panic("it came from there")
  for wild in [1.0, -1e100, 1e200, -1e300, F64.max_value()] {
    var rows = copy known.rows
    rows[extract][at].value = wild
    stdout = report_of("--withhold 30 --rounds 5 --seed {seed}", as_csv(known, rows))
    expect stdout.contains(no_better)
  }
}

// Returns the cells of the row of standard deviations, if there is one, and whether the report
// warns that the fit is no better than the mean.
fn verdict(stdout: Str) -> (List<Text>, Bool) {
  rows = stdout.lines().filter(line => line.starts_with("standard deviations"))
  (rows.flat_map(row => row.words().map(word => copy word)), stdout.contains(no_better))
}

test "changing or removing a small assay's withheld results doesn't change the fit's verdict" (
  seed: u64,
  percent: holdout.Percent,
  threads: FewThreads,
) {
  known = plain.parse(with_tail(seed))
  (fitted, withheld) = plain.split(known, percent, seed)
  options = "--factors 2 --rounds 30 --withhold {percent} --threads {threads} --seed {seed}"
  original = verdict(report_of(options, as_csv(known, known.rows)))
  for replacement in [some(10.0), -1e6, F64.max_value(), none] {
    changed = withheld.map(row => row.filter_map(each => {
      if not plain.is_small(fitted, each.assay) { return each }
      Measurement { ..each, value: try replacement }
    }))

    input = as_csv(known, fitted) + as_csv(known, changed).trim_prefix(header)
    expect verdict(report_of(options, input)) == original
  }
}

test "one barely started assay doesn't ruin the error in standard deviations" {
  lines = """
    basil,pilot,10.0
    mint,pilot,10.1
    sage,pilot,14
    """
  expected = """
    36 extracts and 11 assays. Pairs: 174 fitted, 17 withheld, 205 untested.

    Error on withheld results (root mean square):
    unit                 results  this fit  assay's mean
    as measured               17    15.371        53.553
    standard deviations       16     1.021        1.5117
    The error in standard deviations leaves out 1 result whose assay has only 1 to 4 fitted results.

    Promising untested pairs (the score is in standard deviations from the assay's mean):
    extract  assay              estimate  score
    ginkgo   pilot                10.164   2.28
    mint     S. aureus zone mm    20.978   2.05
    tansy    E. coli zone mm      15.416   2.04

    """
  expect report_of("--factors 3 --threads 1 --top 3", example.utf8_lossy() + lines, from: :file)
    == expected
}

test "an assay of four fitted pairs is small, even if one is listed twice, and five isn't" {
  lines = """
    basil,pilot,10.0
    basil,pilot,10.2
    mint,pilot,12
    neem,pilot,9
    hops,pilot,15
    sage,pilot,14
    thyme,pilot,8
    basil,trial,31
    mint,trial,35
    neem,trial,28
    hops,trial,40
    sage,trial,33
    clove,trial,36
    """
  expected = """
    36 extracts and 12 assays. Pairs: 181 fitted, 19 withheld, 232 untested.

    Error on withheld results (root mean square):
    unit                 results  this fit  assay's mean
    as measured               19    16.651        50.661
    standard deviations       17    0.9934        1.4749
    The error in standard deviations leaves out 2 results whose assay has only 1 to 4 fitted results.

    Promising untested pairs (the score is in standard deviations from the assay's mean):
    extract  assay            estimate  score
    ginkgo   trial              45.749   3.06
    ginkgo   pilot              17.655   2.69
    tansy    Candida zone mm    19.673   2.16

    """
  expect report_of("--factors 3 --threads 1 --top 3", example.utf8_lossy() + lines, from: :file)
    == expected
}

test "a file of small assays has too few results to judge the fit" {
  lines = """
    basil,pilot,10
    mint,pilot,14
    sage,pilot,13
    basil,trial,31
    mint,trial,35
    neem,trial,28
    clove,trial,36
    """
  expected = """
    5 extracts and 2 assays. Pairs: 5 fitted, 2 withheld, 3 untested.

    Error on withheld results (root mean square):
    unit         results  this fit  assay's mean
    as measured        2    3.3747        3.3747
    The error in standard deviations leaves out 2 results whose assay has only 1 to 4 fitted results.
    There are too few results to judge the fit, so don't rely on its estimates.

    No suggestions were asked for.

    """
  expect report_of("--threads 1 --top 0", header + lines, from: :file) == expected
}

test "the notes on what the errors leave out come in order, and before the warning of a poor fit" {
  lines = """
    basil,pilot,7
    sage,pilot,9
    birch,MIC,2
    clove,MIC,4
    basil,trial,31
    mint,trial,35
    neem,trial,28
    hops,trial,40
    sage,trial,33
    clove,trial,3600
    """
  expected = """
    36 extracts and 13 assays. Pairs: 178 fitted, 20 withheld, 270 untested.

    Error on withheld results (root mean square):
    unit                 results  this fit  assay's mean
    as measured               18    840.69        842.26
    standard deviations       17    214.63        214.66
    This leaves out 2 results whose assay has no fitted result.
    The error in standard deviations leaves out 1 result whose assay has only 1 to 4 fitted results.
    The fit does little or no better than each assay's mean, so don't rely on its estimates.

    Promising untested pairs (the score is in standard deviations from the assay's mean):
    extract  assay            estimate  score
    ginkgo   trial               43.87   2.60
    tansy    Candida zone mm    19.547   2.12
    tansy    E. coli zone mm    15.415   2.04

    """
  expect report_of("--factors 3 --threads 1 --top 3", example.utf8_lossy() + lines, from: :file)
    == expected
}

test "the error is unknown if no withheld result's assay has a fitted one" {
  input = """
    extract,assay,value
    mint,zone,8
    rue,zone,11
    neem,zone,15
    birch,MIC,2

    """
  expected = """
    4 extracts and 2 assays. Pairs: 3 fitted, 1 withheld, 4 untested.

    Every withheld result's assay has no fitted result, so the error is unknown.

    No untested pair has an estimate.

    """
  expect report_of("--threads 1", input, from: :file) == expected
}
