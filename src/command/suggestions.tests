// Which pairs can be suggested, and what the report says when none is.
import server/scenarios
import ../holdout
import ../main { Source, every_pair, report_of, suggested_pairs }
import ../plain
import ./samples { SeveralThreads, as_csv, example, four_herbs, header, planted, three_results }

with scenarios

test "another lab's assays aren't suggested if it shares no extract or assay" {
  other_lab = "kelp,rust,5\nkelp,blight,50\ndulse,rust,1\ndulse,blight,10"
  pairs = suggested_pairs(report_of("{every_pair} --withhold 0", "{four_herbs}\n{other_lab}"))
  expect pairs.sorted() == ["basil yeast", "thyme yeast"]
  expect report_of("--withhold 0", "{four_herbs}\n{other_lab}")
    .contains("fall into 2 unconnected groups")
}

test "putting separate labs' results in one file adds no pair to suggest, and loses none" (
  seed: u64,
  percent: holdout.Percent,
  threads: SeveralThreads,
) {
  // The labs have only a control in common, whose results are all the same and so say nothing.
  labs = List.filled_by(3, lab => {
    var own = planted(seed +% u64(lab), 6, 3)
    for edit name in own.extracts { name += "-{lab}" }
    for edit name in own.assays { name += "-{lab}" }
    as_csv(own, own.rows).trim_prefix(header) + "e0-{lab},control,1\n"
  })

  options = "{every_pair} --withhold {percent} --threads {threads} --seed {seed}"
  apart = labs.flat_map(lines => suggested_pairs(report_of(options, header + lines)))
  expect suggested_pairs(report_of(options, header + labs.join(""))).sorted() == apart.sorted()
}

test "no untested pair has an estimate if they all lie across unconnected groups" {
  lines = """
    basil,pilot,10
    mint,pilot,14
    neem,trial,28
    hops,trial,40
    """
  expected = """
    4 extracts and 2 assays. Pairs: 4 fitted, 0 withheld, 4 untested.
    The fitted results fall into 2 unconnected groups, so pairs across them have no estimate.

    No results were withheld, so the error is unknown.

    No untested pair has an estimate.

    """
  expect report_of("--threads 1 --withhold 0", header + lines, from: :file) == expected
}

test "with --top 0, the report says that no suggestions were asked for" {
  expected = """
    36 extracts and 10 assays. Pairs: 172 fitted, 16 withheld, 172 untested.

    Error on withheld results (root mean square):
    unit                 results  this fit  assay's mean
    as measured               16    12.727        55.192
    standard deviations       16    1.0168        1.5117

    No suggestions were asked for.

    """
  expect report_of("--factors 3 --threads 1 --top 0", example, from: :file) == expected
}

test "a full table has no untested pairs, even with --top 0" {
  lines = """
    basil,pilot,10
    mint,pilot,14
    basil,trial,28
    mint,trial,40
    """
  expected = """
    2 extracts and 2 assays. Pairs: 4 fitted, 0 withheld, 0 untested.

    No results were withheld, so the error is unknown.

    There are no untested pairs to suggest.

    """
  expect report_of("--threads 1 --withhold 0 --top 0", header + lines, from: :file) == expected
}

test "a file with no results is reported as such" {
  expected = """
    0 extracts and 0 assays. Pairs: 0 fitted, 0 withheld, 0 untested.

    No results were withheld, so the error is unknown.

    There are no untested pairs to suggest.

    """
  expect report_of("", header, from: each(Source.all)) == expected
}

test "for every small table, the last line gives the true reason if nothing is suggested" {
  (top, percent) = (each(0, 1), each(0, 50))

  // Each bit says whether one of the pairs of three extracts and two assays is tested.
  for bits in 0..64 {
    tested = List.filled_by(6, i => i).filter(i => (bits >> i) & 1 == 1)
    input = header + tested.map(i => "e{i / 2},a{i % 2},{i}\n").join("")
    known = plain.parse(input)
    is_full = known.rows.all(row => row.size == known.assays.size)
    (fitted, _) = plain.split(known, percent, 1)
    settings = plain.Settings { factors: 1, rounds: 1, penalty: 0.05, seed: 1 }
    estimates = plain.fit(fitted, known.assays.size, settings).ranking(known.rows)

    stdout = report_of("--top {top} --withhold {percent} --rounds 1", input)
    expect stdout.contains(" 0 untested.") == is_full
    expect stdout.ends_with("\nThere are no untested pairs to suggest.\n") == is_full
    expect stdout.ends_with("\nNo suggestions were asked for.\n") == (not is_full and top == 0)
    expect stdout.ends_with("\nNo untested pair has an estimate.\n")
      == (not is_full and top > 0 and estimates.is_empty())
  }
}

test "the last line mentions the assays marked neither, just if the results have one" {
  lines = """
    basil,zone,12
    mint,zone,8
    sage,zone,18
    basil,toxicity,20
    mint,toxicity,11
    """
  expected = """
    3 extracts and 2 assays. Pairs: 5 fitted, 0 withheld, 1 untested.

    No results were withheld, so the error is unknown.

    No untested pair has an estimate, outside the assays marked neither.

    """
  description = "assay,better\ntoxicity,neither\n"
  expect report_of("--threads 1 --withhold 0", header + lines, description) == expected
  expect report_of("--threads 1 --withhold 0 --top 0", header + lines, description)
    .ends_with("\nNo suggestions were asked for.\n")
  expect report_of("--threads 1", header + lines + "\nsage,toxicity,9", description)
    .ends_with("\nThere are no untested pairs to suggest.\n")
  expect report_of("--threads 1", three_results, description)
    .ends_with("\nNo untested pair has an estimate.\n")
}

test "an assay with two results is suggested, and one whose results are all the same isn't named" {
  input = """
    extract,assay,value
    sage,zone,18
    mint,zone,8
    rue,zone,11
    sage,new,50.1
    mint,new,50
    sage,pH,6.1
    sage,pH,6.3
    mint,pH,6.2
    kelp,pH,6.2

    """
  expected = """
    4 extracts and 3 assays. Pairs: 8 fitted, 0 withheld, 4 untested.

    No results were withheld, so the error is unknown.

    Promising untested pairs (the score is in standard deviations from the assay's mean):
    extract  assay  estimate  score
    rue      new      50.049  -0.01

    """
  expect report_of("--threads 1 --factors 1 --withhold 0", input, from: :file) == expected
}
