// Values that are beyond an assay's ignore_below or ignore_above.
import random
import server/scenarios
import ../holdout
import ../main { refused, report_of, run, suggested, suggested_pairs }
import ./samples { FewThreads, four_herbs, header, mixed_units, with_potencies }

with scenarios

test "mistyped repeats are ignored, and leave the estimates as they were" {
  description = """
    assay,better,scale,min,max,ignore_below,ignore_above
    inhibition %,high,linear,0,100,-20,120
    MIC,low,log,,,0.1,1024
    IC50,low,log,,100,0.001,100
    toxicity,neither,,,,,
    """
  slips = """
    clove,inhibition %,8600
    comfrey,IC50,13000
    birch,inhibition %,7400
    neem,IC50,0
    oregano,IC50,-999

    """
  expected = """
    16 extracts and 4 assays. Pairs: 37 fitted, 10 withheld, 17 untested.
    Values ignored: 2 in "inhibition %", 3 in "IC50"

    Error on withheld results (root mean square):
    unit                 results  this fit  assay's mean
    as measured               10    8.5782        42.406
    standard deviations       10   0.23874       0.60817

    Promising untested pairs (the score is in standard deviations from the assay's mean):
    extract  assay         estimate  score
    sage     inhibition %       100   1.86
    sage     MIC              1.691  -1.73
    mint     inhibition %       100   1.38
    mint     IC50            2.0672  -1.18

    """
  input = concat([mixed_units, slips])
  expect report_of("--threads 1 --factors 2 --top 4", input, description, from: :file) == expected
}

test "each ignored line is counted, after the assays that have no results" {
  description = " Ignore_Above ,Assay\n120,inhibition %\n50,halo\n,zone\n"
  input = """
    extract,assay,value
    basil,inhibition %,45
    basil,inhibition %,4500
    basil,inhibition %,4500
    mint,inhibition %,10
    mint,inhibition %,120
    sage,inhibition %,-5
    sage,inhibition %,120.5
    basil,zone,12
    mint,zone,15
    sage,zone,6
    neem,zone,14
    """
  expected = """
    4 extracts and 2 assays. Pairs: 7 fitted, 0 withheld, 1 untested.
    These described assays have no results: "halo"
    Values ignored: 3 in "inhibition %"

    No results were withheld, so the error is unknown.

    Promising untested pairs (the score is in standard deviations from the assay's mean):
    extract  assay         estimate  score
    neem     inhibition %    47.993   0.44

    """
  expect report_of("--threads 1 --factors 1 --withhold 0", input, description) == expected
}

test "a bound judges a value like >100 as just that number" {
  description = "assay,better,scale,ignore_below,ignore_above\nIC50,low,log,0.5,100\n"
  input = """
    extract,assay,value
    basil,IC50,>100
    basil,IC50,> 1000
    mint,IC50,<0.5
    mint,IC50,<0.1
    mint,IC50,8
    sage,IC50,20
    basil,zone,6
    mint,zone,18
    sage,zone,11
    neem,zone,15
    """
  expected = """
    4 extracts and 2 assays. Pairs: 7 fitted, 0 withheld, 1 untested.
    Values ignored: 2 in "IC50"

    No results were withheld, so the error is unknown.

    Promising untested pairs (the score is in standard deviations from the assay's mean):
    extract  assay  estimate  score
    neem     IC50     8.5087  -0.39

    """
  expect report_of("--threads 1 --factors 1 --withhold 0", input, description) == expected
}

test "a value on a bound or beyond a max is kept, and the report mentions no ignored values" {
  description = "assay,max,ignore_below,ignore_above\ninhibition %,100,-20,120\nzone,,6,18\n"
  input = """
    extract,assay,value
    basil,zone,6
    mint,zone,18
    basil,inhibition %,20
    mint,inhibition %,103
    """
  expected = """
    2 extracts and 2 assays. Pairs: 4 fitted, 0 withheld, 0 untested.

    No results were withheld, so the error is unknown.

    There are no untested pairs to suggest.

    """
  expect report_of("--threads 1 --withhold 0", input, description) == expected
}

test "a pair whose values are all ignored was still tested, so it isn't suggested" {
  description = "assay,ignore_above\nyeast,100\n"
  stdout = report_of("--threads 1 --withhold 0", "{four_herbs}\nthyme,yeast,900", description)
  expect stdout.starts_with("4 extracts and 2 assays. Pairs: 6 fitted, 0 withheld, 1 untested.\n")
  expect suggested_pairs(stdout) == ["basil yeast"]

  full = "{four_herbs}\nthyme,yeast,900\nbasil,yeast,101\nbasil,yeast,102"
  expect report_of("--threads 1 --withhold 0", full, description)
    .ends_with("\nThere are no untested pairs to suggest.\n")
}

test "an extract or an assay whose values are all ignored still counts, but links nothing" {
  description = "assay,scale,ignore_below\nyeast,,0\nmic\u{200e},log,1\nrust,,0\n"
  slips = "kelp,yeast,-1\nsage,rust,-1\nsage,mic\u{200e},0\nnettle,mic\u{200e},0.5"
  input = "{four_herbs}\nkelp,rust,5\ndulse,rust,1\n{slips}"
  stdout = report_of("--threads 1 --withhold 0", input, description)
  expect stdout.lines()[..3] == [
    "7 extracts and 4 assays. Pairs: 8 fitted, 0 withheld, 16 untested.",
    `Values ignored: 1 in "yeast", 2 in "mic\u{200e}", 1 in "rust"`,
    "The fitted results fall into 2 unconnected groups, so pairs across them have no estimate.",
  ]
  expect suggested_pairs(stdout) == ["thyme yeast", "basil yeast"]
}

test "changing or removing the ignored values changes no estimate and no error" (
  seed: u64,
  percent: holdout.Percent,
  threads: FewThreads,
) {
  // The slips fall on tested pairs, on untested ones, and on an extract and an assay of their own.
  var rng = random.new(~seed)
  pairs = List.filled_by(30, _ => "e{rng.below(21)},a{rng.below(6)}")
  wild: List<Text> = ["-1e308", "-1001", "<-2000", "1000001", ">1e7", "4.5600000001e9", "1.7e308"]
  good = with_potencies(seed).trim_prefix(header)
  files = List.filled_by(2, _ => {
    slips = pairs.map(pair => "{pair},{wild[rng.below(wild.size)]}\n")
    header + slips[..15].join("") + good + slips[15..].join("")
  })

  scales = List.filled_by(6, i => "a{i},{if i < 3 { "log" } else { "linear" }},-1000,1e6\n")
  options = "--top 999 --rounds 5 --withhold {percent} --threads {threads} --seed {seed}"
  description = "assay,scale,ignore_below,ignore_above\n" + scales.join("")
  [first, second, without] = [files[0], files[1], header + good].map(input => {
    report_of(options, input, description)
  }) else panic("there are three")

  expect first == second

  // Once they're gone from the file, their pairs may count as untested.
  expect first.cut_text("\n\n").1?.cut_text("\n\n").0
    == without.cut_text("\n\n").1?.cut_text("\n\n").0
  expect suggested(first)
    == suggested(without).filter(cells => not pairs.has("{cells[0]},{cells[1]}"))
}

test "bad lines and bad bounds are refused, with their numbers" {
  (description, lines, message) = each(
    (
      "assay,scale,ignore_below,ignore_above\nIC50,log,0.001,\nMIC,log,,1024\n",
      "mint,IC50,12\nmint,IC50,-999\nsage,IC50,3\nsage,MIC,0\n",
      `line 5: "0" isn't above zero, as the values of a log assay have to be`,
    ),
    (
      "assay,ignore_below,ignore_above\nzone,0,50\n",
      "mint,zone,12\nmint,zone,1200\nsage,zone,NA\n",
      `line 4: "NA" isn't a finite number (leave out the pairs that are untested)`,
    ),
    (
      "assay,ignore_below,ignore_above\nIC50,5,5\nzone,50,0\n",
      "mint,zone,12\nsage,zone,3\n",
      `"assays.csv": line 3: the ignore_below is above the ignore_above`,
    ),
    (
      "assay,better,ignore_above\nzone,high,inf\n",
      "mint,zone,12\nsage,zone,3\n",
      `"assays.csv": line 2: the bound "inf" isn't a finite number`,
    ),
  )
  expect run("--threads 1", header + lines, description, from: :file) == refused(1, message)
}
