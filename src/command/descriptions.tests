// The file of --assays: directions, scales, limits, and the columns that aren't used.
import random
import server/scenarios
import ../helpers { as_description }
import ../main { every_pair, five_digits, refused, report_of, run, suggested }
import ./samples {
  FewThreads, as_csv, four_herbs, header, made_up_descriptions, mixed_assays, mixed_units, planted,
  three_results,
}

with scenarios

test "potencies, percentages and a toxicity screen are ranked in one list" {
  expected = """
    16 extracts and 4 assays. Pairs: 37 fitted, 10 withheld, 17 untested.

    Error on withheld results (root mean square):
    unit                 results  this fit  assay's mean
    as measured               10    8.5782        42.406
    standard deviations       10   0.23874       0.60817

    Promising untested pairs (the score is in standard deviations from the assay's mean):
    extract  assay         estimate  score
    sage     inhibition %       100   1.86
    sage     MIC              1.691  -1.73
    mint     inhibition %       100   1.38
    mint     IC50            2.0672  -1.18
    neem     inhibition %    66.103   0.15
    oregano  inhibition %    66.044   0.15
    borage   IC50            13.663   0.03
    ginkgo   MIC             57.042   0.29
    ginkgo   inhibition %    48.988  -0.32
    ginger   inhibition %    26.175  -0.95
    juniper  IC50               100   1.32
    juniper  inhibition %    11.406  -1.36

    """
  expect report_of("--threads 1 --factors 2", mixed_units, mixed_assays.utf8_lossy(), from: :file)
    == expected
}

test "a loosely written description is read, and what it leaves out gets the defaults" {
  description = "Scale,unit,ASSAY, Better \nlinear,mm,zone,\nLog,uM, IC50 ,\nlog,ug/ml,mic,LOW\n,%,inhibition %,High\n"
  expected = """
    16 extracts and 4 assays. Pairs: 37 fitted, 10 withheld, 17 untested.
    These described assays have no results: "zone", "mic"
    These columns of the description aren't used: "unit"

    Error on withheld results (root mean square):
    unit                 results  this fit  assay's mean
    as measured               10     54.46        66.878
    standard deviations       10   0.39687        0.5652

    Promising untested pairs (the score is in standard deviations from the assay's mean):
    extract   assay         estimate  score
    sage      inhibition %    126.44   1.82
    sage      MIC            -143.38  -1.40
    lavender  toxicity        14.365  -0.90
    mint      inhibition %    78.037   0.48
    mint      IC50            7.7484  -0.34
    borage    IC50            9.2689  -0.22
    neem      inhibition %     66.42   0.16
    oregano   inhibition %    65.731   0.14
    neem      toxicity         21.48   0.03

    """
  expect report_of("--threads 1 --factors 2 --lowest --top 9", mixed_units, description) == expected
}

test "repeats, values like >100 and a min work together" {
  description = "assay,better,scale,min\nIC50,low,log,0\nzone,,,10\n"
  input = """
    extract,assay,value
    basil,IC50,1
    basil,IC50,100
    mint,IC50,> 1000
    sage,IC50,<0.1
    basil,zone,12
    mint,zone,<6
    sage,zone,18
    neem,zone,17
    clove,zone,7
    thyme,IC50,500
    """
  expected = """
    6 extracts and 2 assays. Pairs: 9 fitted, 0 withheld, 3 untested.

    No results were withheld, so the error is unknown.

    Promising untested pairs (the score is in standard deviations from the assay's mean):
    extract  assay  estimate  score
    neem     IC50     1.1044  -0.87
    thyme    zone         10  -0.60
    clove    IC50     656.57   0.87

    """
  expect report_of("--threads 1 --factors 1 --withhold 0", input, description) == expected
}

test "an assay's own direction outranks --lowest, which is the default for the rest" {
  for (better, option, first) in [
    ("high", "", "thyme"),
    ("high", "--lowest", "thyme"),
    ("low", "", "basil"),
    ("low", "--lowest", "basil"),
    ("", "", "thyme"),
    ("", "--lowest", "basil"),
  ] {
    description = "assay,better\nyeast,{better}\nmold,neither"
    stdout = report_of("--threads 1 --withhold 0 --factors 1 {option}", four_herbs, description)
    expect suggested(stdout)[0][0] == first
  }
}

test "directions and limits change no score, and no estimate is beyond a limit" (
  seed: u64,
  threads: FewThreads,
) {
  known = planted(seed, 20, 8)
  described = made_up_descriptions(known, seed)
  (input, options) = (as_csv(known, known.rows), "{every_pair} --threads {threads} --seed {seed}")
  found = suggested(report_of(options, input, as_description(described)))
  wanted = suggested(report_of(options, input))
    .filter(cells => described.get(cells[1])?.better != "neither")
  scores =
    [found, wanted].map(rows => rows.map(cells => "{cells[0]} {cells[1]} {cells[3]}").sorted())
  expect scores[0] == scores[1]
  for cells in found {
    own = described.get(cells[1]) else continue
    estimate = cells[2].to_float() else panic("it's a number")
    if own.min is some(least) {
      expect five_digits(least).to_float() is some(low) and estimate >= low
    }

    if own.max is some(most) {
      expect five_digits(most).to_float() is some(high) and estimate <= high
    }
  }
}

test "described assays that have no results are listed on the second line" {
  description = "assay,better\nzone,high\nmold,low\nYeast,\nmic\u{200e},low\n"
  input = "{four_herbs}\nkelp,rust,5\ndulse,rust,1"
  lines = report_of("--threads 1 --withhold 0", input, description).lines().map(line => copy line)
  expect lines[1] == `These described assays have no results: "zone", "Yeast", "mic\u{200e}"`
  expect lines[2].contains("2 unconnected groups")

  // An assay has results even if they're all withheld.
  stdout = report_of("--threads 1 --withhold 99", three_results, "assay,better\nx,low\ny,low")
  expect stdout.contains(" 0 fitted") and not stdout.contains("no results:")
}

test "a description that's bad, or can't be read, is refused under its name" {
  input = "{header}mint,IC50,12\nsage,IC50,3\n"
  expect run("--threads 1", input, "assay,better\nIC50,low\nMIC,low\nIC50,low\n")
    == refused(1, `"assays.csv": line 4: "IC50" is already described`)
  expect run("--assays missing.csv", input) == refused(2, `"missing.csv": no such file or folder`)
}

test "a max that isn't a number is refused as a limit, even beside a good bound" {
  description = "assay,max,ignore_above\nzone,100%,120\n"
  expect run("", "{header}sage,zone,18\n", description, from: :file)
    == refused(1, `"assays.csv": line 2: the limit "100%" isn't a finite number`)
}

test "a value of zero in a log assay is refused, even if it would be withheld" {
  input = "{header}mint,zone,0\nmint,IC50,12\nsage,IC50,3\nbasil,IC50,0\n"
  option = each("", "--withhold 0", "--withhold 99")
  expect run("--threads 1 {option}", input, "assay,scale\nIC50,log\nzone,linear\n")
    == refused(1, `line 5: "0" isn't above zero, as the values of a log assay have to be`)
}

test "a value like >100 is refused in an assay that isn't described" {
  input = "{header}mint,IC50,>100\nsage,IC50,3\nmint,MIC,>512\n"
  expect run("--threads 1", input, "assay,scale\nIC50,log\n")
    == refused(1, `line 4: ">512" isn't a finite number (leave out the pairs that are untested)`)
}

const with_slip = """
  extract,assay,value
  sage,inhibition %,47
  mint,inhibition %,4560
  rue,inhibition %,12
  sage,MIC,8
  rue,MIC,64
  neem,MIC,16

  """

test "a misspelled column in the description is listed" {
  description = "assay,max, Ignore above ,,notes\ninhibition %,100,120,,plate reader\nIC50,,,,\n"
  expected = """
    4 extracts and 2 assays. Pairs: 6 fitted, 0 withheld, 2 untested.
    These described assays have no results: "IC50"
    These columns of the description aren't used: "Ignore above", "notes"

    No results were withheld, so the error is unknown.

    Promising untested pairs (the score is in standard deviations from the assay's mean):
    extract  assay         estimate  score
    neem     inhibition %       100   0.36
    mint     MIC             5.0944  -0.98

    """
  expect report_of("--threads 1 --factors 1 --withhold 0", with_slip, description) == expected
}

test "ignore_above isn't listed as unused, and a pair whose one value it ignores counts nowhere" {
  description = "assay,ignore_above\ninhibition %,120\n"
  expected = """
    4 extracts and 2 assays. Pairs: 5 fitted, 0 withheld, 2 untested.
    Values ignored: 1 in "inhibition %"

    No results were withheld, so the error is unknown.

    Promising untested pairs (the score is in standard deviations from the assay's mean):
    extract  assay         estimate  score
    neem     inhibition %    31.879   0.14

    """
  expect report_of("--threads 1 --factors 1 --withhold 0", with_slip, description) == expected
}

// A heading as it's written, a cell for it, and how it's listed if it isn't used.
const headings: List<(Text, Text, Text)> = [
  ("better", "low", ""),
  (" SCALE\u{a0}", "log", ""),
  ("Min", "25", ""),
  ("\"max\"", "30", ""),
  ("Ignore_Below", "20", ""),
  ("ignore_above", "120", ""),
  (" Ignore above ", "120", "Ignore above"),
  ("\u{a0}maximum", "30", "maximum"),
  ("notes", "low", "notes"),
  ("notes", "log", "notes"),
  ("Notes", "", "Notes"),
  ("value", "1", "value"),
  ("\"unit, µ\"", "1", "unit, µ"),
  ("min\u{200e}", "40", `min\u{200e}`),
  ("\"ignore\nbelow\"", "20", `ignore\u{a}below`),
]

test "a description's other columns are listed as they're written, and change nothing else" (
  seed: u64,
) {
  var rng = random.new(seed)
  var columns = headings.filter(_ => rng.chance(0.25))
  columns.push_unique(headings[rng.below(6)])
  columns.extend([("Assay", "inhibition %", ""), ("", "1", ""), (" ", "1", "")])
  rng.shuffle(edit columns)
  [all, used] = [columns, columns.filter(column => column.2 == "")].map(some_columns => {
    description = "{some_columns.map(column => column.0).join(",")}\n"
      + some_columns.map(column => column.1).join(",")
    report_of("--threads 1 --factors 1 --withhold 0", with_slip, description)
  }) else panic("there are two")

  expect not used.contains("aren't used")
  unused = columns.filter(column => column.2 != "").map(column => "\"{column.2}\"")
  if unused.is_empty() { return }
  (first_paragraph, some(rest)) = used.cut_text("\n\n") else panic("there are three")
  line = "These columns of the description aren't used: {unused.join(", ")}"
  expect all == "{first_paragraph}\n{line}\n\n{rest}"
}
