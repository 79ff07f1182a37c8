// Empty rows, in the results and in the file of --assays.
import random
import server/scenarios
import ../helpers { empty_rows }
import ../main { refused, report_of, run }
import ./samples { mixed_assays, mixed_units, three_results }

with scenarios

test "a spreadsheet's empty rows are skipped in both files" {
  input = ",,\r\nextract,assay,value\r\nsage,MIC,1\r\n,,\r\nmint,MIC,2\r\n , ,\r\nrue,MIC,4\r\n"
    + "\"\",\"\",\"\"\r\nsage,IC50,1\r\n  \r\nrue,IC50,4\r\n,,,,\r\n,"
  expected = """
    3 extracts and 2 assays. Pairs: 5 fitted, 0 withheld, 1 untested.

    No results were withheld, so the error is unknown.

    Promising untested pairs (the score is in standard deviations from the assay's mean):
    extract  assay  estimate  score
    mint     IC50     2.3185  -0.12

    """
  description = "assay,better\n,\nIC50,low\n,\n"
  expect report_of("--threads 1 --factors 1 --withhold 0", input, description, from: :file)
    == expected
}

test "empty rows count in line numbers, and a row with just a note is refused" {
  input = "extract,assay,value,note\nsage,MIC,1,\n,,,\n,,,\nmint,MIC,2,\n,,,new plate\n"
  expect run("", input) == refused(1, "line 6: an extract or an assay has no name")
}

test "lines that look like empty rows are part of the cell if its quote isn't closed" {
  start = "assay,min\n,\nx,\"\n,\n"
  expect run("--threads 1", three_results, start)
    == refused(1, `"assays.csv": line 3: a quote isn't closed`)
  expect run("--threads 1", three_results, start + "\" \"\n")
    == refused(1, `"assays.csv": line 5: there's text after a cell's closing quote`)
}

// Returns the rows with empty ones among them, and with just as many blank lines in their place.
fn padded(rows: [Text], edit rng: random.Rng) -> (Text, Text) {
  var with_empty = "", with_blank = ""
  for row in rows.map(row => "{row}\n") + [""] {
    gap = empty_rows(2, edit rng)
    with_empty += gap + row
    with_blank += "\n".repeat(gap.count("\n")) + row
  }

  (with_empty, with_blank)
}

const unclosed_row = ",,,,,,\""

test "adding empty rows to either file changes no report, and only moves a refusal's line" (
  seed: u64,
) {
  var rng = random.new(seed)
  var files =
    [mixed_assays, mixed_units].map(file => file.utf8_lossy().lines().map(row => copy row))
  if rng.chance(0.5) {
    slips: List<Text> = [
      ",,x",
      ",,,,,,x",
      unclosed_row,
      " \"\"",
      ",\r,",
      "\u{0}",
      "\"\"\"\"",
      "\",\"",
    ]
    edit rows = files[rng.below(2)]
    rows.insert(rng.below(rows.size + 1), slips[rng.below(slips.size)])
  }

  (description, input) = (padded(files[0], edit rng), padded(files[1], edit rng))
  found = run("--threads 1 --rounds 3", input.0, description.0)
  without = run("--threads 1 --rounds 3", files[1].join("\n"), files[0].join("\n"))
  expect found.stdout == without.stdout and found.exit_code == without.exit_code

  // What follows an unclosed quote isn't rows, so a quote there changes what's wrong.
  if files.any(rows => rows.has(unclosed_row)) { return }
  expect found == run("--threads 1 --rounds 3", input.1, description.1)
}

test "a bad header after empty rows is refused with its own line number" {
  expect run("", ",,,\n\nextract,assay,value,Value\nsage,zone,18,19\n", from: :file)
    == refused(1, "line 3: two columns have the same name")
}
