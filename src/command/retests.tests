// The warning about assays that were run only on another's extremes.
import random
import server/scenarios
import ../helpers { as_description }
import ../main { report_of, suggested }
import ../plain
import ./samples { FewThreads, header }

with scenarios

const on_extremes =
  "These assays were run only on another assay's extremes, so don't rely on their estimates: "

// Gives the values, which have spaces between them, to the extracts from number `first` on.
fn lines_of(assay: Str, first: Int, values: Str) -> Text {
  var text = ""
  for i, value in values.words().list() { text += "NP-{(first + i).zero_pad(2)},{assay},{value}\n" }
  text
}

test "a retest of only a screen's hits comes with a warning" {
  screen_a = """
    35.6 42.4 46.6 42.0 37.4 46.6 48.8 37.5 38.2 46.7 52.5 59.1 47.1 44.5 37.3 49.7 37.4 41.6
    43.6 33.7 41.1 46.1 35.4 41.4 38.8 44.9 38.9 32.7 34.4 41.5 39.8 26.7 23.9 27.1 49.8 57.2
    37.7 50.0 33.1 52.9 40.2 31.3 37.6 40.9 33.9 38.4 43.4 32.5 37.8 39.1 49.1 42.8 40.2 34.6
    49.3 31.7 36.9 45.7 43.4 46.1
    """
  screen_b = """
    42.1 33.4 48.0 39.3 43.2 70.2 59.8 38.2 51.4 36.3 43.8 53.8 44.2 54.1 41.0 50.6 33.8 52.7
    44.9 29.5 34.1 43.9 31.7 39.3 37.8 39.7 36.1 22.2 33.7 40.3 44.7 14.8 32.1 12.9 43.2 54.0
    38.4 52.5 15.7 54.8 26.7 38.4 40.1 46.3 26.1 35.0 38.5 24.3 33.3 27.8 42.6 44.3 51.2 32.1
    46.3 30.1 35.2 50.9 47.7 51.3
    """
  screen_c = """
    39.8 49.8 27.3 36.8 39.0 14.9 8.9 36.7 41.5 34.3 28.7 5.4 35.8 29.2 31.6 15.9 54.8 29.5 35.0
    54.8 38.8 21.3 52.6 38.8 46.7 36.5 48.2 52.4 52.5 35.7 32.5 78.4 56.6 61.6 24.8 25.2 38.4
    20.6 65.5 22.0 52.1 48.6 45.1 35.5 55.9 46.8 39.8 60.2 45.8 50.8 38.2 34.8 28.0 51.4 28.3
    54.4 53.2 25.8 37.0 25.0
    """
  retests = """
    NP-06,retest A,47.1
    NP-10,retest A,45.1
    NP-13,retest A,51.0
    NP-07,retest A,45.3
    NP-51,retest A,45.9
    NP-55,retest A,51.5
    NP-16,retest A,49.0
    NP-35,retest A,50.4
    NP-38,retest A,47.5
    NP-11,retest A,53.9
    NP-40,retest A,50.6
    NP-36,retest A,57.0
    NP-12,retest A,61.3
    NP-57,retest A,38.6
    """
  expected = """
    60 extracts and 4 assays. Pairs: 175 fitted, 19 withheld, 46 untested.
    These assays were run only on another assay's extremes, so don't rely on their estimates: "retest A"

    Error on withheld results (root mean square):
    unit                 results  this fit  assay's mean
    as measured               19     5.385        9.1386
    standard deviations       19   0.82474        1.0173

    Promising untested pairs (the score is in standard deviations from the assay's mean):
    extract  assay     estimate  score
    NP-41    retest A    53.949   0.63
    NP-39    retest A    53.576   0.54
    NP-34    retest A     53.47   0.52

    """
  screens = lines_of("screen A", 1, screen_a)
    + lines_of("screen B", 1, screen_b)
    + lines_of("screen C", 1, screen_c)
  expect report_of("--threads 1 --factors 3 --top 3", header + screens + retests, from: :file)
    == expected
}

test "the warning about retests takes ten extracts in either outer quarter, and a suggestion" {
  input = header
    + lines_of("screen", 1, List.filled_by(40, i => "{i + 1}").join(" "))
    + lines_of("top ten", 31, "27 82 18 42 25 73 67 70 58 36")
    + lines_of("bottom ten", 1, "22 72 13 59 65 87 10 67 44 39")
    + lines_of("top nine", 32, "85 23 50 13 12 13 79 11 58")
    + lines_of("top eleven", 30, "37 64 13 77 38 66 73 80 39 54 39")
    + lines_of("toxicity", 31, "38 68 47 12 63 81 22 33 90 47")
  expected = """
    40 extracts and 6 assays. Pairs: 90 fitted, 0 withheld, 150 untested.
    These assays were run only on another assay's extremes, so don't rely on their estimates: "bottom ten", "top ten"

    No results were withheld, so the error is unknown.

    Promising untested pairs (the score is in standard deviations from the assay's mean):
    extract  assay       estimate  score
    NP-06    top eleven     78.26   1.27
    NP-33    bottom ten    77.702   1.19
    NP-07    top nine      70.626   1.14
    NP-35    bottom ten    75.957   1.12
    NP-03    top nine      67.546   1.03
    NP-36    bottom ten    69.666   0.87
    NP-02    top eleven    69.056   0.81
    NP-37    bottom ten    67.353   0.78
    NP-31    bottom ten    66.747   0.75
    NP-01    top nine      59.691   0.75
    NP-39    bottom ten    64.904   0.68
    NP-30    top nine      56.227   0.63
    NP-08    top eleven    65.406   0.63
    NP-05    top eleven    64.567   0.59
    NP-07    top ten       60.132   0.47
    NP-30    top ten       60.044   0.47
    NP-04    top eleven    60.952   0.41
    NP-03    top ten       57.743   0.36
    NP-27    bottom ten    56.756   0.36
    NP-27    top eleven    58.452   0.28
    NP-29    bottom ten    54.223   0.26
    NP-10    top nine      45.322   0.25
    NP-29    top eleven    56.566   0.19
    NP-01    top ten       53.874   0.19
    NP-21    bottom ten    52.304   0.18
    NP-21    top eleven    55.796   0.15
    NP-20    top nine      42.366   0.15
    NP-12    top nine      42.318   0.14
    NP-16    top nine      42.306   0.14
    NP-26    bottom ten    50.992   0.13
    NP-22    bottom ten    50.948   0.13
    NP-28    top ten       52.099   0.11
    NP-22    top eleven    54.793   0.10
    NP-15    top nine      40.888   0.09
    NP-26    top eleven    54.547   0.09
    NP-09    top nine      40.701   0.09
    NP-23    bottom ten    49.908   0.08
    NP-20    top ten       51.445   0.08
    NP-17    top nine      40.212   0.07
    NP-23    top eleven    54.008   0.06

    """
  description = "assay,better\ntoxicity,neither\n"
  expect report_of("--threads 1 --factors 2 --withhold 0 --top 40", input, description) == expected
}

test "the warning about retests escapes their names, and comes after the other warnings" {
  input = header
    + lines_of("screen", 1, List.filled_by(40, i => "{i}").join(" "))
    + lines_of("ré\u{200e}", 1, "1 2 3 4 5 6 7 8 9 10")
    + lines_of("Ré", 31, "1 2 3 4 5 6 7 8 9 10")
  stdout = report_of("--threads 1 --withhold 0 --top 99", input, "assay,min,notes")
  lines = stdout.lines()
  expect lines[1].contains("look alike")
  expect lines[2] == `These columns of the description aren't used: "notes"`
  expect lines[3] == on_extremes + `"Ré", "ré\u{200e}"` and lines[4] == ""
}

// Returns a file of two screens, with ties, repeats and slips. Each of six retests is run on about
// a quarter of the extracts, from one end of a screen, and sometimes on one more from anywhere.
fn with_retests(edit rng: random.Rng) -> Text {
  var text = copy header, rankings = List<List<Size>>()
  for screen in 0..2 {
    (count, levels) = (38 + rng.below(40), [8, 60, 9999][rng.below(3)])
    values = List.filled_by(count, _ => 1 + rng.below(levels))
    for extract, value in values {
      text += "e{extract},screen{screen},{value}\n"
      if rng.chance(0.05) {
        text += "e{extract},screen{screen},{[value + 2, 456000][rng.below(2)]}\n"
      }
    }

    ranking = List<Size>.filled_by(count, i => i).sorted_by(i => values[i])
    rankings.extend([copy ranking, ranking.reversed()])
  }

  for retest in 0..6 {
    ranking = rankings[rng.below(4)]
    var picked = copy ranking[..ranking.size / 4 + 1 - rng.below(5)]
    if rng.chance(0.3) { picked.push(rng.below(90)) }
    for extract in picked { text += "e{extract},retest{retest},{rng.normal()}\n" }
  }

  text
}

test "the report lists just the suggested assays that were run only on another's extremes" (
  seed: u64,
  threads: FewThreads,
) {
  var rng = random.new(seed)
  input = with_retests(edit rng)
  (percent, top) = ([0, 5, 20][rng.below(3)], [0, 5, 999, 999][rng.below(4)])
  described = Map<Text, plain.Description>.of_pairs([
    ("screen0", plain.Description { is_log: true, ignore_above: 1e4 }),
    ("screen1", plain.Description { better: "neither" }),
    ("retest0", plain.Description { better: "neither", ignore_below: -1.0 }),
    ("retest1", plain.Description { better: "low", ignore_above: 1.0 }),
  ])

  known = plain.parse(input, described)
  (fitted, _) = plain.split(known, percent, seed)
  options = "--top {top} --rounds 3 --withhold {percent} --threads {threads} --seed {seed}"
  stdout = report_of(options, input, as_description(described))
  var listed = List<Text>()
  for assay, name in known.assays {
    if suggested(stdout).any(cells => cells[1] == name)
        and plain.is_run_on_extremes(fitted, assay, known.assays.size) {
      listed.push("\"{name}\"")
    }
  }

  expect stdout.contains(on_extremes) == not listed.is_empty()
  expect listed.is_empty() or stdout.contains("\n{on_extremes}{listed.join(", ")}\n\n")
}
