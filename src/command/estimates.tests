// The estimates, and every other number in the report, against the plain version.
import random
import server/scenarios
import ../factors
import ../helpers { as_description }
import ../holdout
import ../main { every_pair, five_digits, report_of, suggested, suggested_pairs }
import ../plain
import ./samples {
  as_csv, example, four_herbs, made_up_descriptions, planted, with_potencies, with_tail,
}

with scenarios

test "a pair is estimated from the extracts that act alike, in the assay's own units" {
  // One result can only pin down one factor. Any others would keep part of their random start.
  arguments = "--withhold 0 --factors 1 --rounds 400"
  highest = suggested(report_of(arguments, four_herbs))
  expect highest.map(cells => cells[..2].join(" ")) == ["thyme yeast", "basil yeast"]
  expect highest[0][2].to_float() is some(high) and 8.0 < high < 10.0
  expect highest[1][2].to_float() is some(low) and 0.0 < low < 2.0

  expect suggested_pairs(report_of("{arguments} --lowest --top 1", four_herbs)) == ["basil yeast"]
}

test "an assay whose results are all the same isn't suggested, though one of them is a mean" {
  flat = "sage,pH,0.1\nsage,pH,0.2\nmint,pH,0.15"
  expect suggested_pairs(report_of("{every_pair} --withhold 0", "{four_herbs}\n{flat}")).sorted()
    == ["basil yeast", "thyme yeast"]
}

// Checks every number that the command prints for `input` on one thread.
fn expect_plain_answers(
  input: Str,
  percent: holdout.Percent,
  settings: plain.Settings,
  described: Map<Text, plain.Description> = Map(),
  is_lowest: Bool = false,
) {
  known = plain.parse(input, described)
  by_assay = known.assays.map(name => described.get(name) else plain.Description {})
  (fitted, withheld) = plain.split(known, percent, settings.seed)
  learned = plain.fit(fitted, known.assays.size, settings)
  var options = "--factors {settings.factors} --rounds {settings.rounds} --seed {settings.seed}"
  if is_lowest { options += " --lowest" }
  options += " --threads 1 --top 999 --withhold {percent} --penalty {settings.penalty}"
  description: Text? = if described.is_empty() { none } else { as_description(described) }
  stdout = report_of(options, input, description)
  lines = stdout.lines().map(line => line.words().list().join(" "))

  counts = [fitted, withheld].map(rows => rows.sum(row => row.size))
  untested = known.extracts.size * known.assays.size - counts.sum() - known.without_result.size
  expect lines[0].ends_with(" {counts[0]} fitted, {counts[1]} withheld, {untested} untested.")

  ignored = described.keys().filter_map(name => "{try known.ignored_lines.get(name)} in \"{name}\"")
  expect lines.filter(line => line.starts_with("Values ignored")).join("\n")
    == if ignored.is_empty() { "" } else { "Values ignored: {ignored.join(", ")}" }

  (measured, scored) = learned.misses(fitted, withheld, by_assay)
  for (unit, misses) in [("as measured", measured), ("standard deviations", scored)] {
    error = five_digits(plain.root_mean_square(misses.map(miss => miss.0)))
    baseline = five_digits(plain.root_mean_square(misses.map(miss => miss.1)))
    expect lines.has("{unit} {misses.size} {error} {baseline}") == not misses.is_empty()
  }

  small_count = withheld.sum(row => row.count(each => plain.is_small(fitted, each.assay)))
  left_out = small_count.with_noun("result", "results")
  expect lines.has(
    "The error in standard deviations leaves out {left_out} whose assay has only 1 to 4 fitted results."
  ) == (small_count > 0)
  expect lines.has("There are too few results to judge the fit, so don't rely on its estimates.")
    == (small_count > 0 and scored.is_empty())

  ranking =
    learned.ranking(known.rows).filter(pair => not known.without_result.has((pair.0, pair.1)))
  best = plain.directed(ranking, by_assay, is_lowest)
  pairs = best.map(((extract, assay, score)) => {
    value = learned.scales[assay]?.value(score) else panic("it has a scale")
    estimate = by_assay[assay].limited(by_assay[assay].turned_back(value))
    "{known.extracts[extract]} {known.assays[assay]} {five_digits(estimate)} {score.to_fixed(2)}"
  })

  expect suggested(stdout).map(cells => cells.join(" ")) == pairs
}

test "one thread gives the plain version's answers for the example" {
  settings = plain.Settings { factors: 16, rounds: 100, penalty: 0.05, seed: 1 }
  expect_plain_answers(example.utf8_lossy(), 10, settings)
}

test "one thread gives the plain version's answers for made-up tables" (
  seed: u64,
  percent: holdout.Percent,
  count: factors.FactorCount,
) {
  // Two tables under the same names, so that some pairs are repeated.
  known = planted(seed)
  more = as_csv(known, planted(seed +% 1).rows).trim_prefix("extract,assay,value\n")
  input = as_csv(known, known.rows) + more
  settings = plain.Settings { factors: count, rounds: 4, penalty: 0.1, seed }
  expect_plain_answers(input, percent, settings)
}

test "one thread gives the plain version's answers for a tail of barely started assays" (
  seed: u64,
  percent: holdout.Percent,
) {
  settings = plain.Settings { factors: 3, rounds: 4, penalty: 0.1, seed }
  expect_plain_answers(with_tail(seed), percent, settings)
}

test "one thread gives the plain version's answers for described assays" (
  seed: u64,
  percent: holdout.Percent,
  is_lowest: Bool,
) {
  input = with_tail(seed)
  described = made_up_descriptions(plain.parse(input), seed)
  settings = plain.Settings { factors: 3, rounds: 20, penalty: 0.1, seed }
  expect_plain_answers(input, percent, settings, described, is_lowest)
}

test "one thread gives the plain version's answers for assays on the log scale" (
  seed: u64,
  percent: holdout.Percent,
) {
  input = with_potencies(seed)
  potencies =
    Map<Text, plain.Description>.of(["a0", "a1", "a2"], name => (name, plain.Description {}))
  var described = made_up_descriptions(plain.parse(input, potencies), seed)
  for name, usual in potencies { described.get_or_insert(name, usual).is_log = true }
  settings = plain.Settings { factors: 3, rounds: 20, penalty: 0.1, seed }
  expect_plain_answers(input, percent, settings, described)
}

// Gives most of the assays bounds. Each is one of the assay's values, so some lines are just on it.
fn with_bounds(
  take described: Map<Text, plain.Description>,
  input: Str,
  seed: u64,
) -> Map<Text, plain.Description> {
  var rng = random.new(seed), by_assay = Map<Text, List<F64>>()
  for line in input.lines()[1..] {
    cells = line.split(',').list()
    value = cells[2].trim_chars(ascii_set("<> ")).to_float() else panic("it's a number")
    by_assay.get_or_insert(cells[1], []).push(value)
  }

  for name, values in by_assay {
    bounds = List.filled_by(2, _ => values[rng.below(values.size)]).sorted_by(value => value)
    edit own = described.get_or_insert(name, plain.Description {})
    if rng.chance(0.5) { own.ignore_below = bounds[0] }
    if rng.chance(0.5) { own.ignore_above = bounds[1] }
  }

  described
}

test "one thread gives the plain version's answers when values are ignored" (
  seed: u64,
  percent: holdout.Percent,
) {
  settings = plain.Settings { factors: 3, rounds: 20, penalty: 0.1, seed }
  (tail, potencies) = (with_tail(seed), with_potencies(seed))
  limited = made_up_descriptions(plain.parse(tail), seed)
  logs = Map<Text, plain.Description>.of(
    ["a0", "a1"],
    name => (name, plain.Description { is_log: true }),
  )
  expect_plain_answers(tail, percent, settings, with_bounds(limited, tail, seed))
  expect_plain_answers(potencies, percent, settings, with_bounds(logs, potencies, seed))
}
