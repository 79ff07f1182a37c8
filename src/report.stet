// The text that the command prints.
import printf
import unicode
import ./accuracy { Accuracy, Errors }
import ./analysis { Answers }
import ./descriptions { Description }
import ./lookalikes
import ./model { Model }
import ./ranking { Suggestion }
import ./results { Names }
import ./scale { largest_small_count }

// A fit gets a warning if it leaves more than this share of the baseline's error.
const useless_share = 0.99

pub fn whole(answers: Answers) -> Text {
  // The errors and the suggestions are printed from the answers' own.
  claim before errors(reported, _) { identical(reported, answers.trial.errors) }
  claim before suggestions(named, _, listed, _, _, given) {
    named == answers.names
      and identical(listed, answers.pairs)
      and identical(given, answers.descriptions_by_assay)
  }

  // It ends with the suggestions, and only says that there are no untested pairs if that's so.
  claim any suggestions(_, _, _, _, _, _) returned text {
    result.ends_with(text)
      and if text == "There are no untested pairs to suggest.\n" { answers.untested_count == 0 }
  }

  Answers { names, descriptions_by_assay, untested_count, trial, top, pairs, .. } = answers
  first_paragraph(answers)
    + "\n"
    + errors(trial.errors, trial.withheld_count)
    + "\n"
    + suggestions(names, trial.learned, pairs, untested_count, top, descriptions_by_assay)
}

// The counts, and then a line for each note or warning that applies.
fn first_paragraph(answers: Answers) -> Text {
  Answers { names, trial, .. } = answers
  overview(names, trial.fitted_count, trial.withheld_count, answers.untested_count)
    + assays_without_results(answers.assays_without_results)
    + ignored_values(answers.ignored_counts)
    + unconnected_groups(trial.learned.groups.count)
    + lookalike_names(names, answers.pairs)
    + unused_columns(answers.unused_columns)
    + run_on_extremes(answers.retests.map(assay => names.assays[assay]))
}

fn overview(names: Names, fitted: Int, withheld: Int, untested: Int) -> Text {
  extracts = names.extracts.size.with_noun("extract", "extracts")
  assays = names.assays.size.with_noun("assay", "assays")
  "{extracts} and {assays}. Pairs: {fitted} fitted, {withheld} withheld, {untested} untested.\n"
}

fn assays_without_results(assays: [Text]) -> Text {
  line_of_names("These described assays have no results", assays)
}

fn unused_columns(headings: [Text]) -> Text {
  line_of_names("These columns of the description aren't used", headings)
}

fn run_on_extremes(assays: [Text]) -> Text {
  line_of_names(
    "These assays were run only on another assay's extremes, so don't rely on their estimates",
    assays,
  )
}

// There's no line if there are no names.
fn line_of_names(start: Str, names: [Text]) -> Text {
  if names.is_empty() { return "" }
  listed = names.map(name => "\"{printable(name)}\"").join(", ")
  "{start}: {listed}\n"
}

// Says how many lines were ignored in each of these assays.
fn ignored_values(counts: [(Text, Size)]) -> Text {
  if counts.is_empty() { return "" }
  listed = counts.map(((name, count)) => "{count} in \"{printable(name)}\"").join(", ")
  "Values ignored: {listed}\n"
}

fn unconnected_groups(group_count: Size) -> Text {
  if group_count <= 1 { return "" }
  "The fitted results fall into {group_count} unconnected groups, so pairs across them have no estimate.\n"
}

// Warns of each suggested name that could be mistaken for another.
fn lookalike_names(names: Names, pairs: [Suggestion]) -> Text {
  lookalikes_among("extracts", names.extracts, pairs.map(pair => pair.extract))
    + lookalikes_among("assays", names.assays, pairs.map(pair => pair.assay))
}

fn lookalikes_among(kind: Str, names: [Text], shown: [Size]) -> Text {
  var text = ""
  for alike in lookalikes.sets(names, shown) {
    listed = alike.map(name => "\"{in_ascii(name)}\"").join(", ")
    text += "These {kind}' names look alike, but count as different: {listed}\n"
  }

  text
}

fn errors(found: Accuracy, withheld_count: Int) -> Text {
  if withheld_count == 0 {
    return "No results were withheld, so the error is unknown.\n"
  }

  measured = found.measured
    else return "Every withheld result's assay has no fitted result, so the error is unknown.\n"

  var rows: List<List<Text>> = [["unit", "results", "this fit", "assay's mean"]]
  rows.push(error_row("as measured", measured))
  if found.scored is some(scored) { rows.push(error_row("standard deviations", scored)) }
  var text = "Error on withheld results (root mean square):\n"
  text += unicode.format_table(rows, [:left, :right, :right, :right])
  if measured.count < withheld_count {
    left_out = (withheld_count - measured.count).with_noun("result", "results")
    text += "This leaves out {left_out} whose assay has no fitted result.\n"
  }

  if found.small_count > 0 {
    left_out = found.small_count.with_noun("result", "results")
    text += "The error in standard deviations leaves out {left_out} "
    text += "whose assay has only 1 to {largest_small_count} fitted results.\n"
    if found.scored is none {
      text += "There are too few results to judge the fit, so don't rely on its estimates.\n"
    }
  }

  if found.scored is some(scored)
      and (not scored.fit.is_finite() or scored.fit > useless_share * scored.baseline) {
    text += "The fit does little or no better than each assay's mean, so don't rely on its estimates.\n"
  }

  text
}

fn error_row(unit: Str, found: Errors) -> List<Text> {
  [unit, "{found.count}", number(found.fit), number(found.baseline)]
}

const suggestions_title =
  "Promising untested pairs (the score is in standard deviations from the assay's mean):\n"

// `pairs` are the best of the `untested` ones, of which `top` were asked for.
fn suggestions(
  names: Names,
  learned: Model,
  pairs: [Suggestion],
  untested: Int,
  top: Size,
  descriptions_by_assay: [Description],
) -> Text {
  // After its heading, the table has a row for each pair, in order and under the pair's own names.
  // Its estimate is one that the assay's description allows.
  claim pairs.is_empty() or any unicode.format_table(rows, _) returned table {
    result == suggestions_title + table
      and rows.size == pairs.size + 1
      and every i, pair in pairs { is_row_of(rows[i + 1], pair, names, descriptions_by_assay) }
  }

  if pairs.is_empty() {
    return why_none(untested, top, descriptions_by_assay.any(each => each.better is some(:neither)))
  }

  var rows: List<List<Text>> = [["extract", "assay", "estimate", "score"]]
  for i, pair in pairs {
    invariant rows.size == i + 1 and every k in 0..i {
      is_row_of(rows[k + 1], pairs[k], names, descriptions_by_assay)
    }

    scale = learned.scales[pair.assay] else panic("an assay that has factors has a scale")
    description = descriptions_by_assay[pair.assay]
    rows.push([
      printable(names.extracts[pair.extract]),
      printable(names.assays[pair.assay]),
      number(description.estimate(description.to_file_units(scale.value(pair.score)))),
      F64(pair.score).to_fixed(2),
    ])
  }

  suggestions_title + unicode.format_table(rows, [:left, :left, :right, :right])
}

table why_none(untested: Int, top: Size, has_neither: Bool) -> Str {
  0 | _ | _     => "There are no untested pairs to suggest.\n"
  _ | 0 | _     => "No suggestions were asked for.\n"
  _ | _ | false => "No untested pair has an estimate.\n"
  _ | _ | true  => "No untested pair has an estimate, outside the assays marked neither.\n"
}

spec fn is_row_of(
  row: [Text],
  pair: Suggestion,
  names: Names,
  descriptions_by_assay: [Description],
) -> Bool {
  row.size == 4
    and names.extracts.get(pair.extract) is some(extract)
    and names.assays.get(pair.assay) is some(assay)
    and row[0] == printable(extract)
    and row[1] == printable(assay)
    and descriptions_by_assay.get(pair.assay) is some(description)
    and any estimate: F64 { description.allows(estimate) and row[2] == number(estimate) }
}

// The table would drop or replace a control character or a direction mark, and an untested pair
// could then read just like a tested one. So those are spelled out.
fn printable(name: Str) -> Text {
  var text = ""
  for char in name.replace(`\u{`, `\u{5c}u{`).chars {
    if char.is_unsafe_to_print() { text += escape(char) } else { text.push_char(char) }
  }

  text
}

fn in_ascii(name: Str) -> Text {
  printable(name)
    .char_list()
    .map(char => if Int(char) < 128 { "{char}" } else { escape(char) })
    .join("")
}

fn escape(char: Char) -> Text { `\u{` + Int(char).hex(1) + `}` }

// An assay's unit may be of any size, so this counts significant digits and not places.
fn number(value: F64) -> Text { printf.format_double(value, 'g', 5) }
