// These tests run the real main on a simulated machine. Those in command/ do too, by the same
// helpers, and have a file for each subject.
import printf
import server/scenarios { CommandResult, run_command, start_command }
import ./command/samples { header, three_results }

with scenarios

// Where the command gets the results from.
pub type Source = standard_input | file

// Runs the command on a new machine. `assays` is the text of the file of --assays, if it gets one.
pub fn run(
  options: Str,
  results: [u8],
  assays: Str? = none,
  from: Source = :standard_input,
) -> CommandResult {
  var arguments = copy options, input: [u8] = results, files = List<(Str, [u8])>()
  if from is :file {
    (arguments, input) = ("results.csv {options}", [])
    files.push(("results.csv", results))
  }

  if assays is some(text) {
    arguments += " --assays assays.csv"
    files.push(("assays.csv", text.bytes))
  }

  var ended = CommandResult {}
  scenarios.run(main, autostart: false, files: files, () => {
    ended = run_command(arguments, input: input)
  })

  ended
}

// Returns what a run prints. It has to succeed.
pub fn report_of(
  options: Str,
  results: [u8],
  assays: Str? = none,
  from: Source = :standard_input,
) -> Text {
  result = run(options, results, assays, from)
  expect result.exit_code == 0 and result.stderr == ""
  result.stdout
}

pub fn refused(exit_code: u8, message: Str) -> CommandResult {
  CommandResult { exit_code, stderr: "columns: {message}\n" }
}

// Options for a quick fit, and a list of every pair that the command can suggest.
pub const every_pair = "--top 9999 --rounds 5"

// Returns the cells of each line in the table of suggestions.
pub fn suggested(stdout: Str) -> List<List<Text>> {
  (_, some(rest)) = stdout.cut_text("score\n") else return []
  rest.lines().map(line => line.words().map(word => copy word))
}

// Returns each suggestion's extract and assay, as in "sage yeast".
pub fn suggested_pairs(stdout: Str) -> List<Text> {
  suggested(stdout).map(cells => cells[..2].join(" "))
}

pub fn five_digits(value: F64) -> Text { printf.format_double(value, 'g', 5) }

test "the command reads a file or standard input" {
  expected = """
    2 extracts and 2 assays. Pairs: 3 fitted, 0 withheld, 1 untested.

    No results were withheld, so the error is unknown.

    No untested pair has an estimate.

    """
  expect report_of("", three_results, from: each(Source.all)) == expected
}

test "input that can't be used is refused" {
  expect run("absent", "") == refused(2, "\"absent\": no such file or folder")
  expect run("", "a,b\n") == refused(1, "line 1: the header has no column called extract")
  expect run("", [u8(0xe9)], from: :file) == refused(1, "the input isn't UTF-8")
}

test "a reader that goes away ends the tool with 141" {
  scenarios.run(main, autostart: false, files: [("results.csv", three_results)], () => {
    process = start_command("results.csv")
    process.close_output()
    expect process.wait_for_exit(1m) == 141
  })
}

test "an option that's out of range is refused" {
  option = each(
    "--threads 0",
    "--threads 257",
    "--factors 0",
    "--factors 17",
    "--rounds 0",
    "--withhold 100",
    "--penalty -1",
    "--penalty nan",
  )
  result = run(option, three_results, from: :file)
  expect result.exit_code == 2 and result.stdout == ""
  expect result.stderr.contains(option.cut(' ').0)
}

test "the report's first paragraph has every kind of line, in order" {
  screen = List.filled_by(40, i => "NP-{(i + 1).zero_pad(2)},screen,{i + 1}\n").join("")
  others = """
    NP-31,retest,52
    NP-32,retest,47
    NP-33,retest,60
    NP-34,retest,55
    NP-35,retest,71
    NP-36,retest,58
    NP-37,retest,66
    NP-38,retest,80
    NP-39,retest,69
    NP-40,retest,77
    NP-05,screen,4560
    kelp,E. coli,5
    dulse,E. coli,1
    wrack,E. coli,3
    kelp,E.coli,6
    Dulse,E.coli,2

    """
  description =
    "assay,notes,better,ignore_above\nscreen,first pass,high,120\nMIC,not run yet,low,\n"
  expected = """
    44 extracts and 4 assays. Pairs: 55 fitted, 0 withheld, 121 untested.
    These described assays have no results: "MIC"
    Values ignored: 1 in "screen"
    The fitted results fall into 2 unconnected groups, so pairs across them have no estimate.
    These extracts' names look alike, but count as different: "Dulse", "dulse"
    These assays' names look alike, but count as different: "E. coli", "E.coli"
    These columns of the description aren't used: "notes"
    These assays were run only on another assay's extremes, so don't rely on their estimates: "retest"

    No results were withheld, so the error is unknown.

    Promising untested pairs (the score is in standard deviations from the assay's mean):
    extract  assay    estimate  score
    Dulse    E. coli    3.4515   0.28
    NP-30    retest     66.183   0.26
    NP-29    retest     65.899   0.23

    """
  options = "--threads 1 --factors 1 --withhold 0 --top 3"
  expect report_of(options, header + screen + others, description, from: :file) == expected
}

test "a spreadsheet's export is fitted as each option asks" {
  lines: List<Text> = [
    `Value,unit, ASSAY ,Extract`,
    `14.44,mm,zone,"sage, leaf"`,
    `53.24,%,inhibition,"sage, leaf"`,
    `15.69,mm,zone,"sage, root"`,
    `55.5,%,inhibition,"sage, root"`,
    `0.0026,g/l,DPPH,"sage, root"`,
    `16.69,mm,zone,"""wild"" thyme"`,
    `55.31,%,inhibition,"""wild"" thyme"`,
    `0.002582,g/l,DPPH,"""wild"" thyme"`,
    `17.1,mm,zone,mint`,
    `0.002537,g/l,DPPH,mint`,
    `8.75,mm,zone,neem`,
    `27.71,%,inhibition,neem`,
    `49.45,%,inhibition,Hypericum perforatum flower`,
    `0.002655,g/l,DPPH,Hypericum perforatum flower`,
    `18.95,mm,zone,Hypericum perforatum flowers`,
    `73.49,%,inhibition,Hypericum perforatum flowers`,
    `0.001793,g/l,DPPH,Hypericum perforatum flowers`,
    `12.55,mm,zone,rue`,
    `37.28,%,inhibition,rue`,
    `0.003637,g/l,DPPH,rue`,
    `34.22,%,inhibition,hops`,
    `0.003755,g/l,DPPH,hops`,
    `18.8,mm,zone,clove`,
    `77.88,%,inhibition,clove`,
    `0.001731,g/l,DPPH,clove`,
    `13.09,mm,zone,basil`,
    `49.86,%,inhibition,basil`,
    `0.003276,g/l,DPPH,basil`,
    `17.08,mm,zone,birch`,
  ]
  expected = """
    12 extracts and 3 assays. Pairs: 20 fitted, 9 withheld, 7 untested.

    Error on withheld results (root mean square):
    unit                 results  this fit  assay's mean
    as measured                9    5.2008        12.985
    standard deviations        9   0.60734        1.2848

    Promising untested pairs (the score is in standard deviations from the assay's mean):
    extract     assay        estimate  score
    neem        DPPH        0.0042718   1.69
    mint        inhibition     71.198   1.06
    birch       inhibition     71.103   1.05
    sage, leaf  DPPH        0.0031661   0.23

    """
  options = "--threads 1 --factors 2 --rounds 300 --penalty 0.02 --withhold 25 --seed 7 --top 4"
  expect report_of(options, "\u{feff}" + lines.join("\r\n") + "\r\n") == expected
}
