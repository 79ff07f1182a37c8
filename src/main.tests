// These tests run the real main on a simulated machine. Those in command/ do too, by the same
// helpers, and have a file for each subject.
import printf
import server/scenarios { CommandResult, run_command, start_command }
import ./command/samples { header, three_results }

with scenarios

// Where the command gets the results from.
pub type Source = standard_input | file

// Runs the command on a new machine. `assays` is the text of the file of --assays, if it gets one.
pub fn run(
  options: Str,
  results: [u8],
  assays: Str? = none,
  from: Source = :standard_input,
) -> CommandResult {
  var arguments = copy options, input: [u8] = results, files = List<(Str, [u8])>()
  if from is :file {
    (arguments, input) = ("results.csv {options}", [])
    files.push(("results.csv", results))
  }

  if assays is some(text) {
    arguments += " --assays assays.csv"
    files.push(("assays.csv", text.bytes))
  }

  var ended = CommandResult {}
  scenarios.run(main, autostart: false, files: files, () => {
    ended = run_command(arguments, input: input)
  })

  ended
}

// Returns what a run prints. It has to succeed.
pub fn report_of(
  options: Str,
  results: [u8],
  assays: Str? = none,
  from: Source = :standard_input,
) -> Text {
  result = run(options, results, assays, from)
  expect result.exit_code == 0 and result.stderr == ""
  result.stdout
}

pub fn refused(exit_code: u8, message: Str) -> CommandResult {
  CommandResult { exit_code, stderr: "columns: {message}\n" }
}

// Options for a quick fit, and a list of every pair that the command can suggest.
pub const every_pair = "--top 9999 --rounds 5"

// Returns the cells of each line in the table of suggestions.
pub fn suggested(stdout: Str) -> List<List<Text>> {
  (_, some(rest)) = stdout.cut_text("score\n") else return []
  rest.lines().map(line => line.words().map(word => copy word))
}

// Returns each suggestion's extract and assay, as in "sage yeast".
pub fn suggested_pairs(stdout: Str) -> List<Text> {
  suggested(stdout).map(cells => cells[..2].join(" "))
}

pub fn five_digits(value: F64) -> Text { printf.format_double(value, 'g', 5) }

test "the command reads a file or standard input" {
  expected = """
    2 extracts and 2 assays. Pairs: 3 fitted, 0 withheld, 1 untested.

    No results were withheld, so the error is unknown.

    No untested pair has an estimate.

    """
  expect report_of("", three_results, from: each(Source.all)) == expected
}

test "input that can't be used is refused" {
  expect run("absent", "") == refused(2, "\"absent\": no such file or folder")
  expect run("", "a,b\n") == refused(1, "line 1: the header has no column called extract")
  expect run("", [u8(0xe9)], from: :file) == refused(1, "the input isn't UTF-8")
}

test "a reader that goes away ends the tool with 141" {
  scenarios.run(main, autostart: false, files: [("results.csv", three_results)], () => {
    process = start_command("results.csv")
    process.close_output()
    expect process.wait_for_exit(1m) == 141
  })
}

test "an option that's out of range is refused" {
  option = each(
    "--threads 0",
    "--threads 257",
    "--factors 0",
    "--factors 17",
    "--rounds 0",
    "--withhold 100",
    "--penalty -1",
    "--penalty nan",
  )
  result = run(option, three_results, from: :file)
  expect result.exit_code == 2 and result.stdout == ""
}
