// These tests run the real main on a simulated machine.
import server/scenarios { CommandResult, run_command, start_command, write_file }

const small = "extract,assay,value\nsage,x,1\nsage,y,2\nmint,x,3\n"

fn with_tool(scene: fn()) {
  scenarios.run(main, autostart: false, files: [("small.csv", small)], scene)
}

fn refused(exit_code: u8, message: Str) -> CommandResult {
  CommandResult { exit_code, stderr: "columns: {message}\n" }
}

test "it reads a file or standard input" with scenarios {
  with_tool(() => {
    expected = """
      2 extracts and 2 assays. Pairs: 3 fitted, 0 withheld, 1 untested.

      No results were withheld, so the error is unknown.

      """
    expect run_command("small.csv") == CommandResult { stdout: expected }
    expect run_command("", input: small) == CommandResult { stdout: expected }
  })
}

test "input that can't be used is refused" with scenarios {
  with_tool(() => {
    expect run_command("absent") == refused(2, "\"absent\": no such file or folder")
    expect run_command("", input: "a,b\n")
      == refused(1, "line 1: the header has no column called extract")
    write_file("latin1.csv", [u8(0xe9)])
    expect run_command("latin1.csv") == refused(1, "the input isn't UTF-8")
  })
}

test "a reader that goes away ends the tool with 141" with scenarios {
  with_tool(() => {
    process = start_command("small.csv")
    process.close_output()
    expect process.wait_for_exit(1m) == 141
  })
}

test "an option that's out of range is refused" with scenarios {
  option = each(
    "--threads 0",
    "--threads 257",
    "--factors 0",
    "--factors 17",
    "--rounds 0",
    "--withhold 100",
    "--penalty -1",
    "--penalty nan",
  )
  with_tool(() => {
    result = run_command("small.csv {option}")
    expect result.exit_code == 2 and result.stdout == ""
  })
}
