// These tests run the real main on a simulated machine.
import server/scenarios { CommandResult, run_command, start_command, write_file }

const small = "extract,assay,value\nsage,x,1\nsage,y,2\nmint,x,3\n"

fn with_tool(scene: fn()) {
  scenarios.run(main, autostart: false, files: [("small.csv", small)], scene)
}

fn refused(exit_code: u8, message: Str) -> CommandResult {
  CommandResult { exit_code, stderr: "columns: {message}\n" }
}

test "it reads a file or standard input" with scenarios {
  with_tool(() => {
    expect run_command("small.csv") == CommandResult { stdout: "3 to fit, 0 withheld\n" }
    expect run_command("", input: small) == CommandResult { stdout: "3 to fit, 0 withheld\n" }
  })
}

test "input that can't be used is refused" with scenarios {
  with_tool(() => {
    expect run_command("absent") == refused(2, "\"absent\": no such file or folder")
    expect run_command("", input: "a,b\n")
      == refused(1, "line 1: the header has no column called extract")
    write_file("latin1.csv", [u8(0xe9)])
    expect run_command("latin1.csv") == refused(1, "the input isn't UTF-8")
  })
}

test "a reader that goes away ends the tool with 141" with scenarios {
  with_tool(() => {
    process = start_command("small.csv")
    process.close_output()
    expect process.wait_for_exit(1m) == 141
  })
}
