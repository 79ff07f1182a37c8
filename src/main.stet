// columns [FILE]
//
// Estimates the assay results that are missing from a file, and prints the most promising pairs.
import cli
import io
import system
import ./analysis
import ./column
import ./descriptions { Descriptions }
import ./fit
import ./input
import ./mail
import ./options { Options }
import ./report
import ./results { NotUtf8 }
import ./sheet { BadLine }

// Columns are made, sent, collected and retired only by the functions whose claims cover that.
claim never uses column.Column.new except [fit.new_columns]
claim never uses fit.new_columns except [fit.train]
claim never uses mail.Mail.deliver except [mail.Sender.forward]
claim never uses mail.Mail.collect except [fit.work]
claim never uses column.Column.retire except [fit.work]

// Prints the message on standard error, with any control characters escaped, and returns the code.
fn report_error(exit_code: u8, message: Str) -> u8 {
  io.report(exit_code, "columns: {system.unquoted_line(message)}")
}

fn main() -> u8 {
  // The report is given the answers just as they were worked out.
  claim before report.whole(given) {
    any analysis.analyze(_, _, _) returned answers { identical(given, answers) }
  }

  options = cli.read<Options>("columns") catch e { return cli.report(e) }
  var described = Descriptions.new()
  if options.assays is some(file) {
    described = Descriptions.parse(io.read(file.path())) catch e {
      return match e {
        BadLine(bad) => report_error(1, "\"{file.text()}\": {bad.message()}")
        io.Error(error) => report_error(2, "{error}")
      }
    }
  }

  known = input.read(options.file?.path(), described) catch e {
    return match e {
      BadLine(bad) => report_error(1, bad.message())
      NotUtf8(_) => report_error(1, "the input isn't UTF-8")
      io.Error(error) => report_error(2, "{error}")
    }
  }

  output = report.whole(analysis.analyze(known, described, options))
  io.with_stdout(add => add(output)) catch e {
    return report_error(3, "the output is incomplete: {e.text()}")
  }

  0
}
