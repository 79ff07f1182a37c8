// columns [FILE]
//
// Estimates the assay results that are missing from a file, and prints the most promising pairs.
import cli
import cores
import io
import system
import ./accuracy
import ./column
import ./coverage
import ./descriptions { Better, Descriptions }
import ./extremes
import ./factors
import ./fit
import ./holdout { Split }
import ./ignoring
import ./input { NotUtf8 }
import ./mail
import ./ranking { Goal }
import ./report
import ./results { Results }
import ./series
import ./shard
import ./sheet { BadLine }
import ./suggest

// Columns are made, sent, collected and retired only by the functions whose claims cover that.
claim never uses column.Column.new except [fit.new_columns]
claim never uses fit.new_columns except [fit.train]
claim never uses mail.Mail.deliver except [mail.Sender.forward]
claim never uses mail.Mail.collect except [fit.work]
claim never uses column.Column.retire except [fit.work]

// Estimates missing assay results, and suggests which untested pairs to try next.
data Options {
  file: cli.File?,  // CSV with the columns extract, assay and value (default: standard input)
  // CSV with the column assay, and any of better (high, low or neither), scale (linear or log),
  // min, max, ignore_below and ignore_above; for an IC50, give it better = low and scale = log;
  // min and max only limit the estimates, while a value below ignore_below or above ignore_above is
  // left out of the fit and the errors, as a mistake
  assays: cli.File?,
  top: Size = 20,  // suggest N pairs
  lowest: Bool,  // low results are the promising ones, wherever --assays doesn't say
  withhold: holdout.Percent = 10,  // keep this percentage of the results out of the fit, to test it
  factors: factors.FactorCount = 16,  // learn N numbers for each extract and assay
  rounds: fit.Rounds = 100,  // send each column around N times
  penalty: fit.Penalty = 0.05,  // how strongly to pull factors toward zero; raise it for noisy data
  threads: shard.ThreadCount?,  // use N threads (one for each core by default)
  seed: u64 = 1,  // picks the withheld results and the starting factors
}

Options is cli.Cli {
  file as "FILE", assays as "--assays FILE", withhold as "--withhold PERCENT"
}

fn Options.settings(self) -> fit.Settings {
  fit.Settings {
    threads: @threads else cores.count(),
    factors: @factors,
    rounds: @rounds,
    penalty: @penalty,
    seed: @seed,
  }
}

fn analyze(take known: Results, described: Descriptions, options: Options) -> Text {
  // The fit is never shown a withheld result, but the search for untested pairs sees them all.
  claim before fit.fit(shown, _, _) {
    any holdout.split(_, _, _, _) returned split { identical(shown, split.fitted) }
  }

  // Nor can one reach it through its settings.
  claim before Options.settings(asked) { identical(asked, options) }
  claim before fit.fit(_, extract_count, given) {
    extract_count == old known.names.extracts.size
      and any Options.settings(_) returned settings { identical(given, settings) }
  }

  claim before coverage.of_assays(covered, others, _) {
    identical(covered, old known.columns) and identical(others, old known.ignored)
  }

  claim before suggest.best(_, searched, _, _) {
    any coverage.of_assays(_, _, _) returned found { identical(searched, found) }
  }

  // What's split is the table that was read, and the suggestions come from the only fit.
  claim before holdout.split(whole, named, percent, seed) {
    identical(whole, old known.columns)
      and named == old known.names
      and percent == options.withhold
      and seed == options.seed
  }

  claim fit.fit.calls.size <= 1
  claim before suggest.best(model, _, _, count) {
    count == options.top and any fit.fit(_, _, _) returned found { identical(model, found) }
  }

  // Each assay is searched in the direction that was asked for.
  claim before suggest.best(_, _, sought, _) {
    sought.size == old known.names.assays.size and every assay, name in old known.names.assays {
      is_asked_for(sought[assay], described.of(name).better, options.lowest)
    }
  }

  claim before report.suggestions(named, _, listed, _, _, _) {
    named == old known.names
      and any suggest.best(_, _, _, _) returned found { identical(listed, found) }
  }

  // No suggestion is in an assay that's marked neither.
  claim before report.suggestions(named, _, listed, _, _, _) {
    every pair in listed {
      named.assays.get(pair.assay) is some(assay)
        and described.of(assay).better is not some(:neither)
    }
  }

  // The suggestions and the errors go by each assay's own description.
  claim before report.suggestions(_, _, _, _, _, given) {
    described.are_listed(given, old known.names.assays)
  }

  claim before accuracy.measure(_, _, given) { described.are_listed(given, old known.names.assays) }

  // The error that's reported is that fit's, on just the results that it wasn't shown.
  claim before accuracy.measure(model, hidden, _) {
    (any fit.fit(_, _, _) returned found { identical(model, found) })
      and any holdout.split(_, _, _, _) returned split { identical(hidden, split.withheld) }
  }

  claim before report.errors(reported, _) {
    any accuracy.measure(_, _, _) returned found { identical(reported, found) }
  }

  // No suggestion's two names are a pair in the table that was read, with or without a result.
  claim before report.suggestions(named, _, listed, _, _, _) {
    every pair in listed {
      if named.extracts.get(pair.extract) is some(extract)
          and named.assays.get(pair.assay) is some(assay) {
        not (old known).has_pair(extract, assay)
      }
    }
  }

  // Those suggestions are what the report ends with. It says that there are no untested pairs only
  // if the table has as many tested pairs as pairs.
  claim any report.suggestions(_, _, _, _, _, _) returned text {
    result.ends_with(text)
      and if text == "There are no untested pairs to suggest.\n" {
        series.count(old known.columns) + ignoring.pair_count(old known.ignored)
          == old known.names.extracts.size * old known.names.assays.size
      }
  }

  untested = known.untested_count()
  ignored_counts = described.in_order(known.ignored_counts())
  (names, columns, ignored) = known.take_apart()
  tested = coverage.of_assays(columns, ignored, names.extracts.size)
  Split { fitted, withheld } = holdout.split(columns, names, options.withhold, options.seed)
  overview = report.overview(names, series.count(fitted), series.count(withheld), untested)
  standings = extremes.standings(fitted, tested)
  learned = fit.fit(fitted, names.extracts.size, options.settings())
  descriptions_by_assay = names.assays.map(name => described.of(name))
  errors = accuracy.measure(learned, withheld, descriptions_by_assay)
  goals = descriptions_by_assay.map(each => descriptions.goal_of(each.better, options.lowest))
  pairs = suggest.best(learned, tested, goals, options.top)
  retests = extremes.among(pairs.map(pair => pair.assay), standings, tested, names.extracts.size)
  [
    overview
      + report.absences(described.missing_from(names.assays))
      + report.ignored_values(ignored_counts)
      + report.gaps_between(learned.groups.count)
      + report.confusions(names, pairs)
      + report.unused_columns(described.unused_columns)
      + report.run_on_extremes(retests.map(assay => names.assays[assay])),
    report.errors(errors, series.count(withheld)),
    report.suggestions(names, learned, pairs, untested, options.top, descriptions_by_assay),
  ].join("\n")
}

spec fn is_asked_for(goal: Goal?, better: Better?, is_lowest: Bool) -> Bool {
  (goal is none) == (better is some(:neither))
    and (goal is some(:lowest)) == (better is some(:low) or (better is none and is_lowest))
}

// Prints the message on standard error, with any control characters escaped, and returns the code.
fn report_error(exit_code: u8, message: Str) -> u8 {
  io.report(exit_code, "columns: {system.unquoted_line(message)}")
}

fn main() -> u8 {
  options = cli.read<Options>("columns") catch e { return cli.report(e) }
  var described = Descriptions.new()
  if options.assays is some(file) {
    described = Descriptions.parse(io.read(file.path())) catch e {
      return match e {
        BadLine(bad) => report_error(1, "\"{file.text()}\": {bad.message()}")
        io.Error(error) => report_error(2, "{error}")
      }
    }
  }

  known = input.read(options.file?.path(), described) catch e {
    return match e {
      BadLine(bad) => report_error(1, bad.message())
      NotUtf8(_) => report_error(1, "the input isn't UTF-8")
      io.Error(error) => report_error(2, "{error}")
    }
  }

  output = analyze(known, described, options)
  io.with_stdout(add => add(output)) catch e {
    return report_error(3, "the output is incomplete: {e.text()}")
  }

  0
}
