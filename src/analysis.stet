// Works out everything that the report says, from the table that was read.
import ./accuracy { Accuracy }
import ./coverage { Coverage }
import ./descriptions { Better, Description, Descriptions }
import ./extremes { Standings }
import ./fit
import ./holdout { Split }
import ./ignoring
import ./model { Model }
import ./options { Options }
import ./ranking { Goal, Suggestion }
import ./results { Names, Results }
import ./series { Series }
import ./suggest

// `pairs` are the best of the untested ones, of which `top` were asked for. `retests` are the
// assays among them that were run only on another's extremes.
pub data Answers {
  names: Names,
  descriptions_by_assay: List<Description>,
  assays_without_results: List<Text>,
  unused_columns: List<Text>,
  ignored_counts: List<(Text, Size)>,
  untested_count: Int,
  trial: Trial,
  top: Size,
  pairs: List<Suggestion>,
  retests: List<Size>,
}

// What comes of fitting some of the results, and withholding the rest.
pub data Trial {
  fitted_count: Int,
  withheld_count: Int,
  standings: List<Standings?>,
  learned: Model,
  errors: Accuracy,
}

pub fn analyze(take known: Results, described: Descriptions, options: Options) -> Answers {
  // The answers go by the table's own names and counts, and each assay's own description.
  claim result.names == old known.names
  claim described.are_listed(result.descriptions_by_assay, result.names.assays)
  claim result.untested_count
    == result.names.extracts.size * result.names.assays.size
      - series.count(old known.columns)
      - ignoring.pair_count(old known.ignored)

  // There's only one fit, and it's a trial of the table that was read.
  claim fit.fit.calls.size <= 1
  claim any run_trial(whole, named, _, given, asked) returned trial {
    identical((whole, named, asked), (old known.columns, result.names, options))
      and identical((given, trial), (result.descriptions_by_assay, result.trial))
  }

  // The suggestions come from that fit, by a search that sees every tested pair.
  claim any best_pairs(model, searched, given, asked) returned pairs {
    identical((model, asked), (result.trial.learned, options))
      and identical((given, pairs), (result.descriptions_by_assay, result.pairs))
      and any coverage.of_assays(covered, others, _) returned tested {
        identical((covered, others, tested), (old known.columns, old known.ignored, searched))
      }
  }

  claim every pair in result.pairs { may_be_suggested(pair, old known, described) }

  untested_count = known.untested_count()
  ignored_counts = described.in_order(known.ignored_counts())
  (names, columns, ignored) = known.take_apart()
  descriptions_by_assay = names.assays.map(name => described.of(name))
  tested = coverage.of_assays(columns, ignored, names.extracts.size)
  trial = run_trial(columns, names, tested, descriptions_by_assay, options)
  pairs = best_pairs(trial.learned, tested, descriptions_by_assay, options)
  retests =
    extremes.among(pairs.map(pair => pair.assay), trial.standings, tested, names.extracts.size)
  assays_without_results = described.missing_from(names.assays)
  Answers {
    names,
    descriptions_by_assay,
    assays_without_results,
    unused_columns: described.unused_columns,
    ignored_counts,
    untested_count,
    trial,
    top: options.top,
    pairs,
    retests,
  }
}

// Says that the pair's assay isn't marked neither, and that its two names aren't a pair in the
// table, with or without a result.
spec fn may_be_suggested(pair: Suggestion, known: Results, described: Descriptions) -> Bool {
  known.names.assays.get(pair.assay) is some(assay)
    and described.of(assay).better is not some(:neither)
    and if known.names.extracts.get(pair.extract) is some(extract) {
      not known.has_pair(extract, assay)
    }
}

fn run_trial(
  take columns: List<Series>,
  names: Names,
  tested: [Coverage],
  descriptions_by_assay: [Description],
  options: Options,
) -> Trial {
  // The whole table is split, as the options ask.
  claim before holdout.split(whole, named, percent, seed) {
    identical(whole, old columns)
      and named == names
      and percent == options.withhold
      and seed == options.seed
  }

  // The fit is never shown a withheld result, and none can reach it through its settings.
  claim before Options.settings(asked) { identical(asked, options) }
  claim before fit.fit(shown, extract_count, given) {
    extract_count == names.extracts.size
      and (any holdout.split(_, _, _, _) returned split { identical(shown, split.fitted) })
      and any Options.settings(_) returned settings { identical(given, settings) }
  }

  // The errors are that fit's, on just the results that it wasn't shown.
  claim any fit.fit(_, _, _) returned learned { identical(learned, result.learned) }
  claim any accuracy.measure(model, hidden, given) returned errors {
    identical((model, errors), (result.learned, result.errors))
      and identical(given, descriptions_by_assay)
      and any holdout.split(_, _, _, _) returned split { identical(hidden, split.withheld) }
  }

  Split { fitted, withheld } = holdout.split(columns, names, options.withhold, options.seed)

  // The fit takes `fitted`, and frees each assay's values as it deals them out. So whatever needs
  // them comes first. Reading them afterward would need a second copy of nearly every result.
  fitted_count = series.count(fitted)
  standings = extremes.standings(fitted, tested)
  learned = fit.fit(take fitted, names.extracts.size, options.settings())

  errors = accuracy.measure(learned, withheld, descriptions_by_assay)
  Trial { fitted_count, withheld_count: series.count(withheld), standings, learned, errors }
}

fn best_pairs(
  learned: Model,
  tested: [Coverage],
  descriptions_by_assay: [Description],
  options: Options,
) -> List<Suggestion> {
  // They're what the search finds, for as many pairs as were asked for.
  claim any suggest.best(model, searched, _, count) returned found {
    identical((model, found), (learned, result))
      and identical(searched, tested)
      and count == options.top
  }

  // Each assay is searched in the direction that was asked for.
  claim before suggest.best(_, _, goals, _) {
    goals.size == descriptions_by_assay.size and every assay, each in descriptions_by_assay {
      is_asked_for(goals[assay], each.better, options.lowest)
    }
  }

  goals = descriptions_by_assay.map(each => descriptions.goal_of(each.better, options.lowest))
  suggest.best(learned, tested, goals, options.top)
}

spec fn is_asked_for(goal: Goal?, better: Better?, is_lowest: Bool) -> Bool {
  (goal is none) == (better is some(:neither))
    and (goal is some(:lowest)) == (better is some(:low) or (better is none and is_lowest))
}
