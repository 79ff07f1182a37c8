import cli
import cores
import ./factors
import ./fit
import ./holdout
import ./shard

// Estimates missing assay results, and suggests which untested pairs to try next.
pub data Options {
  file: cli.File?,  // CSV with the columns extract, assay and value (default: standard input)
  // CSV with the column assay, and any of better (high, low or neither), scale (linear or log),
  // min, max, ignore_below and ignore_above; for an IC50, give it better = low and scale = log;
  // min and max only limit the estimates, while a value below ignore_below or above ignore_above is
  // left out of the fit and the errors, as a mistake
  assays: cli.File?,
  top: Size = 20,  // suggest N pairs
  lowest: Bool,  // low results are the promising ones, wherever --assays doesn't say
  withhold: holdout.Percent = 10,  // keep this percentage of the results out of the fit, to test it
  factors: factors.FactorCount = 16,  // learn N numbers for each extract and assay
  rounds: fit.Rounds = 100,  // send each column around N times
  penalty: fit.Penalty = 0.05,  // how strongly to pull factors toward zero; raise it for noisy data
  threads: shard.ThreadCount?,  // use N threads (one for each core by default)
  seed: u64 = 1,  // picks the withheld results and the starting factors
}

Options is cli.Cli {
  file as "FILE", assays as "--assays FILE", withhold as "--withhold PERCENT"
}

pub fn Options.settings(self) -> fit.Settings {
  fit.Settings {
    threads: @threads else cores.count(),
    factors: @factors,
    rounds: @rounds,
    penalty: @penalty,
    seed: @seed,
  }
}
