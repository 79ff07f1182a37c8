// Withheld results never influence the fit, and their pairs still count as tested.
import server/scenarios
import ../holdout
import ../main { every_pair, report_of, suggested }
import ../plain { Measurement, Table }
import ./samples { FewThreads, SeveralThreads, as_csv, header, planted, with_potencies }

with scenarios

fn expect_no_influence(known: Table, percent: holdout.Percent, threads: Int, seed: u64) {
  (fitted, withheld) = plain.split(known, percent, seed)
  falsified = List.filled_by(known.rows.size, i => {
    withheld[i].map(each => Measurement { ..each, value: 1e6 - each.value }) + fitted[i]
  })

  // Simulated threads take their turns in the same order each time, so a run repeats exactly.
  same = "{every_pair} --threads {threads} --seed {seed}"
  original = suggested(report_of("{same} --withhold {percent}", as_csv(known, known.rows)))
  expect suggested(report_of("{same} --withhold {percent}", as_csv(known, falsified))) == original

  // Once they're gone from the file, the withheld pairs count as untested too.
  whole_file = as_csv(known, known.rows)
  without = suggested(report_of("{same} --withhold 0", as_csv(known, fitted)))
  expect without.filter(cells => not whole_file.contains("{cells[0]},{cells[1]},")) == original
}

test "changing or removing the withheld results changes no estimate" (
  seed: u64,
  percent: holdout.Percent,
) {
  expect_no_influence(planted(seed), percent, 1, seed)
}

test "withheld results change no estimate on several threads, with their lanes full" (
  seed: u64,
  percent: holdout.Percent,
  threads: SeveralThreads,
) {
  expect_no_influence(planted(seed, 36, 40), percent, threads, seed)
}

test "a log assay's withheld results change no estimate" (seed: u64, threads: FewThreads) {
  input = with_potencies(seed)
  description = "assay,scale,max\na0,log,\na1,log,5\na2,log,"
  lines = input.lines()[1..].map(line => line.split(',').map(cell => copy cell))
  known = plain.parse(header + lines.map(cells => "{cells[0]},{cells[1]},1\n").join(""))
  (_, withheld) = plain.split(known, 30, seed)
  falsified = lines.map(cells => {
    extract = known.extracts.find(cells[0]) else panic("it came from there")
    is_withheld = withheld[extract].any(each => known.assays[each.assay] == cells[1])
    "{cells[0]},{cells[1]},{if is_withheld { "1e9" } else { cells[2][..] }}\n"
  })

  options = "{every_pair} --withhold 30 --threads {threads} --seed {seed}"
  expect suggested(report_of(options, header + falsified.join(""), description))
    == suggested(report_of(options, input, description))
}

test "no pair in the file is suggested, even if it's withheld" (seed: u64) {
  known = planted(seed)
  input = as_csv(known, known.rows)
  stdout = report_of("{every_pair} --threads 3 --withhold 30 --seed {seed}", input)
  for cells in suggested(stdout) { expect not input.contains("{cells[0]},{cells[1]},") }
}
