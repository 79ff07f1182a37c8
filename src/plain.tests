// What the command works out, written with no thought for speed. The tests hold the
// real code to it, so it mustn't share any arithmetic with that code.
import csv
import random
import splitmix
import unicode
import xxh
import ./sheet { BadLine }

pub data Measurement { assay: Size, value: F64 }

// `rows[i]` has the measurements of `extracts[i]`, in order of assay. The names are sorted.
// `ignored_lines` counts those for each assay that had some, and `without_result` has the extract
// and the assay of each pair that has no other lines.
pub data Table {
  extracts: List<Text>,
  assays: List<Text>,
  rows: List<List<Measurement>>,
  ignored_lines: Map<Text, Int> = Map(),
  without_result: Set<(Size, Size)> = Set(),
}

// A line of the file of --assays. `better` is "high", "low", "neither" or blank.
pub data Description {
  better: Text = "",
  is_log: Bool = false,
  min: F64? = none,
  max: F64? = none,
  ignore_below: F64? = none,
  ignore_above: F64? = none,
}

pub fn Description.turned_back(self, value: F64) -> F64 {
  if @is_log { value.exp() } else { value }
}

pub fn Description.limited(self, estimate: F64) -> F64 {
  if @min is some(least) and estimate < least { return least }
  if @max is some(most) and estimate > most { return most }
  estimate
}

pub fn Description.keeps(self, value: F64) -> Bool {
  (@ignore_below else value) <= value <= (@ignore_above else value)
}

pub fn parse(text: Str, described: Map<Text, Description> = Map()) -> Table {
  pairs = read_pairs(text, described) catch csv.ParseError(e) {
    fail BadLine { line: e.line, problem: :not_csv(e.kind) }
  }

  extracts = Set.of(pairs.map((pair, _) => pair.0)).keys().sorted()
  assays = Set.of(pairs.map((pair, _) => pair.1)).keys().sorted()
  rows = extracts.map(extract => {
    var row = List<Measurement>()
    for assay, name in assays {
      values = (pairs.get((extract, name)) else continue).filter_map(value => value)
      if values.is_empty() { continue }
      var mean = values[0]
      for i in 1..values.size {
        before = mean
        mean += values[i] / F64(i + 1) - mean / F64(i + 1)
        if mean.abs() <= 1e-12 * before.abs() { mean = 0.0 }
      }

      row.push(Measurement { assay, value: mean })
    }

    row
  })

  var ignored_lines = Map<Text, Int>(), without_result = Set<(Size, Size)>()
  for (extract, assay), values in pairs {
    count = values.count(value => value is none)
    if count > 0 { ignored_lines.get_or_insert(assay, 0) += count }
    if count == values.size {
      without_result.add(
        (extracts.count(name => name < extract), assays.count(name => name < assay))
      )
    }
  }

  Table { extracts, assays, rows, ignored_lines, without_result }
}

// Moves on to the next row that has something besides spaces in a cell, if there is one.
fn next_filled_row(edit reader: csv.Reader) -> Bool {
  while reader.next() {
    if reader.row.any(cell => unicode.trim(cell) != "") { return true }
  }

  false
}

// An ignored value is none.
fn read_pairs(text: Str, described: Map<Text, Description>) -> Map<(Text, Text), List<F64?>> {
  var reader = csv.reader(text, ','), pairs = Map<(Text, Text), List<F64?>>()
  headings: List<Text> = if next_filled_row(edit reader) {
    reader.row.map(name => unicode.trim(name).lower_ascii())
  } else {
    []
  }

  at = ["extract", "assay", "value"].map(name => {
    if headings.count(column => column == name) > 1 {
      fail BadLine { line: reader.line, problem: :not_csv(:duplicate_column) }
    }

    headings.find_where(column => column == name)
      else fail BadLine { line: reader.line, problem: :missing_column(name) }
  })

  while next_filled_row(edit reader) {
    if reader.row.size != headings.size {
      fail BadLine { line: reader.line, problem: :not_csv(:wrong_cell_count) }
    }

    extract: Text = unicode.trim(reader.row[at[0]])
    assay: Text = unicode.trim(reader.row[at[1]])
    if extract == "" or assay == "" { fail BadLine { line: reader.line, problem: :blank_name } }
    cell = unicode.trim(reader.row[at[2]])
    has_sign = described.has(assay) and (cell.starts_with(">") or cell.starts_with("<"))
    value = unicode.trim(cell[Int(has_sign)..]).to_float() else F64.nan()
    if not value.is_finite() {
      fail BadLine { line: reader.line, problem: :not_a_number(cell) }
    }

    if described.get(assay)?.keeps(value) == false {
      pairs.get_or_insert((extract, assay), []).push(none)
      continue
    }

    is_log = described.get(assay)?.is_log == true
    if is_log and value <= 0.0 {
      fail BadLine { line: reader.line, problem: :no_logarithm(cell) }
    }

    pairs.get_or_insert((extract, assay), []).push(if is_log { value.ln() } else { value })
  }

  pairs
}

// Returns the fitted rows and the withheld ones.
pub fn split(
  known: Table,
  percent: Int,
  seed: u64,
) -> (List<List<Measurement>>, List<List<Measurement>>) {
  var fitted = List<List<Measurement>>(), withheld = List<List<Measurement>>()
  for extract, row in known.rows {
    key = splitmix.mix(xxh.xxh64(known.extracts[extract], seed))
    draws = known.assays.map(name => Int(splitmix.mix(key ^ xxh.xxh64(name, seed)) % 100))
    fitted.push(row.filter(each => draws[each.assay] >= percent))
    withheld.push(row.filter(each => draws[each.assay] < percent))
  }

  (fitted, withheld)
}

pub data Scale { unit: F64, mean: F64, deviation: F64 }

fn scale_of(rows: [List<Measurement>], assay: Size) -> Scale? {
  values = values_in(rows, assay)
  unit = try values.map(value => value.abs()).max()
  if unit == 0.0 { return Scale { unit: 1.0, mean: 0.0, deviation: 0.0 } }
  mean = values.sum(value => value / unit) / F64(values.size)
  variance = values.sum(value => (value / unit - mean).powi(2)) / F64(values.size)
  varies = values.any(value => (value / unit - values[0] / unit).abs() > 1e-12)
  Scale { unit, mean, deviation: if varies { variance.sqrt() } else { 0.0 } }
}

fn Scale.score(self, value: F64) -> F64? {
  if @deviation > 0.0 { (value / @unit - @mean) / @deviation } else { none }
}

pub fn Scale.value(self, score: F64) -> F64 { (@mean + score * @deviation) * @unit }

pub type Factors = [F32; 16]

fn dot(a: Factors, b: Factors) -> F32 {
  var sums = List.filled_by(16, k => a[k] * b[k])
  for half in [8, 4, 2, 1] {
    for k in 0..half { sums[k] += sums[k + half] }
  }

  sums[0]
}

// Takes a step for each cell, which is a position in `extracts` and a score, eight at a time. The
// column only goes `pace` of the way.
pub fn descend(
  edit column: Factors,
  edit extracts: [Factors],
  cells: [(Size, F32)],
  rate: F32,
  penalty: F32,
  pace: F32,
) {
  (shrink, column_shrink) = (1.0 - rate * penalty, 1.0 - pace * rate * penalty)
  trickles = column.map(factor => if factor == 0.0 { F32(0) } else { F32(1e-15) })
  for batch in cells.chunks(8) {
    before = column
    for (at, score) in batch {
      pull = rate * (score - dot(extracts[at], before)).clamp(-3.0, 3.0)
      for k in 0..16 {
        shrunk = column_shrink.mul_add(column[k], pace * trickles[k])
        column[k] = (pace * pull).mul_add(extracts[at][k], shrunk)
        extracts[at][k] = pull.mul_add(before[k], shrink.mul_add(extracts[at][k], trickles[k]))
      }
    }
  }
}

// Does the same for each column and its cells, as a thread does with its hand when there are
// several threads. The four longest go first, a batch of each at a time, and whichever ends makes
// way for the next. When there's no next, the rest are finished one by one.
pub fn descend_hand(
  edit columns: [Factors],
  edit extracts: [Factors],
  cells: [List<(Size, F32)>],
  rate: F32,
  penalty: F32,
  paces: [F32],
) {
  var left = cells.list()
  var lanes = List<Size>.filled_by(columns.size, i => i)
  var waiting = List<Size>()
  if lanes.size >= 4 {
    lanes.sort_by(i => -cells[i].size.ceil_div(8))
    waiting = lanes.split_off(4)
  }

  shrink = 1.0 - rate * penalty
  while lanes.size == 4 and lanes.all(job => not left[job].is_empty()) {
    (columns_before, extracts_before) = (columns.list(), extracts.list())
    for i in 0..8 {
      for job in lanes {
        (at, score) = left[job].get(i) else continue
        (before, pace) = (columns_before[job], paces[job])
        pull = rate * (score - dot(extracts_before[at], before)).clamp(-3.0, 3.0)
        for k in 0..16 {
          trickle = if before[k] == 0.0 { F32(0) } else { F32(1e-15) }
          shrunk = (1.0 - pace * rate * penalty).mul_add(columns[job][k], pace * trickle)
          columns[job][k] = (pace * pull).mul_add(extracts[at][k], shrunk)
          extracts[at][k] = pull.mul_add(before[k], shrink.mul_add(extracts[at][k], trickle))
        }
      }
    }

    for edit job in lanes {
      left[job].remove_range(0, min(8, left[job].size))
      if left[job].is_empty() and not waiting.is_empty() { job = waiting.remove(0) }
    }
  }

  for job in lanes {
    descend(edit columns[job], edit extracts, left[job], rate, penalty, paces[job])
  }
}

fn starting(count: Int, edit rng: random.Rng) -> Factors {
  var factors = [F32(0); 16]
  for k in 0..count { factors[k] = F32(0.1 * rng.normal()) }
  factors
}

// Returns, for each extract, the assays that a chain of scores leads to, in order.
pub fn linked_assays(rows: [List<Measurement>], assay_count: Size) -> List<List<Size>> {
  varies = List.filled_by(assay_count, assay => scale_of(rows, assay)?.score(0.0) is not none)
  scored = rows.map(row => row.map(each => each.assay).filter(assay => varies[assay]))
  different = Set.of(scored).keys()
  scored.map(own => {
    var reached = Set.of(own), size_before = 0
    while reached.size > size_before {
      size_before = reached.size
      for assays in different {
        if assays.any(assay => reached.has(assay)) { reached.extend(assays) }
      }
    }

    reached.keys().sorted()
  })
}

pub data Settings { factors: Int, rounds: Int, penalty: F32, seed: u64 }

pub data Model {
  scales: List<Scale?>,
  linked: List<List<Size>>,
  extracts: List<Factors?>,
  assays: List<Factors?>,
}

pub fn fit(rows: [List<Measurement>], assay_count: Size, settings: Settings) -> Model {
  scales = List.filled_by(assay_count, assay => scale_of(rows, assay))
  var order = List<Size>
    .filled_by(rows.size, i => i)
    .filter(i => rows[i].any(each => scales[each.assay]?.score(each.value) is not none))
  var rng = random.new(settings.seed), own_rng = random.stream(settings.seed, 0)
  rng.shuffle(edit order)

  var cells = List.filled(assay_count, List<(Size, F32)>())
  for position, extract in order {
    for each in rows[extract] {
      score = scales[each.assay]?.score(each.value) else continue
      cells[each.assay].push((position, F32(score)))
    }
  }

  var assays = List<Factors?>.filled_by(assay_count, assay => {
    if cells[assay].is_empty() { none } else { starting(settings.factors, edit rng) }
  })

  var learned = List.filled_by(order.size, _ => starting(settings.factors, edit own_rng))
  for round in 0..settings.rounds {
    rate = F32(0.05) * F32(settings.rounds - round) / F32(settings.rounds)
    for assay in 0..assay_count {
      if edit assays[assay] is some(column) {
        var pace = F32(1)
        while pace * F32(cells[assay].size) > 1024.0 { pace /= 2.0 }
        descend(edit column, edit learned, cells[assay], rate, settings.penalty, pace)
      }
    }
  }

  var extracts = List<Factors?>.filled(rows.size, none)
  for position, extract in order { extracts[extract] = learned[position] }
  Model { scales, linked: linked_assays(rows, assay_count), extracts, assays }
}

fn Model.score(self, extract: Size, assay: Size) -> F64? {
  if not @linked[extract].has(assay) { return none }
  F64(dot(try @extracts[extract], try @assays[assay]))
}

pub fn is_small(fitted: [List<Measurement>], assay: Size) -> Bool {
  fitted.count(row => row.any(each => each.assay == assay)) is 1..=4
}

// Returns the errors of the fit and of the assay's mean for each withheld result, first as measured
// and then in standard deviations.
pub fn Model.misses(
  self,
  fitted: [List<Measurement>],
  withheld: [List<Measurement>],
  descriptions_by_assay: [Description],
) -> (List<(F64, F64)>, List<(F64, F64)>) {
  var measured = List<(F64, F64)>(), scored = List<(F64, F64)>()
  for extract, row in withheld {
    for each in row {
      scale = @scales[each.assay] else continue
      var score = @score(extract, each.assay) else 0.0
      own = descriptions_by_assay[each.assay]
      [guess, mean, result] = [scale.value(score), scale.value(0.0), each.value].map(
        value => own.turned_back(value)
      ) else panic("there are three")
      estimate = own.limited(guess)
      measured.push((estimate - result, mean - result))
      if is_small(fitted, each.assay) { continue }
      actual = scale.score(each.value) else continue
      if estimate != guess {
        score = scale.score(if own.is_log { estimate.ln() } else { estimate }) else continue
      }

      scored.push((score - actual, -actual))
    }
  }

  (measured, scored)
}

pub fn root_mean_square(misses: [F64]) -> F64 {
  var total = 0.0
  for miss in misses { total = total.hypot(1.0 / F64(misses.size).sqrt() * miss) }
  total
}

// Returns the extract, the assay and the score of every untested pair, with the highest first.
pub fn Model.ranking(self, tested: [List<Measurement>]) -> List<(Size, Size, F64)> {
  var pairs = List<(Size, Size, F64)>()
  for extract, row in tested {
    for assay in 0..@assays.size {
      if row.any(each => each.assay == assay) { continue }
      if @score(extract, assay) is some(score) { pairs.push((extract, assay, score)) }
    }
  }

  pairs.sorted_by(pair => -pair.2)
}

// Turns that ranking into the suggestions, by each assay's direction.
pub fn directed(
  ranking: [(Size, Size, F64)],
  descriptions_by_assay: [Description],
  is_lowest: Bool,
) -> List<(Size, Size, F64)> {
  ranking
    .filter(pair => descriptions_by_assay[pair.1].better != "neither")
    .sorted_by(((extract, assay, score)) => {
      better = descriptions_by_assay[assay].better
      (if better == "low" or (better == "" and is_lowest) { score } else { -score }, extract, assay)
    })
}

// Says whether ten or more extracts have fitted results in both this assay and some other, three
// quarters of whose results are below all of theirs, or above. Results that agree to twelve digits
// are the same.
pub fn is_run_on_extremes(fitted: [List<Measurement>], assay: Size, assay_count: Size) -> Bool {
  own_rows = fitted.filter(row => row.any(each => each.assay == assay))
  for other in 0..assay_count {
    (all, theirs) = (values_in(fitted, other), values_in(own_rows, other))
    if other == assay or theirs.size < 10 { continue }
    below = all.count(value => theirs.all(their => value + 1e-12 * value.abs() < their))
    above = all.count(value => theirs.all(their => value - 1e-12 * value.abs() > their))
    if F64(max(below, above)) >= 0.75 * F64(all.size) { return true }
  }

  false
}

fn values_in(rows: [List<Measurement>], assay: Size) -> List<F64> {
  rows.flat_map(row => row.filter(each => each.assay == assay).map(each => each.value))
}
