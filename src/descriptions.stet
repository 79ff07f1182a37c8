// Reads the file of `--assays`, in which the chemists describe their assays.
import csv
import unicode
import ./blanks
import ./ranking { Goal }
import ./sheet { BadLine, Header, Problem }

pub type Better = high | low | neither

// `min` and `max` are limits on the estimates, and the last two fields are bounds on the values
// that are read. `better` is none if the file doesn't say, and a limit or a bound that it doesn't
// give is infinite. But the `min` of a log assay is at least zero.
pub type Description {
  pub readonly better: Better? = none,
  pub readonly is_log: Bool = false,
  pub readonly min: F64 = -F64.infinity(),
  pub readonly max: F64 = F64.infinity(),
  pub readonly ignore_below: F64 = -F64.infinity(),
  pub readonly ignore_above: F64 = F64.infinity(),
}
  claim @min <= @max and if @is_log { @min >= 0.0 }
  claim @ignore_below <= @ignore_above

pub fn Description.has_bounds(self) -> Bool {
  @ignore_below > -F64.infinity() or @ignore_above < F64.infinity()
}

// The value is one line's, in the file's units.
pub inline fn Description.ignores(self, value: F64) -> Bool {
  value < @ignore_below or value > @ignore_above
}

// A value that's ignored needs no logarithm.
pub inline fn Description.refuses(self, value: F64) -> Bool {
  @is_log and value <= 0.0 and not @ignores(value)
}

// The table and the fit have the logarithms of a log assay's values.
pub fn Description.to_file_units(self, value: F64) -> F64 {
  if @is_log { value.exp() } else { value }
}

pub fn Description.to_fit_units(self, value: F64) -> F64 {
  if @is_log { value.ln() } else { value }
}

// Returns the estimate to report, given the fit's own, in the file's units.
pub fn Description.estimate(self, value: F64) -> F64 {
  claim if value < @min {
    result == @min
  } else if value > @max {
    result == @max
  } else {
    identical(result, value)
  }

  claim @allows(result)

  if value < @min { @min } else if value > @max { @max } else { value }
}

pub fn Description.is_beyond_limits(self, value: F64) -> Bool { value < @min or value > @max }

pub spec fn Description.allows(self, estimate: F64) -> Bool {
  not (estimate < @min or estimate > @max or (@is_log and estimate < 0.0))
}

// The assays that are described, and the headings of the columns that aren't used. Both are in the
// file's order.
pub type Descriptions {
  by_name: Map<Text, Description> = Map(),
  pub readonly unused_columns: List<Text> = [],
}

pub fn Descriptions.new() -> Descriptions { Descriptions {} }

pub fn Descriptions.has(self, assay: Str) -> Bool { @by_name.has(assay) }

// An assay that isn't described gets the defaults.
pub fn Descriptions.of(self, assay: Str) -> Description { @by_name.get(assay) else Description {} }

// Says that the list has the description of each of these assays.
pub spec fn Descriptions.are_listed(self, list: [Description], assays: [Text]) -> Bool {
  list.size == assays.size and every i, name in assays { identical(list[i], @of(name)) }
}

// Returns the described assays that aren't among these.
pub fn Descriptions.missing_from(self, assays: [Text]) -> List<Text> {
  present = Set.of(assays.filter(name => @has(name)))
  @by_name.keys().filter(name => not present.has(name))
}

// Puts counts for some of the described assays in the description's order.
pub fn Descriptions.in_order(self, counts: Map<Text, Size>) -> List<(Text, Size)> {
  @by_name.filter_map((name, _) => (copy name, try counts.get(name)))
}

// Returns none for an assay that's never suggested. `is_lowest` is the option `--lowest`.
pub table goal_of(better: Better?, is_lowest: Bool) -> Goal? {
  some(:high)    | _     => :highest
  some(:low)     | _     => :lowest
  some(:neither) | _     => none
  none           | false => :highest
  none           | true  => :lowest
}

// The columns besides `assay`, of which a file needs at least one.
type Property = better | scale | min | max | ignore_below | ignore_above

pub fn Descriptions.parse(file: [u8]) -> Descriptions {
  var bytes = copy file
  blanks.erase_rows(edit bytes)
  var reader = csv.reader(sheet.text_of(bytes), ',')
  header = Header.read(edit reader)
  assay_at = header.position("assay")
  positions = Property.all.map(property => header.find(property.name))
  if positions.all(at => at is none) {
    choices = Property.all.map(property => property.name).join(" or ")
    fail BadLine { line: header.line, problem: :missing_column(choices) }
  }

  var by_name = Map<Text, Description>()
  while header.read_row(edit reader) {
    line = reader.line
    name = unicode.trim(reader.row[assay_at])
    if name.is_empty() { fail BadLine { line, problem: :blank_assay } }
    if by_name.has(name) { fail BadLine { line, problem: :repeated_assay(name) } }
    by_name[name] = Description.parse(property => {
      if positions[Int(property)] is some(at) { unicode.trim(reader.row[at]) } else { "" }
    }) catch problem {
      fail BadLine { line, problem }
    }
  }

  unused_columns = header.besides(positions.filter_map(at => at) + [assay_at])
  Descriptions { by_name, unused_columns }
}

// A property's `cell` is empty if it's blank, or its column is missing.
fn Description.parse(cell: fn(Property) -> Text) -> Description {
  is_log = parse_is_log(cell(:scale))
  min = parse_number("limit", cell(:min)) else -F64.infinity()
  max = parse_number("limit", cell(:max)) else F64.infinity()
  if min > max { fail Problem.min_above_max }
  if is_log and max <= 0.0 { fail Problem.log_max_not_positive }
  ignore_below = parse_number("bound", cell(:ignore_below)) else -F64.infinity()
  ignore_above = parse_number("bound", cell(:ignore_above)) else F64.infinity()
  if ignore_below > ignore_above { fail Problem.bounds_out_of_order }
  Description {
    better: parse_better(cell(:better)),
    is_log,
    min: if is_log and min <= 0.0 { 0.0 } else { min },
    max,
    ignore_below,
    ignore_above,
  }
}

fn parse_better(cell: Str) -> Better? {
  if cell.is_empty() { return none }
  Better.from_name(cell.lower_ascii()) else fail Problem.unknown_word(cell, "high, low or neither")
}

fn parse_is_log(cell: Str) -> Bool {
  match cell.lower_ascii() {
    "" | "linear" => false
    "log" => true
    else => fail Problem.unknown_word(cell, "linear or log")
  }
}

// `noun` is what a refusal calls the number.
fn parse_number(noun: Str, cell: Str) -> F64? {
  if cell.is_empty() { return none }
  sheet.finite_number(cell) else fail Problem.not_finite(noun, cell)
}
