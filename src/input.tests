import random
import ./helpers { as_description, empty_rows, table_of }
import ./plain { Table }
import ./results { NotUtf8 }
import ./sheet { BadLine }

const names: List<Text> = [
  "a",
  " a",
  "a\u{a0}",
  "\"a\"",
  "\" a \"",
  "b",
  "\u{feff}b",
  "é",
  "eight 08",
  "eight 09",
  "NP-004217 flower",
  "NP-004217 flowers",
  "\"sage, leaf\"",
  "\"two\nlines\"",
  "\"two\r\nlines\"",
  "\"lone\rCR\"",
  "\"say \"\"a\"\"\"",
  "\"\"\"\"",
  "\"\nb,b,1\n\"",
  "a name of thirty-one bytes ....",
  "a name of thirty-two bytes .....",
  "a name that is far too long for a whole line of it to fit in one block",
  "a name that is far too long for a whole line of it to fit in one BLOCK",
]

const values: List<Text> = [
  "1",
  "-0",
  "0.5",
  "-12.34",
  ".5",
  "5.",
  "99999999",
  "-1234.567",
  "123456789",
  "0.0001234",
  "+7",
  "1.235e+04",
  " 3 ",
  "8\u{a0}",
  "\"4.5\"",
  "\" 6\"",
  "1.7e308",
]

// Each of these is wrong in some cells, or in all.
const slips: List<Text> = [
  "", " ", "\"\"", "\"", "a\"b", "\"a\"b", " \"a\"", "\"a\" ", "a\rb", "a\r", "a,b", "a\nb", ".",
  "-", "--1", "1.2.3", "1/2", "nan", "1e999", "\"1\"\"\"",
]

fn pick(choices: [Text], edit rng: random.Rng) -> Text { choices[rng.below(choices.size)] }

fn made_up_csv(line_count: Size, slip_chance: F64, edit rng: random.Rng) -> Text {
  var header: List<Text> = ["extract", "\"Assay\"", " value", "note", "plate"]
  header.truncate(3 + rng.below(3))
  rng.shuffle(edit header)
  var text = pick(["", "\u{feff}"], edit rng) + empty_rows(4, edit rng) + header.join(",")
  for _ in 0..line_count {
    text += pick(["\n", "\n", "\n", "\r\n", "\n\n", "\r\n\r\n"], edit rng)
    if rng.chance(0.2) { text += empty_rows(3, edit rng) }
    cells = header.map(column => {
      if rng.chance(slip_chance) { return pick(slips, edit rng) }
      pick(if column == " value" { values[..] } else { names[..] }, edit rng)
    })

    text += cells.join(",")
  }

  text + pick(
    ["", "\n", "\r\n", "\n\n", "\n,", "\n \n\"\"", if slip_chance > 0.0 { "\r" } else { "" }],
    edit rng,
  )
}

const undescribed = Descriptions.new()

fn scanned(text: Str, sizes: Sizes, described: Descriptions = undescribed) -> Table? {
  table_of(try scan_bytes(text.bytes, described, sizes))
}

test "the scanner reads what the plain version does, and gives up on just what that refuses" (
  seed: u64,
) {
  var rng = random.new(seed)
  for slip_chance in [0.0, 0.02, 0.02, 0.2] {
    text = made_up_csv(rng.below(12), slip_chance, edit rng)
    expected: Table? = plain.parse(text) catch _ { none }
    sizes = Sizes { buffer: 50 + rng.below(100), part: 1 + rng.below(400) }
    expect scanned(text, sizes) == expected
  }
}

test "every slip is treated as the plain version treats it, in every cell" {
  for slip in slips + names + values {
    for at in 0..4 {
      var cells: List<Text> = ["a", "b", "1", "note"]
      cells[at] = slip
      for ending in ["", "\n", "\r\n"] {
        text = "extract,assay,value,note\n{cells.join(",")}{ending}"
        expected: Table? = plain.parse(text) catch _ { none }
        expect scanned(text, Sizes {}) == expected
      }
    }
  }
}

test "a long file with many names is read the same in any number of parts" {
  var rng = random.new(1), text = "extract,assay,value\n"
  for line in 0..3000 {
    assay = if line < 2000 { line / 700 } else { rng.below(5) }
    text += "NP-{rng.below(900)} leaf,assay {assay},{rng.normal().to_fixed(rng.below(9))}\n"
  }

  expected = plain.parse(text)
  for part in [1 << 20, 40_000, 1000] {
    expect scanned(text, Sizes { buffer: 9000, part }) == expected
  }
}

test "bytes that aren't UTF-8 are refused, even in a column that's ignored or after a bad line" {
  start = each("extract,assay,value,note\na,x,1,", "extract,assay,value,note\na,x,NA,\na,x,1,")
  expect from_bytes(concat([start, [u8(0xe9)], "\n"]), undescribed) fails NotUtf8 {}
}

test "a header that the scanner can't find is left to the csv library" {
  header = each(
    "\n\nextract,assay,value,note",
    "{",".repeat(70_000)}\nextract,assay,value,note",
    "extract,assay,value,\"two\nlines\"",
  )
  text = "{header}\na,x,1,\n"
  expect table_of(from_bytes(text.bytes, undescribed)) == plain.parse(text)
}

type Heading = note | unit | blank | extract | assay | value

test "other columns change nothing, unless one repeats a column that's needed" (
  others: List<(Heading, Bool)>,
  seed: u64,
) {
  var columns: List<(Text, Text)> = [("extract", "a"), ("assay", "x"), ("value", "1")]
  for (heading, is_upper) in others.first_items(4) {
    name = if heading is :blank { "" } else { heading.name }
    columns.push((if is_upper { name.upper_ascii() } else { copy name }, "2"))
  }

  var rng = random.new(seed)
  rng.shuffle(edit columns)
  text = "{columns.map(each => each.0).join(",")}\n{columns.map(each => each.1).join(",")}\n"
  if others.first_items(4).any(other => other.0 is :extract | :assay | :value) {
    expect from_bytes(text.bytes, undescribed) fails BadLine {
      line: 1,
      problem: :not_csv(:duplicate_column),
    }
  } else {
    expected = plain.parse("extract,assay,value\na,x,1\n")
    expect scanned(text, Sizes {}) == expected
      and table_of(Results.parse(text.bytes, undescribed)) == expected
  }
}

test "any kind of space around a heading or a value is dropped, as it is around a name" {
  space = each("\u{a0}", "\u{2009}", "\u{202f}", "\u{3000}")
  text = "{space}extract,assay,value{space}\na{space},x,{space}1{space}\n"
  expected = plain.parse("extract,assay,value\na,x,1\n")
  expect scanned(text, Sizes {}) == expected
    and table_of(Results.parse(text.bytes, undescribed)) == expected
}

test "a file that shrinks while it's read isn't taken for a whole one" {
  text = "extract,assay,value\na,x,1\n"
  found = scan(text.size + 6, undescribed, Sizes {}, (at, edit into) => {
    left = text.bytes[at..]
    into[..left.size].copy_from(left)
    left.size
  })

  expect found is none
}

test "replicates are averaged in the file's order, however their names are spelled" {
  text = "extract,assay,value\na,x,1e17\n a, x,-1e17\na,x,1\n"
  expect scanned(text, Sizes {}) == plain.parse(text)
  expect scanned(text, Sizes {})?.rows == [[plain.Measurement { assay: 0, value: 1.0 / 3.0 }]]
}

test "awkward rows are read the same when there are several chunks of them" (seed: u64) {
  var rng = random.new(seed)
  text = made_up_csv(600, 0.0, edit rng)
  sizes = Sizes { buffer: 50 + rng.below(40_000), part: 1 + rng.below(60_000) }
  expect scanned(text, sizes) == plain.parse(text)
}

test "every short mix of quotes and separators is read the same across a block's edge" {
  marks: List<Text> = ["1", ",", "\"", "\r", "\n"]
  mix = "{each(marks)}{each(marks)}{each(marks)}{each(marks)}"
  for before in 60..=64 {
    for ending in ["", "\nb,y,2,\n", "\"\nb,y,2,\n"] {
      text = "extract,assay,value,note\n{"a".repeat(before - 5)},x,1,{mix}{ending}"
      expected: Table? = plain.parse(text) catch _ { none }
      expect scanned(text, Sizes {}) == expected
    }
  }
}

test "names that differ in just one byte are told apart, even on neighboring lines" {
  size = each(1..=34)
  usual = "n".repeat(size)
  var text = "extract,assay,value\n"
  for at in 0..=size {
    odd = "{usual[..at]}\u{0}{usual[min(at + 1, size)..]}"
    text += "{usual},{usual},1\n{odd},{odd},{at}\n{odd},{usual},2\n"
  }

  expect scanned(text, Sizes {}) == plain.parse(text)
}

const inequalities: List<Text> = [
  ">100",
  "<0.5",
  "> 99999999",
  " <\u{a0}7 ",
  "\">1.5\"",
  ">123456789",
  "<1e-3",
  ">+2",
  ">-4",
  "<0",
]

const wrong_inequalities: List<Text> = [">", "< ", ">>1", "<>1", ">=1", "1>", "->1", ">-", ">1e999"]

fn expect_plain_reading(text: Str, described: Map<Text, plain.Description>, sizes: Sizes) {
  parsed = Descriptions.parse(as_description(described))
  expected: Table? = plain.parse(text, described) catch _ { none }
  slowly: Table? = table_of(Results.parse(text.bytes, parsed)) catch _ { none }
  expect scanned(text, sizes, parsed) == expected and slowly == expected
}

const some_described = Map<Text, plain.Description>.of_pairs([
  ("a", plain.Description { is_log: true }),
  ("say \"a\"", plain.Description {}),
])

test "both readers treat every value as the plain version does, in each kind of assay" {
  for value in inequalities + wrong_inequalities + values + slips {
    for assay in names {
      for ending in ["", "\r\n"] {
        expect_plain_reading(
          "extract,assay,value\ne,{assay},{value}{ending}",
          some_described,
          Sizes {},
        )
      }
    }
  }
}

test "both readers match the plain version on described assays, mixed, repeated and respelled" (
  seed: u64,
) {
  var rng = random.new(seed), text = "extract,assay,value\n"
  for _ in 0..rng.below(400) {
    assay = pick(["a", "\" a \"", "\"say \"\"a\"\"\"", "b"], edit rng)
    value =
      pick(if assay == "b" or rng.chance(0.5) { values[..] } else { inequalities[..] }, edit rng)
    if assay.trim_chars(ascii_set("\" ")) == "a"
        and (value.starts_with("-") or value is ">-4" | "<0") {
      continue
    }

    text += "e{rng.below(60)},{assay},{value}\n"
  }

  expect scanned(text, Sizes {}, Descriptions.parse(as_description(some_described))) is not none
  expect_plain_reading(text, some_described, Sizes {
    buffer: 50 + rng.below(4000),
    part: 1 + rng.below(4000),
  })
}

const some_bounded = Map<Text, plain.Description>.of_pairs([
  ("a", plain.Description { is_log: true, ignore_below: 0.5, ignore_above: 100.0 }),
  ("b", plain.Description { ignore_below: -12.34, ignore_above: 99999999.0 }),
  ("é", plain.Description { is_log: true, ignore_below: 0.0 }),
  ("say \"a\"", plain.Description { is_log: true, ignore_above: -4.0 }),
])

test "both readers ignore and refuse just the values that the plain version does" {
  for value in inequalities + wrong_inequalities + values + slips + ["inf", "-inf", "-1e999"] {
    for assay in ["a", "\" a \"", "b", "é", "\"say \"\"a\"\"\""] {
      expect_plain_reading("extract,assay,value\ne,{assay},{value}\n", some_bounded, Sizes {})
    }
  }
}

test "both readers ignore the right values when a pair's lines are in several parts and spellings" (
  seed: u64,
) {
  var rng = random.new(seed), text = "extract,assay,value\n"
  for _ in 0..rng.below(400) {
    extract = pick(["e", " e"], edit rng) + "{rng.below(80)}"
    assay = pick(["a", "\" a \"", "b"], edit rng)
    text += "{extract},{assay},{pick(values + inequalities, edit rng)}\n"
  }

  sizes = Sizes { buffer: 50 + rng.below(4000), part: 1 + rng.below(4000) }
  expect scanned(text, sizes, Descriptions.parse(as_description(some_bounded))) is not none
  expect_plain_reading(text, some_bounded, sizes)
}

test "both readers skip just the rows that the plain version does, wherever they are" {
  marks: List<Text> = ["", "1", ",", "\"", " ", "\u{a0}", "\u{feff}", "\r", "\n"]
  mix = "{each(marks)}{each(marks)}{each(marks)}{each(marks)}"
  (header, row) = ("extract,assay,value\n", "{"a".repeat(57)},x,1\n")
  for text in ["{mix}\n{header}{row}", "{header}{row}{mix}\n{row}", "{header}{row}{mix}"] {
    expect_plain_reading(text, Map(), Sizes {})
  }
}

test "a byte order mark is only dropped at the very start, and not after an empty row" {
  (before, after) = (each("", "\u{feff}"), each("", "\u{feff}"))
  text = "{before}{each("", "\n", ",,\n")}{after}extract,assay,value\na,x,1\n"
  expect_plain_reading(text, Map(), Sizes {})
}
