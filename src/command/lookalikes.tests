// Names that look alike, but count as different.
import random
import unicode
import server/scenarios
import ../main { every_pair, report_of, suggested_pairs }
import ./samples { four_herbs }

with scenarios

test "an invisible mark in a name doesn't make a suggestion read like a tested pair" {
  pairs =
    suggested_pairs(report_of("{every_pair} --withhold 0", "{four_herbs}\nsage\u{200e},mold,80"))
  expect pairs.sorted() == ["basil yeast", `sage\u{200e} yeast`, "thyme yeast"]
}

test "a suggestion that reads like a tested pair comes with a warning" {
  // Only the thyme with a zero-width space has been tested against yeast.
  stdout = report_of("--withhold 0", "{four_herbs}\nthyme\u{200b},yeast,8")
  expect stdout.lines()
    .has(`These extracts' names look alike, but count as different: "thyme", "thyme\u{200b}"`)
}

test "a missing space, or a Cyrillic capital, gets the warning about look-alikes" {
  input = """
    extract,assay,value
    Мята,E. coli,1
    sage,E. coli,2
    sage,E.coli,2
    мята,E.coli,4

    """
  expected = """
    3 extracts and 2 assays. Pairs: 4 fitted, 0 withheld, 2 untested.
    These extracts' names look alike, but count as different: "\\u\{41c}\\u\{44f}\\u\{442}\\u\{430}", "\\u\{43c}\\u\{44f}\\u\{442}\\u\{430}"
    These assays' names look alike, but count as different: "E. coli", "E.coli"

    No results were withheld, so the error is unknown.

    Promising untested pairs (the score is in standard deviations from the assay's mean):
    extract  assay    estimate  score
    Мята     E.coli      3.421   0.42
    мята     E. coli    1.3119  -0.38

    """
  expect report_of("--threads 1 --factors 1 --withhold 0", input, from: :file) == expected
}

test "a control character or a Greek capital makes a look-alike, but nine and vine aren't alike" {
  input = """
    extract,assay,value
    nine,α-amylase,1
    mint,α-amylase,2
    vine,α-amylase,4
    vine,Α-Amylase,5
    rue,Α-Amylase,1
    rue,α-amylase,1.5
    mint\u{7f},Α-Amylase,2
    mint\u{7f},α-amylase,3

    """
  expected = """
    5 extracts and 2 assays. Pairs: 8 fitted, 0 withheld, 2 untested.
    These extracts' names look alike, but count as different: "mint", "mint\\u\{7f}"
    These assays' names look alike, but count as different: "\\u\{391}-Amylase", "\\u\{3b1}-amylase"

    No results were withheld, so the error is unknown.

    Promising untested pairs (the score is in standard deviations from the assay's mean):
    extract  assay      estimate  score
    mint     Α-Amylase    2.3301  -0.20
    nine     Α-Amylase    1.2198  -0.85

    """
  expect report_of("--threads 1 --factors 1 --withhold 0", input, from: :file) == expected
}

// Returns each kind of difference that's easily missed, as pairs of texts that a reader takes
// alike.
fn disguises() -> List<List<(Text, Text)>> {
  chars = List.filled_by(0x2100, code => u32(code)).filter_map(code => Char.of(code))
  [
    chars.filter(char => unicode.is_default_ignorable(char)).map(char => ("{char}", "")),
    chars.filter(char => char.is_space() and char != ' ').map(char => ("{char}", " ")),
    chars[0xc0..0x180]
      .map(char => ("{char}", unicode.nfd("{char}")))
      .filter(pair => pair.0 != pair.1),
    [
      ("\u{feff}", ""),
      ("  ", " "),
      ("S", "s"),
      ("\u{b5}", "\u{3bc}"),
      ("\u{2011}", "-"),
      ("\u{2212}", "-"),
    ],
    [("\u{430}", "a"), ("\u{421}", "C"), ("\u{39f}", "O"), ("\u{fb01}", "fi"), ("\u{2082}", "2")],
  ]
}

const all_disguises = disguises()

test "the report warns just when a suggested name has a look-alike, and shows how they differ" (
  seed: u64,
  is_assay: Bool,
) {
  var rng = random.new(seed)
  for kind in all_disguises + [[("1", "2"), ("é", "e"), ("\u{b5}", "m")]] {
    pair = kind[rng.below(kind.size)]
    var spellings: List<Text> = ["x{pair.0}y", "x{pair.1}y"]
    rng.shuffle(edit spellings)
    (one, other) = ("\"{spellings[0]}\"", "\"{spellings[1]}\"")
    lines = if is_assay {
      "sage,{one},1\nmint,{one},2\nthyme,{other},3"
    } else {
      "{one},mold,20\n{other},mold,30\n{other},yeast,3"
    }

    stdout = report_of("--withhold 0", "{four_herbs}\n{lines}")
    warnings = stdout.lines().filter(line => line.contains("look alike"))
    expect warnings.size == Int(all_disguises.has(kind))
    for warning in warnings {
      quoted = warning.split('"').list()
      expect warning.contains(if is_assay { "assays" } else { "extracts" })
      expect warning.is_ascii() and quoted.size == 5 and quoted[1] != quoted[3]
    }
  }
}
