fn refusal(text: [u8]) -> Text {
  _ = Descriptions.parse(text) catch e { return e.message() }
  "accepted"
}

test "headings, other columns, spaces and names are treated as in the results" {
  text = "\u{feff}note, BETTER\u{a0},Note,Assay\r\nx, Low ,y,\" IC50, 24 h \"\r\n\r\n,NEITHER,,tox\r\n,,,Tox"
  found = Descriptions.parse(text)
  expect found.by_name.keys() == ["IC50, 24 h", "tox", "Tox"]
  expect ["IC50, 24 h", "tox", "Tox", "TOX"].map(name => found.of(name).better)
    == [:low, :neither, none, none]
}

test "a file may describe no assay at all" {
  expect Descriptions.parse("assay,better\n") == Descriptions.new()
}

test "a description's bad header is refused" {
  expect refusal("") == "line 1: the header has no column called assay"
  expect refusal("\nname,better\n") == "line 2: the header has no column called assay"
  expect refusal("assay,unit\n")
    == "line 1: the header has no column called better or scale or min or max or ignore_below or ignore_above"
  expect Descriptions.parse("assay,better,{each("Assay", " better")}\n") fails BadLine {
    line: 1,
    problem: :not_csv(:duplicate_column),
  }
}

test "a description's bad line is refused, with its number" {
  start = "assay,better\nIC50,low\n\n"
  expect refusal("{start} ,low\n") == "line 4: the assay has no name"
  expect refusal("{start} IC50,low\n") == "line 4: \"IC50\" is already described"
  expect refusal("{start}MIC,lower\n") == "line 4: \"lower\" isn't high, low or neither"
  expect Descriptions.parse(
    "{start}{each("MIC", "MIC,low,", "M\"IC,low", "\"MIC,low")}"
  ) fails BadLine { line: 4, problem: :not_csv(_) }
  expect Descriptions.parse(concat([start, [u8(0xb5)], "M,low\nMIC,low\n"])) fails BadLine {
    line: 4,
    problem: :not_csv(:invalid_utf8),
  }
}

test "an estimate beyond a limit becomes that limit, and a blank is no limit" {
  found = Descriptions.parse("assay,Max,min\nboth, 100 ,0\nlow,,-2.5\nhigh,1e3,\npoint,7,7\nfree,,")
  estimates = ["both", "low", "high", "point", "free", "other"].map(name => {
    [-1e300, 50.0, 1e300].map(value => found.of(name).estimate(value)).list()
  })

  expect estimates == [
    [0.0, 50.0, 100.0],
    [-2.5, 50.0, 1e300],
    [-1e300, 50.0, 1000.0],
    [7.0, 7.0, 7.0],
    [-1e300, 50.0, 1e300],
    [-1e300, 50.0, 1e300],
  ]
}

test "limits have to be finite numbers, in order" {
  cell = each("none", "inf", "nan", "1e999", ">100", "100%")
  expect refusal("assay,{each("min", "max")}\nx,{cell}")
    == "line 2: the limit \"{cell}\" isn't a finite number"
  expect refusal("assay,min,max\nx,0,100\ny,2,1.5") == "line 3: the min is above the max"
}

test "a scale is linear or log, and a log assay needs room above zero" {
  found = Descriptions.parse("assay,scale,min,max\na, LOG ,-5,1e-9\nb,Linear,,0\nc,,,-1")
  expect ["a", "b", "c", "d"].map(name => found.of(name).is_log) == [true, false, false, false]
  expect refusal("assay,scale\nx,ln") == "line 2: \"ln\" isn't linear or log"
  expect refusal("assay,scale,max\nx,log,{each("0", "-0", "-3")}")
    == "line 2: the max of a log assay has to be above zero"
}

test "a value beyond a bound is ignored, one that equals it isn't, and a blank is no bound" {
  text = "assay, Ignore_Above,ignore_below,max\nboth, 120 ,-20,100\nlow,,0,\nhigh,0,,\npoint,120,120,\nfree,,,100"
  found = Descriptions.parse(text)
  kept = ["both", "low", "high", "point", "free", "other"].map(name => {
    [-1e300, -20.0, -0.0, 120.0, 120.5].filter(value => not found.of(name).ignores(value))
  })

  expect kept == [
    [-20.0, 0.0, 120.0],
    [0.0, 120.0, 120.5],
    [-1e300, -20.0, 0.0],
    [120.0],
    [-1e300, -20.0, 0.0, 120.0, 120.5],
    [-1e300, -20.0, 0.0, 120.0, 120.5],
  ]
}

test "either bound is enough as a column, but not twice" {
  column = each("ignore_below", "ignore_above")
  expect refusal("assay,{column}\nx,5") == "accepted"
  expect Descriptions.parse("assay,{column},{column}\n") fails BadLine {
    line: 1,
    problem: :not_csv(:duplicate_column),
  }
}

test "bounds have to be finite numbers, in order" {
  cell = each("none", "inf", "-inf", "nan", "1e999", ">100", "100%")
  expect refusal("assay,{each("ignore_below", "ignore_above")}\nx,{cell}")
    == "line 2: the bound \"{cell}\" isn't a finite number"
  expect refusal("assay,ignore_below,ignore_above\nIC50,5,5\nzone,50,0")
    == "line 3: the ignore_below is above the ignore_above"
}
