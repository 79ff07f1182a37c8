import ./helpers { table_of }
import ./plain { Measurement, Table }

const header = "extract,assay,value\n"

fn parse(text: Str, described: Descriptions = Descriptions.new()) -> Table {
  table_of(Results.parse(text.bytes, described))
}

fn refusal(text: Str, described: Descriptions = Descriptions.new()) -> Text {
  _ = Results.parse(text.bytes, described) catch BadLine(bad) { return bad.message() }
  "accepted"
}

test "names are sorted, and each row is in order of assay" {
  expect parse("{header}sage,y,1\nmint,y,2.5\nsage,x,-3e2\n") == Table {
    extracts: ["mint", "sage"],
    assays: ["x", "y"],
    rows: [
      [Measurement { assay: 1, value: 2.5 }],
      [Measurement { assay: 0, value: -300.0 }, Measurement { assay: 1, value: 1.0 }],
    ],
  }
}

test "a spreadsheet's export of results is read" {
  text = "\u{feff}Value,note, Assay ,EXTRACT\r\n 4 ,dried,x,\"sage, leaf\u{a0}\"\r\n\r\n"
  expect parse(text) == Table {
    extracts: ["sage, leaf"],
    assays: ["x"],
    rows: [[Measurement { assay: 0, value: 4.0 }]],
  }
}

test "empty rows in the results are skipped, but count in line numbers" {
  expect parse(",,\n{header} ,\"\"\na,x,1\n,,,,") == parse("{header}a,x,1\n")
  expect refusal(",,\n{header},\na,,1\n") == "line 4: an extract or an assay has no name"
}

test "columns that are ignored may share a name" {
  expect parse("extract,note,assay,Note,value\na,dried,x,twice,1\n") == parse("{header}a,x,1\n")
}

test "replicates are averaged, even if their sum would overflow" {
  expect parse("{header}a,x,1\na,y,9\na,x,2\na,x,6\n").rows[0].map(each => each.value) == [3.0, 9.0]
  expect parse("{header}a,x,1.7e308\na,x,1.7e308\n").rows[0][0].value == 1.7e308
  expect parse("{header}a,x,1.7e308\na,x,-1.7e308\n").rows[0][0].value == 0.0
}

test "a bad line of the results is refused, with its number" {
  expect refusal("") == "line 1: the header has no column called extract"
  expect refusal("extract,assay\n") == "line 1: the header has no column called value"
  expect refusal("{header}a,x,1\n ,x,1\n") == "line 3: an extract or an assay has no name"
  expect refusal("{header}a,,1\n") == "line 2: an extract or an assay has no name"
  expect refusal("{header}a,x,1\na,x\n").starts_with("line 3: ")
  cell = each("", "NA", "nan", "inf", "1e999", "<5")
  expect parse("{header}a,x,{cell}\n") fails BadLine { line: 2, problem: :not_a_number(_) }
}

test "in a described assay, a number may follow one > or <" {
  described = Descriptions.parse("assay,better\nx,")
  cell = each(">-2.5", "<-2.5", " > -2.5 ", "<\u{a0}-25e-1")
  expect parse("{header}a,x,{cell}\n", described) == parse("{header}a,x,-2.5\n")
  expect parse("{header}a,X,{cell}\n", described) fails BadLine {
    line: 2,
    problem: :not_a_number(_),
  }

  for wrong in [">", ">>5", "<>5", ">=5", "5>", "->5", ">NA", ">1e999"] {
    expect parse("{header}a,x,{wrong}\n", described) fails BadLine {
      line: 2,
      problem: :not_a_number(_),
    }
  }
}

test "a log assay has logarithms, so repeats of 1 and 100 make 10" {
  described = Descriptions.parse("assay,scale\nx,log")
  row = parse("{header}a,x,1\na,y,1\na,x,>100\na,y,100\n", described).rows[0]
  expect (row[0].value.exp() - 10.0).abs() < 1e-13 and row[1].value == 50.5
}

test "a value of zero or less is refused in a log assay, even if its repeats outweigh it" {
  described = Descriptions.parse("assay,scale\nx,log")
  cell = each("0", "-0", "-3", "<0", "1e-999")
  expect refusal("{header}a,y,-1\na,x,50\na,x,{cell}\n", described)
    == "line 4: \"{cell}\" isn't above zero, as the values of a log assay have to be"
}

type Name = a | b | c

test "the table agrees with a plain search of the lines" (lines: List<(Name, Name, i8)>) {
  text = header + lines.map(((extract, assay, value)) => "{extract},{assay},{value}\n").join("")
  results = parse(text)
  expect results == plain.parse(text)
  expect results.rows.sum(row => row.size) == Set.of(lines.map(line => (line.0, line.1))).size
  for extract, row in results.rows {
    for found in row {
      same = lines.filter(
        line => line.0.name == results.extracts[extract]
          and line.1.name == results.assays[found.assay]
      )
      expect (found.value - F64(same.sum(line => Int(line.2))) / F64(same.size)).abs() < 1e-9
    }
  }
}

test "each line is judged alone, so 45 and an ignored 4500 make 45" {
  described = Descriptions.parse("assay,ignore_below,ignore_above\nx,0,100")
  found =
    parse("{header}a,x,4500\na,y,4500\na,x,45\nb,x,-60\nb,x,160\nc,x,>100\nc,x,<0\n", described)
  expect found.rows.map(row => row.map(each => each.value)) == [[45.0, 4500.0], [], [50.0]]
  expect found.ignored_lines.entry_list().map(each => "{each.key} {each.value}") == ["x 3"]
  expect found.without_result.keys() == [(1, 0)]
}

test "a log assay's bounds are in the file's units" {
  described = Descriptions.parse("assay,scale,ignore_below,ignore_above\nx,log,2,100")
  found = parse("{header}a,x,1.9\nb,x,2\nc,x,1e2\nd,x,100.00000000000001\n", described)
  expect found.rows.map(row => row.map(each => each.value)) == [[], [2.0.ln()], [100.0.ln()], []]
}

test "a value of zero or less is refused in a log assay just if it isn't ignored" {
  described = Descriptions.parse("assay,scale,ignore_below\nx,log,0.001\ny,log,0\nz,log,")
  cell = each("0", "-0", "<0", "1e-999")
  expect refusal("{header}a,x,{cell}\na,x,-999\na,y,-999\n", described) == "accepted"
  expect refusal("{header}a,x,{cell}\na,{each("y", "z")},{cell}\n", described)
    == "line 3: \"{cell}\" isn't above zero, as the values of a log assay have to be"
}

test "a malformed line is refused, even if its value is beyond a bound" {
  described = Descriptions.parse("assay,ignore_below,ignore_above\nx,0,50")
  line = each("a,x,inf", "a,x,-inf", "a,x,1e999", "a,x,nan", "a,x,", "a,x,>=99", ",x,99", "a,x,99,")
  expect parse("{header}a,x,1200\n{line}\n", described) fails BadLine { line: 3, .. }
}
