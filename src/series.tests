test "a short code gives exactly the number that its text does" (
  is_negative: Bool,
  digits: Digits,
  places: Places,
) {
  text = "{if is_negative { "-" } else { "" }}{digits}e-{places}"
  expect Series {}.value(short_code(is_negative, digits, places)).bits() == text.to_float()?.bits()
}

test "replicates are averaged, whichever kinds of code they have" {
  var column = Series {}
  last = each(70, 70_000)
  lines = [(last, 1), (3, 2), (last, 3), (3, 4), (9, 5), (last, 8)]
  for (extract, value) in each(lines.list(), lines.sorted()) {
    code = if value % 2 == each(0, 1) {
      column.long_code(F64(value))
    } else {
      short_code(false, 10 * value, 1)
    }

    column.extend([u32(extract)], [code])
  }

  column.merge_replicates(column.extracts(), last + 1)
  expect column.extracts() == [3, 9, u32(last)]
  expect column.values() == [3.0, 5.0, 4.0]
}

test "a series keeps extracts' numbers whole, whenever the first large one comes" (
  chunks: List<List<u16>>,
  large: u32,
) {
  var column = Series {}, expected = List<u32>()
  for chunk in chunks {
    extracts = chunk.map(number => if number % 7 == 1 { large } else { u32(number) })
    column.extend(extracts, List.filled(chunk.size, u32(0)))
    expected.extend(extracts)
  }

  expect column.extracts() == expected
  expect List.filled_by(column.size(), i => column.extract(i)) == expected
}
