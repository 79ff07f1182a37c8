test "a short code gives exactly the number that its text does" (
  is_negative: Bool,
  digits: Digits,
  places: Places,
) {
  text = "{if is_negative { "-" } else { "" }}{digits}e-{places}"
  expect Series {}.value(short_code(is_negative, digits, places)).bits() == text.to_float()?.bits()
}

test "replicates are averaged, whichever kinds of code they have" {
  var column = Series {}
  for (extract, value) in [(70, 1), (3, 2), (70, 3), (3, 4), (9, 5), (70, 8)] {
    code = if value % 2 == each(0, 1) {
      column.long_code(F64(value))
    } else {
      short_code(false, 10 * value, 1)
    }

    column.entries.push(Entry { extract: u32(extract), code })
  }

  column.merge_replicates(71)
  expect column.entries.map(entry => entry.extract) == [3, 9, 70]
  expect column.values() == [3.0, 5.0, 4.0]
}
