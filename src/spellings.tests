test "long names that have the same hash still get their own numbers, as the table grows" {
  names = List.filled_by(120, i => "a name of over sixteen bytes {i}")
  tag = Tag.of_name(names[each(0..8)])
  var known = Spellings.new()
  for _ in 0..2 {
    var numbers = List.filled(names.size, u32(0))
    known.number_all(List.filled(names.size, tag), i => names[i].bytes, edit numbers)
    expect numbers == List.filled_by(names.size, i => u32(i))
  }
}
