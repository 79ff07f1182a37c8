test "a key's rank is its position among the different keys, once they're sorted" (keys: List<u8>) {
  ranks = Ranks.of(keys.map(key => u32(key)), 256)
  sorted = Set.of(keys).keys().sorted()
  expect ranks.size == sorted.size
  for position, key in sorted { expect ranks.rank(key) == position }
}
