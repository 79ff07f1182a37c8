test "a dot product never exceeds its bound, even if the two are parallel or tiny" (seed: u64) {
  var rng = random.new(seed)
  for size in [F32(1e-22), 1e-21, 1e-19, 1.0, 1e9] {
    var a = starting(16, edit rng)
    for edit factor in a { factor *= size }
    for b in [a, starting(16, edit rng)] {
      expect F64(dot(a, b)).abs() <= length_bound(a) * length_bound(b)
    }
  }
}
