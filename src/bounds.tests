import random
import ./factors { starting }

test "a score never passes its limits, even if the two are parallel or tiny" (seed: u64) {
  var rng = random.new(seed)
  for size in [F32(1e-22), 1e-21, 1e-19, 1.0, 1e9] {
    var a = starting(16, edit rng)
    for edit factor in a { factor *= size }
    b = starting(16, edit rng)
    limits = Bounds.of([a, none, b])
    for assay in [a, b] {
      expect limits.lowest_score(a) <= dot(a, assay) <= limits.highest_score(a)
    }
  }
}

test "the limits are tight enough to be reached" {
  limits = Bounds.of([[F32(2); width], [F32(-1); width]])
  extract = [F32(0.5); width]
  expect limits.highest_score(extract) == 16.0 and limits.lowest_score(extract) == -8.0
}
