import random
import ./factors { starting }

test "a score never leaves its envelope, even if the two are parallel or tiny" (seed: u64) {
  var rng = random.new(seed)
  for size in [F32(1e-22), 1e-21, 1e-19, 1.0, 1e9] {
    var a = starting(16, edit rng)
    for edit factor in a { factor *= size }
    b = starting(16, edit rng)
    envelope = Envelope.of([a, none, b])
    for assay in [a, b] {
      expect envelope.lowest_score(a) <= dot(a, assay) <= envelope.highest_score(a)
    }
  }
}

test "an envelope is tight enough for a score to touch it" {
  envelope = Envelope.of([[F32(2); width], [F32(-1); width]])
  extract = [F32(0.5); width]
  expect envelope.highest_score(extract) == 16.0 and envelope.lowest_score(extract) == -8.0
}
