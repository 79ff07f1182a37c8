// The highest and lowest scores that an extract could have in some assays, which let the search
// skip it.
//
// Each is itself a `dot`, of terms that are each at least as extreme as a real score's. Rounding
// keeps numbers in order, so it needs no margin for error.
import ./factors { Factors, dot, width }

// Each factor of each assay is between `low` and `high`, or isn't a number.
pub type Envelope { low: Factors, high: Factors }

pub spec fn Envelope.contains(self, assay: Factors) -> Bool {
  every k in 0..width { assay[k].is_nan() or @low[k] <= assay[k] <= @high[k] }
}

pub fn Envelope.of(assays: [Factors?]) -> Envelope {
  claim every each in assays {
    if each is some(assay) { result.contains(assay) }
  }

  var low = [F32(0); width], high = [F32(0); width]
  for k in 0..width { (low[k], high[k]) = range_of(assays, k) }

  Envelope { low, high }
}

spec fn is_range(assays: [Factors?], k: Int, low: F32, high: F32) -> Bool {
  0 <= k < width and every each in assays {
    if each is some(assay) { assay[k].is_nan() or low <= assay[k] <= high }
  }
}

fn range_of(assays: [Factors?], k: Size) -> (F32, F32) {
  require k < width
  claim is_range(assays, k, result.0, result.1)

  var low = F32(0), high = F32(0)
  for i, each in assays {
    invariant low <= 0.0 <= high and is_range(assays[..i], k, low, high)

    assay = each else continue
    if assay[k] < low { low = assay[k] }
    if assay[k] > high { high = assay[k] }
  }

  (low, high)
}

pub inline fn Envelope.highest_score(self, extract: Factors) -> F32 {
  claim every assay: Factors {
    if @contains(assay) { not (dot(extract, assay) > result) }
  }

  best = corner(extract, @low, @high)
  prove every assay: Factors {
    if @contains(assay) { not (dot(extract, assay) > dot(extract, best)) }
  } by {
    prove every k in 0..width { not (extract[k] * assay[k] > extract[k] * best[k]) } by {
      product_keeps_order(extract[k], @low[k], assay[k], @high[k])
    }

    dot_keeps_order(extract, assay, best)
  }

  dot(extract, best)
}

pub inline fn Envelope.lowest_score(self, extract: Factors) -> F32 {
  claim every assay: Factors {
    if @contains(assay) { not (result > dot(extract, assay)) }
  }

  worst = corner(extract, @high, @low)
  prove every assay: Factors {
    if @contains(assay) { not (dot(extract, worst) > dot(extract, assay)) }
  } by {
    prove every k in 0..width { not (extract[k] * worst[k] > extract[k] * assay[k]) } by {
      product_keeps_order(extract[k], @low[k], assay[k], @high[k])
    }

    dot_keeps_order(extract, worst, assay)
  }

  dot(extract, worst)
}

inline fn corner(extract: Factors, if_negative: Factors, otherwise: Factors) -> Factors {
  claim every k in 0..width {
    identical(result[k], if extract[k] < 0.0 { if_negative[k] } else { otherwise[k] })
  }

  var picked = [F32(0); width]
  for k in 0..width {
    picked[k] = if extract[k] < 0.0 { if_negative[k] } else { otherwise[k] }
  }

  picked
}

proof fn product_keeps_order(a: F32, low: F32, b: F32, high: F32) {
  require b.is_nan() or low <= b <= high
  claim not (a * b > a * (if a < 0.0 { low } else { high }))
  claim not (a * (if a < 0.0 { high } else { low }) > a * b)
}

proof fn sum_keeps_order(a: F32, b: F32, x: F32, y: F32) {
  claim if not (a > x) and not (b > y) { not (a + b > x + y) }

  // Raise one term at a time.
  if a <= x and b <= y and a + b > x + y { prove not (a + b > x + b) and not (x + b > x + y) }
}

// Adds up every `stride`th term from `k` on, in the order that `dot` does.
spec fn partial_dot(a: Factors, b: Factors, k: Int, stride: Int) -> F32 {
  require 0 <= k < stride and stride is 1 | 2 | 4 | 8 | 16
  decreases width - stride

  if stride == width { return a[k] * b[k] }
  partial_dot(a, b, k, 2 * stride) + partial_dot(a, b, k + stride, 2 * stride)
}

proof fn partial_dot_keeps_order(a: Factors, b: Factors, c: Factors, k: Int, stride: Int) {
  require 0 <= k < stride and stride is 1 | 2 | 4 | 8 | 16
  require every i in 0..width { not (a[i] * b[i] > a[i] * c[i]) }
  decreases width - stride
  claim not (partial_dot(a, b, k, stride) > partial_dot(a, c, k, stride))

  if stride < width {
    (next, wider) = (k + stride, 2 * stride)
    partial_dot_keeps_order(a, b, c, k, wider)
    partial_dot_keeps_order(a, b, c, next, wider)
    sum_keeps_order(
      partial_dot(a, b, k, wider),
      partial_dot(a, b, next, wider),
      partial_dot(a, c, k, wider),
      partial_dot(a, c, next, wider),
    )
  }
}

proof fn dot_keeps_order(a: Factors, b: Factors, c: Factors) {
  require every k in 0..width { not (a[k] * b[k] > a[k] * c[k]) }
  claim not (dot(a, b) > dot(a, c))

  partial_dot_keeps_order(a, b, c, 0, 1)
}
