import random
import ./descriptions { Descriptions }
import ./helpers { columns_of }
import ./plain { Measurement }
import ./results { Results }

fn scale_of(values: [F64]) -> Scale { Scale.of_values(values) else panic("there are values") }

test "a score counts standard deviations from the mean, in any unit" {
  unit = each(1.0, 1e-300, 1e307)
  scale = scale_of([2.0, 4.0, 4.0, 4.0, 5.0, 5.0, 7.0, 9.0].map(value => value * unit))
  expect scale.score(9.0 * unit) is some(score) and (score - 2.0).abs() < 1e-12
  expect (scale.value(-1.5) / unit - 2.0).abs() < 1e-12
}

test "equal results have a mean but no scores" {
  value = each(0.0, 0.1, -7.0, 1.7e308)
  scale = scale_of(List.filled(each(1, 3, 10), value))
  expect scale.score(value) is none
  expect scale.value(0.0) == value
}

type Digits = Int where -999 <= it <= 999
type Exponent = Int where -12 <= it <= 12

test "an assay has scores just if its pairs' exact means differ" (
  seed: u64,
  digits: Digits,
  exponent: Exponent,
) {
  var rng = random.new(seed)
  for (mean, difference) in [(digits, 0), (digits, 1), (0, 0), (0, 1)] {
    var text = "extract,assay,value\nlone,x,{mean + difference}e{exponent}\n"
    for extract in 0..4 {
      var offsets = List.filled_by(rng.below(6), _ => rng.between(-99, 99))
      offsets.push(-offsets.sum())
      for offset in offsets { text += "e{extract},x,{mean + offset}e{exponent}\n" }
    }

    expect of_assays(Results.parse(text.bytes, Descriptions.new()).columns)[0]?.has_scores()
      == (difference != 0)
  }
}

test "each assay is scaled by its own results" {
  rows: List<List<Measurement>> = [
    [Measurement { assay: 0, value: 1.0 }, Measurement { assay: 2, value: 50.0 }],
    [Measurement { assay: 0, value: 2.0 }],
  ]

  expect of_assays(columns_of(rows, 3)).map(scale => scale?.value(0.0)) == [1.5, none, 50.0]
}
