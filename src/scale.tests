import ./helpers { columns_of }
import ./plain { Measurement }

fn scale_of(values: [F64]) -> Scale { Scale.of_values(values) else panic("there are values") }

test "a score counts standard deviations from the mean, in any unit" {
  unit = each(1.0, 1e-300, 1e307)
  scale = scale_of([2.0, 4.0, 4.0, 4.0, 5.0, 5.0, 7.0, 9.0].map(value => value * unit))
  expect scale.score(9.0 * unit) is some(score) and (score - 2.0).abs() < 1e-12
  expect (scale.value(-1.5) / unit - 2.0).abs() < 1e-12
}

test "equal results have a mean but no scores" {
  value = each(0.0, 0.1, -7.0, 1.7e308)
  scale = scale_of(List.filled(each(1, 3, 10), value))
  expect scale.score(value) is none
  expect scale.value(0.0) == value
}

test "each assay is scaled by its own results" {
  rows: List<List<Measurement>> = [
    [Measurement { assay: 0, value: 1.0 }, Measurement { assay: 2, value: 50.0 }],
    [Measurement { assay: 0, value: 2.0 }],
  ]

  expect of_assays(columns_of(rows, 3)).map(scale => scale?.value(0.0)) == [1.5, none, 50.0]
}
