// Looks for two numbers with such a sum and such a ratio.
fn pair(sum: Range, ratio: Range) -> Text {
  var work = 0
  found = minimize([1.0, 1.0], Effort { max_steps: 100, least_gain: 1e-9 }, edit work, point => {
    (a, b) = (point[0], point[1])
    [
      Wish { value: a + b, slopes: slopes_of([a, b]), range: sum, is_dominant: true },
      Wish { value: a / b, slopes: slopes_of([a / b, -a / b]), range: ratio },
    ]
  })

  found.map(number => number.to_fixed(6)).join(" ")
}

fn slopes_of(values: [F64]) -> List<Slope> {
  List.filled_by(values.size, variable => Slope { variable, value: values[variable] })
}

test "meets two wishes at once" {
  expect pair(exactly(50.0), exactly(4.0)) == "40.000000 10.000000"
}

test "goes no further than the edge of a range" {
  expect pair(Range { low: 0.0, high: 9.0 }, Range { low: 0.5, high: 2.0 }) == "1.000000 1.000000"
  expect pair(Range { low: 0.1, high: 0.5 }, exactly(1.0)) == "0.250000 0.250000"
}
