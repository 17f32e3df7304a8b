test "chances are rounded to a thousandth of a percent" {
  expect percent(Fraction.of(2, 3)) == "66.667%"
  expect percent(Fraction.of(1, 2)) == "50.000%"
  expect percent(Fraction.of(1, 200_000)) == "0.001%"
}

test "only an exact zero or certainty is shown as one" {
  expect percent(Fraction.of(0, 7)) == "0%"
  expect percent(Fraction.of(7, 7)) == "100%"
  expect percent(Fraction.of(1, 200_001)) == "<0.001%"
  expect percent(Fraction.of(199_999, 200_000)) == ">99.999%"
  expect average_cars(Fraction.of(0)) == "0"
  expect average_cars(Fraction.of(1, 201)) == "<0.01"
}

test "cars are rounded to a hundredth" {
  expect average_cars(Fraction.of(1, 200)) == "0.01"
  expect average_cars(Fraction.of(10_000_000, 3)) == "3,333,333.33"
  expect average_cars(Fraction.of(Int.max_value())) == "9,223,372,036,854,775,807.00"
}
