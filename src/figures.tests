test "chances are rounded to a thousandth of a percent" {
  expect percent(Fraction.of(2, 3)) == "66.667%"
  expect percent(Fraction.of(1, 2)) == "50.000%"
  expect percent(Fraction.of(1, 200_000)) == "0.001%"
}

test "only an exact zero or certainty is shown as one" {
  expect percent(Fraction.of(0, 7)) == "0%"
  expect percent(Fraction.of(7, 7)) == "100%"
  expect percent(Fraction.of(1, 200_001)) == "<0.001%"
  expect percent(Fraction.of(199_999, 200_000)) == ">99.999%"
  expect average_cars(Fraction.of(0)) == "0"
  expect average_cars(Fraction.of(1, 201)) == "<0.01"
}

test "cars are rounded to a hundredth" {
  expect average_cars(Fraction.of(1, 200)) == "0.01"
  expect average_cars(Fraction.of(10_000_000, 3)) == "3,333,333.33"
  expect average_cars(Fraction.of(Int.max_value())) == "9,223,372,036,854,775,807.00"
}

type Divisor = u16 where it > 0

test "the digits that are printed are those of the rounded figure" (above: u32, below: Divisor) {
  hundredths = Int(above).mul_div(100, below, :half_up) else panic("it fits")
  if hundredths > 0 {
    expect average_cars(Fraction.of(above, below))
      == "{(hundredths / 100).with_commas()}.{(hundredths % 100).zero_pad(2)}"
  }

  thousandths = Int(below).mul_div(100_000, Int(below) + above, :half_up) else panic("it fits")
  if 0 < thousandths < 100_000 {
    expect percent(Fraction.of(below, Int(below) + above))
      == "{thousandths / 1000}.{(thousandths % 1000).zero_pad(3)}%"
  }
}

// `rising` is in order, and goes past each place where the printed form changes.
fn check_as_printed(
  rising: [Fraction],
  print: fn(Fraction) -> Text,
  as_printed: fn(Fraction) -> Fraction,
) {
  for at, figure in rising {
    expect print(as_printed(figure)) == print(figure)
    for lower in rising[..at] {
      expect as_printed(figure).compare(as_printed(lower)) == Int(print(figure) != print(lower))
    }
  }
}

test "figures are equal as printed just if they print alike, and otherwise keep their order" {
  ends = List.filled_by(40, at => at) + List.filled_by(40, at => 1_999_961 + at)
  check_as_printed(
    ends.map(count => Fraction.of(count, 2_000_000)),
    chance => percent(chance),
    chance => chance_as_printed(chance),
  )
  check_as_printed(ends.map(count => Fraction.of(count, 2_000)), average_cars, cars_as_printed)
}
