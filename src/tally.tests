fn car(halt_at: Positive, heard: Int, silent: Int) -> Tally {
  Tally.one_car(halt_at, Odds { heard: nat(heard), silent: nat(silent) })
}

fn Tally.text(self) -> Text { @weights.map(weight => "{weight}").join(" ") }

fn four_coins(halt_at: Positive) -> Tally {
  two = car(halt_at, 1, 1).mul(car(halt_at, 1, 1))
  two.mul(two)
}

test "multiplying counts the reports together, and drops the counts that halt" {
  expect four_coins(Int.max_value()).text() == "1 4 6 4 1"
  expect four_coins(3).text() == "1 4 6"
  expect four_coins(3).total() == nat(11)
  expect four_coins(1).text() == "1"
}

test "tallies of different lengths add up" {
  var sum = Tally.zero(3)
  sum.add(car(3, 2, 5).scaled(10))
  sum.add(four_coins(3))
  sum.add(Tally.no_reports(3))
  expect sum.text() == "52 24 6"
}

test "dividing undoes multiplying" {
  factor = car(4, 2, 7).scaled(each(3, -3))
  expect four_coins(4).mul(factor).divided_by(factor) == four_coins(4)
}
