const half = certain / 2
const quarter = certain / 4

test "independent counts add up, and those above the cap count as the cap" {
  coin = Spread { first: 3, weights: [half, half] }
  expect coin.plus(coin, 99) == Spread { first: 6, weights: [quarter, half, quarter] }
  expect coin.plus(coin, 7) == Spread { first: 6, weights: [quarter, half + quarter] }
  expect coin.plus(coin, 2) == Spread.only(2)
  expect [0, 3, 4, Int.max_value()].map(limit => coin.weight_below(limit)) == [0, 0, half, certain]
}

test "weights are rounded down, and those that round to nothing are dropped" {
  expect weight_of(Fraction.of(2, 3)) == 3_074_457_345_618_258_602
  faint = Spread { first: 5, weights: [1, 3, 1] }
  nothing = mixture([Part { weight: quarter, shift: 1, spread: faint }], 99)
  expect nothing.weights.is_empty() and nothing.plus(faint, 99).weights.is_empty()
  expect mixture([Part { weight: half, shift: 1, spread: faint }], 99)
    == Spread { first: 7, weights: [1] }
}
