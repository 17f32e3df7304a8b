import big { Nat }
import ./fraction { divide_exactly }

fn choices(from: Int, count: Int) -> Nat {
  if count > from { return nat(0) }
  var ways = nat(1)
  for chosen in 0..count {
    ways = divide_exactly(ways.mul(nat(from - chosen)), nat(chosen + 1))
  }

  ways
}

fn check_against_textbook(waiting: Cars, affected: Cars, cars: Cars) {
  spread = hits(waiting, affected, cars, least: 1)
  denominator = choices(waiting, cars)
  for at, weight in spread.weights {
    count = spread.first + at
    numerator = choices(affected, count).mul(choices(waiting - affected, cars - count))
    expect weight <= weight_of(Fraction { numerator, denominator })
  }

  expect certain - spread.total() < 10_000
}

test "no count is above its exact chance, and little is lost" (
  affected: u8,
  unaffected: u8,
  drawn: u8,
) {
  waiting = Int(affected) + unaffected
  check_against_textbook(waiting, affected, Int(drawn) % (waiting + 1))
}

test "the same holds in the largest fleet" {
  most = Int.max_value()
  check_against_textbook(most, each(0, 1, most / 3, most - 1, most), each(1, 120))
}

test "a large draw keeps only the counts that matter" {
  spread = hits(1_000_000, 500_000, 250_000, least: 1_000)
  expect spread.first + spread.last() == 250_000 and spread.weights.size < 3_500
  expect certain - spread.total() < certain / 10_000_000_000_000
}
