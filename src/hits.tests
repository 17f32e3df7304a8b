import big { Nat }
import ./fraction { divide_exactly }
import ./spread { one_of }
import ./tally { Tally }

fn choices(from: Int, count: Int) -> Nat {
  if count > from { return nat(0) }
  var ways = nat(1)
  for chosen in 0..count {
    ways = divide_exactly(ways.mul(nat(from - chosen)), nat(chosen + 1))
  }

  ways
}

fn check_against_textbook(waiting: Cars, affected: Cars, cars: Cars) {
  spread = hits(waiting, affected, cars, least: 1)
  denominator = choices(waiting, cars)
  for at, weight in spread.weights {
    count = spread.first + at
    numerator = choices(affected, count).mul(choices(waiting - affected, cars - count))
    expect weight <= weight_of(Fraction { numerator, denominator })
  }

  expect certain - spread.total() < 10_000
}

test "no count is above its exact chance, and little is lost" (
  affected: u8,
  unaffected: u8,
  drawn: u8,
) {
  waiting = Int(affected) + unaffected
  check_against_textbook(waiting, affected, Int(drawn) % (waiting + 1))
}

test "in the largest fleet, no count of a draw is above its exact chance, and little is lost" {
  most = Int.max_value()
  check_against_textbook(most, each(0, 1, most / 3, most - 1, most), each(1, 120))
}

test "a large draw keeps only the counts that matter" {
  spread = hits(1_000_000, 500_000, 250_000, least: 1_000)
  expect spread.first + spread.last() == 250_000 and spread.weights.size < 3_500
  expect certain - spread.total() < certain / 10_000_000_000_000
}

test "many cars' reports are never above their exact chances, and little is lost" (
  heard: u8,
  silent: u8,
  cars: u8,
  extra_reports: u8,
) {
  odds = Odds { heard: nat(heard), silent: nat(Int(silent) + Int(heard == 0)) }
  cap = extra_reports % 40 + 1
  var exact = Tally.no_reports(cap)
  for _ in 0..cars { exact = exact.mul(Tally.one_car(cap, odds)) }
  whole = odds.heard.add(odds.silent).pow(cars)
  halts = whole.checked_sub(exact.total()) else panic("a chance is at most one")

  spread = one_of([heard_from(cars, odds)], cap)
  below = spread.weight_below(cap)
  expect below <= weight_of(Fraction { numerator: exact.total(), denominator: whole })
  expect spread.total() - below <= weight_of(Fraction { numerator: halts, denominator: whole })
  expect certain - spread.total() < 10_000
}

test "little is lost from a great many cars' reports, whether few report or few don't" {
  cars = each(100_000_000, Int.max_value() - 1)
  (few, most) = (nat(100), nat(cars - 100))
  spread =
    heard_from(cars, each(Odds { heard: few, silent: most }, Odds { heard: most, silent: few }))
  expect certain - spread.total() < 1_000
}
