import ./samples { odds_of }

// Every affected car is heard from, and no other is.
fn sure_reports() -> WaveOdds {
  WaveOdds { affected: odds_of(1, out_of: 1), unaffected: odds_of(0, out_of: 1) }
}

test "draws are without replacement" {
  // Three cars from five miss both affected ones in 3 * 2 * 1 of the 5 * 4 * 3 orders.
  var pool = Pool(1, 5, 2)
  pool.draw(3, sure_reports())
  expect pool.summary().whole == nat(60)
  expect pool.summary().reports.total() == nat(6)
  expect pool.summary().per_affected_left.total() == nat(12)

  // A fourth has to be affected.
  pool.draw(1, sure_reports())
  expect pool.summary().reports.total() == nat(0)
}

test "a joined pool remembers what was drawn from its parts" {
  var canaries = Pool(2, 2, 2)
  canaries.draw(1, sure_reports())
  var pool = canaries.joined(Pool(2, 3, 0))
  pool.draw(1, sure_reports())
  expect pool.summary().cars_left == 3
  expect (pool.summary().reports.total(), pool.summary().whole) == (nat(6), nat(8))
}

type Few = Int where 0 <= it <= 6

test "with no halt in reach, the weights total the whole" (affected: Few, others: Few, drawn: Few) {
  odds = WaveOdds { affected: odds_of(3, out_of: 7), unaffected: odds_of(1, out_of: 7) }
  var pool = Pool(99, affected + others + drawn, affected)
  if drawn > 0 { pool.draw(drawn, odds) }
  expect pool.summary().reports.total() == pool.summary().whole
}

type Tenths = Int where 0 <= it <= 10
type Dozens = Int where 0 <= it <= 24

data Step { cars: Dozens, affected_heard: Tenths, unaffected_heard: Tenths }

test "a last draw gives what drawing car by car does" (
  affected: Dozens,
  others: Dozens,
  halt_at: Few,
  steps: [Step; 2],
) {
  var pool = Pool(halt_at + 1, affected + others + 2, affected)
  for step in steps {
    cars = min(step.cars + 1, pool.cars_left())
    if cars == 0 { break }
    odds = WaveOdds {
      affected: odds_of(step.affected_heard, out_of: 10),
      unaffected: odds_of(step.unaffected_heard, out_of: 10),
    }

    pool.draw(cars, odds)
  }

  fast = pool.summary()
  pool.settle()
  plain = pool.summary()
  expect (fast.cars_left, fast.whole) == (plain.cars_left, plain.whole)
  expect fast.reports.total() == plain.reports.total()
  expect fast.per_affected_left.total() == plain.per_affected_left.total()
}
