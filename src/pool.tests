import ./reporting { Odds }

// Every affected car is heard from, and no other is.
fn sure_reports() -> WaveOdds {
  WaveOdds {
    affected: Odds { heard: nat(1), silent: nat(0) },
    unaffected: Odds { heard: nat(0), silent: nat(1) },
  }
}

test "draws are without replacement" {
  // Three cars from five miss both affected ones in 3 * 2 * 1 of the 5 * 4 * 3 orders.
  var pool = Pool(1, 5, 2)
  pool.draw(3, sure_reports())
  expect pool.whole == nat(60)
  expect pool.reports().total() == nat(6)
  expect pool.reports_per_affected_left().total() == nat(12)

  // A fourth has to be affected.
  pool.draw(1, sure_reports())
  expect pool.reports().total() == nat(0)
}

test "a joined pool remembers what was drawn from its parts" {
  var canaries = Pool(2, 2, 2)
  canaries.draw(1, sure_reports())
  var pool = canaries.joined(Pool(2, 3, 0))
  pool.draw(1, sure_reports())
  expect pool.cars_left == 3
  expect (pool.reports().total(), pool.whole) == (nat(6), nat(8))
}

type Few = Int where 0 <= it <= 6

test "with no halt in reach, the weights total the whole" (affected: Few, others: Few, drawn: Few) {
  odds = WaveOdds {
    affected: Odds { heard: nat(3), silent: nat(4) },
    unaffected: Odds { heard: nat(1), silent: nat(6) },
  }

  var pool = Pool(99, affected + others + drawn, affected)
  pool.draw(drawn, odds)
  expect pool.reports().total() == pool.whole
}
