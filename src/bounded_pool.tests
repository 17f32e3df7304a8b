import ./fraction { nat }
import ./pool { Pool }
import ./samples { odds_of }

type UpTo4 = Int where 0 <= it <= 4

// Each kind of car is heard from with a chance of so many quarters.
data Step { cars: u8, affected_quarters: UpTo4, unaffected_quarters: UpTo4 }

data Trial { affected: u8, unaffected: u8, steps: [Step; 2] }

// Makes the trial's draws from an exact pool and from a bounded one.
fn Trial.run(self, halt_at: Positive) -> (Pool, BoundedPool) {
  (affected, unaffected) = (Int(@affected) % 16, Int(@unaffected) % 16)
  var left = affected + unaffected
  var exact = Pool(halt_at, left, affected), bounded = BoundedPool(halt_at, left, affected)
  for step in @steps {
    cars = Int(step.cars) % (left + 1)
    if cars == 0 { continue }
    odds = WaveOdds {
      affected: odds_of(step.affected_quarters, out_of: 4),
      unaffected: odds_of(step.unaffected_quarters, out_of: 4),
    }

    exact.draw(cars, odds)
    bounded.draw(cars, odds)
    left -= cars
  }

  (exact, bounded)
}

fn check_just_below(exact: Pool, bounded: BoundedPool, halt_at: Positive) {
  expected = exact.summary()
  candidates = expected.cars_left + 1
  found = bounded.summary(candidates)
  starts = weight_of(Fraction { numerator: expected.reports.total(), denominator: expected.whole })
  expect starts - 100_000 < found.reports.weight_below(halt_at) <= starts
  expect certain - starts - 100_000 < found.reports.weight(halt_at) <= certain - starts

  picked = weight_of(Fraction {
    numerator: expected.per_affected_left.total(),
    denominator: expected.whole.mul(nat(candidates)),
  })

  expect picked - 100_000 < found.with_followed_pick.weight_below(halt_at) <= picked
}

test "draws and joins stay just below the exact chances" (trials: [Trial; 2], extra_reports: u8) {
  halt_at = Int(extra_reports) % 24 + 1
  (exact, bounded) = trials[0].run(halt_at)
  check_just_below(exact, bounded, halt_at)

  (other_exact, other_bounded) = trials[1].run(halt_at)
  check_just_below(exact.joined(other_exact), bounded.joined(other_bounded), halt_at)
}

test "a draw whose rows go in several bands stays just below the exact chances" {
  // The second draw takes at least three cars of each kind, so a band has four of the 11 rows.
  var exact = Pool(12, 60, 30), bounded = BoundedPool(12, 60, 30)
  for (cars, quarters) in [(10, 1), (33, 2)] {
    odds = WaveOdds {
      affected: odds_of(quarters, out_of: 4),
      unaffected: odds_of(quarters - 1, out_of: 4),
    }

    exact.draw(cars, odds)
    bounded.draw(cars, odds)
  }

  check_just_below(exact, bounded, 12)
}
