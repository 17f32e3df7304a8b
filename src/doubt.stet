// Bounds a wave's chance of starting from just the average number of reports before it, which takes
// no time. That's enough where the average is far from the threshold.
//
// Chernoff's bound says that the chance of a count on the far side of the threshold is at most
// exp(-gap^2 / (2 * max(average, threshold))). It's usually given for independent cars, but it only
// needs any group of them to be no likelier to be all affected, or all unaffected, than if they
// were. Drawing without replacement keeps that true, by Maclaurin's inequality.

import ./fleet { Cars }
import ./fraction { Fraction }
import ./plan { Plan, Positive }
import ./reporting { Reporting }

// The wave does the opposite of `starts` with a chance of at most 1 / 2^`halvings`.
pub data Forecast { starts: Bool, halvings: Int }

// `shares` has the chance that a given car of each wave is affected.
pub fn forecast(plan: Plan, at: Size, shares: [Fraction], reporting: Reporting) -> Forecast {
  average = expected_reports(plan, at, shares, reporting).floor()
  if average < plan.halt_at_reports {
    Forecast { starts: true, halvings: halvings_between(average + 1, plan.halt_at_reports) }
  } else {
    Forecast { starts: false, halvings: halvings_between(plan.halt_at_reports, average) }
  }
}

// Returns the average number of reports that are in time for the wave at `at`, if nothing halts.
fn expected_reports(plan: Plan, at: Size, shares: [Fraction], reporting: Reporting) -> Fraction {
  var total = Fraction.of(0)
  for drawn, earlier in plan.waves[..at] {
    odds = reporting.odds(earlier.day, plan.waves[at].day)
    heard = shares[drawn].mul(odds.affected.chance())
      .add(shares[drawn].opposite().mul(odds.unaffected.chance()))
    total = total.add(heard.mul(Fraction.of(earlier.cars)))
  }

  total
}

// Returns Chernoff's exponent as a power of two, rounded down. 5/7 is just under 1 / (2 ln 2).
fn halvings_between(lower: Cars, higher: Positive) -> Int {
  gap = i128(higher - lower)
  Int(gap * gap / higher * 5 / 7)
}
