// Picks figures from bounds, if those are close enough together to be sure of the printed digits.

import big { Nat }
import ./bounds { WaveBounds, bounds_of }
import ./endings { Endings }
import ./figures { cars_as_printed, rounded }
import ./fleet { BuildNames }
import ./fraction { Fraction, nat }
import ./plan { Plan }
import ./reporting { Reporting }
import ./rollout { Outcome, follow }
import ./spread { Weight, certain }

// Returns an outcome that prints as `follow`'s does, unless an exact figure is within a hundredth
// of a last digit of halfway. Its average is already as printed.
pub fn estimate(plan: Plan, affected: BuildNames, reporting: Reporting) -> Outcome {
  outcome = outcome_within(plan, bounds_of(plan, affected, reporting))
    else follow(plan, affected, reporting)
  affected_reached = cars_as_printed(outcome.affected_reached)
  most = min(plan.fleet.cars_in(affected), plan.cars_updated())
  if affected_reached.compare(Fraction.of(most)) > 0 { panic("no affected car is reached twice") }
  Outcome { endings: outcome.endings, affected_reached }
}

fn outcome_within(plan: Plan, waves: [WaveBounds]) -> Outcome? {
  starts = try starts_within(waves)
  var low = nat(0), high = nat(0)
  for at, wave in waves {
    cars = nat(plan.waves[at].cars)
    low = low.add(cars.mul(nat(wave.reaches.low)))
    high = high.add(cars.mul(nat(wave.reaches.high)))
  }

  Outcome {
    endings: Endings(starts.map(weight => Fraction.of(weight, certain))),
    affected_reached: try average_within(low, high),
  }
}

// Half of 0.00001%, since a halt is the difference of two chances of starting.
const start_margin = certain / 20_000_000

// Returns a chance of starting for each wave. It falls just where a halt is possible, however
// unlikely that is, and gets to zero just where the wave can't start.
fn starts_within(waves: [WaveBounds]) -> List<Weight>? {
  var starts = List<Weight>(), running = certain
  for at, wave in waves {
    if wave.possible.can_halt {
      // Keep a little for each later wave, which may need to fall again.
      kept = max(wave.starts.high, waves.size - at)
      running = if wave.possible.can_start { min(kept, running - 1) } else { 0 }
    }

    if running - wave.starts.low > start_margin or wave.starts.high - running > start_margin {
      return none
    }

    starts.push(running)
  }

  starts
}

// Returns an average from its bounds, which are in weights, if they round alike or are within
// 0.0001 of each other. It takes the upper one, which is zero only if no affected car can be
// reached.
fn average_within(low: Nat, high: Nat) -> Fraction? {
  least = Fraction { numerator: low, denominator: nat(certain) }
  most = Fraction { numerator: high, denominator: nat(certain) }
  is_narrow = high.compare(low.add(nat(certain / 10_000))) <= 0
  if is_narrow or rounded(least, 100) == rounded(most, 100) { most } else { none }
}
