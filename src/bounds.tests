import big
import random
import ./fraction { nat }
import ./rollout { follow }
import ./samples { Scenario, random_scenario }

fn check_holds(low: i128, exact: Fraction, high: i128) {
  expect in_weights(low).compare(exact) <= 0 and exact.compare(in_weights(high)) <= 0
  expect high - low < certain / 1_000_000_000_000
}

test "the bounds hold the exact figures, and are close together" (seed: u32) {
  var rng = random.new(seed)
  Scenario { plan, affected, reporting } = random_scenario(edit rng, each(2, 8), each(2, 7))
  exact = follow(plan, affected, reporting)
  waves = bounds_of(plan, affected, reporting)
  var starts = exact.endings.finish(), low = i128(0), high = i128(0)
  for at, wave in reverse waves {
    check_holds(wave.starts.low, starts, wave.starts.high)
    starts = starts.add(exact.endings.halt_before(at))
    low += i128(wave.reaches.low) * plan.waves[at].cars
    high += i128(wave.reaches.high) * plan.waves[at].cars
  }

  check_holds(low, exact.affected_reached, high)
  expect (high == 0) == exact.affected_reached.is_zero()
}

fn in_weights(weight: i128) -> Fraction {
  Fraction { numerator: big.Integer.from_i128(weight).magnitude, denominator: nat(certain) }
}
