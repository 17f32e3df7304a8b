import big
import random
import ./fraction { nat }
import ./outcome { Outcome }
import ./rollout { follow }
import ./samples { Scenario, after_days, builds_of, fleet_of, random_scenario }

fn check_holds(low: i128, exact: Fraction, high: i128) {
  expect in_weights(low).compare(exact) <= 0 and exact.compare(in_weights(high)) <= 0
  expect high - low < certain / 1_000_000_000_000
}

test "the bounds hold the exact figures, and are close together" (seed: u32) {
  var rng = random.new(seed)
  Scenario { plan, affected, reporting } = random_scenario(edit rng, each(2, 8), each(2, 7))
  check_all_hold(plan, follow(plan, affected, reporting), bounds_of(plan, affected, reporting))
}

// Studies this small never go by senders of their own accord.
test "the bounds that come from senders hold the exact figures, and are close together" (
  seed: u32,
) {
  var rng = random.new(seed)
  Scenario { plan, affected, reporting } = random_scenario(edit rng, each(2, 8), each(2, 7))
  rollout = BoundedRollout(plan, affected, reporting)
  var waves = bounds_of(plan, affected, reporting)
  for at, edit wave in waves {
    if not (wave.possible.can_start and wave.possible.can_fail_to_start) { continue }
    wave.chances = rollout.by_senders(at)
  }

  check_all_hold(plan, follow(plan, affected, reporting), waves)
}

fn check_all_hold(plan: Plan, exact: Outcome, waves: [WaveBounds]) {
  var starts = exact.endings.finish(), low = i128(0), high = i128(0)
  for at, wave in reverse waves {
    check_holds(wave.chances.starts.low, starts, wave.chances.starts.high)
    starts = starts.add(exact.endings.halt_before(at))
    low += i128(wave.chances.reaches.low) * plan.waves[at].cars
    high += i128(wave.chances.reaches.high) * plan.waves[at].cars
  }

  check_holds(low, exact.affected_reached, high)
  expect (high == 0) == exact.affected_reached.is_zero()
}

fn in_weights(weight: i128) -> Fraction {
  Fraction { numerator: big.Integer.from_i128(weight).magnitude, denominator: nat(certain) }
}

test "a forecast is wrong no more often than it says" (seed: u32) {
  var rng = random.new(seed)
  Scenario { plan, affected, reporting } = random_scenario(edit rng, each(4, 16), each(2, 7))
  shares = affected_shares(plan, sources_of(plan), affected)
  endings = follow(plan, affected, reporting).endings
  var starts = endings.finish()
  for at in reverse 0..plan.waves.size {
    expected = forecast(plan, at, shares, reporting)
    wrong = if expected.starts { starts.opposite() } else { starts }
    expect wrong.numerator.shl(expected.halvings).compare(wrong.denominator) <= 0
    starts = starts.add(endings.halt_before(at))
  }
}

test "the bounds hold on both sides of where a forecast is beyond doubt" {
  // From 300 cars, the averages are 3, 4.5, 6, 90, 93 and 96 reports.
  (percent, halt_at, is_sure) = each(
    (2, 100, true),
    (3, 100, true),
    (4, 100, false),
    (60, 3, false),
    (62, 3, true),
    (64, 3, true),
  )

  var plan = Plan("two waves", halt_at, fleet_of([400, 400]))
  plan.add_wave(0, builds_of("ab"), :exactly(300))
  plan.add_wave(1, builds_of("ab"), :rest)
  (affected, reporting) = (builds_of("a"), after_days(0, Fraction.of(percent, 100)))
  expected = forecast(plan, 1, [Fraction.of(1, 2)], reporting)
  expect (by_forecast(expected, around(Fraction.of(1, 2))) is not none) == is_sure
  check_all_hold(plan, follow(plan, affected, reporting), bounds_of(plan, affected, reporting))
}
