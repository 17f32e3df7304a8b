import random
import ./bounds { Bounds, WaveChances }
import ./figures { average_cars, percent }
import ./possible { Possible }
import ./reporting { DelayShare, Delays }
import ./samples { Scenario, after_days, builds_of, fleet_of, random_scenario }

// A figure may print as anything within a hundredth of a last digit of it would, but has to be none
// or certain just if the exact one is.
fn check_prints_like(found: Fraction, exact: Fraction, scale: Size) {
  expect found.is_zero() == exact.is_zero()
  if scale == 100_000 { expect found.is_one() == exact.is_one() }
  allowance = Fraction.of(1, 100 * scale)
  shown = Fraction { numerator: rounded(found, scale), denominator: nat(scale) }
  reach = Fraction.of(1, 2 * scale).add(allowance)
  expect shown.compare(exact.add(reach)) <= 0 and exact.compare(shown.add(reach)) <= 0
}

test "every figure prints like the exact one" (seed: u32) {
  var rng = random.new(seed)
  Scenario { plan, affected, reporting } = random_scenario(edit rng, each(2, 8), each(2, 1_000))
  (found, exact) = (estimate(plan, affected, reporting), follow(plan, affected, reporting))
  for at in 0..plan.waves.size {
    check_prints_like(found.endings.halt_before(at), exact.endings.halt_before(at), 100_000)
  }

  check_prints_like(found.endings.finish(), exact.endings.finish(), 100_000)
  check_prints_like(found.endings.any_halt(), exact.endings.any_halt(), 100_000)
  check_prints_like(found.affected_reached, exact.affected_reached, 100)
}

// Build a is affected, and a wave goes out each day.
fn daily(fleet: [Int], sizes: [Int], fault_chance: Fraction) -> Scenario {
  var plan = Plan("daily", 1, fleet_of(fleet.map(cars => cars)))
  for day, cars in sizes {
    plan.add_wave(day, builds_of("ab"), :exactly(cars)) catch _ { panic("there are enough cars") }
  }

  Scenario { plan, affected: builds_of("a"), reporting: after_days(0, fault_chance) }
}

fn printed(scenario: Scenario) -> Text {
  outcome = estimate(scenario.plan, scenario.affected, scenario.reporting)
  halts = List.filled_by(scenario.plan.waves.size, at => percent(outcome.endings.halt_before(at)))
  "{halts.join(" ")} | {percent(outcome.endings.finish())} | {average_cars(outcome.affected_reached)}"
}

test "chances that are far too small to have a weight aren't shown as none or as certain" {
  faint = Fraction { numerator: nat(1), denominator: nat(10).pow(400) }
  expect printed(daily([5, 5], [2, 2, 6], faint)) == "0% <0.001% <0.001% | >99.999% | 5.00"
  expect printed(daily([9_000, 0], [3_000, 1, 1, 1], Fraction.of(1, 2)))
    == "0% >99.999% <0.001% <0.001% | <0.001% | 3,000.00"
  expect printed(daily([1, Int.max_value() - 1], [1], faint)) == "0% | 100% | <0.01"
}

test "an average that bounds can't settle is worked out exactly" {
  huge = daily([3_000_000_000_000_000_000, 0], [1, 2_999_999_999_999_999_999], Fraction.of(1, 3))
  expect outcome_within(huge.plan, bounds_of(huge.plan, huge.affected, huge.reporting)) is none
  expect printed(huge) == "0% 33.333% | 66.667% | 2,000,000,000,000,000,000.33"
}

test "bounds are used if they round alike, or are within the allowance" {
  expect settles(1_000_501, 1_001_499) and settles(1_000_496, 1_000_505)
  expect not settles(1_000_494, 1_000_505)

  possible = Possible { can_start: true, can_fail_to_start: true, can_halt: true }
  (width, is_used) = each((start_margin, true), (start_margin + 1, false))
  starts = Bounds { low: certain / 2, high: certain / 2 + width }
  wave = WaveBounds { possible, chances: WaveChances { starts, reaches: starts } }
  expect (starts_within([wave]) is not none) == is_used
}

// The bounds are in hundred-thousandths of a car.
fn settles(low: Int, high: Int) -> Bool {
  step = nat(certain / 100_000)
  average_within(nat(low).mul(step), nat(high).mul(step)) is not none
}

// Waves of 1%, 5%, 25% and the rest, with a halt at 100 reports. The fault affects any part of the
// fleet, and the delays are random. The chances put one of the waves anywhere from sure to start to
// sure not to.
fn very_large(edit rng: random.Rng) -> Scenario {
  hundredth = if rng.below(2) == 0 { 1_000_000 } else { 1 + rng.below(1_000_000) }
  cars = 100 * hundredth
  few = 1 + rng.below(cars) / 10.pow(rng.below(6))
  with_fault = [cars, few, cars - few, rng.below(cars)][rng.below(4)]
  var plan = Plan("very large", 100, fleet_of([with_fault, cars - with_fault]))
  for (day, percent) in [(0, 1), (3, 5), (7, 25), (14, 69)] {
    plan.add_wave(day, builds_of("ab"), :exactly(percent * hundredth)) catch _ {
      panic("it's 100%")
    }
  }

  shares =
    [1, 9, 90].map(percent => DelayShare { days: rng.below(16), share: Fraction.of(percent, 100) })
  reports = [1_000, 5_000, 25_000][rng.below(3)]
  reporting = Reporting {
    fault_chance: Fraction.of(rng.below(reports), reports + with_fault),
    false_chance: Fraction.of(rng.below(2) * rng.below(reports), reports + cars),
    delays: Delays(shares) catch _ { panic("it's 100%") },
  }

  Scenario { plan, affected: builds_of("a"), reporting }
}

test "up to 100 million cars, the bounds are close enough to settle any average" (seed: u32) {
  var rng = random.new(seed)
  check_settles_any_average(very_large(edit rng))
}

test "the bounds settle these averages for 100 million cars, with first waves from some builds" {
  set_time_limit(120s)

  // If no report takes under 8 days, the third wave isn't heard from, however likely it is to
  // report.
  (second_builds, delay, affected, fault_chance) = each(
    ("ab", 1, "ac", Fraction.of(1, 10_000)),
    ("cd", 8, "ac", Fraction.of(1, 30_000)),
    ("ab", 8, "c", Fraction.of(1, 10)),
  )

  var plan = Plan("newer first", 100, fleet_of([25_000_000; 4]))
  plan.add_wave(0, builds_of("ab"), :exactly(1_000_000))
  plan.add_wave(3, builds_of(second_builds), :exactly(5_000_000))
  plan.add_wave(7, builds_of("abcd"), :exactly(25_000_000))
  plan.add_wave(14, builds_of("abcd"), :rest)
  delays = Delays([
    DelayShare { days: delay, share: Fraction.of(1, 10) },
    DelayShare { days: 12, share: Fraction.of(9, 10) },
  ])

  reporting = Reporting { fault_chance, false_chance: Fraction.of(1, 100_000), delays }
  check_settles_any_average(Scenario { plan, affected: builds_of(affected), reporting })
}

// Bounds that are further apart may happen to round alike, but not for every chance near this one.
fn check_settles_any_average(scenario: Scenario) {
  Scenario { plan, affected, reporting } = scenario
  waves = bounds_of(plan, affected, reporting)
  var apart = i128(0)
  for at, wave in waves {
    apart += i128(wave.chances.reaches.high - wave.chances.reaches.low) * plan.waves[at].cars
  }

  expect apart <= certain / 10_000
  expect outcome_within(plan, waves) is not none
}
