import ./fleet { Cars }
import ./model { Model, ModelBuild, ModelWave }
import ./plan { WaveSize }
import ./reporting { DelayShare, Delays }
import ./samples { after_days, builds_of, fleet_of }

// Writes the chance of a halt before each wave, that of finishing, and the affected cars reached.
fn summary(plan: Plan, affected: Str, reporting: Reporting) -> Text {
  outcome = follow(plan, builds_of(affected), reporting)
  halts = List.filled_by(plan.waves.size, at => outcome.endings.halt_before(at).exact_text())
  finish = outcome.endings.finish().exact_text()
  "{halts.join(" ")} | {finish} | {outcome.affected_reached.exact_text()}"
}

// One car on day 0, another on day 2, and the last three on day 4. Build a has two of the five.
fn small_plan() -> Plan {
  var plan = Plan("small", 1, fleet_of([2, 3]))
  plan.add_wave(0, builds_of("ab"), :exactly(1))
  plan.add_wave(2, builds_of("ab"), :exactly(1))
  plan.add_wave(4, builds_of("ab"), :rest)
  plan
}

test "prompt reports halt the next wave" {
  // 2/5 + 3/5 * 2/4 of the time one car is reached, and otherwise both are.
  expect summary(small_plan(), "a", after_days(1, Fraction.of(1))) == "0 2/5 3/10 | 3/10 | 13/10"
}

test "a report that arrives on a wave's day only stops the wave after" {
  expect summary(small_plan(), "a", after_days(2, Fraction.of(1))) == "0 0 2/5 | 3/5 | 17/10"
}

test "reports that arrive after the last wave starts stop nothing" {
  expect summary(small_plan(), "a", after_days(4, Fraction.of(1), Fraction.of(1)))
    == "0 0 0 | 1 | 2"
}

test "false reports halt an update that has no fault" {
  expect summary(small_plan(), "", after_days(0, Fraction.of(1), Fraction.of(1, 10)))
    == "0 1/10 9/100 | 81/100 | 0"
}

test "a fault in a build that only the last wave reaches is never caught" {
  var plan = Plan("blind", 1, fleet_of([5, 7]))
  plan.add_wave(0, builds_of("a"), :exactly(3))
  plan.add_wave(9, builds_of("ab"), :rest)
  expect summary(plan, "b", after_days(0, Fraction.of(1))) == "0 0 | 1 | 7"
}

test "a plan that can never halt is quick, and reaches every affected car" {
  var plan = Plan("no brakes", Int.max_value(), fleet_of([400, 600]))
  plan.add_wave(0, builds_of("ab"), :exactly(100))
  plan.add_wave(2, builds_of("ab"), :exactly(500))
  plan.add_wave(4, builds_of("ab"), :rest)
  expect summary(plan, "a", after_days(2, Fraction.of(1, 2), Fraction.of(1, 9)))
    == "0 0 0 | 1 | 400"
}

test "the largest fleet and the latest day don't overflow" {
  most = Int.max_value()
  var plan = Plan("huge", 1, fleet_of([most - 1, 1]))
  plan.add_wave(0, builds_of("ab"), :exactly(1))
  plan.add_wave(most, builds_of("ab"), :rest)
  expect summary(plan, "b", after_days(most - 1, Fraction.of(1)))
    == "0 1/{most} | {most - 1}/{most} | 1"
}

type UpTo3 = Int where 0 <= it <= 3
type UpTo7 = Int where 0 <= it <= 7

table Odds  | in_12: Int {
  sometimes | 4
  usually   | 9
  always    | 12
  no_chance | 0
}

table Audience | letters: Str {
  all_three    | "abc"
  a_and_b      | "ab"
  b_and_c      | "bc"
  only_a       | "a"
  only_c       | "c"
}

data Stage { days_later: UpTo3, audience: Audience, extra_cars: UpTo7 }

data Release {
  build_sizes: [UpTo3; 3],
  is_affected: [Bool; 3],
  stages: [Stage; 6],
  fault_odds: Odds,
  false_odds: Odds,
  delays: [UpTo7; 2],
  extra_reports: UpTo3,
}

// A stage that the plan refuses is left out.
fn Release.plan_for(self, counts: [Cars], stages: [Stage]) -> Plan {
  var plan = Plan("generated", @extra_reports + 1, fleet_of(counts)), day = 0
  for stage in stages {
    day += stage.days_later
    size: WaveSize = :exactly(stage.extra_cars + 1)
    plan.add_wave(day, builds_of(stage.audience.letters), size) catch _ {}
  }

  plan
}

fn Release.plan(self) -> Plan {
  counts: List<Cars> = @build_sizes.map(dozens => 8 + 12 * dozens)
  @plan_for(counts, @stages)
}

// The model can only play out five waves of up to four cars, from builds of up to four.
fn Release.tiny_plan(self) -> Plan {
  counts: List<Cars> = @build_sizes.map(cars => cars + 1)
  @plan_for(counts, @stages[..5].map(stage => Stage { ..stage, extra_cars: stage.extra_cars % 4 }))
}

fn Release.affected(self) -> BuildNames {
  var names = BuildNames()
  for at, name in ["a", "b", "c"] {
    if @is_affected[at] { names.add(name) }
  }

  names
}

fn Release.reporting(self, delays: [Int]) -> Reporting {
  Reporting {
    fault_chance: Fraction.of(@fault_odds.in_12, 12),
    false_chance: Fraction.of(@false_odds.in_12, 12),
    delays: Delays(delays.map(days => DelayShare { days, share: Fraction.of(1, delays.size) })),
  }
}

fn Release.outcome(self) -> Outcome {
  follow(@plan(), @affected(), @reporting([@delays[0], @delays[1]]))
}

test "the exact figures match a model that plays out every history" (release: Release) {
  set_time_limit(120s)
  plan = release.tiny_plan()
  waves = plan.waves.map(wave => ModelWave {
    day: wave.day,
    builds: wave.builds.keys().map(name => Int(name[0] - 'a')),
    cars: wave.cars,
  })

  builds = List.filled_by(3, at => {
    odds = if release.is_affected[at] { release.fault_odds } else { release.false_odds }
    ModelBuild {
      cars: plan.fleet.builds[at].cars,
      is_affected: release.is_affected[at],
      reports: Fraction.of(odds.in_12, 12),
      keeps_quiet: Fraction.of(12 - odds.in_12, 12),
    }
  })

  delays: List<(Int, Fraction)> = [
    (release.delays[0] % 4, Fraction.of(2, 5)),
    (release.delays[1] % 4, Fraction.of(3, 5)),
  ]

  expected = Model { builds, waves, delays, halt_at: release.extra_reports + 1 }.play()
  outcome = follow(plan, release.affected(), Reporting {
    fault_chance: Fraction.of(release.fault_odds.in_12, 12).reduced(),
    false_chance: Fraction.of(release.false_odds.in_12, 12).reduced(),
    delays: Delays(delays.map(((days, share)) => DelayShare { days, share })),
  })

  for at, halt in expected.halts { expect outcome.endings.halt_before(at).reduced() == halt }
  expect outcome.endings.finish().reduced() == expected.finishes
  expect outcome.endings.any_halt().add(expected.finishes).is_one()
  expect outcome.affected_reached.reduced() == expected.affected_reached
}

// The tests below need no model, so they can try larger waves. They're about harm that must never
// happen, however the figures are worked out.

test "a report that's too late for a wave might as well never come" (release: Release) {
  plan = release.plan()
  endings = release.outcome().endings
  for at, wave in plan.waves {
    days_passed = wave.day - plan.waves[0].day
    delays =
      release.delays.map(days => if days >= days_passed { Int.max_value() } else { Int(days) })
    without_late = follow(plan, release.affected(), release.reporting(delays)).endings
    for earlier in 0..=at {
      expect without_late.halt_before(earlier).compare(endings.halt_before(earlier)) == 0
    }
  }
}

test "a wave is never halted unless the one before it was on an earlier day" (release: Release) {
  waves = release.plan().waves
  endings = release.outcome().endings
  for at, wave in waves {
    if at == 0 or wave.day == waves[at - 1].day { expect endings.halt_before(at).is_zero() }
  }
}

// The cars that a rollout updates on average, from its endings alone.
fn cars_updated(plan: Plan, endings: Endings) -> Fraction {
  var average = Fraction.of(0), updated = 0
  for at, wave in plan.waves {
    average = average.add(endings.halt_before(at).mul(Fraction.of(updated)))
    updated += wave.cars
  }

  average.add(endings.finish().mul(Fraction.of(updated)))
}

test "every car that's updated is reached by a fault or by its opposite" (release: Release) {
  // The opposite fault affects the other builds, and each car reports just as it did.
  [a, b, c] = release.is_affected
  opposite = Release {
    ..release,
    is_affected: [not a, not b, not c],
    fault_odds: release.false_odds,
    false_odds: release.fault_odds,
  }

  (one, other) = (release.outcome(), opposite.outcome())
  reached = one.affected_reached.add(other.affected_reached)
  expect reached.compare(cars_updated(release.plan(), one.endings)) == 0
  expect reached.compare(cars_updated(release.plan(), other.endings)) == 0
}

test "a rollout that updates the whole fleet reaches each affected car once" (release: Release) {
  var plan = release.plan()
  plan.add_wave(99, plan.fleet.names(), :rest) catch :too_few_cars(0) {}
  unheard = follow(plan, release.affected(), release.reporting([99]))
  expect unheard.endings.finish().is_one()
  expect unheard.affected_reached.exact_text() == "{plan.fleet.cars_in(release.affected())}"
}

test "slower reports or a higher threshold never spare a car" (release: Release) {
  usual = release.outcome()
  slower = follow(
    release.plan(),
    release.affected(),
    release.reporting([release.delays[0] + 1, release.delays[1]]),
  )
  higher = Release { ..release, extra_reports: 3 }.outcome()
  for laxer in [slower, higher] {
    expect usual.affected_reached.compare(laxer.affected_reached) <= 0
    expect usual.endings.finish().compare(laxer.endings.finish()) <= 0
  }
}

fn is_slow(sizes: [Positive]) -> Bool {
  var plan = Plan("large", 1, fleet_of([1_000_000]))
  for day, cars in sizes { plan.add_wave(day, builds_of("a"), :exactly(cars)) }
  may_be_slow(plan)
}

test "a plan is slow from the sizes that README.md gives" {
  expect not is_slow([1_000_000]) and not is_slow([2_000, 18_000, 900_000])
  expect is_slow([2_000, 18_001, 1]) and is_slow([2_001, 1, 1])
}
