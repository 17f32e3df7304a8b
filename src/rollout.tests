import ./reporting { DelayShare, Delays }
import ./samples { builds_of, fleet_of }

fn after_days(days: Int, fault_chance: Fraction, false_chance: Fraction) -> Reporting {
  Reporting {
    fault_chance,
    false_chance,
    delays: Delays([DelayShare { days, share: Fraction.of(1) }]),
  }
}

// Writes the chance of a halt before each wave, that of finishing, and the affected cars reached.
fn summary(plan: Plan, affected: Str, reporting: Reporting) -> Text {
  outcome = follow(plan, builds_of(affected), reporting)
  halts = List.filled_by(plan.waves.size, at => outcome.endings.halt_before(at).exact_text())
  finish = outcome.endings.finish().exact_text()
  "{halts.join(" ")} | {finish} | {outcome.affected_reached.exact_text()}"
}

// One car on day 0, another on day 2, and the last three on day 4. Build a has two of the five.
fn small_plan() -> Plan {
  var plan = Plan("small", 1, fleet_of([2, 3]))
  plan.add_wave(0, builds_of("ab"), :exactly(1))
  plan.add_wave(2, builds_of("ab"), :exactly(1))
  plan.add_wave(4, builds_of("ab"), :rest)
  plan
}

test "prompt reports halt the next wave" {
  // 2/5 + 3/5 * 2/4 of the time one car is reached, and otherwise both are.
  expect summary(small_plan(), "a", after_days(1, Fraction.of(1), Fraction.of(0)))
    == "0 2/5 3/10 | 3/10 | 13/10"
}

test "a report that arrives on a wave's day only stops the wave after" {
  expect summary(small_plan(), "a", after_days(2, Fraction.of(1), Fraction.of(0)))
    == "0 0 2/5 | 3/5 | 17/10"
}

test "reports that arrive after the last wave starts stop nothing" {
  expect summary(small_plan(), "a", after_days(4, Fraction.of(1), Fraction.of(1)))
    == "0 0 0 | 1 | 2"
}

test "false reports halt an update that has no fault" {
  expect summary(small_plan(), "", after_days(0, Fraction.of(1), Fraction.of(1, 10)))
    == "0 1/10 9/100 | 81/100 | 0"
}

test "a fault in a build that only the last wave reaches is never caught" {
  var plan = Plan("blind", 1, fleet_of([5, 7]))
  plan.add_wave(0, builds_of("a"), :exactly(3))
  plan.add_wave(9, builds_of("ab"), :rest)
  expect summary(plan, "b", after_days(0, Fraction.of(1), Fraction.of(0))) == "0 0 | 1 | 7"
}
