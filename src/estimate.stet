// Picks figures from bounds, if those are close enough together to be sure of the printed digits.

part proofs/estimate

import big { Nat }
import ./bounds { Bounds, WaveBounds, bounds_of }
import ./endings { Endings, chance_after }
import ./figures {
  cars_as_printed, close_figures_print_closely, nearest, prints_close_to, rounded, rounds_between,
}
import ./fleet { BuildNames }
import ./fraction { Fraction, nat }
import ./outcome { Outcome }
import ./plan { Plan }
import ./reporting { Reporting }
import ./rollout { follow }
import ./spread { Weight, certain }

// Returns an outcome that prints as `follow`'s does, unless an exact figure is within a hundredth
// of a last digit of halfway. Its average is already as printed.
pub fn estimate(plan: Plan, affected: BuildNames, reporting: Reporting) -> Outcome {
  // The figures are those that the bounds settle, or else the exact ones.
  claim if bounds_of(plan, affected, reporting) returns waves
      and outcome_within(plan, waves) returns settled {
    if settled is some(outcome) {
      identical(result.endings, outcome.endings)
        and result.affected_reached == cars_as_printed(outcome.affected_reached)
    } else if follow(plan, affected, reporting) returns exact {
      identical(result.endings, exact.endings)
        and result.affected_reached == cars_as_printed(exact.affected_reached)
    }
  }

  // No more affected cars are reached than the fault affects, or than the plan updates. This holds
  // because it's checked below.
  claim result.affected_reached.is_within(plan.fleet.count_in(affected))
  claim result.affected_reached.is_within(plan.waves.sum(wave => wave.cars))

  outcome = outcome_within(plan, bounds_of(plan, affected, reporting))
    else follow(plan, affected, reporting)
  affected_reached = cars_as_printed(outcome.affected_reached)
  most = min(plan.fleet.cars_in(affected), plan.cars_updated())
  if affected_reached.compare(Fraction.of(most)) > 0 { panic("no affected car is reached twice") }
  Outcome { endings: outcome.endings, affected_reached }
}

fn outcome_within(plan: Plan, waves: [WaveBounds]) -> Outcome? {
  claim if result is some(outcome) { is_settled_by(waves, plan, outcome) }

  starts = try starts_within(waves)
  var low = nat(0), high = nat(0)
  for at, wave in waves {
    invariant low.value() == least_reached(waves, plan, at)
      and high.value() == most_reached(waves, plan, at)

    cars = nat(plan.waves[at].cars)
    low = low.add(cars.mul(nat(wave.chances.reaches.low)))
    high = high.add(cars.mul(nat(wave.chances.reaches.high)))
  }

  Outcome {
    endings: Endings(starts.map(weight => Fraction.of(weight, certain))),
    affected_reached: try average_within(low, high),
  }
}

// Half of 0.00001%, since a halt is the difference of two chances of starting.
const start_margin = certain / 20_000_000

// Returns a chance of starting for each wave. It falls just where a halt is possible, however
// unlikely that is, and gets to zero just where the wave can't start.
fn starts_within(waves: [WaveBounds]) -> List<Weight>? {
  require every at, wave in waves {
    if wave.possible.can_halt {
      could_start_before(waves, at)
    } else {
      wave.possible.can_start == could_start_before(waves, at)
    }
  }

  claim if result is some(starts) {
    starts.size == waves.size and every at, start in starts {
      is_close(waves[at].chances.starts, start)
        and (start > 0) == waves[at].possible.can_start
        and (start < if at == 0 { certain } else { starts[at - 1] }) == waves[at].possible.can_halt
    }
  }

  var starts = List<Weight>(), running = certain
  for at, wave in waves {
    invariant starts.size == at and running == if at == 0 { certain } else { starts[at - 1] }
    invariant if could_start_before(waves, at) { running > waves.size - at } else { running == 0 }

    if wave.possible.can_halt {
      // Keep a little for each later wave, which may need to fall again.
      kept = max(wave.chances.starts.high, waves.size - at)
      running = if wave.possible.can_start { min(kept, running - 1) } else { 0 }
    }

    if max(wave.chances.starts.high, running) - min(wave.chances.starts.low, running)
        > start_margin {
      return none
    }

    starts.push(running)
  }

  starts
}

fn could_start_before(waves: [WaveBounds], at: Size) -> Bool {
  at == 0 or waves[at - 1].possible.can_start
}

// Returns an average from its bounds, which are in weights, if they round alike or are within
// 0.0001 of each other. It takes the upper one, which is zero only if no affected car can be
// reached.
fn average_within(low: Nat, high: Nat) -> Fraction? {
  claim if result is some(average) { is_sure_average(average, low.value(), high.value()) }

  least = Fraction { numerator: low, denominator: nat(certain) }
  most = Fraction { numerator: high, denominator: nat(certain) }
  is_narrow = high.compare(low.add(nat(certain / 10_000))) <= 0
  if is_narrow or rounded(least, 100) == rounded(most, 100) { most } else { none }
}
