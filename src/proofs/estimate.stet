// If the bounds hold the exact figures, then what's picked from them prints close to those.

part of estimate

// No printed figure is further from the exact one than 0.51 of its last digit.
pub proof fn settled_figures_print_closely(
  plan: Plan,
  waves: [WaveBounds],
  exact: Outcome,
  wave: Size,
) {
  require wave < waves.size, hold(waves, plan, exact)
  claim if outcome_within(plan, waves) returns some(found) {
    prints_close_to(found.endings.halt_before(wave), exact.endings.halt_before(wave), 100_000)
      and prints_close_to(found.endings.finish(), exact.endings.finish(), 100_000)
      and prints_close_to(found.affected_reached, exact.affected_reached, 100)
  }

  claim if outcome_within(plan, waves) returns some(found)
      and found.endings.any_halt() returns figure
      and exact.endings.any_halt() returns truth {
    prints_close_to(figure, truth, 100_000)
  }

  if outcome_within(plan, waves) returns some(found) {
    halts_print_closely(waves, found.endings, exact.endings, wave)
    finishes_print_closely(waves, found.endings, exact.endings)
    sure_average_prints_closely(
      found.affected_reached,
      exact.affected_reached,
      least_reached(waves, plan, waves.size),
      most_reached(waves, plan, waves.size),
    )
  }
}

// The outcome's figures are all within the bounds.
spec fn hold(waves: [WaveBounds], plan: Plan, exact: Outcome) -> Bool {
  hold_starts(waves, exact.endings)
    and exact.affected_reached.is_between(
      least_reached(waves, plan, waves.size),
      most_reached(waves, plan, waves.size),
      certain,
    )
}

spec fn hold_starts(waves: [WaveBounds], exact: Endings) -> Bool {
  exact.starts.size == waves.size and every at, wave in waves {
    exact.starts[at].is_between(wave.chances.starts.low, wave.chances.starts.high, certain)
  }
}

// The bounds on the affected cars that the first `count` waves reach, in weights.
spec fn least_reached(waves: [WaveBounds], plan: Plan, count: Int) -> Int {
  decreases count

  if count <= 0 or count > min(waves.size, plan.waves.size) { return 0 }
  least_reached(waves, plan, count - 1)
    + plan.waves[count - 1].cars * waves[count - 1].chances.reaches.low
}

spec fn most_reached(waves: [WaveBounds], plan: Plan, count: Int) -> Int {
  decreases count

  if count <= 0 or count > min(waves.size, plan.waves.size) { return 0 }
  most_reached(waves, plan, count - 1)
    + plan.waves[count - 1].cars * waves[count - 1].chances.reaches.high
}

spec fn is_settled_by(waves: [WaveBounds], plan: Plan, found: Outcome) -> Bool {
  are_close(waves, found.endings)
    and is_sure_average(
      found.affected_reached,
      least_reached(waves, plan, waves.size),
      most_reached(waves, plan, waves.size),
    )
}

spec fn are_close(waves: [WaveBounds], found: Endings) -> Bool {
  found.starts.size == waves.size and every at, wave in waves {
    found.starts[at].denominator.value() == certain
      and is_close(wave.chances.starts, found.starts[at].numerator.value())
  }
}

spec fn is_close(bounds: Bounds, weight: Int) -> Bool {
  max(bounds.high, weight) - min(bounds.low, weight) <= start_margin
}

spec fn is_sure_average(average: Fraction, low: Int, high: Int) -> Bool {
  average.numerator.value() == high
    and average.denominator.value() == certain
    and (10_000 * (high - low) <= certain
      or (200 * low + certain) / (2 * certain) == nearest(average, 100))
}

// Limits on both the exact and the picked chance that the first `count` waves start.
spec fn limits_after(waves: [WaveBounds], found: Endings, count: Int) -> (Int, Int) {
  if count <= 0 or count > min(waves.size, found.starts.size) { return (certain, certain) }
  weight = found.starts[count - 1].numerator.value()
  (
    min(waves[count - 1].chances.starts.low, weight),
    max(waves[count - 1].chances.starts.high, weight),
  )
}

proof fn limits_hold_both(waves: [WaveBounds], found: Endings, exact: Endings, count: Int) {
  require 0 <= count <= waves.size, are_close(waves, found), hold_starts(waves, exact)

  low = limits_after(waves, found, count).0
  high = limits_after(waves, found, count).1
  claim high - low <= start_margin
  claim chance_after(found.starts, count).is_between(low, high, certain)
  claim chance_after(exact.starts, count).is_between(low, high, certain)
}

proof fn halts_print_closely(waves: [WaveBounds], found: Endings, exact: Endings, wave: Size) {
  require wave < waves.size, are_close(waves, found), hold_starts(waves, exact)
  claim prints_close_to(found.halt_before(wave), exact.halt_before(wave), 100_000)

  limits_hold_both(waves, found, exact, wave)
  limits_hold_both(waves, found, exact, wave + 1)
  (before, after) = (limits_after(waves, found, wave), limits_after(waves, found, wave + 1))
  found.halt_is_between(wave, before, after, certain)
  exact.halt_is_between(wave, before, after, certain)
  if found.halt_before(wave) returns figure and exact.halt_before(wave) returns truth {
    close_figures_print_closely(
      figure,
      truth,
      100_000,
      before.0 - after.1,
      before.1 - after.0,
      certain,
    )
  }
}

proof fn finishes_print_closely(waves: [WaveBounds], found: Endings, exact: Endings) {
  require are_close(waves, found), hold_starts(waves, exact)
  claim prints_close_to(found.finish(), exact.finish(), 100_000)
  claim if found.any_halt() returns figure and exact.any_halt() returns truth {
    prints_close_to(figure, truth, 100_000)
  }

  limits_hold_both(waves, found, exact, waves.size)
  (low, high) = limits_after(waves, found, waves.size)
  found.finish_is_between(low, high, certain)
  exact.finish_is_between(low, high, certain)
  if found.finish() returns figure and exact.finish() returns truth {
    close_figures_print_closely(figure, truth, 100_000, low, high, certain)
  }

  if found.any_halt() returns figure and exact.any_halt() returns truth {
    close_figures_print_closely(figure, truth, 100_000, certain - high, certain - low, certain)
  }
}

proof fn sure_average_prints_closely(average: Fraction, exact: Fraction, low: Int, high: Int) {
  require is_sure_average(average, low, high), exact.is_between(low, high, certain)
  claim prints_close_to(average, exact, 100)

  if 10_000 * (high - low) <= certain {
    close_figures_print_closely(average, exact, 100, low, high, certain)
  } else {
    rounds_between(exact, 100, low, high, certain)

    // The exact average is between two that round alike, so it rounds the same way.
    prove nearest(exact, 100) == nearest(average, 100)
  }
}
