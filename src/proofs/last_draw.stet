// The two recurrences hold of drawing car by car. Throughout, `n` cars are drawn from `bad`
// affected and `good` unaffected ones, and each lemma is about the weight of `r` reports. The
// counts may be negative, since these are identities between polynomials.

part of last_draw

// A Q(A - 1, U, n) + U Q(A, U - 1, n) = (A + U - n) Q(A, U, n): setting a car aside before the draw
// is the same as picking one of those that it leaves.
proof fn setting_aside(odds: WaveOdds, bad: Int, good: Int, n: Int, r: Int) {
  require n >= 0
  decreases n
  claim bad * car_by_car(odds, bad - 1, good, n, r) + good * car_by_car(odds, bad, good - 1, n, r)
    == (bad + good - n) * car_by_car(odds, bad, good, n, r)

  if n > 0 {
    setting_aside(odds, bad - 1, good, n - 1, r)
    setting_aside(odds, bad - 1, good, n - 1, r - 1)
    setting_aside(odds, bad, good - 1, n - 1, r)
    setting_aside(odds, bad, good - 1, n - 1, r - 1)
  }
}

// a Q or u Q, depending on `car`
spec fn with_car(car: Odds, odds: WaveOdds, bad: Int, good: Int, n: Int, r: Int) -> Int {
  car.weigh(car_by_car(odds, bad, good, n, r), car_by_car(odds, bad, good, n, r - 1))
}

// a u Q
spec fn with_pair(odds: WaveOdds, bad: Int, good: Int, n: Int, r: Int) -> Int {
  opaque

  odds.affected.weigh(
    with_car(odds.unaffected, odds, bad, good, n, r),
    with_car(odds.unaffected, odds, bad, good, n, r - 1),
  )
}

// The right side of the first recurrence.
spec fn from_two_before(odds: WaveOdds, bad: Int, good: Int, n: Int, r: Int) -> Int {
  (bad - n) * with_car(odds.affected, odds, bad, good, n, r)
    + (good - n) * with_car(odds.unaffected, odds, bad, good, n, r)
    + n * (bad + good - n + 1) * with_pair(odds, bad, good, n - 1, r)
}

proof fn setting_aside_with_pair(odds: WaveOdds, bad: Int, good: Int, n: Int, r: Int) {
  require n >= 0
  claim bad * with_pair(odds, bad - 1, good, n, r) + good * with_pair(odds, bad, good - 1, n, r)
    == (bad + good - n) * with_pair(odds, bad, good, n, r)

  setting_aside(odds, bad, good, n, r)
  setting_aside(odds, bad, good, n, r - 1)
  setting_aside(odds, bad, good, n, r - 2)
}

// Draws a first car, and takes the weights of the rest from `rest`.
spec fn first_car(
  odds: WaveOdds,
  bad: Int,
  good: Int,
  r: Int,
  rest: fn(Int, Int, Int) -> Int,
) -> Int {
  bad * odds.affected.weigh(rest(bad - 1, good, r), rest(bad - 1, good, r - 1))
    + good * odds.unaffected.weigh(rest(bad, good - 1, r), rest(bad, good - 1, r - 1))
}

proof fn first_car_with_pair(odds: WaveOdds, bad: Int, good: Int, n: Int, r: Int) {
  require n > 0
  claim with_pair(odds, bad, good, n, r)
    == first_car(odds, bad, good, r, (b, g, k) => with_pair(odds, b, g, n - 1, k))
}

// That side splits by the first car just as Q does, a term at a time.
proof fn first_car_of_recurrence(odds: WaveOdds, bad: Int, good: Int, n: Int, r: Int) {
  require n > 0
  claim from_two_before(odds, bad, good, n, r)
    == first_car(odds, bad, good, r, (b, g, k) => from_two_before(odds, b, g, n - 1, k))

  prove first_car(
    odds,
    bad,
    good,
    r,
    (b, g, k) => (b - n + 1) * with_car(odds.affected, odds, b, g, n - 1, k),
  )
    == (bad - n) * with_car(odds.affected, odds, bad, good, n, r)
      + good * with_pair(odds, bad, good - 1, n - 1, r)
  prove first_car(
    odds,
    bad,
    good,
    r,
    (b, g, k) => (g - n + 1) * with_car(odds.unaffected, odds, b, g, n - 1, k),
  )
    == (good - n) * with_car(odds.unaffected, odds, bad, good, n, r)
      + bad * with_pair(odds, bad - 1, good, n - 1, r)
  prove first_car(
    odds,
    bad,
    good,
    r,
    (b, g, k) => (n - 1) * (b + g - n + 2) * with_pair(odds, b, g, n - 2, k),
  ) == (n - 1) * (bad + good - n + 1) * with_pair(odds, bad, good, n - 1, r) by {
    if n > 1 { first_car_with_pair(odds, bad, good, n - 1, r) }
  }

  setting_aside_with_pair(odds, bad, good, n - 1, r)
}

// The first recurrence, which `from_scratch` uses.
proof fn next_car(odds: WaveOdds, bad: Int, good: Int, n: Int, r: Int) {
  require n >= 0
  decreases n
  claim car_by_car(odds, bad, good, n + 1, r) == from_two_before(odds, bad, good, n, r)

  if n > 0 {
    next_car(odds, bad - 1, good, n - 1, r)
    next_car(odds, bad - 1, good, n - 1, r - 1)
    next_car(odds, bad, good - 1, n - 1, r)
    next_car(odds, bad, good - 1, n - 1, r - 1)
    first_car_of_recurrence(odds, bad, good, n, r)
  }
}

// The second recurrence, which `fold_next_term` uses.
proof fn next_affected(odds: WaveOdds, bad: Int, good: Int, n: Int, r: Int) {
  require n >= 0
  decreases n
  claim good * with_car(odds.unaffected, odds, bad + 1, good - 1, n, r)
    == (n - bad) * with_car(odds.affected, odds, bad, good, n, r)
      + (good - n) * with_car(odds.unaffected, odds, bad, good, n, r)
      + bad * with_car(odds.affected, odds, bad - 1, good + 1, n, r)

  if n > 0 {
    next_affected(odds, bad - 1, good, n - 1, r)
    next_affected(odds, bad - 1, good, n - 1, r - 1)
    next_affected(odds, bad, good - 1, n - 1, r)
    next_affected(odds, bad, good - 1, n - 1, r - 1)
  }
}

// ## From the weights of Q to the code's tallies

// `tally` is Q(affected, cars).
spec fn Draws.is_q(self, tally: Tally, affected: Int, cars: Int) -> Bool {
  tally.halt_at == @halt_at and every reports in 0..@halt_at {
    tally.weight(reports) == car_by_car(@draw.odds, affected, @pool_size - affected, cars, reports)
  }
}

// `tally` is `affected` times a, plus `unaffected` times u.
spec fn Draws.is_weighted_sum(self, tally: Tally, affected: Int, unaffected: Int) -> Bool {
  tally.halt_at == @halt_at
    and tally.has_at_most(1)
    and tally.weight(0)
      == affected * @affected_car.weight(0) + unaffected * @unaffected_car.weight(0)
    and tally.weight(1)
      == affected * @affected_car.weight(1) + unaffected * @unaffected_car.weight(1)
}

// The weight of `reports` in `linear` times the term that `tally` would make.
spec fn Draws.term_times(self, tally: Tally, linear: Tally, affected: Int, reports: Int) -> Int {
  linear.times_linear(
    term_weight(@draw, tally, affected, @pool_size, reports),
    term_weight(@draw, tally, affected, @pool_size, reports - 1),
  )
}

// One step of `from_scratch` is the first recurrence.
proof fn Draws.gives_next_q(
  self,
  bad: Int,
  n: Int,
  linear: Tally,
  current: Tally,
  pairs: Tally,
  previous: Tally,
  next: Tally,
) {
  require n > 0, @is_q(current, bad, n), @is_q(previous, bad, n - 1)
  require @is_weighted_sum(linear, bad - n, @pool_size - bad - n)
  require pairs.halt_at == next.halt_at == @halt_at
  require every r in 0..@halt_at {
    pairs.weight(r)
      == @unaffected_car.times_linear(@affected_car.weight(r), @affected_car.weight(r - 1)) * n
        * (@pool_size - n + 1)
  }

  require every r in 0..@halt_at {
    next.weight(r)
      == linear.times(theirs => current.weight(theirs), r)
        + pairs.times(theirs => previous.weight(theirs), r)
  }

  claim @is_q(next, bad, n + 1)

  short_times(linear, current)
  spec odds = @draw.odds
  spec good = @pool_size - bad
  prove every r in 0..@halt_at { next.weight(r) == car_by_car(odds, bad, good, n + 1, r) } by {
    next_car(odds, bad, good, n, r)
    prove linear.times(theirs => current.weight(theirs), r)
      == (bad - n) * with_car(odds.affected, odds, bad, good, n, r)
        + (good - n) * with_car(odds.unaffected, odds, bad, good, n, r)
    @pairs_times_q(pairs, previous, n * (@pool_size - n + 1), bad, n - 1, r)
  }
}

// Adding a product to a tally adds the same product to its term.
proof fn Draws.product_term(
  self,
  total: Tally,
  added: Tally,
  base: Tally,
  linear: Tally,
  bad: Int,
  r: Int,
) {
  require total.halt_at == added.halt_at == base.halt_at == @halt_at, r < @halt_at
  require every own in 0..@halt_at {
    total.weight(own)
      == added.weight(own) + linear.times_linear(base.weight(own), base.weight(own - 1))
  }

  claim term_weight(@draw, total, bad, @pool_size, r)
    == term_weight(@draw, added, bad, @pool_size, r) + @term_times(base, linear, bad, r)

  distributes(
    total,
    added,
    base,
    linear,
    drawn => car_by_car(@draw.odds, bad, @pool_size - bad, @draw.cars, drawn),
    @halt_at,
    r,
  )
}

spec fn terms_with(
  draw: Draw,
  car: Odds,
  tally: Tally,
  bad: Int,
  pool_size: Int,
  terms: Int,
  r: Int,
) -> Int {
  car.weigh(
    tally.terms_times(
      terms,
      drawn => car_by_car(draw.odds, bad, pool_size - bad, draw.cars, drawn),
      r,
    ),
    tally.terms_times(
      terms,
      drawn => car_by_car(draw.odds, bad, pool_size - bad, draw.cars, drawn),
      r - 1,
    ),
  )
}

// The second recurrence still holds when each Q is multiplied by `tally`.
proof fn next_affected_term(
  draw: Draw,
  tally: Tally,
  pool_size: Int,
  bad: Int,
  terms: Int,
  r: Int,
) {
  require terms >= 0
  decreases terms

  spec good = pool_size - bad
  claim good * terms_with(draw, draw.odds.unaffected, tally, bad + 1, pool_size, terms, r)
    == (draw.cars - bad) * terms_with(draw, draw.odds.affected, tally, bad, pool_size, terms, r)
      + (good - draw.cars) * terms_with(draw, draw.odds.unaffected, tally, bad, pool_size, terms, r)
      + bad * terms_with(draw, draw.odds.affected, tally, bad - 1, pool_size, terms, r)

  if terms > 0 {
    next_affected_term(draw, tally, pool_size, bad, terms - 1, r)
    next_affected(draw.odds, bad, good, draw.cars, r - terms + 1)
  }
}

// So the two terms that a fold adds make up for the one that it removes.
proof fn Draws.fold_keeps_term(
  self,
  top: Tally,
  quotient: Tally,
  divisor: Tally,
  same: Tally,
  lower: Tally,
  bad: Int,
  r: Int,
) {
  spec good = @pool_size - bad

  require top.halt_at == quotient.halt_at == @halt_at, 0 <= r < @halt_at
  require @is_weighted_sum(divisor, 0, good), @is_weighted_sum(lower, bad, 0)
  require @is_weighted_sum(same, @draw.cars - bad, good - @draw.cars)
  require every own in 0..@halt_at {
    top.weight(own) == divisor.times_linear(quotient.weight(own), quotient.weight(own - 1))
  }

  claim term_weight(@draw, top, bad + 1, @pool_size, r)
    == @term_times(quotient, same, bad, r) + @term_times(quotient, lower, bad - 1, r)

  @product_term(top, top.emptied(), quotient, divisor, bad + 1, r)
  @weighted_sum_term(quotient, divisor, 0, good, bad + 1, r)
  @weighted_sum_term(quotient, same, @draw.cars - bad, good - @draw.cars, bad, r)
  @weighted_sum_term(quotient, lower, bad, 0, bad - 1, r)
  next_affected_term(@draw, quotient, @pool_size, bad, @halt_at, r)
}

proof fn Draws.weighted_sum_term(
  self,
  tally: Tally,
  linear: Tally,
  a: Int,
  u: Int,
  bad: Int,
  r: Int,
) {
  require @is_weighted_sum(linear, a, u), tally.halt_at == @halt_at, 0 <= r < @halt_at
  claim @term_times(tally, linear, bad, r)
    == a * terms_with(@draw, @draw.odds.affected, tally, bad, @pool_size, @halt_at, r)
      + u * terms_with(@draw, @draw.odds.unaffected, tally, bad, @pool_size, @halt_at, r)
}

proof fn Draws.pairs_times_q(self, pairs: Tally, q: Tally, factor: Int, bad: Int, n: Int, r: Int) {
  require @is_q(q, bad, n), 0 <= r < @halt_at, pairs.halt_at == @halt_at
  require every own in 0..@halt_at {
    pairs.weight(own)
      == factor
        * @unaffected_car.times_linear(@affected_car.weight(own), @affected_car.weight(own - 1))
  }

  claim pairs.times(theirs => q.weight(theirs), r)
    == factor * with_pair(@draw.odds, bad, @pool_size - bad, n, r)

  spec (a, u) = (@draw.odds.affected, @draw.odds.unaffected)
  spec (q0, q1, q2) = (q.weight(r), q.weight(r - 1), q.weight(r - 2))
  prove pairs.weight(0) * q0 == factor * a.silent.value() * u.silent.value() * q0
  prove pairs.weight(1) * q1
    == factor * (a.silent.value() * u.heard.value() + a.heard.value() * u.silent.value()) * q1
  prove pairs.weight(2) * q2 == factor * a.heard.value() * u.heard.value() * q2
  short_times(pairs, q)
}
