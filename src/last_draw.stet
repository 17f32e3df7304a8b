// Tallies a pool's last draw without tracking how many affected cars it leaves.
//
// Drawing car by car takes a step for each car and each number of affected cars that may be left,
// and the last wave is usually the largest by far. The two recurrences here, which are those of
// the Krawtchouk polynomials, take just a step for each car and a step for each such number.
//
// In both, `a` and `u` are the tallies of one affected and one unaffected car, and Q(A, n) is the
// tally of n cars drawn from A affected and U unaffected ones. It's n! times the coefficient of t^n
// in (1 + at)^A (1 + ut)^U, and they follow from differentiating that by t.

part proofs/last_draw, proofs/draw_bounds

import ./draw { Draw }
import ./fleet { Cars }
import ./fraction { nat }
import ./plan { Positive }
import ./reporting { Odds, WaveOdds }
import ./tally { Tally, distributes, product_is_bounded, short_times, sum_below, times_linear }

// The weight of `reports` in Q, straight from its meaning: the first car that's drawn is any one of
// the affected or unaffected cars, and the others are drawn from what it leaves.
pub spec fn car_by_car(
  odds: WaveOdds,
  affected: Int,
  unaffected: Int,
  cars: Int,
  reports: Int,
) -> Int {
  decreases cars
  claim if reports < 0 { result == 0 }

  if cars <= 0 { return Int(reports == 0) }
  affected * odds.affected.weigh(
    car_by_car(odds, affected - 1, unaffected, cars - 1, reports),
    car_by_car(odds, affected - 1, unaffected, cars - 1, reports - 1),
  )
    + unaffected * odds.unaffected.weigh(
      car_by_car(odds, affected, unaffected - 1, cars - 1, reports),
      car_by_car(odds, affected, unaffected - 1, cars - 1, reports - 1),
    )
}

// The weight of `reports` in `tally` times Q(affected, cars).
pub spec fn term_weight(
  draw: Draw,
  tally: Tally,
  affected: Int,
  pool_size: Int,
  reports: Int,
) -> Int {
  opaque

  claim if reports < 0 { result == 0 }
  claim if every own in 0..tally.halt_at { tally.weight(own) == 0 } { result == 0 }

  tally.times(
    drawn => car_by_car(draw.odds, affected, pool_size - affected, draw.cars, drawn),
    reports,
  )
}

pub spec fn sum_of_terms(draw: Draw, terms: Map<Int, Tally>, pool_size: Int, reports: Int) -> Int {
  terms.entry_list().sum(entry => term_weight(draw, entry.value, entry.key, pool_size, reports))
}

// Returns the sum over A of before[A] * Q(A, cars), for a pool of `pool_size` cars.
pub fn tally_after(
  draw: Draw,
  before: Map<Int, Tally>,
  pool_size: Cars,
  halt_at: Positive,
) -> Tally {
  require every _, tally in before { tally.halt_at == halt_at }
  claim result.halt_at == halt_at

  // The shortcuts give exactly what drawing car by car does.
  claim every reports in 0..halt_at {
    result.weight(reports) == sum_of_terms(draw, before, pool_size, reports)
  }

  draws = Draws {
    halt_at,
    pool_size,
    draw,
    affected_car: Tally.one_car(halt_at, draw.odds.affected),
    unaffected_car: Tally.one_car(halt_at, draw.odds.unaffected),
  }

  // Folding divides by `u`, which it can't if every unaffected car is heard from.
  silent = draw.odds.unaffected.silent
  if before.size <= 2 or silent.is_zero() { return draws.sum_from_scratch(before) }

  // Fold the terms into the lowest two, so that only those need the huge numbers in a Q. Scaling
  // them first keeps every division exact: a fold divides by U, and by `u`, which costs a factor
  // of `silent` for each fold and one more for each count of reports.
  counts = before.keys().sorted()
  (lowest, highest) = (counts[0], counts[counts.size - 1])
  var scale = silent.pow(highest - lowest + halt_at)
  for affected in lowest + 1..highest { scale = scale.mul(nat(pool_size - affected)) }
  scaling = Tally.constant(halt_at, scale)

  var terms = Map<Int, Tally>()
  for affected, tally in before {
    invariant every _, term in terms { term.halt_at == halt_at }
    invariant every reports in 0..halt_at {
      sum_of_terms(draw, terms, pool_size, reports)
        == scale.value() * (
          sum_of_terms(draw, before, pool_size, reports) - _rest.entry_list()
            .sum(entry => term_weight(draw, entry.value, entry.key, pool_size, reports))
        )
    }

    draws.add_term(edit terms, affected, tally, scaling)
  }

  for affected in reverse lowest + 1..highest {
    invariant every reports in 0..halt_at {
      sum_of_terms(draw, terms, pool_size, reports)
        == scale.value() * sum_of_terms(draw, before, pool_size, reports)
    }

    draws.fold_next_term(edit terms, affected)
  }

  draws.sum_from_scratch(terms).divided_by(scaling)
}

type Draws {
  halt_at: Positive,
  pool_size: Cars,
  draw: Draw,
  affected_car: Tally,
  unaffected_car: Tally,
}
  claim @affected_car.is_one_car(@halt_at, @draw.odds.affected)
  claim @unaffected_car.is_one_car(@halt_at, @draw.odds.unaffected)

fn Draws.sum_from_scratch(self, terms: Map<Int, Tally>) -> Tally {
  proved require every _, tally in terms { tally.halt_at == @halt_at }
  claim result.halt_at == @halt_at
  claim every reports in 0..@halt_at {
    result.weight(reports) == sum_of_terms(@draw, terms, @pool_size, reports)
  }

  var total = Tally.zero(@halt_at)
  for affected, tally in terms {
    drawn = @from_scratch(affected)
    prove every reports in 0..@halt_at {
      tally.times(theirs => drawn.weight(theirs), reports)
        == term_weight(@draw, tally, affected, @pool_size, reports)
    }

    total.add_product(tally, drawn)
  }

  total
}

// Q(A, n + 1) = ((A - n) a + (U - n) u) Q(A, n) + n (A + U - n + 1) a u Q(A, n - 1)
fn Draws.from_scratch(self, affected: Cars) -> Tally {
  claim @is_q(result, affected, @draw.cars)

  unaffected = @pool_size - affected
  one_of_each = @affected_car.mul(@unaffected_car)
  proof times_linear(@affected_car, @unaffected_car)
  var previous = Tally.no_reports(@halt_at), current = @weighted_sum(affected, unaffected)
  for drawn in 1..@draw.cars {
    invariant @is_q(previous, affected, drawn - 1) and @is_q(current, affected, drawn)

    linear = @weighted_sum(affected - drawn, unaffected - drawn)
    pairs = one_of_each.scaled(drawn).scaled(@pool_size - drawn + 1)
    var next = linear.mul(current)
    next.add_product(pairs, previous)
    prove @is_q(next, affected, drawn + 1) by {
      @gives_next_q(affected, drawn, linear, current, pairs, previous, next)
    }

    previous = replace(edit current, next)
  }

  current
}

// Replaces the term for A + 1 by terms for A and A - 1, leaving their sum as it was.
// U u Q(A + 1, n) = ((n - A) a + (U - n) u) Q(A, n) + A a Q(A - 1, n)
fn Draws.fold_next_term(self, edit terms: Map<Int, Tally>, affected: Cars) {
  proved require every _, tally in terms { tally.halt_at == @halt_at }
  claim every _, tally in terms { tally.halt_at == @halt_at }
  claim every reports in 0..@halt_at {
    sum_of_terms(@draw, terms, @pool_size, reports)
      == sum_of_terms(@draw, old terms, @pool_size, reports)
  }

  unaffected = @pool_size - affected
  top = terms.swap_remove(affected + 1) else panic("terms are folded from the highest down")
  divisor = @weighted_sum(0, unaffected)
  quotient = top.divided_by(divisor)
  same = @weighted_sum(@draw.cars - affected, unaffected - @draw.cars)
  lower = @weighted_sum(affected, 0)
  prove every reports in 0..@halt_at {
    term_weight(@draw, top, affected + 1, @pool_size, reports)
      == @term_times(quotient, same, affected, reports)
        + @term_times(quotient, lower, affected - 1, reports)
  } by {
    @fold_keeps_term(top, quotient, divisor, same, lower, affected, reports)
  }

  @add_term(edit terms, affected, quotient, same)
  @add_term(edit terms, affected - 1, quotient, lower)
}

// Adds `tally` times `linear` to the term for `affected`.
fn Draws.add_term(self, edit terms: Map<Int, Tally>, affected: Int, tally: Tally, linear: Tally) {
  proved require every _, term in terms { term.halt_at == @halt_at }
  proved require tally.halt_at == linear.halt_at == @halt_at, linear.has_at_most(1)
  claim every _, term in terms { term.halt_at == @halt_at }
  claim every reports in 0..@halt_at {
    sum_of_terms(@draw, terms, @pool_size, reports)
      == sum_of_terms(@draw, old terms, @pool_size, reports)
        + @term_times(tally, linear, affected, reports)
  }

  edit term = terms.get_or_insert(affected, Tally.zero(@halt_at))
  spec added = term
  term.add_product(tally, linear)
  proof times_linear(tally, linear)
  prove every reports in 0..@halt_at {
    term_weight(@draw, term, affected, @pool_size, reports)
      == term_weight(@draw, added, affected, @pool_size, reports)
        + @term_times(tally, linear, affected, reports)
  } by {
    @product_term(term, added, tally, linear, affected, reports)
  }
}

// Returns `affected` times a, plus `unaffected` times u.
fn Draws.weighted_sum(self, affected: Int, unaffected: Int) -> Tally {
  claim @is_weighted_sum(result, affected, unaffected)

  var sum = @affected_car.scaled(affected)
  sum.add(@unaffected_car.scaled(unaffected))
  sum
}
