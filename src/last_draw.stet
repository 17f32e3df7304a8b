// Tallies a pool's last draw without tracking how many affected cars it leaves.
//
// Drawing car by car takes a step for each car and each number of affected cars that may be left,
// and the last wave is usually the largest by far. The two recurrences here, which are those of
// the Krawtchouk polynomials, take just a step for each car and a step for each such number.
//
// In both, `a` and `u` are the tallies of one affected and one unaffected car, and Q(A, n) is the
// tally of n cars drawn from A affected and U unaffected ones. It's n! times the coefficient of t^n
// in (1 + at)^A (1 + ut)^U, and they follow from differentiating that by t.

import ./fleet { Cars }
import ./fraction { nat }
import ./plan { Positive }
import ./reporting { WaveOdds }
import ./tally { Tally }

pub data Draw { cars: Positive, odds: WaveOdds }

// Returns the sum over A of before[A] * Q(A, cars), for a pool of `pool_size` cars.
pub fn Draw.tally_after(
  self,
  before: Map<Int, Tally>,
  pool_size: Cars,
  halt_at: Positive,
) -> Tally {
  draws = Draws {
    halt_at,
    pool_size,
    cars: @cars,
    affected_car: Tally.one_car(halt_at, @odds.affected),
    unaffected_car: Tally.one_car(halt_at, @odds.unaffected),
  }

  // Folding divides by `u`, which it can't if every unaffected car is heard from.
  silent = @odds.unaffected.silent
  if before.size <= 2 or silent.is_zero() { return draws.sum_from_scratch(before) }

  // Fold the terms into the lowest two, so that only those need the huge numbers in a Q. Scaling
  // them first keeps every division exact: a fold divides by U, and by `u`, which costs a factor
  // of `silent` for each fold and one more for each count of reports.
  counts = before.keys().sorted()
  (lowest, highest) = (counts[0], counts[counts.size - 1])
  var scale = silent.pow(highest - lowest + halt_at)
  for affected in lowest + 1..highest { scale = scale.mul(nat(pool_size - affected)) }
  scaling = Tally.constant(halt_at, scale)

  var terms = Map<Int, Tally>()
  for affected, tally in before { terms[affected] = tally.mul(scaling) }
  for affected in reverse lowest + 1..highest { draws.fold_next_term(edit terms, affected) }
  draws.sum_from_scratch(terms).divided_by(scaling)
}

type Draws {
  halt_at: Positive,
  pool_size: Cars,
  cars: Positive,
  affected_car: Tally,
  unaffected_car: Tally,
}

fn Draws.sum_from_scratch(self, terms: Map<Int, Tally>) -> Tally {
  var total = Tally.zero(@halt_at)
  for affected, tally in terms { total.add_product(tally, @from_scratch(affected)) }
  total
}

// Q(A, n + 1) = ((A - n) a + (U - n) u) Q(A, n) + n (A + U - n + 1) a u Q(A, n - 1)
fn Draws.from_scratch(self, affected: Cars) -> Tally {
  unaffected = @pool_size - affected
  one_of_each = @affected_car.mul(@unaffected_car)
  var previous = Tally.no_reports(@halt_at), current = @mixture(affected, unaffected)
  for drawn in 1..@cars {
    var next = @mixture(affected - drawn, unaffected - drawn).mul(current)
    next.add_product(one_of_each.scaled(drawn).scaled(@pool_size - drawn + 1), previous)
    previous = replace(edit current, next)
  }

  current
}

// Replaces the term for A + 1 by terms for A and A - 1, leaving their sum as it was.
// U u Q(A + 1, n) = ((n - A) a + (U - n) u) Q(A, n) + A a Q(A - 1, n)
fn Draws.fold_next_term(self, edit terms: Map<Int, Tally>, affected: Cars) {
  unaffected = @pool_size - affected
  top = terms.swap_remove(affected + 1) else panic("terms are folded from the highest down")
  quotient = top.divided_by(@unaffected_car.scaled(unaffected))
  terms.get_or_insert(affected, Tally.zero(@halt_at))
    .add_product(quotient, @mixture(@cars - affected, unaffected - @cars))
  terms.get_or_insert(affected - 1, Tally.zero(@halt_at))
    .add_product(quotient, @affected_car.scaled(affected))
}

fn Draws.mixture(self, affected: Int, unaffected: Int) -> Tally {
  var mixture = @affected_car.scaled(affected)
  mixture.add(@unaffected_car.scaled(unaffected))
  mixture
}
