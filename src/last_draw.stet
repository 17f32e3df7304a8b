// Tallies a pool's last draw without tracking how many affected cars it leaves.
//
// Drawing car by car takes a step for each car and each number of affected cars that may be left,
// and the last wave is usually the largest by far. The two recurrences here, which are those of
// the Krawtchouk polynomials, take just a step for each car and a step for each such number.
//
// In both, `a` and `u` are the tallies of one affected and one unaffected car, and Q(A, n) is the
// tally of n cars drawn from A affected and U unaffected ones. It's n! times the coefficient of t^n
// in (1 + at)^A (1 + ut)^U, and they follow from differentiating that by t.

import ./fleet { Cars }
import ./plan { Positive }
import ./reporting { WaveOdds }
import ./tally { Tally }

pub data Draw { cars: Positive, odds: WaveOdds }

// Returns the sum over A of before[A] * Q(A, cars), for a pool of `pool_size` cars.
pub fn Draw.tally_after(
  self,
  before: Map<Int, Tally>,
  pool_size: Cars,
  halt_at: Positive,
) -> Tally {
  var total = Tally.zero(halt_at)
  counts = before.keys()
  fewest = counts.min() else return total
  most = counts.max() else return total
  draws = Draws {
    halt_at,
    pool_size,
    cars: @cars,
    affected_car: Tally.one_car(halt_at, @odds.affected),
    unaffected_car: Tally.one_car(halt_at, @odds.unaffected),
  }

  // The shortcut divides by `u`, which it can't if every unaffected car is heard from.
  has_shortcut = not @odds.unaffected.silent.is_zero()
  var previous = Tally.zero(halt_at), current = Tally.zero(halt_at)
  for affected in fewest..=most {
    next = if has_shortcut and affected - fewest >= 2 {
      draws.with_one_more_affected(affected - 1, previous, current)
    } else {
      draws.from_scratch(affected)
    }

    previous = replace(edit current, next)
    if before.get(affected) is some(tally) { total.add_product(tally, current) }
  }

  total
}

type Draws {
  halt_at: Positive,
  pool_size: Cars,
  cars: Positive,
  affected_car: Tally,
  unaffected_car: Tally,
}

// Q(A, n + 1) = ((A - n) a + (U - n) u) Q(A, n) + n (A + U - n + 1) a u Q(A, n - 1)
fn Draws.from_scratch(self, affected: Cars) -> Tally {
  unaffected = @pool_size - affected
  one_of_each = @affected_car.mul(@unaffected_car)
  var previous = Tally.zero(@halt_at), current = Tally.no_reports(@halt_at)
  for drawn in 0..@cars {
    var next = @mixture(affected - drawn, unaffected - drawn).mul(current)
    next.add_product(one_of_each.scaled(drawn).scaled(@pool_size - (drawn - 1)), previous)
    previous = replace(edit current, next)
  }

  current
}

// U u Q(A + 1, n) = ((n - A) a + (U - n) u) Q(A, n) + A a Q(A - 1, n)
fn Draws.with_one_more_affected(self, affected: Cars, previous: Tally, current: Tally) -> Tally {
  unaffected = @pool_size - affected
  var multiple = @mixture(@cars - affected, unaffected - @cars).mul(current)
  multiple.add_product(@affected_car.scaled(affected), previous)
  multiple.divided_by(@unaffected_car.scaled(unaffected))
}

fn Draws.mixture(self, affected: Int, unaffected: Int) -> Tally {
  var mixture = @affected_car.scaled(affected)
  mixture.add(@unaffected_car.scaled(unaffected))
  mixture
}
