// A draw's weights aren't negative, and total no more than the ways in which it can fall. The names
// are those of proofs/last_draw.stet.

part of last_draw

// The weight of all the ways to draw `n` of `size` cars in order, where each car's odds total
// `each`.
pub spec fn ways(each: Int, size: Int, n: Int) -> Int {
  decreases n
  claim if each >= 0 and size >= 0 { result >= 0 }

  if n <= 0 { 1 } else { each * size * ways(each, size - 1, n - 1) }
}

pub proof fn ways_with_one_more(each: Int, size: Int, n: Int) {
  require n >= 0
  decreases n
  claim ways(each, size, n + 1) == ways(each, size, n) * each * (size - n)
  claim size * ways(each, size - 1, n) == ways(each, size, n) * (size - n)

  if n > 0 { ways_with_one_more(each, size - 1, n - 1) }
}

proof fn q_is_proper(odds: WaveOdds, bad: Int, good: Int, n: Int, r: Int) {
  require bad >= 0, good >= 0
  decreases n
  claim car_by_car(odds, bad, good, n, r) >= 0

  if n > 0 and bad > 0 {
    q_is_proper(odds, bad - 1, good, n - 1, r)
    q_is_proper(odds, bad - 1, good, n - 1, r - 1)
  }

  if n > 0 and good > 0 {
    q_is_proper(odds, bad, good - 1, n - 1, r)
    q_is_proper(odds, bad, good - 1, n - 1, r - 1)
  }
}

// The weight of fewer than `r` reports.
spec fn q_below(odds: WaveOdds, bad: Int, good: Int, n: Int, r: Int) -> Int {
  sum_below(r, fewer => car_by_car(odds, bad, good, n, fewer))
}

proof fn first_car_of_q_below(odds: WaveOdds, bad: Int, good: Int, n: Int, r: Int) {
  require n > 0
  decreases r
  claim q_below(odds, bad, good, n, r)
    == first_car(odds, bad, good, r, (b, g, k) => q_below(odds, b, g, n - 1, k))

  if r > 0 { first_car_of_q_below(odds, bad, good, n, r - 1) }
}

proof fn q_is_bounded(odds: WaveOdds, bad: Int, good: Int, n: Int, r: Int) {
  require bad >= 0, good >= 0
  decreases n
  claim q_below(odds, bad, good, n, r) <= ways(odds.affected.total(), bad + good, n)

  if n > 0 {
    first_car_of_q_below(odds, bad, good, n, r)
    spec most = odds.affected.total() * ways(odds.affected.total(), bad + good - 1, n - 1)
    prove bad * odds.affected.weigh(
      q_below(odds, bad - 1, good, n - 1, r),
      q_below(odds, bad - 1, good, n - 1, r - 1),
    ) <= bad * most by {
      if bad > 0 {
        q_is_bounded(odds, bad - 1, good, n - 1, r)
        q_is_bounded(odds, bad - 1, good, n - 1, r - 1)
      }
    }

    prove good * odds.unaffected.weigh(
      q_below(odds, bad, good - 1, n - 1, r),
      q_below(odds, bad, good - 1, n - 1, r - 1),
    ) <= good * most by {
      if good > 0 {
        q_is_bounded(odds, bad, good - 1, n - 1, r)
        q_is_bounded(odds, bad, good - 1, n - 1, r - 1)
      }
    }
  } else {
    no_cars_drawn(odds, bad, good, n, r)
  }
}

proof fn no_cars_drawn(odds: WaveOdds, bad: Int, good: Int, n: Int, r: Int) {
  require n <= 0
  claim q_below(odds, bad, good, n, r) == Int(r > 0)
}

proof fn term_is_bounded(draw: Draw, tally: Tally, bad: Int, size: Int) {
  require tally.is_proper(), 0 <= bad <= size
  claim every r in 0..tally.halt_at { term_weight(draw, tally, bad, size, r) >= 0 }
  claim sum_below(tally.halt_at, r => term_weight(draw, tally, bad, size, r))
    <= tally.sum() * ways_from(draw, size)

  prove every r in 0..tally.halt_at {
    car_by_car(draw.odds, bad, size - bad, draw.cars, r) >= 0
  } by {
    q_is_proper(draw.odds, bad, size - bad, draw.cars, r)
  }

  product_is_bounded(
    tally,
    r => car_by_car(draw.odds, bad, size - bad, draw.cars, r),
    tally.halt_at,
  )
  q_is_bounded(draw.odds, bad, size - bad, draw.cars, tally.halt_at)
  prove sum_below(tally.halt_at, r => term_weight(draw, tally, bad, size, r)) == sum_below(
    tally.halt_at,
    r => tally.terms_times(
      tally.halt_at,
      k => car_by_car(draw.odds, bad, size - bad, draw.cars, k),
      r,
    ),
  )
}

pub spec fn ways_from(draw: Draw, size: Int) -> Int {
  ways(draw.odds.affected.total(), size, draw.cars)
}

proof fn terms_are_bounded(draw: Draw, terms: [MapEntry<Int, Tally>], size: Int, halt_at: Int) {
  require every term in terms {
    0 <= term.key <= size and term.value.halt_at == halt_at and term.value.is_proper()
  }

  claim every r in 0..halt_at {
    terms.sum(term => term_weight(draw, term.value, term.key, size, r)) >= 0
  }

  claim sum_below(halt_at, r => terms.sum(term => term_weight(draw, term.value, term.key, size, r)))
    <= terms.sum(term => term.value.sum()) * ways_from(draw, size)

  if terms.last() is some(last) {
    earlier = terms[..terms.size - 1]
    terms_are_bounded(draw, earlier, size, halt_at)
    term_is_bounded(draw, last.value, last.key, size)
  }
}

// Each of the tallies is proper, and is for a number of affected cars that `size` cars could have.
pub spec fn are_proper(by_affected: Map<Int, Tally>, size: Int, halt_at: Int) -> Bool {
  every affected, tally in by_affected {
    0 <= affected <= size and tally.halt_at == halt_at and tally.is_proper()
  }
}

pub spec fn total_weight(by_affected: Map<Int, Tally>) -> Int {
  by_affected.entry_list().sum(term => term.value.sum())
}

pub proof fn draw_is_bounded(draw: Draw, before: Map<Int, Tally>, size: Int, after: Tally) {
  require are_proper(before, size, after.halt_at)
  require every r in 0..after.halt_at { after.weight(r) == sum_of_terms(draw, before, size, r) }
  claim after.is_proper() and after.sum() <= total_weight(before) * ways_from(draw, size)

  terms_are_bounded(draw, before.entry_list(), size, after.halt_at)
  prove after.sum() == sum_below(
    after.halt_at,
    r => before.entry_list().sum(term => term_weight(draw, term.value, term.key, size, r)),
  )
}
