// Lemmas about products of tallies. Each is an induction on how many of the terms are added up.

part of tally

proof fn short_product(left: Tally, right: Tally, terms: Int, reports: Int) {
  require left.has_at_most(2), terms >= 0
  claim left.terms_times(terms, theirs => right.weight(theirs), reports)
    == (if terms > 0 { left.weight(0) * right.weight(reports) } else { 0 })
      + (if terms > 1 { left.weight(1) * right.weight(reports - 1) } else { 0 })
      + (if terms > 2 { left.weight(2) * right.weight(reports - 2) } else { 0 })

  if terms > 0 { short_product(left, right, terms - 1, reports) }
}

proof fn product_with_linear(left: Tally, right: Tally, terms: Int, reports: Int) {
  require right.has_at_most(1), terms >= 0, reports < right.halt_at
  claim left.terms_times(terms, theirs => right.weight(theirs), reports)
    == (if reports < terms { right.weight(0) * left.weight(reports) } else { 0 })
      + (if reports - 1 < terms { right.weight(1) * left.weight(reports - 1) } else { 0 })

  if terms > 0 { product_with_linear(left, right, terms - 1, reports) }
}

// If `total` is `added + base * linear`, then its product with `other` is made up in the same way.
pub proof fn distributes(
  total: Tally,
  added: Tally,
  base: Tally,
  linear: Tally,
  other: fn(Int) -> Int,
  terms: Int,
  reports: Int,
) {
  require terms >= 0
  require every own in 0..terms {
    total.weight(own)
      == added.weight(own) + linear.times_linear(base.weight(own), base.weight(own - 1))
  }

  decreases terms
  claim total.terms_times(terms, other, reports)
    == added.terms_times(terms, other, reports) + linear.times_linear(
      base.terms_times(terms, other, reports),
      base.terms_times(terms - 1, other, reports - 1),
    )

  if terms > 0 {
    distributes(total, added, base, linear, other, terms - 1, reports)
    spec last = terms - 1
    prove total.weight(last)
      == added.weight(last) + linear.times_linear(base.weight(last), base.weight(last - 1))
  }
}

pub proof fn short_times(short: Tally, right: Tally) {
  require short.has_at_most(2)
  claim every reports in 0..short.halt_at {
    short.times(theirs => right.weight(theirs), reports)
      == short.times_linear(right.weight(reports), right.weight(reports - 1))
        + short.weight(2) * right.weight(reports - 2)
  } by {
    short_product(short, right, short.halt_at, reports)
  }
}

pub proof fn times_linear(left: Tally, linear: Tally) {
  require linear.has_at_most(1), left.halt_at == linear.halt_at
  claim every reports in 0..left.halt_at {
    left.times(theirs => linear.weight(theirs), reports)
      == linear.times_linear(left.weight(reports), left.weight(reports - 1))
  } by {
    product_with_linear(left, linear, left.halt_at, reports)
  }
}

pub spec fn Tally.emptied(self) -> Tally {
  claim result.halt_at == @halt_at and every own in 0..@halt_at { result.weight(own) == 0 }

  Tally { halt_at: @halt_at, weights: [] }
}
