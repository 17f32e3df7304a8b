// Lemmas about products and totals of tallies. Most are inductions on how many terms are added up.

part of tally

proof fn short_product(left: Tally, right: Tally, terms: Int, reports: Int) {
  require left.has_at_most(2), terms >= 0
  claim left.terms_times(terms, theirs => right.weight(theirs), reports)
    == (if terms > 0 { left.weight(0) * right.weight(reports) } else { 0 })
      + (if terms > 1 { left.weight(1) * right.weight(reports - 1) } else { 0 })
      + (if terms > 2 { left.weight(2) * right.weight(reports - 2) } else { 0 })

  if terms > 0 { short_product(left, right, terms - 1, reports) }
}

proof fn product_with_linear(left: Tally, right: Tally, terms: Int, reports: Int) {
  require right.has_at_most(1), terms >= 0, reports < right.halt_at
  claim left.terms_times(terms, theirs => right.weight(theirs), reports)
    == (if reports < terms { right.weight(0) * left.weight(reports) } else { 0 })
      + (if reports - 1 < terms { right.weight(1) * left.weight(reports - 1) } else { 0 })

  if terms > 0 { product_with_linear(left, right, terms - 1, reports) }
}

// If `total` is `added + base * linear`, then its product with `other` is made up in the same way.
pub proof fn distributes(
  total: Tally,
  added: Tally,
  base: Tally,
  linear: Tally,
  other: fn(Int) -> Int,
  terms: Int,
  reports: Int,
) {
  require terms >= 0
  require every own in 0..terms {
    total.weight(own)
      == added.weight(own) + linear.times_linear(base.weight(own), base.weight(own - 1))
  }

  decreases terms
  claim total.terms_times(terms, other, reports)
    == added.terms_times(terms, other, reports) + linear.times_linear(
      base.terms_times(terms, other, reports),
      base.terms_times(terms - 1, other, reports - 1),
    )

  if terms > 0 {
    distributes(total, added, base, linear, other, terms - 1, reports)
    spec last = terms - 1
    prove total.weight(last)
      == added.weight(last) + linear.times_linear(base.weight(last), base.weight(last - 1))
  }
}

pub proof fn short_times(short: Tally, right: Tally) {
  require short.has_at_most(2)
  claim every reports in 0..short.halt_at {
    short.times(theirs => right.weight(theirs), reports)
      == short.times_linear(right.weight(reports), right.weight(reports - 1))
        + short.weight(2) * right.weight(reports - 2)
  } by {
    short_product(short, right, short.halt_at, reports)
  }
}

pub proof fn times_linear(left: Tally, linear: Tally) {
  require linear.has_at_most(1), left.halt_at == linear.halt_at
  claim every reports in 0..left.halt_at {
    left.times(theirs => linear.weight(theirs), reports)
      == linear.times_linear(left.weight(reports), left.weight(reports - 1))
  } by {
    product_with_linear(left, linear, left.halt_at, reports)
  }
}

pub spec fn Tally.emptied(self) -> Tally {
  claim result.halt_at == @halt_at and every own in 0..@halt_at { result.weight(own) == 0 }

  Tally { halt_at: @halt_at, weights: [] }
}

// ## Bounds on totals

// A sum of weights that aren't negative only grows, and stops growing where they end.
pub proof fn sum_grows(weight: fn(Int) -> Int, fewer: Int, more: Int) {
  require fewer <= more, every reports in 0..more { weight(reports) >= 0 }
  decreases more
  claim 0 <= sum_below(fewer, weight) <= sum_below(more, weight)

  if more > 0 { sum_grows(weight, min(fewer, more - 1), more - 1) }
}

proof fn sum_ends(tally: Tally, limit: Int) {
  require tally.is_proper()
  decreases limit
  claim sum_below(limit, reports => tally.weight(reports)) <= tally.sum()

  if limit > tally.halt_at { sum_ends(tally, limit - 1) }
}

proof fn one_more_term(left: Tally, right: fn(Int) -> Int, last: Int, limit: Int) {
  require last >= 0, every reports in -last..0 { right(reports) == 0 }
  decreases limit
  claim sum_below(limit, reports => left.terms_times(last + 1, right, reports))
    == sum_below(limit, reports => left.terms_times(last, right, reports))
      + left.weight(last) * sum_below(limit - last, right)

  if limit > 0 { one_more_term(left, right, last, limit - 1) }
}

// A product's weights total at most the product of the totals, since some of them are dropped.
pub proof fn product_is_bounded(left: Tally, right: fn(Int) -> Int, terms: Int) {
  require left.is_proper(), 0 <= terms <= left.halt_at
  require every reports in -left.halt_at..0 { right(reports) == 0 }
  require every reports in 0..left.halt_at { right(reports) >= 0 }
  decreases terms
  claim every reports in 0..left.halt_at { left.terms_times(terms, right, reports) >= 0 }
  claim sum_below(left.halt_at, reports => left.terms_times(terms, right, reports))
    <= sum_below(terms, own => left.weight(own)) * sum_below(left.halt_at, right)

  if terms > 0 {
    product_is_bounded(left, right, terms - 1)
    one_more_term(left, right, terms - 1, left.halt_at)
    sum_grows(right, left.halt_at - terms + 1, left.halt_at)
  }
}

proof fn added_product_is_bounded(total: Tally, added: Tally, left: Tally, right: Tally) {
  require added.is_proper(), left.is_proper(), right.is_proper()
  require total.halt_at == added.halt_at == left.halt_at
  require every reports in 0..total.halt_at {
    total.weight(reports)
      == added.weight(reports) + left.times(theirs => right.weight(theirs), reports)
  }

  claim total.is_proper() and total.sum() <= added.sum() + left.sum() * right.sum()

  product_is_bounded(left, theirs => right.weight(theirs), left.halt_at)
  sum_ends(right, left.halt_at)
  prove total.sum()
    == added.sum() + sum_below(
      total.halt_at,
      reports => left.terms_times(left.halt_at, theirs => right.weight(theirs), reports),
    )
}

proof fn scaled_sum(scaled: Tally, tally: Tally, factor: Int, limit: Int) {
  require every reports in 0..limit { scaled.weight(reports) == tally.weight(reports) * factor }
  decreases limit
  claim sum_below(limit, reports => scaled.weight(reports))
    == sum_below(limit, reports => tally.weight(reports)) * factor

  if limit > 0 { scaled_sum(scaled, tally, factor, limit - 1) }
}
