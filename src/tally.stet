// The weight of each number of reports that's too small to halt a rollout.
//
// A tally is a polynomial whose rth coefficient is the weight of exactly r reports, so multiplying
// two tallies gives that of their reports together. Counts from `halt_at` up are dropped, since
// more reports can't undo a halt. Weights are whole numbers, and their owner keeps the denominator.

part proofs/tally

import big { Integer, Nat }
import ./fraction { divide_exactly, nat }
import ./plan { Positive }
import ./reporting { Odds }

// The weights past the end of the list are zero.
pub type Tally { pub readonly halt_at: Positive, weights: List<Integer> }
  claim @weights.size <= @halt_at

pub spec fn Tally.weight(self, reports: Int) -> Int {
  claim if reports < 0 or reports >= @halt_at { result == 0 }

  weight_in(@weights, reports)
}

spec fn weight_in(weights: [Integer], reports: Int) -> Int {
  if 0 <= reports < weights.size { weights[reports].value() } else { 0 }
}

// None of its weights is negative. Only a last draw's recurrences use tallies that aren't proper.
pub spec fn Tally.is_proper(self) -> Bool {
  every reports in 0..@halt_at { @weight(reports) >= 0 }
}

pub spec fn Tally.sum(self) -> Int {
  claim if @is_proper() { result >= @weight(0) >= 0 } by {
    sum_grows(reports => @weight(reports), 1, @halt_at)
  }

  sum_below(@halt_at, reports => @weight(reports))
}

pub spec fn sum_below(limit: Int, weight: fn(Int) -> Int) -> Int {
  decreases limit

  if limit <= 0 { 0 } else { sum_below(limit - 1, weight) + weight(limit - 1) }
}

// It has no weight for any more reports than `most`. A linear tally, such as one car's, has at
// most 1.
pub spec fn Tally.has_at_most(self, most: Int) -> Bool {
  every reports in most + 1..@halt_at { @weight(reports) == 0 }
}

// A weight in a linear tally's product, from the other tally's for as many reports and for one
// fewer.
pub spec fn Tally.times_linear(self, as_many: Int, one_fewer: Int) -> Int {
  @weight(0) * as_many + @weight(1) * one_fewer
}

// The weight of `reports` in this tally's product with one whose weights are `other`.
pub spec fn Tally.times(self, other: fn(Int) -> Int, reports: Int) -> Int {
  @terms_times(@halt_at, other, reports)
}

// The same, from just this tally's first `terms` weights.
pub spec fn Tally.terms_times(self, terms: Int, other: fn(Int) -> Int, reports: Int) -> Int {
  decreases terms

  if terms <= 0 { return 0 }
  @terms_times(terms - 1, other, reports) + @weight(terms - 1) * other(reports - terms + 1)
}

pub fn Tally.zero(halt_at: Positive) -> Tally {
  claim result.halt_at == halt_at and every reports: Int { result.weight(reports) == 0 }
  claim result.sum() == 0

  Tally { halt_at, weights: [] }
}

pub fn Tally.constant(halt_at: Positive, weight: Nat) -> Tally {
  claim result.halt_at == halt_at
  claim every reports: Int {
    result.weight(reports) == if reports == 0 { weight.value() } else { 0 }
  }

  Tally { halt_at, weights: [weight.to_integer()] }
}

pub fn Tally.no_reports(halt_at: Positive) -> Tally {
  claim result.halt_at == halt_at and result.has_at_most(0) and result.weight(0) == 1
  claim result.is_proper() and result.sum() == 1

  Tally.constant(halt_at, nat(1))
}

pub spec fn Tally.is_one_car(self, halt_at: Int, odds: Odds) -> Bool {
  @halt_at == halt_at
    and @has_at_most(1)
    and @weight(0) == odds.silent.value()
    and (halt_at == 1 or @weight(1) == odds.heard.value())
}

pub fn Tally.one_car(halt_at: Positive, odds: Odds) -> Tally {
  claim result.is_one_car(halt_at, odds)
  claim result.is_proper() and result.sum() <= odds.total()

  var weights: List<Integer> = [odds.silent.to_integer()]
  if halt_at > 1 and not odds.heard.is_zero() { weights.push(odds.heard.to_integer()) }
  Tally { halt_at, weights }
}

pub fn Tally.scaled(self, factor: Int) -> Tally {
  claim result.halt_at == @halt_at
  claim every reports in 0..@halt_at { result.weight(reports) == @weight(reports) * factor }
  claim result.sum() == @sum() * factor by { scaled_sum(result, self, factor, @halt_at) }
  claim if @is_proper() and factor >= 0 { result.is_proper() }

  Tally { halt_at: @halt_at, weights: @weights.map(weight => weight.mul_int(factor)) }
}

pub fn Tally.add(edit self, take other: Tally) {
  require other.halt_at == @halt_at
  claim @halt_at == old @halt_at
  claim every reports in 0..@halt_at {
    @weight(reports) == (old self).weight(reports) + (old other).weight(reports)
  }

  claim @sum() == (old self).sum() + (old other).sum()

  for reports, weight in take other.weights {
    invariant every each in 0..@halt_at {
      @weight(each)
        == (old self).weight(each) + if each < reports { (old other).weight(each) } else { 0 }
    }

    @add_weight(reports, weight)
  }
}

// Adds the product of `left` and `right`.
pub fn Tally.add_product(edit self, left: Tally, right: Tally) {
  require left.halt_at == @halt_at
  claim @halt_at == old @halt_at
  claim every reports in 0..@halt_at {
    @weight(reports)
      == (old self).weight(reports) + left.times(theirs => right.weight(theirs), reports)
  }

  claim if (old self).is_proper() and left.is_proper() and right.is_proper() {
    @is_proper() and @sum() <= (old self).sum() + left.sum() * right.sum()
  } by {
    added_product_is_bounded(self, old self, left, right)
  }

  for left_reports, left_weight in left.weights {
    invariant every reports in 0..@halt_at {
      @weight(reports)
        == (old self).weight(reports)
          + left.terms_times(left_reports, theirs => right.weight(theirs), reports)
    }

    spec before = self
    for right_reports, right_weight in right.weights.first_items(@halt_at - left_reports) {
      invariant every reports in 0..@halt_at {
        @weight(reports)
          == before.weight(reports)
            + if reports - left_reports < right_reports {
              left.weight(left_reports) * right.weight(reports - left_reports)
            } else {
              0
            }
      }

      @add_weight(left_reports + right_reports, left_weight.mul(right_weight))
    }
  }
}

fn Tally.add_weight(edit self, reports: Size, take weight: Integer) {
  require reports <= @weights.size, reports < @halt_at
  claim @halt_at == old @halt_at and @weights.size == max(old @weights.size, reports + 1)
  claim every each in 0..@halt_at {
    @weight(each)
      == (old self).weight(each) + if each == reports { (old weight).value() } else { 0 }
  }

  if reports == @weights.size { return @weights.push(weight) }
  @weights[reports] = @weights[reports].add(weight)
}

pub fn Tally.mul(self, other: Tally) -> Tally {
  claim result.halt_at == @halt_at
  claim every reports in 0..@halt_at {
    result.weight(reports) == @times(theirs => other.weight(theirs), reports)
  }

  claim result.weight(0) == @weight(0) * other.weight(0)
  claim if @is_proper() and other.is_proper() {
    result.is_proper() and result.sum() <= @sum() * other.sum()
  }

  var product = Tally.zero(@halt_at)
  product.add_product(self, other)
  product
}

// Returns the tally that gives this one when it's multiplied by `factor`. Its weights have to come
// out whole, and the factor's weight for no reports mustn't be zero.
pub fn Tally.divided_by(self, factor: Tally) -> Tally {
  claim result.halt_at == @halt_at and factor.weight(0) != 0
  claim if factor.has_at_most(1) {
    every reports in 0..@halt_at {
      @weight(reports) == factor.times_linear(result.weight(reports), result.weight(reports - 1))
    }
  }

  var quotient = List<Integer>()
  for reports in 0..@halt_at {
    invariant quotient.size == reports and (reports == 0 or factor.weight(0) != 0)
    invariant if factor.has_at_most(1) {
      every done in 0..reports {
        @weight(done)
          == factor.times_linear(weight_in(quotient, done), weight_in(quotient, done - 1))
      }
    }

    var rest = if reports < @weights.size { @weights[reports] } else { Integer.from_int(0) }
    for own in 1..min(factor.weights.size, reports + 1) {
      invariant if factor.has_at_most(1) {
        rest.value()
          == @weight(reports)
            - if own > 1 { factor.weight(1) * weight_in(quotient, reports - 1) } else { 0 }
      }

      rest = rest.sub(factor.weights[own].mul(quotient[reports - own]))
    }

    magnitude = divide_exactly(rest.magnitude, factor.weights[0].magnitude)
    quotient.push(
      Integer.from_sign_and_magnitude(rest.negative != factor.weights[0].negative, magnitude)
    )
  }

  Tally { halt_at: @halt_at, weights: quotient }
}

// Returns the weight of there being too few reports to halt.
pub fn Tally.total(self) -> Nat {
  claim result.value() == @sum()

  var total = Integer.from_int(0)
  for at, weight in @weights {
    invariant total.value() == sum_below(at, reports => @weight(reports))

    total = total.add(weight)
  }

  if total.negative { panic("a chance isn't negative") }
  total.magnitude
}
