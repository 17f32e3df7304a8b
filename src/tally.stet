// The weight of each number of reports that's too small to halt a rollout.
//
// A tally is a polynomial whose rth coefficient is the weight of exactly r reports, so multiplying
// two tallies gives that of their reports together. Counts from `halt_at` up are dropped, since
// more reports can't undo a halt. Weights are whole numbers, and their owner keeps the denominator.

import big { Integer, Nat }
import ./fraction { divide_exactly, nat }
import ./plan { Positive }
import ./reporting { Odds }

// The weights past the end of the list are zero.
pub type Tally { halt_at: Positive, weights: List<Integer> }

pub fn Tally.zero(halt_at: Positive) -> Tally { Tally { halt_at, weights: [] } }

pub fn Tally.constant(halt_at: Positive, weight: Nat) -> Tally {
  Tally { halt_at, weights: [weight.to_integer()] }
}

pub fn Tally.no_reports(halt_at: Positive) -> Tally { Tally.constant(halt_at, nat(1)) }

pub fn Tally.one_car(halt_at: Positive, odds: Odds) -> Tally {
  var weights: List<Integer> = [odds.silent.to_integer()]
  if halt_at > 1 and not odds.heard.is_zero() { weights.push(odds.heard.to_integer()) }
  Tally { halt_at, weights }
}

pub fn Tally.scaled(self, factor: Int) -> Tally {
  Tally { halt_at: @halt_at, weights: @weights.map(weight => weight.mul_int(factor)) }
}

pub fn Tally.add(edit self, take other: Tally) {
  for reports, weight in take other.weights { @add_weight(reports, weight) }
}

// Adds the product of `left` and `right`.
pub fn Tally.add_product(edit self, left: Tally, right: Tally) {
  for left_reports, left_weight in left.weights {
    for right_reports, right_weight in right.weights.first_items(@halt_at - left_reports) {
      @add_weight(left_reports + right_reports, left_weight.mul(right_weight))
    }
  }
}

fn Tally.add_weight(edit self, reports: Size, take weight: Integer) {
  require reports <= @weights.size

  if reports == @weights.size { return @weights.push(weight) }
  @weights[reports] = @weights[reports].add(weight)
}

pub fn Tally.mul(self, other: Tally) -> Tally {
  var product = Tally.zero(@halt_at)
  product.add_product(self, other)
  product
}

// Returns the tally that gives this one when it's multiplied by `factor`. Its weights have to come
// out whole, and the factor's weight for no reports mustn't be zero.
pub fn Tally.divided_by(self, factor: Tally) -> Tally {
  var quotient = List<Integer>()
  for reports in 0..@halt_at {
    var rest = if reports < @weights.size { @weights[reports] } else { Integer.from_int(0) }
    for own in 1..min(factor.weights.size, reports + 1) {
      rest = rest.sub(factor.weights[own].mul(quotient[reports - own]))
    }

    magnitude = divide_exactly(rest.magnitude, factor.weights[0].magnitude)
    quotient.push(
      Integer.from_sign_and_magnitude(rest.negative != factor.weights[0].negative, magnitude)
    )
  }

  Tally { halt_at: @halt_at, weights: quotient }
}

// Returns the weight of there being too few reports to halt.
pub fn Tally.total(self) -> Nat {
  var total = Integer.from_int(0)
  for weight in @weights { total = total.add(weight) }
  if total.negative { panic("a chance isn't negative") }
  total.magnitude
}
