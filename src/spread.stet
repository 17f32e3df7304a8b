// Lower bounds on the chances of the values that a count can take.
//
// Chances are only ever multiplied and added here, and always rounded down. So whatever is rounded
// away or left out, what remains is still a lower bound, and its shortfall from one says how much
// was lost. Nothing rests on an estimate of the error.

import ./fraction { Fraction, nat }
import ./reporting { Odds }

// A weight divided by `certain` is a chance.
pub const weight_bits = 62
pub const certain = 1 << weight_bits
pub type Weight = Int where 0 <= it <= certain

// Returns the chance's weight, rounded down.
pub fn weight_of(chance: Fraction) -> Weight {
  claim chance.is_between(result, result + 1, certain)

  scaled = chance.numerator.mul(nat(certain))
  division = scaled.div_rem(chance.denominator) else panic("a denominator isn't zero")
  Int(division.quotient.to_u64() else panic("a chance is at most one"))
}

// `weights[i]` is for a count of `first + i`, and other counts have no weight. The functions that
// take a `cap` treat any higher count as the cap, since more reports can't undo a halt.
pub data Spread { first: Int, weights: List<Weight> }

pub fn Spread.only(count: Int) -> Spread { Spread { first: count, weights: [certain] } }

// The reports from one car.
pub fn Spread.one_car(odds: Odds) -> Spread {
  Spread { first: 0, weights: [weight_of(odds.chance().opposite()), weight_of(odds.chance())] }
}

pub fn Spread.last(self) -> Int { @first + @weights.size - 1 }

pub fn Spread.weight(self, count: Int) -> Weight { @weights.get(count - @first) else 0 }

pub fn Spread.total(self) -> Weight { @weights.sum() }

pub fn Spread.weight_below(self, limit: Int) -> Weight {
  @weights.first_items(max(limit - @first, 0)).sum()
}

spec fn Spread.weight_at(self, count: Int) -> Int { weight_in(@weights, count - @first) }

spec fn weight_in(weights: [Weight], at: Int) -> Int {
  claim result >= 0

  if 0 <= at < weights.size { weights[at] } else { 0 }
}

spec fn given_to(count: Int, parts: [Part], cap: Int) -> Int {
  claim result >= 0

  parts.sum(part => part.weight * part.share_of(count, cap))
}

// The cap takes the weight of every higher count too.
spec fn Part.share_of(self, count: Int, cap: Int) -> Int {
  claim result >= 0

  if count > cap { return 0 }
  if count < cap { return @spread.weight_at(count - @shift) }
  @spread.weights[min(max(cap - @shift - @spread.first, 0), @spread.weights.size)..].sum()
}

// With this `weight`, a count is `shift` more than one from `spread`.
pub data Part { weight: Weight, shift: Int, spread: read Spread }

// Returns the spread of a count that comes from one of `parts`, which rule each other out.
pub fn mixture(parts: [Part], cap: Int) -> Spread {
  // No count gets more weight than the parts give it.
  claim every count: Int {
    result.weight_at(count) * certain <= given_to(count, parts, cap)
  }

  var first = cap, last = 0
  for part in parts {
    if part.spread.weights.is_empty() { continue }
    first = min(first, part.shift + part.spread.first)
    last = max(last, part.shift + part.spread.last())
  }

  // The products are added exactly, and each sum is rounded just once.
  var sums = List.filled(max(min(last, cap) - first + 1, 0), i128(0))
  for done, part in parts {
    invariant every at, sum in sums { 0 <= sum <= given_to(first + at, parts[..done], cap) }

    start = part.shift + part.spread.first
    weights = part.spread.weights[..]
    below_cap = weights.first_items(max(cap - start, 0))
    if not below_cap.is_empty() {
      add_products(edit sums[start - first..start - first + below_cap.size], part.weight, below_cap)
    }

    if below_cap.size < weights.size {
      sums[cap - first] += i128(part.weight) * i128(weights[below_cap.size..].sum())
    }
  }

  trimmed(first, sums.map(sum => Int(sum >> weight_bits)))
}

fn add_products(edit sums: [i128], factor: Weight, weights: [Weight]) {
  require sums.size == weights.size
  claim every at, sum in sums { sum == (old sums)[at] + factor * weights[at] }

  for at, weight in weights { sums[at] += i128(factor) * i128(weight) }
}

// Leaves out the counts at either end whose weights are under `least`.
pub fn trimmed(first: Int, weights: [Weight], least: Weight = 1) -> Spread {
  claim every count: Int { result.weight_at(count) <= weight_in(weights, count - first) }

  start = weights.find_where(weight => weight >= least) else return Spread { first: 0, weights: [] }
  end = weights.find_last_where(weight => weight >= least) else panic("there's one at the start")
  Spread { first: first + start, weights: copy weights[start..=end] }
}

// Adds up the weights of outcomes that rule each other out.
pub fn one_of(outcomes: [Spread], cap: Int) -> Spread {
  var parts = List<Part>()
  for spread in outcomes { parts.push(Part { weight: certain, shift: 0, spread }) }
  mixture(parts, cap)
}

// Returns the spread of the sum of two independent counts.
pub fn Spread.plus(self, other: Spread, cap: Int) -> Spread {
  var parts = List<Part>()
  for at, weight in other.weights {
    parts.push(Part { weight, shift: other.first + at, spread: self })
  }

  mixture(parts, cap)
}
