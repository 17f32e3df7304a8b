// Lower bounds on how many affected cars a draw without replacement takes.
//
// Each count's chance is a simple ratio times its neighbor's. So the chances are first bounded
// relative to the likeliest count's, and their lower bounds are then divided by an upper bound on
// their total.

import ./fleet { Cars }
import ./fraction { Fraction, nat }
import ./spread { Spread, Weight, certain, trimmed, weight_of }

// Returns the spread of the affected cars among `cars` that are drawn from `waiting`. It leaves out
// the counts at either end whose weights are under `least`.
pub fn hits(waiting: Cars, affected: Cars, cars: Cars, least: Weight) -> Spread {
  require affected <= waiting, cars <= waiting

  likeliest = Int((i128(cars) + 1) * (i128(affected) + 1) / (i128(waiting) + 2))
  unaffected = waiting - affected
  more = slope_from(likeliest, affected, unaffected, cars)
  fewer = slope_from(cars - likeliest, unaffected, affected, cars)
  scale = i128(certain) * certain / (fewer.most_total + certain + more.most_total)
  relative = fewer.weights.reversed() + [certain] + more.weights
  weights: List<Weight> = relative.map(weight => Int(scale * weight / certain))
  trimmed(likeliest - fewer.weights.size, weights, least)
}

// The counts past the likeliest, whose own weight is taken as `certain`. `weights` has lower bounds
// for the nearest of them, and `most_total` is an upper bound on the total of them all.
data Slope { weights: List<Weight>, most_total: i128 }

// Follows the chance of drawing more and more cars of one kind, from a count where it stops rising.
fn slope_from(likeliest: Cars, of_kind: Cars, others: Cars, cars: Cars) -> Slope {
  highest = min(of_kind, cars)
  var weights = List<Weight>(), most_total = i128(0), low = certain, high = certain
  for count in likeliest..highest {
    ratio = ratio_of(of_kind - count, cars - count, count + 1, others - (cars - count) + 1)
    low = Int(i128(low) * ratio / certain)
    high = min(Int(i128(high) * (ratio + 1) / certain) + 1, high)
    if low == 0 {
      // None of the counts that remain is likelier than this one.
      return Slope { weights, most_total: most_total + i128(high) * (highest - count) }
    }

    weights.push(low)
    most_total += high
  }

  Slope { weights, most_total }
}

// Returns the weight of a * b / (c * d), rounded down.
fn ratio_of(a: Cars, b: Cars, c: Cars, d: Cars) -> Weight {
  if a.checked_mul(b) is some(above) and c.checked_mul(d) is some(below) {
    return Int(i128(above) * certain / below)
  }

  weight_of(Fraction { numerator: nat(a).mul(nat(b)), denominator: nat(c).mul(nat(d)) })
}
