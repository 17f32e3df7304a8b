// Lower bounds on how many of the cars that a pool follows are taken by a draw without replacement,
// and on how many like cars are heard from.
//
// Each count's chance is a simple ratio times its neighbor's. So the chances are first bounded
// relative to the likeliest count's, and their lower bounds are then divided by an upper bound on
// their total. What's lost to rounding grows with the number of likely counts, and not with the
// number of cars.

import big { Nat }
import ./fleet { Cars }
import ./fraction { Fraction, nat }
import ./reporting { Odds }
import ./spread { Spread, Weight, certain, trimmed, weight_of }

// Returns the spread of the followed cars among `cars` that are drawn from `waiting`. It leaves out
// the counts at either end whose weights are under `least`.
pub fn hits(waiting: Cars, followed: Cars, cars: Cars, least: Weight) -> Spread {
  require followed <= waiting, cars <= waiting

  likeliest = Int((i128(cars) + 1) * (i128(followed) + 1) / (i128(waiting) + 2))
  others = waiting - followed
  more = slope_of_draw(likeliest, followed, others, cars)
  fewer = slope_of_draw(cars - likeliest, others, followed, cars)
  spread_around(likeliest, fewer, more, least)
}

// Returns the spread of the reports from `cars` cars that all have these odds.
pub fn heard_from(cars: Cars, odds: Odds) -> Spread {
  likeliest = min(odds.chance().mul(Fraction.of(cars + 1)).floor(), cars)
  more = slope_of_reports(likeliest, odds.heard, odds.silent, cars)
  fewer = slope_of_reports(cars - likeliest, odds.silent, odds.heard, cars)
  spread_around(likeliest, fewer, more, least: 1)
}

fn spread_around(likeliest: Cars, fewer: Slope, more: Slope, least: Weight) -> Spread {
  scale = i128(certain) * certain / (fewer.most_total + certain + more.most_total)
  relative = fewer.weights.reversed() + [certain] + more.weights
  weights: List<Weight> = relative.map(weight => Int(scale * weight / certain))
  trimmed(likeliest - fewer.weights.size, weights, least)
}

// The counts past the likeliest, whose own weight is taken as `certain`. `weights` has lower bounds
// for the nearest of them, and `most_total` is an upper bound on the total of them all.
data Slope { weights: List<Weight>, most_total: i128 }

// Follows the chance of drawing more and more cars of one kind.
fn slope_of_draw(likeliest: Cars, of_kind: Cars, others: Cars, cars: Cars) -> Slope {
  slope_from(likeliest, min(of_kind, cars), count => {
    ratio_of(of_kind - count, cars - count, count + 1, others - (cars - count) + 1)
  })
}

// Follows the chance that more and more cars do one thing, at odds of `does` to `does_not`.
fn slope_of_reports(likeliest: Cars, does: Nat, does_not: Nat, cars: Cars) -> Slope {
  slope_from(likeliest, cars, count => weight_of(Fraction {
    numerator: does.mul(nat(cars - count)),
    denominator: does_not.mul(nat(count + 1)),
  }))
}

// Follows a count's chance up to `highest`, from where it stops rising. `ratio_after` gives the
// next count's chance over a count's own, rounded down. That ratio has to fall as the count rises.
fn slope_from(likeliest: Cars, highest: Cars, ratio_after: fn(Cars) -> Weight) -> Slope {
  var weights = List<Weight>(), most_total = i128(0), low = certain, high = certain
  for count in likeliest..highest {
    ratio = ratio_after(count)
    low = Int(i128(low) * ratio / certain)
    high = min(Int(i128(high) * (ratio + 1) / certain) + 1, high)
    if low == 0 {
      // The counts that remain fall at least as fast as this one did, so they're within a geometric
      // series.
      remaining = i128(high) * certain / (certain - (ratio + 1)) + 1
      return Slope { weights, most_total: most_total + remaining }
    }

    weights.push(low)
    most_total += high
  }

  Slope { weights, most_total }
}

// Returns the weight of a * b / (c * d), rounded down.
fn ratio_of(a: Cars, b: Cars, c: Cars, d: Cars) -> Weight {
  if a.checked_mul(b) is some(above) and c.checked_mul(d) is some(below) {
    return Int(i128(above) * certain / below)
  }

  weight_of(Fraction { numerator: nat(a).mul(nat(b)), denominator: nat(c).mul(nat(d)) })
}
