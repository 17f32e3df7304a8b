// A group of cars that waves draw from without replacement.
//
// For each number of affected cars that may be left, a pool tallies the reports that have come from
// the cars drawn so far. A weight divided by `whole` is a chance.

import big { Nat }
import ./fleet { Cars }
import ./fraction { nat }
import ./plan { Positive }
import ./reporting { WaveOdds }
import ./tally { Tally }

pub type Pool {
  halt_at: Positive,
  pub readonly cars_left: Cars,
  by_affected_left: Map<Int, Tally>,
  pub readonly whole: Nat,
}
  // No draw takes more cars of either kind than there are.
  claim every affected, _ in @by_affected_left { 0 <= affected <= @cars_left }

pub fn Pool.new(halt_at: Positive, cars: Cars, affected: Cars) -> Pool {
  require affected <= cars

  var by_affected_left = Map<Int, Tally>()
  by_affected_left[affected] = Tally.no_reports(halt_at)
  Pool { halt_at, cars_left: cars, by_affected_left, whole: nat(1) }
}

// Joins two pools that have no car in common.
pub fn Pool.joined(self, other: Pool) -> Pool {
  var joined = Map<Int, Tally>()
  for affected, tally in @by_affected_left {
    for other_affected, other_tally in other.by_affected_left {
      joined.get_or_insert(affected + other_affected, Tally.zero(@halt_at))
        .add_product(tally, other_tally)
    }
  }

  Pool {
    halt_at: @halt_at,
    cars_left: @cars_left + other.cars_left,
    by_affected_left: joined,
    whole: @whole.mul(other.whole),
  }
}

pub fn Pool.draw(edit self, cars: Cars, odds: WaveOdds) {
  require cars <= @cars_left

  for _ in 0..cars { @draw_one(odds) }
}

fn Pool.draw_one(edit self, odds: WaveOdds) {
  require @cars_left > 0

  affected_car = Tally.one_car(@halt_at, odds.affected)
  unaffected_car = Tally.one_car(@halt_at, odds.unaffected)
  var next = Map<Int, Tally>()
  for affected, tally in @by_affected_left {
    unaffected = @cars_left - affected
    if affected > 0 {
      next.get_or_insert(affected - 1, Tally.zero(@halt_at))
        .add_product(tally, affected_car.scaled(affected))
    }

    if unaffected > 0 {
      next.get_or_insert(affected, Tally.zero(@halt_at))
        .add_product(tally, unaffected_car.scaled(unaffected))
    }
  }

  @whole = @whole.mul(odds.whole().mul(nat(@cars_left)))
  @by_affected_left = next
  @cars_left -= 1
}

// Tallies the reports from all the cars that have been drawn.
pub fn Pool.reports(self) -> Tally {
  var reports = Tally.zero(@halt_at)
  for _, tally in @by_affected_left { reports.add(tally) }
  reports
}

// The same, but each outcome counts once for every affected car that it leaves in the pool.
pub fn Pool.reports_per_affected_left(self) -> Tally {
  var reports = Tally.zero(@halt_at)
  for affected, tally in @by_affected_left { reports.add(tally.scaled(affected)) }
  reports
}
