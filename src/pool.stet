// A group of cars that waves draw from without replacement.
//
// For each number of affected cars that may be left, a pool tallies the reports that have come from
// the cars drawn so far. A weight divided by `whole` is a chance.

import big { Nat }
import ./fleet { Cars }
import ./fraction { nat }
import ./last_draw { Draw }
import ./plan { Positive }
import ./reporting { WaveOdds }
import ./tally { Tally }

// The latest draw is kept `pending`, and isn't in the other fields yet. If it turns out to be the
// last, it can be tallied much faster.
pub type Pool {
  halt_at: Positive,
  size: Cars,
  by_affected_left: Map<Int, Tally>,
  whole: Nat,
  pending: Draw? = none,
}
  // No draw takes more cars of either kind than there are.
  claim every affected, _ in @by_affected_left { 0 <= affected <= @size }
  claim if @pending is some(last) { last.cars <= @size }

pub fn Pool.new(halt_at: Positive, cars: Cars, affected: Cars) -> Pool {
  require affected <= cars

  var by_affected_left = Map<Int, Tally>()
  by_affected_left[affected] = Tally.no_reports(halt_at)
  Pool { halt_at, size: cars, by_affected_left, whole: nat(1) }
}

// Joins two pools that have no car in common.
pub fn Pool.joined(take self, take other: Pool) -> Pool {
  @settle()
  other.settle()
  var joined = Map<Int, Tally>()
  for affected, tally in @by_affected_left {
    for other_affected, other_tally in other.by_affected_left {
      joined.get_or_insert(affected + other_affected, Tally.zero(@halt_at))
        .add_product(tally, other_tally)
    }
  }

  Pool {
    halt_at: @halt_at,
    size: @size + other.size,
    by_affected_left: joined,
    whole: @whole.mul(other.whole),
  }
}

fn Pool.cars_left(self) -> Cars { @size - (@pending?.cars else 0) }

pub fn Pool.draw(edit self, cars: Positive, odds: WaveOdds) {
  require cars <= @cars_left()

  // Two draws at the same odds are as good as one.
  if @pending is some(last) and last.odds == odds {
    @pending = Draw { cars: last.cars + cars, odds }
  } else {
    @settle()
    @pending = Draw { cars, odds }
  }
}

fn Pool.settle(edit self) {
  last = @pending.take() else return
  for _ in 0..last.cars { @draw_one(last.odds) }
}

fn Pool.draw_one(edit self, odds: WaveOdds) {
  require @size > 0, @pending is none

  affected_car = Tally.one_car(@halt_at, odds.affected)
  unaffected_car = Tally.one_car(@halt_at, odds.unaffected)
  var next = Map<Int, Tally>()
  for affected, tally in @by_affected_left {
    unaffected = @size - affected
    if affected > 0 {
      next.get_or_insert(affected - 1, Tally.zero(@halt_at))
        .add_product(tally, affected_car.scaled(affected))
    }

    if unaffected > 0 {
      next.get_or_insert(affected, Tally.zero(@halt_at))
        .add_product(tally, unaffected_car.scaled(unaffected))
    }
  }

  @whole = @whole.mul(odds.whole().mul(nat(@size)))
  @by_affected_left = next
  @size -= 1
}

// `reports` tallies the reports from all the cars that have been drawn. `per_affected_left` does
// too, but counts each outcome once for every affected car that it leaves in the pool.
pub data Summary { cars_left: Cars, whole: Nat, reports: Tally, per_affected_left: Tally }

pub fn Pool.summary(self) -> Summary {
  var whole = @whole
  if @pending is some(last) {
    for drawn in 0..last.cars { whole = whole.mul(last.odds.whole().mul(nat(@size - drawn))) }
  }

  // Set each affected car aside in turn, and draw from the others.
  var others = Map<Int, Tally>()
  for affected, tally in @by_affected_left {
    if affected > 0 { others[affected - 1] = tally.scaled(affected) }
  }

  Summary {
    cars_left: @cars_left(),
    whole,
    reports: @after_pending(@by_affected_left, @size),
    per_affected_left: @after_pending(others, @size - 1),
  }
}

fn Pool.after_pending(self, by_affected: Map<Int, Tally>, size: Int) -> Tally {
  if @pending is some(last) { return last.tally_after(by_affected, size, @halt_at) }
  var total = Tally.zero(@halt_at)
  for _, tally in by_affected { total.add(tally) }
  total
}
