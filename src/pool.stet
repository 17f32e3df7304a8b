// A group of cars that waves draw from without replacement.
//
// For each number of affected cars that may be left, a pool tallies the reports that have come from
// the cars drawn so far. A weight divided by `whole` is a chance.

import big { Nat }
import ./draw { Draw }
import ./fleet { Cars }
import ./fraction { nat }
import ./last_draw {
  are_proper, draw_is_bounded, tally_after, total_weight, ways, ways_from, ways_with_one_more,
}
import ./plan { Positive }
import ./reporting { WaveOdds }
import ./tally { Tally }

// The latest draw is kept `pending`, and isn't in the other fields yet. If it turns out to be the
// last, it can be tallied much faster.
pub type Pool {
  halt_at: Positive,
  size: Cars,
  by_affected_left: Map<Int, Tally>,
  whole: Nat,
  pending: Draw? = none,
}
  // No draw takes more cars of either kind than there are.
  claim every affected, _ in @by_affected_left { 0 <= affected <= @size }
  claim if @pending is some(last) { last.cars <= @size }

  // No chance is negative, and together they're at most one.
  claim are_proper(@by_affected_left, @size, @halt_at)
  claim total_weight(@by_affected_left) <= @whole.value()

// Nothing has been drawn from it, so it's certain that there are no reports.
pub spec fn Pool.is_untouched(self) -> Bool {
  @pending is none
    and @by_affected_left.entry_list().sum(entry => entry.value.weight(0)) == @whole.value()
}

// The weight of the tallies that a loop over `all` has dealt with.
spec fn weight_done(all: Map<Int, Tally>, rest: SpecMap<Int, Tally>) -> Int {
  total_weight(all) - rest.entry_list().sum(entry => entry.value.sum())
}

pub fn Pool.new(halt_at: Positive, cars: Cars, affected: Cars) -> Pool {
  require affected <= cars
  claim result.is_untouched()

  var by_affected_left = Map<Int, Tally>()
  by_affected_left[affected] = Tally.no_reports(halt_at)
  Pool { halt_at, size: cars, by_affected_left, whole: nat(1) }
}

// Joins two pools that have no car in common.
pub fn Pool.joined(take self, take other: Pool) -> Pool {
  @settle()
  other.settle()
  var joined = Map<Int, Tally>()
  for affected, tally in @by_affected_left {
    invariant are_proper(joined, @size + other.size, @halt_at)
    invariant total_weight(joined) <= weight_done(@by_affected_left, _rest) * other.whole.value()

    spec before = total_weight(joined)
    for other_affected, other_tally in other.by_affected_left {
      invariant total_weight(joined)
        <= before + tally.sum() * weight_done(other.by_affected_left, _rest)

      add_outcomes(edit joined, affected + other_affected, tally, other_tally)
    }
  }

  Pool {
    halt_at: @halt_at,
    size: @size + other.size,
    by_affected_left: joined,
    whole: @whole.mul(other.whole),
  }
}

// Adds the product of two tallies to the outcomes that leave `affected` cars.
fn add_outcomes(edit by_affected: Map<Int, Tally>, affected: Int, left: Tally, right: Tally) {
  proved require left.is_proper(), right.is_proper()
  proved require every _, tally in by_affected {
    tally.halt_at == left.halt_at and tally.is_proper()
  }

  claim every key, tally in by_affected {
    tally.halt_at == left.halt_at
      and tally.is_proper()
      and (key == affected or (old by_affected).has(key))
  }

  claim total_weight(by_affected) <= total_weight(old by_affected) + left.sum() * right.sum()

  by_affected.get_or_insert(affected, Tally.zero(left.halt_at)).add_product(left, right)
}

fn Pool.cars_left(self) -> Cars { @size - (@pending?.cars else 0) }

pub fn Pool.draw(edit self, cars: Positive, odds: WaveOdds) {
  require cars <= @cars_left()

  // Two draws at the same odds are as good as one.
  if @pending is some(last) and last.odds == odds {
    @pending = Draw { cars: last.cars + cars, odds }
  } else {
    @settle()
    @pending = Draw { cars, odds }
  }
}

fn Pool.settle(edit self) {
  claim @pending is none and @size == (old self).cars_left()

  last = @pending.take() else return
  for _ in 0..last.cars { @draw_one(last.odds) }
}

fn Pool.draw_one(edit self, odds: WaveOdds) {
  require @size > 0, @pending is none
  claim @pending is none and @size == old @size - 1

  affected_car = Tally.one_car(@halt_at, odds.affected)
  unaffected_car = Tally.one_car(@halt_at, odds.unaffected)
  var next = Map<Int, Tally>()
  for affected, tally in @by_affected_left {
    invariant are_proper(next, @size - 1, @halt_at)
    invariant total_weight(next)
      <= weight_done(@by_affected_left, _rest) * odds.affected.total() * @size

    unaffected = @size - affected
    spec (before, per_car) = (total_weight(next), tally.sum() * odds.affected.total())
    prove tally.sum() * affected_car.sum() <= per_car
      and tally.sum() * unaffected_car.sum() <= per_car
    prove tally.sum() * unaffected_car.sum() * unaffected <= per_car * unaffected
    if affected > 0 {
      add_outcomes(edit next, affected - 1, tally, affected_car.scaled(affected))
    }

    if unaffected > 0 {
      add_outcomes(edit next, affected, tally, unaffected_car.scaled(unaffected))
    }

    prove total_weight(next) <= before + per_car * @size
  }

  @whole = @whole.mul(odds.whole().mul(nat(@size)))
  @by_affected_left = next
  @size -= 1
}

// `reports` tallies the reports from all the cars that have been drawn. `per_affected_left` does
// too, but counts each outcome once for every affected car that it leaves in the pool.
pub data Summary { cars_left: Cars, whole: Nat, reports: Tally, per_affected_left: Tally }

pub fn Pool.summary(self) -> Summary {
  claim result.reports.is_proper() and result.reports.sum() <= result.whole.value()
  claim result.per_affected_left.is_proper()
    and result.per_affected_left.sum() <= result.cars_left * result.whole.value()
  claim if @is_untouched() { result.reports.weight(0) == result.whole.value() }

  var whole = @whole
  if @pending is some(last) {
    for drawn in 0..last.cars {
      invariant whole.value() == @whole.value() * ways(last.odds.affected.total(), @size, drawn)

      proof ways_with_one_more(last.odds.affected.total(), @size, drawn)
      whole = whole.mul(last.odds.whole().mul(nat(@size - drawn)))
    }

    proof ways_with_one_more(last.odds.affected.total(), @size, last.cars)
  }

  // Set each affected car aside in turn, and draw from the others.
  var others = Map<Int, Tally>()
  for affected, tally in @by_affected_left {
    invariant are_proper(others, @size - 1, @halt_at)
    invariant total_weight(others) <= weight_done(@by_affected_left, _rest) * @size

    if affected > 0 { others[affected - 1] = tally.scaled(affected) }
  }

  prove if @pending is some(last) {
    total_weight(others) * ways_from(last, @size - 1) <= @cars_left() * whole.value()
  } by {
    if @pending is some(last) {
      prove total_weight(others) * ways_from(last, @size - 1)
        <= @whole.value() * @size * ways_from(last, @size - 1)
    }
  }

  Summary {
    cars_left: @cars_left(),
    whole,
    reports: @after_pending(@by_affected_left, @size),
    per_affected_left: @after_pending(others, @size - 1),
  }
}

fn Pool.after_pending(self, by_affected: Map<Int, Tally>, size: Int) -> Tally {
  proved require are_proper(by_affected, size, @halt_at)
  claim result.is_proper()
  claim result.sum()
    <= total_weight(by_affected) * if @pending is some(last) { ways_from(last, size) } else { 1 }
  claim if @pending is none {
    result.weight(0) == by_affected.entry_list().sum(entry => entry.value.weight(0))
  }

  if @pending is some(last) {
    after = tally_after(last, by_affected, size, @halt_at)
    proof draw_is_bounded(last, by_affected, size, after)
    return after
  }

  var total = Tally.zero(@halt_at)
  for _, tally in by_affected { total.add(tally) }
  total
}
