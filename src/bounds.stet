// Bounds each wave's chance of starting, and the affected cars that it reaches.
//
// As in rollout.stet, each wave is worked out by itself. Spreads only give lower bounds, so an
// upper bound is what's left by a lower bound on the opposite outcome.

part senders

import ./bounded_pool { BoundedPool }
import ./doubt { Forecast, forecast }
import ./fleet { BuildNames, Cars }
import ./fraction { Fraction }
import ./hits { heard_from }
import ./plan { Plan }
import ./possible { Possible, possibilities }
import ./reporting { Reporting, WaveOdds }
import ./sources { Source, sources_of }
import ./spread { Spread, Weight, certain, weight_bits, weight_of }

// A chance is at least `low` and at most `high`.
pub data Bounds { low: Weight, high: Weight } where low <= high

// `starts` is the chance that a wave starts, and `reaches` that it starts and any given one of its
// cars is affected. The second's upper bound is zero if the wave can't start, or its builds have no
// affected cars.
pub data WaveChances { starts: Bounds, reaches: Bounds }

pub data WaveBounds { possible: Possible, chances: WaveChances }

// Returns the bounds for each wave, in order.
pub fn bounds_of(plan: Plan, affected: BuildNames, reporting: Reporting) -> List<WaveBounds> {
  rollout = BoundedRollout(plan, affected, reporting)
  var waves = List<WaveBounds>()
  for at, possible in possibilities(plan, affected, reporting) {
    // The first wave is sure to start, so it never looks at a wave before it.
    share = rollout.share(at)
    chances = by_counting(possible, share)
      else by_wave_before(waves[at - 1].chances.starts, share)
      else by_forecast(rollout.forecast(at), share)
      else rollout.by_drawing(at)
    waves.push(WaveBounds { possible, chances })
  }

  waves
}

// One plan in one scenario, with each wave's source and its share of affected cars.
type BoundedRollout {
  plan: read Plan,
  affected: read BuildNames,
  reporting: read Reporting,
  sources: List<Source>,
  shares: List<Fraction>,
}

fn BoundedRollout.new(plan: Plan, affected: BuildNames, reporting: Reporting) -> BoundedRollout {
  sources = sources_of(plan)
  shares = affected_shares(plan, sources, affected)
  BoundedRollout { plan, affected, reporting, sources, shares }
}

// Bounds what a wave's `reaches` would be if nothing halted.
fn BoundedRollout.share(self, at: Size) -> Bounds { around(@shares[at]) }

fn BoundedRollout.forecast(self, at: Size) -> Forecast { forecast(@plan, at, @shares, @reporting) }

// Settles a wave that's sure to start, or sure not to.
fn by_counting(possible: Possible, share: Bounds) -> WaveChances? {
  if not possible.can_fail_to_start {
    WaveChances { starts: Bounds { low: certain, high: certain }, reaches: share }
  } else if not possible.can_start {
    WaveChances { starts: Bounds { low: 0, high: 0 }, reaches: Bounds { low: 0, high: 0 } }
  } else {
    none
  }
}

// Settles a wave if the one before it had next to no chance of starting, since it has no more.
fn by_wave_before(starts: Bounds, share: Bounds) -> WaveChances? {
  if starts.low > 0 { return none }
  WaveChances { starts, reaches: Bounds { low: 0, high: min(starts.high, share.high) } }
}

// Settles a wave if the chance that its forecast is wrong is within a weight of 1.
fn by_forecast(expected: Forecast, share: Bounds) -> WaveChances? {
  if expected.halvings < weight_bits { return none }
  if expected.starts {
    WaveChances {
      starts: Bounds { low: certain - 1, high: certain },
      reaches: Bounds { ..share, low: max(share.low - 1, 0) },
    }
  } else {
    WaveChances {
      starts: Bounds { low: 0, high: 1 },
      reaches: Bounds { low: 0, high: min(share.high, 1) },
    }
  }
}

// Bounds any wave by making the draws before it, which takes far longer than the other ways.
fn BoundedRollout.by_drawing(self, at: Size) -> WaveChances {
  if @are_senders_quicker(at) { @by_senders(at) } else { @by_affected_cars(at) }
}

fn BoundedRollout.by_affected_cars(self, at: Size) -> WaveChances {
  (source, halt_at) = (@sources[at], @plan.halt_at_reports)
  pools = @pools_before(at, @reporting, wave => @untouched_pool(wave))
  var all = @untouched_pool(at).summary(source.waiting)
  for wave, pool in take pools {
    candidates = if source.left_by.has(wave) { source.waiting } else { none }
    all = all.plus(pool.summary(candidates), halt_at)
  }

  WaveChances {
    starts: below(halt_at, all.reports, most_total: certain),
    reaches: below(halt_at, all.with_followed_pick, most_total: @share(at).high),
  }
}

fn around(chance: Fraction) -> Bounds {
  low = weight_of(chance)
  Bounds { low, high: if chance.is_zero() or chance.is_one() { low } else { low + 1 } }
}

// Returns the chance that a given car of each wave is affected, if the rollout never halts.
fn affected_shares(plan: Plan, sources: [Source], affected: BuildNames) -> List<Fraction> {
  var shares = List<Fraction>()
  for source in sources {
    var waiting = Fraction.of(plan.fleet.cars_in(source.untouched.intersection(affected)))
    for earlier in source.left_by {
      left = sources[earlier].waiting - plan.waves[earlier].cars
      waiting = waiting.add(shares[earlier].mul(Fraction.of(left)))
    }

    shares.push(waiting.mul(Fraction.of(1, source.waiting)).reduced())
  }

  shares
}

// Draws the waves before the one at `at`, with the reports that are in time for it. Returns the
// pools that they leave, each under the last wave that drew from it. `untouched_in` gives the pool
// of the builds that a wave is the first to draw from, and `reporting` is for the cars that those
// pools follow.
fn BoundedRollout.pools_before(
  self,
  at: Size,
  reporting: Reporting,
  untouched_in: pure fn(Size) -> BoundedPool,
) -> Map<Size, BoundedPool> {
  require at < @plan.waves.size

  // Each earlier wave is drawn once, in order, and a report counts exactly if it arrives before
  // this wave's day.
  claim BoundedPool.draw.calls.size == at
  claim before BoundedPool.draw(_, cars, odds) {
    BoundedPool.draw.calls.size < at
      and cars == @plan.waves[BoundedPool.draw.calls.size].cars
      and reporting.gives(odds, @plan.waves[BoundedPool.draw.calls.size].day, @plan.waves[at].day)
  }

  var pools = Map<Size, BoundedPool>()
  for drawn, earlier in @plan.waves[..at] {
    invariant BoundedPool.draw.calls.size == drawn

    var parts = List<BoundedPool>()
    for each in @sources[drawn].left_by {
      parts.push(pools.swap_remove(each) else panic("one wave takes in each wave's leftovers"))
    }

    if not @sources[drawn].untouched.is_empty() { parts.push(untouched_in(drawn)) }

    var pool = BoundedPool.all_of(parts)
    pool.draw(earlier.cars, reporting.odds(earlier.day, @plan.waves[at].day))
    pools[drawn] = pool
  }

  pools
}

fn BoundedRollout.untouched_pool(self, wave: Size) -> BoundedPool {
  (with_fault, without) = @untouched_cars(wave)
  BoundedPool(@plan.halt_at_reports, with_fault + without, with_fault)
}

// Returns how many cars of a wave's untouched builds are affected, and how many aren't.
fn BoundedRollout.untouched_cars(self, wave: Size) -> (Cars, Cars) {
  builds = @sources[wave].untouched
  with_fault = @plan.fleet.cars_in(builds.intersection(@affected))
  (with_fault, @plan.fleet.cars_in(builds) - with_fault)
}

// Bounds the chance of fewer reports than `halt_at`, given the most that all the chances total.
fn below(halt_at: Int, reports: Spread, most_total: Weight) -> Bounds {
  Bounds { low: reports.weight_below(halt_at), high: most_total - reports.weight(halt_at) }
}
