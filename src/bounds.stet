// Bounds each wave's chance of starting, and the affected cars that it reaches.
//
// As in rollout.stet, each wave is worked out by itself. Spreads only give lower bounds, so an
// upper bound is what's left by a lower bound on the opposite outcome.

part senders

import ./bounded_pool { BoundedPool }
import ./doubt { Forecast, forecast }
import ./fleet { BuildNames, Cars }
import ./fraction { Fraction }
import ./hits { heard_from }
import ./plan { Plan }
import ./possible { Possible, possibilities }
import ./reporting { Reporting, WaveOdds }
import ./sources { Source, sources_of }
import ./spread { Spread, Weight, certain, weight_of }

// A chance is at least `low` and at most `high`.
pub data Bounds { low: Weight, high: Weight } where low <= high

// `reaches` is the chance that the wave starts and that any given one of its cars is affected. Its
// upper bound is zero if the wave can't start, or its builds have no affected cars.
pub data WaveBounds { possible: Possible, starts: Bounds, reaches: Bounds }

// Returns the bounds for each wave, in order.
pub fn bounds_of(plan: Plan, affected: BuildNames, reporting: Reporting) -> List<WaveBounds> {
  sources = sources_of(plan)
  shares = affected_shares(plan, sources, affected)
  var waves = List<WaveBounds>()
  for at, possible in possibilities(plan, affected, reporting) {
    share = around(shares[at])
    (starts, reaches) = if not possible.can_fail_to_start {
      (Bounds { low: certain, high: certain }, share)
    } else if not possible.can_start {
      (Bounds { low: 0, high: 0 }, Bounds { low: 0, high: 0 })
    } else if waves[at - 1].starts.low == 0 {
      // The wave before had next to no chance, and this one has no more.
      (waves[at - 1].starts, Bounds { low: 0, high: min(waves[at - 1].starts.high, share.high) })
    } else if beyond_doubt(forecast(plan, at, shares, reporting), share) is some(bounds) {
      bounds
    } else if are_senders_quicker(plan, at, sources, affected, shares, reporting) {
      by_senders(plan, at, sources, affected, reporting, share)
    } else {
      pools = pools_before(
        plan,
        at,
        sources,
        reporting,
        wave => untouched_pool(plan, sources[wave], affected),
      )
      combine(pools, plan, sources[at], affected, share)
    }

    waves.push(WaveBounds { possible, starts, reaches })
  }

  waves
}

// Returns a wave's `starts` and `reaches`, if the chance that its forecast is wrong is within the
// least weight. `share` is what the second would be if nothing halted.
fn beyond_doubt(expected: Forecast, share: Bounds) -> (Bounds, Bounds)? {
  if expected.halvings < 62 { return none }
  if expected.starts {
    (Bounds { low: certain - 1, high: certain }, Bounds { ..share, low: max(share.low - 1, 0) })
  } else {
    (Bounds { low: 0, high: 1 }, Bounds { low: 0, high: min(share.high, 1) })
  }
}

fn around(chance: Fraction) -> Bounds {
  low = weight_of(chance)
  Bounds { low, high: if chance.is_zero() or chance.is_one() { low } else { low + 1 } }
}

// Returns the chance that a given car of each wave is affected, if the rollout never halts.
fn affected_shares(plan: Plan, sources: [Source], affected: BuildNames) -> List<Fraction> {
  var shares = List<Fraction>()
  for source in sources {
    var waiting = Fraction.of(plan.fleet.cars_in(source.untouched.intersection(affected)))
    for earlier in source.left_by {
      left = sources[earlier].waiting - plan.waves[earlier].cars
      waiting = waiting.add(shares[earlier].mul(Fraction.of(left)))
    }

    shares.push(waiting.mul(Fraction.of(1, source.waiting)).reduced())
  }

  shares
}

// Draws the waves before the one at `at`, with the reports that are in time for it. Returns the
// pools that they leave, each under the last wave that drew from it. `untouched_in` gives the pool
// of the builds that a wave is the first to draw from.
fn pools_before(
  plan: Plan,
  at: Size,
  sources: [Source],
  reporting: Reporting,
  untouched_in: pure fn(Size) -> BoundedPool,
) -> Map<Size, BoundedPool> {
  require at < plan.waves.size

  // Each earlier wave is drawn once, in order, and a report counts exactly if it arrives before
  // this wave's day.
  claim BoundedPool.draw.calls.size == at
  claim before BoundedPool.draw(_, cars, odds) {
    BoundedPool.draw.calls.size < at
      and cars == plan.waves[BoundedPool.draw.calls.size].cars
      and reporting.gives(odds, plan.waves[BoundedPool.draw.calls.size].day, plan.waves[at].day)
  }

  var pools = Map<Size, BoundedPool>()
  for drawn, earlier in plan.waves[..at] {
    invariant BoundedPool.draw.calls.size == drawn

    var parts = List<BoundedPool>()
    for each in sources[drawn].left_by {
      parts.push(pools.swap_remove(each) else panic("one wave takes in each wave's leftovers"))
    }

    if not sources[drawn].untouched.is_empty() { parts.push(untouched_in(drawn)) }

    var pool = BoundedPool.all_of(parts)
    pool.draw(earlier.cars, reporting.odds(earlier.day, plan.waves[at].day))
    pools[drawn] = pool
  }

  pools
}

fn untouched_pool(plan: Plan, source: Source, affected: BuildNames) -> BoundedPool {
  (with_fault, without) = untouched_cars(plan, source, affected)
  BoundedPool(plan.halt_at_reports, with_fault + without, with_fault)
}

// Returns how many cars of the source's untouched builds are affected, and how many aren't.
fn untouched_cars(plan: Plan, source: Source, affected: BuildNames) -> (Cars, Cars) {
  with_fault = plan.fleet.cars_in(source.untouched.intersection(affected))
  (with_fault, plan.fleet.cars_in(source.untouched) - with_fault)
}

// Returns a wave's `starts` and `reaches`. `share` is what the second would be if nothing halted.
fn combine(
  take pools: Map<Size, BoundedPool>,
  plan: Plan,
  source: Source,
  affected: BuildNames,
  share: Bounds,
) -> (Bounds, Bounds) {
  halt_at = plan.halt_at_reports
  var all = untouched_pool(plan, source, affected).summary(source.waiting)
  for wave, pool in take pools {
    candidates = if source.left_by.has(wave) { source.waiting } else { none }
    all = all.plus(pool.summary(candidates), halt_at)
  }

  (
    below(halt_at, all.reports, most_total: certain),
    below(halt_at, all.with_affected_pick, most_total: share.high),
  )
}

// Bounds the chance of fewer reports than `halt_at`, given the most that all the chances total.
fn below(halt_at: Int, reports: Spread, most_total: Weight) -> Bounds {
  Bounds { low: reports.weight_below(halt_at), high: most_total - reports.weight(halt_at) }
}
