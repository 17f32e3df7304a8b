// Bounds a wave's chance of starting by following the cars that would report, in place of all the
// affected ones.
//
// A sender is a car whose report would be in time if the car were in the first wave. That doesn't
// depend on the draws, so it can be decided beforehand. The pools then follow the senders: each
// reports for certain, and no other car does. Where a halt is in doubt in a very large fleet, there
// are hundreds of them among millions of affected cars. So pools have far fewer rows, which takes
// less time and loses less to rounding.

part of bounds

fn BoundedRollout.by_senders(self, at: Size) -> WaveChances {
  // Senders don't tell whether a car of this wave is affected. So each place that such a car can
  // come from is taken in turn, with that car spared by the earlier waves.
  var low = 0, high = 0
  for origin, source in @sources[..=at] {
    from_there = affected_shares(@plan, @sources, source.untouched.intersection(@affected))[at]
    if from_there.is_zero() { continue }
    starts = @starts_by_senders(at, spared_from: origin)
    low += weight_of(from_there.mul(Fraction.of(starts.low, certain)))
    high += around(from_there.mul(Fraction.of(starts.high, certain))).high
  }

  WaveChances {
    starts: @starts_by_senders(at, spared_from: none),
    reaches: Bounds { low, high: min(high, @share(at).high) },
  }
}

// Bounds the chance that the wave at `at` starts. If `spared_from` names a wave, that's given that
// one affected car of its untouched builds isn't drawn.
fn BoundedRollout.starts_by_senders(self, at: Size, spared_from: Size?) -> Bounds {
  halt_at = @plan.halt_at_reports
  of_senders = Reporting {
    fault_chance: Fraction.of(1),
    false_chance: Fraction.of(0),
    delays: @reporting.delays.given_in_time(@plan.waves[0].day, @plan.waves[at].day),
  }

  pools = @pools_before(at, of_senders, wave => {
    (with_fault, without) = @untouched_cars(wave)
    drawable = with_fault - Int(spared_from == wave)
    (cars, odds) = (drawable + without, @odds_of_sending(wave, at))
    senders = heard_from(drawable, odds.affected).plus(heard_from(without, odds.unaffected), cars)
    BoundedPool.of_spread(halt_at, cars, senders)
  })

  var reports = Spread.only(0)
  for _, pool in take pools { reports = reports.plus(pool.summary(none).reports, halt_at) }
  below(halt_at, reports, most_total: certain)
}

// Returns the odds of being a sender, for a car that no wave before `first_wave` can draw. If that
// wave is too late to be heard from, the car can never report in time, and needn't be followed.
fn BoundedRollout.odds_of_sending(self, first_wave: Size, at: Size) -> WaveOdds {
  (earliest, day) = (@plan.waves[first_wave].day, @plan.waves[at].day)
  is_too_late = @reporting.delays.weight_in_time(earliest, day).is_zero()
  @reporting.odds(if is_too_late { earliest } else { @plan.waves[0].day }, day)
}

// Says which way is quicker. Either gives true bounds, so this only has to be roughly right. A
// draw's time goes by the variance of the count that's followed, and senders' variance is about
// their number. The factors come from timing the built program.
fn BoundedRollout.are_senders_quicker(self, at: Size) -> Bool {
  var affected_variance = i128(0), senders = i128(1), passes = 1, cost_of_joins = 1
  for drawn, source in @sources[..at] {
    cars = @plan.waves[drawn].cars
    affected_variance += @shares[drawn]
      .mul(@shares[drawn].opposite())
      .mul(Fraction.of(source.waiting - cars, source.waiting))
      .mul(Fraction.of(cars))
      .floor()

    (with_fault, without) = @untouched_cars(drawn)
    odds = @odds_of_sending(drawn, at)
    senders += odds.affected.chance().mul(Fraction.of(with_fault)).floor()
    senders += odds.unaffected.chance().mul(Fraction.of(without)).floor()
    if with_fault > 0 { passes += 1 }

    // Pools that both have many rows and many reports are slow to join.
    if source.left_by.size > 1 { cost_of_joins = @plan.halt_at_reports.ceil_div(25) }
  }

  senders < affected_variance / (4 * passes) / cost_of_joins
}
