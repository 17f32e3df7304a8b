// Follows a plan's halt rule for one scenario, over every way that the draws and reports can fall.
//
// Reports only add up, so a wave starts exactly when too few have arrived by its day, whatever
// happened on earlier days. Each wave can therefore be worked out by itself, from the odds that the
// cars of each earlier wave are heard from in time for it.

import ./endings { Endings }
import ./fleet { BuildNames }
import ./fraction { Fraction, nat, sum_is_within }
import ./outcome { Outcome }
import ./plan { Plan, Positive, Wave }
import ./pool { Pool }
import ./reporting { Reporting, WaveOdds }
import ./tally { Tally }

pub fn follow(plan: Plan, affected: BuildNames, reporting: Reporting) -> Outcome {
  // The endings come from each wave's own chance of starting.
  claim result.endings.starts.size == plan.waves.size
  claim every at in 0..plan.waves.size {
    if prospect_of(plan, at, affected, reporting) returns prospect {
      result.endings.starts[at] == prospect.starts
    }
  }

  // Nothing can halt the first wave.
  claim if plan.waves.size > 0 { result.endings.starts[0].is_ratio(1, 1) }

  // No more affected cars are reached than the plan updates.
  claim result.affected_reached.is_within(plan.waves.sum(wave => wave.cars))

  // Nor more than the fault affects, which holds because it's checked below.
  claim result.affected_reached.is_within(plan.fleet.count_in(affected))

  var starts = List<Fraction>(), affected_reached = Fraction.of(0)
  for at in 0..plan.waves.size {
    invariant starts.size == at
    invariant if at > 0 { starts[0].is_ratio(1, 1) }

    prospect = prospect_of(plan, at, affected, reporting)
    spec before = affected_reached
    affected_reached = affected_reached.add(prospect.affected_reached)
    proof sum_is_within(
      before,
      plan.waves[..at].sum(wave => wave.cars),
      prospect.affected_reached,
      plan.waves[at].cars,
      affected_reached,
    )
    starts.push(prospect.starts)
  }

  if affected_reached.compare(Fraction.of(plan.fleet.cars_in(affected))) > 0 {
    panic("no affected car is reached twice")
  }

  Outcome { endings: Endings(starts), affected_reached }
}

// The cars of some builds. Groups share no build, so their draws and reports are independent.
type Group { builds: BuildNames, pool: Pool }

fn fresh_groups(plan: Plan, affected: BuildNames, halt_at: Positive) -> List<Group> {
  plan.fleet.builds.map(build => {
    affected_cars = if affected.has(build.name) { build.cars } else { 0 }
    Group { builds: Set.of([build.name]), pool: Pool(halt_at, build.cars, affected_cars) }
  })
}

// Removes the groups that make up `builds`, and returns them as one. No plan splits a group.
fn take_group(edit groups: List<Group>, builds: BuildNames) -> Group {
  at = groups.find_where(group => builds.has_all(group.builds)) else panic("a wave has cars")
  var pool = groups.remove(at).pool
  for group in groups {
    if builds.has_all(group.builds) { pool = pool.joined(group.pool) }
  }

  groups.retain(group => not builds.has_all(group.builds))
  Group { builds, pool }
}

// The chance that a wave starts, and the expected number of affected cars that it updates.
type Prospect { starts: Fraction, affected_reached: Fraction }

// The chance is at most one, and the wave reaches no more affected cars than it updates.
spec fn Prospect.is_possible_for(self, wave: Wave) -> Bool {
  @starts.is_within(1) and @affected_reached.is_within(wave.cars)
}

fn prospect_of(plan: Plan, at: Size, affected: BuildNames, reporting: Reporting) -> Prospect {
  claim at < plan.waves.size and result.is_possible_for(plan.waves[at])
  claim if at == 0 { result.starts.is_ratio(1, 1) }

  // Each earlier wave is drawn once, in order, and no other is.
  claim Pool.draw.calls.size == at
  claim before Pool.draw(_, cars, odds) {
    Pool.draw.calls.size < at
      and is_drawn_for(plan, at, plan.waves[Pool.draw.calls.size], cars, odds, reporting)
  }

  wave = plan.waves[at]

  // If there are too few cars to make enough reports, it's quicker to hear from none of them.
  can_halt = plan.waves[..at].sum(earlier => earlier.cars) >= plan.halt_at_reports
  halt_at = if can_halt { plan.halt_at_reports } else { 1 }
  var groups = fresh_groups(plan, affected, halt_at)
  for drawn, earlier in plan.waves[..at] {
    invariant Pool.draw.calls.size == drawn

    heard_before = if can_halt { wave.day } else { earlier.day }
    var group = take_group(edit groups, earlier.builds)
    group.pool.draw(earlier.cars, reporting.odds(earlier.day, heard_before))
    groups.push(group)
  }

  combine(groups, wave, halt_at)
}

// A report counts toward the wave at `at` exactly if it arrives before that wave's day. None counts
// if all of them together couldn't halt it.
spec fn is_drawn_for(
  plan: Plan,
  at: Int,
  earlier: Wave,
  cars: Int,
  odds: WaveOdds,
  reporting: Reporting,
) -> Bool {
  if at >= plan.waves.size or at < 0 or cars != earlier.cars { return false }
  if plan.waves[..at].sum(wave => wave.cars) < plan.halt_at_reports {
    return odds.affected.heard.value() == 0 and odds.unaffected.heard.value() == 0
  }

  reporting.gives(odds, earlier.day, plan.waves[at].day)
}

fn combine(groups: [Group], wave: Wave, halt_at: Positive) -> Prospect {
  claim result.is_possible_for(wave)
  claim if every group in groups { group.pool.is_untouched() } { result.starts.is_ratio(1, 1) }

  // `exposed` counts each outcome once for every affected car that the wave could draw.
  var reports = Tally.no_reports(halt_at), exposed = Tally.zero(halt_at)
  var whole = nat(1), candidates = 0
  for at, group in groups {
    invariant reports.is_proper() and reports.sum() <= whole.value()
    invariant exposed.is_proper() and exposed.sum() <= candidates * whole.value()
    invariant if every earlier in groups[..at] { earlier.pool.is_untouched() } {
      reports.weight(0) == whole.value()
    }

    summary = group.pool.summary()
    prove reports.sum() * summary.per_affected_left.sum()
      <= whole.value() * summary.cars_left * summary.whole.value()
    exposed = exposed.mul(summary.reports)
    if wave.builds.has_all(group.builds) {
      exposed.add_product(reports, summary.per_affected_left)
      candidates += summary.cars_left
    }

    reports = reports.mul(summary.reports)
    whole = whole.mul(summary.whole)
  }

  // If the wave starts, every candidate is as likely to be in it as any other.
  affected_candidates = Fraction { numerator: exposed.total(), denominator: whole }
  Prospect {
    starts: Fraction { numerator: reports.total(), denominator: whole },
    affected_reached: affected_candidates.mul(Fraction.of(wave.cars, candidates)),
  }
}

// Says whether following this plan may take minutes or more. The last wave costs nothing, and the
// one before it costs far less than the rest. The sizes come from timing the built program.
pub fn may_be_slow(plan: Plan) -> Bool {
  cars_before_last(plan, 1) > 20_000 or cars_before_last(plan, 2) > 2_000
}

fn cars_before_last(plan: Plan, waves: Size) -> Int {
  plan.waves[..max(plan.waves.size - waves, 0)].sum(wave => wave.cars)
}
