// Decides what can happen at all in a rollout, by counting cars. Bounds can't tell a chance of zero
// from one that's tiny.

import ./fleet { BuildNames, Cars }
import ./plan { Plan }
import ./reporting { Chance, Reporting }
import ./sources { Source, sources_of }

pub data Possible {
  can_start: Bool,
  can_fail_to_start: Bool,  // because of a halt before this wave or an earlier one
  can_halt: Bool,           // as the first wave not to start
}

// Returns what's possible for each wave, in order.
//
// A wave can halt the rollout if the one before it can start, enough reports can arrive before it,
// and some report can arrive between the two. Each of those is tested with the draw that suits it
// best. One draw then meets all three, since no wave splits another's builds. (The counts that such
// waves can draw form a generalized polymatroid, whose limits can be tested one at a time.)
pub fn possibilities(plan: Plan, affected: BuildNames, reporting: Reporting) -> List<Possible> {
  sources = sources_of(plan)
  may_report = builds_whose(plan, affected, reporting, chance => not chance.is_zero())
  may_keep_quiet = builds_whose(plan, affected, reporting, chance => not chance.is_one())
  delays = reporting.delays
  var possible = List<Possible>()
  for at, wave in plan.waves {
    earlier = plan.waves[..at]
    previous_day = earlier.last()?.day else wave.day
    in_time = earlier.map(each => delays.weight_in_time(each.day, wave.day))
    was_in_time = earlier.map(each => delays.weight_in_time(each.day, previous_day))

    // For each earlier wave, whether all of its reports have arrived, some have, or some just have.
    all_in = in_time.map(weight => weight == delays.whole)
    some_in = in_time.map(weight => not weight.is_zero())
    newly_in = List.filled_by(at, each => in_time[each] != was_in_time[each])

    fewest_reports = most_drawn(plan, sources, plan.fleet.names(), all_in)
      - most_drawn(plan, sources, may_keep_quiet, all_in)
    can_fail_to_start = most_drawn(plan, sources, may_report, some_in) >= plan.halt_at_reports
    possible.push(Possible {
      can_start: fewest_reports < plan.halt_at_reports,
      can_fail_to_start,
      can_halt: at > 0
        and possible[at - 1].can_start
        and can_fail_to_start
        and most_drawn(plan, sources, may_report, newly_in) > 0,
    })
  }

  possible
}

// Returns the builds whose cars' chance of reporting passes `test`.
fn builds_whose(
  plan: Plan,
  affected: BuildNames,
  reporting: Reporting,
  test: fn(Chance) -> Bool,
) -> BuildNames {
  (if_affected, otherwise) = (test(reporting.fault_chance), test(reporting.false_chance))
  plan.fleet.names().filter(name => if affected.has(name) { if_affected } else { otherwise })
}

// Returns the most cars of the `wanted` builds that the waves marked in `counts` can draw between
// them. Those waves take such cars while they last, and the others take as few as they can.
fn most_drawn(plan: Plan, sources: [Source], wanted: BuildNames, counts: [Bool]) -> Cars {
  var wanted_left = List<Cars>(), most = 0
  for at, is_counted in counts {
    (source, cars) = (sources[at], plan.waves[at].cars)
    waiting = source.left_by.sum(earlier => wanted_left[earlier])
      + plan.fleet.cars_in(source.untouched.intersection(wanted))
    drawn = if is_counted { min(cars, waiting) } else { max(cars - (source.waiting - waiting), 0) }
    if is_counted { most += drawn }
    wanted_left.push(waiting - drawn)
  }

  most
}
