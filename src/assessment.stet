// Runs every plan against every scenario, and finds the plan with the mildest worst case.

import parallel
import ./estimate { estimate }
import ./figures { chance_as_printed }
import ./fleet { BuildNames, Cars }
import ./fraction { Fraction }
import ./plan { Plan }
import ./reporting { Chance, Reporting }
import ./rollout { Outcome, follow }
import ./study { Study }

// How the figures are worked out. Those that come from bounds are compared as printed.
pub type Method = fractions | bounds

fn Method.outcome(self, plan: Plan, affected: BuildNames, reporting: Reporting) -> Outcome {
  match self {
    :fractions => follow(plan, affected, reporting)
    :bounds => estimate(plan, affected, reporting)
  }
}

pub proof fn each_method_is_followed(plan: Plan, affected: BuildNames, reporting: Reporting) {
  claim if Method.fractions.outcome(plan, affected, reporting) returns outcome {
    identical(outcome, follow(plan, affected, reporting))
  }

  claim if Method.bounds.outcome(plan, affected, reporting) returns outcome {
    identical(outcome, estimate(plan, affected, reporting))
  }
}

// Returns the value that a chance is compared on. An average needs no such step, since one that
// comes from bounds is already as printed.
fn Method.compared(self, chance: Chance) -> Chance {
  match self {
    :fractions => chance
    :bounds => chance_as_printed(chance)
  }
}

// `cars_updated` is for a rollout that never halts. `by_fault` is in the order of the study's
// faults.
pub data Assessment {
  method: Method,
  cars_updated: Cars,
  without_fault: Outcome,
  by_fault: List<Outcome>,
} where by_fault.size > 0

// Returns an assessment for each of the study's plans, in order.
pub fn assess(study: Study, method: Method) -> List<Assessment> {
  claim result.size == study.plans.size
  claim every at, plan in study.plans {
    if assess_plan(plan, study, method) returns assessment { identical(result[at], assessment) }
  }

  parallel.map(study.plans, plan => assess_plan(plan, study, method))
}

fn assess_plan(plan: Plan, study: Study, method: Method) -> Assessment {
  claim result.method == method
  claim result.cars_updated == plan.waves.sum(wave => wave.cars)
  claim if method.outcome(plan, BuildNames(), study.reporting) returns outcome {
    identical(result.without_fault, outcome)
  }

  // No fault is left out, and each has its own builds and odds.
  claim result.by_fault.size == study.faults.size
  claim every at, fault in study.faults {
    if method.outcome(plan, fault.builds, fault.reporting) returns outcome {
      identical(result.by_fault[at], outcome)
    }
  }

  (without_fault, by_fault) = parallel.both_complete(
    () => method.outcome(plan, BuildNames(), study.reporting),
    () => parallel.map(study.faults, fault => method.outcome(plan, fault.builds, fault.reporting)),
  )

  Assessment { method, cars_updated: plan.cars_updated(), without_fault, by_fault }
}

// A limit changes none of a plan's figures.
pub proof fn limit_changes_no_figure(plan: Plan, study: Study, method: Method) {
  claim identical(
    assess_plan(plan, study, method),
    assess_plan(plan, Study { ..study, needless_halt_limit: none }, method),
  )
}

pub fn Assessment.needless_halt(self) -> Fraction {
  // An update with no fault either halts needlessly or finishes.
  claim if @without_fault.endings.finish() returns finish { Fraction.of(1).is_sum(result, finish) }

  @without_fault.endings.any_halt()
}

fn Assessment.compared_halt(self) -> Fraction { @method.compared(@needless_halt()) }

pub proof fn halts_are_compared_by_method(assessment: Assessment) {
  claim if assessment.compared_halt() returns compared and assessment.needless_halt() returns halt {
    compared == if assessment.method is :bounds { chance_as_printed(halt) } else { halt }
  }
}

// A plan that's exactly at the limit isn't ruled out.
pub fn Assessment.is_ruled_out(self, limit: Chance?) -> Bool {
  limit is some(most) and @compared_halt().compare(@method.compared(most)) > 0
}

pub proof fn limit_is_compared_by_method(assessment: Assessment, limit: Chance) {
  claim not assessment.is_ruled_out(none)
  claim if assessment.is_ruled_out(limit) returns is_out
      and assessment.needless_halt() returns halt {
    is_out != match assessment.method {
      :fractions => halt.is_at_most(limit)
      :bounds => chance_as_printed(halt).is_at_most(chance_as_printed(limit))
    }
  }
}

// Returns the index of the first fault that reaches the most affected cars.
pub fn Assessment.worst_fault(self) -> Size {
  claim result < @by_fault.size
  claim every outcome in @by_fault {
    outcome.affected_reached.is_at_most(@by_fault[result].affected_reached)
  }

  claim every earlier in @by_fault[..result] {
    not @by_fault[result].affected_reached.is_at_most(earlier.affected_reached)
  }

  var worst = 0
  for at, outcome in @by_fault {
    if outcome.affected_reached.compare(@by_fault[worst].affected_reached) > 0 { worst = at }
  }

  worst
}

pub fn Assessment.worst_case(self) -> Fraction {
  claim @by_fault.any(outcome => outcome.affected_reached == result)
  claim every outcome in @by_fault { outcome.affected_reached.is_at_most(result) }

  @by_fault[@worst_fault()].affected_reached
}

// Only plans that update equally many cars, and aren't ruled out, compete. So no others can tie.
pub fn Assessment.ties_with(self, other: Assessment, limit: Chance?) -> Bool {
  claim result
    == (@cars_updated == other.cars_updated
      and not @is_ruled_out(limit)
      and not other.is_ruled_out(limit)
      and @worst_case().is_at_most(other.worst_case())
      and other.worst_case().is_at_most(@worst_case()))

  @cars_updated == other.cars_updated
    and not @is_ruled_out(limit)
    and not other.is_ruled_out(limit)
    and @worst_case().compare(other.worst_case()) == 0
}

// Returns the index of the plan with the mildest worst case, of those that update the most cars and
// aren't ruled out. A tie goes to the plan that's least likely to halt needlessly, and then to the
// first. If all that update the most cars are ruled out, the others are still passed over.
pub fn mildest(assessments: [Assessment], limit: Chance?) -> Size? {
  require assessments.size > 0
  claim if result is some(best) {
    best < assessments.size and not assessments[best].is_ruled_out(limit)
  }

  // There's no choice only if each plan is ruled out or passed over.
  claim if result is none {
    every each in assessments {
      each.is_ruled_out(limit)
        or any other in assessments { each.cars_updated < other.cars_updated }
    }
  }

  // No plan wins by leaving out cars that another would update, even one that's ruled out.
  claim if result is some(best) {
    every other in assessments { other.cars_updated <= assessments[best].cars_updated }
  }

  claim if result is some(best) {
    every other in assessments {
      if other.cars_updated == assessments[best].cars_updated and not other.is_ruled_out(limit) {
        assessments[best].worst_case().is_at_most(other.worst_case())
      }
    }
  }

  // Whichever fault is real, the chosen plan does no worse than any competitor could.
  claim if result is some(best) {
    every other in assessments {
      if other.cars_updated == assessments[best].cars_updated and not other.is_ruled_out(limit) {
        every outcome in assessments[best].by_fault {
          any risked in other.by_fault {
            outcome.affected_reached.is_at_most(risked.affected_reached)
          }
        }
      }
    }
  }

  // Of the plans that tie with it, none is less likely to halt needlessly, and those that are
  // listed before it are likelier to.
  claim if result is some(best) {
    every other in assessments {
      assessments[best].standing(limit).is_as_good_as(other.standing(limit))
    }
  }

  claim if result is some(best) {
    every earlier in assessments[..best] {
      not earlier.standing(limit).is_as_good_as(assessments[best].standing(limit))
    }
  }

  standings = assessments.map(assessment => assessment.standing(limit))
  first = first_best(standings)
  if standings[first].is_ruled_out { none } else { first }
}

// Adding a plan that's passed over, anywhere in the list, changes neither the recommendation nor
// its ties. `longer` is `shorter` with that plan put in at `added`.
pub proof fn passed_over_plan_changes_nothing(
  shorter: [Assessment],
  longer: [Assessment],
  added: Size,
  limit: Chance?,
) {
  require longer.size == shorter.size + 1, added <= shorter.size
  require every at, each in shorter { identical(longer[moved(at, added)], each) }
  require any other in shorter { longer[added].cars_updated < other.cars_updated }

  claim (mildest(longer, limit) is none) == (mildest(shorter, limit) is none)
  claim if mildest(shorter, limit) is some(before) and mildest(longer, limit) is some(after) {
    after == moved(before, added)
      and not longer[added].ties_with(longer[after], limit)
      and every at, each in shorter {
        longer[moved(at, added)].ties_with(longer[after], limit)
          == each.ties_with(shorter[before], limit)
      }
  }

  // The added plan is never chosen, so each list's choice is in the other too.
  if mildest(shorter, limit) returns some(before) {
    prove identical(longer[moved(before, added)], shorter[before])
    prove every at, each in longer { each.cars_updated <= shorter[before].cars_updated } by {
      prove if at != added { identical(each, shorter[unmoved(at, added)]) }
    }
  }

  if mildest(longer, limit) returns some(after) {
    prove identical(longer[after], shorter[unmoved(after, added)])
    prove every at, each in shorter { each.cars_updated <= longer[after].cars_updated }
  }

  // Each is as good as any there, so neither comes first.
  if mildest(shorter, limit) returns some(before) and mildest(longer, limit) returns some(after) {
    back = unmoved(after, added)
    if shorter[before].standing(limit) returns first
        and shorter[back].standing(limit) returns second {
      prove first.is_as_good_as(second)
      prove second.is_as_good_as(first)
      prove back >= before
      prove moved(before, added) >= after
    }
  }
}

// Where the item at `at` is, once another has been put in at `added`.
spec fn moved(at: Int, added: Int) -> Int {
  if at < added { at } else { at + 1 }
}

// Where the item at `at` was before that.
spec fn unmoved(at: Int, added: Int) -> Int {
  if at < added { at } else { at - 1 }
}

// The figures that a plan is judged by.
data Standing {
  cars_updated: Cars,
  is_ruled_out: Bool,
  worst_case: Fraction,
  needless_halt: Fraction,
}

fn Assessment.standing(self, limit: Chance?) -> Standing {
  claim result.cars_updated == @cars_updated and result.is_ruled_out == @is_ruled_out(limit)
  claim result.worst_case == @worst_case() and result.needless_halt == @compared_halt()

  Standing {
    cars_updated: @cars_updated,
    is_ruled_out: @is_ruled_out(limit),
    worst_case: @worst_case(),
    needless_halt: @compared_halt(),
  }
}

spec fn Standing.is_as_good_as(self, other: Standing) -> Bool {
  opaque

  claim if result { @cars_updated >= other.cars_updated }
  claim if result and @cars_updated == other.cars_updated and not other.is_ruled_out {
    not @is_ruled_out and @worst_case.is_at_most(other.worst_case)
  }

  if @cars_updated != other.cars_updated {
    @cars_updated > other.cars_updated
  } else if @is_ruled_out != other.is_ruled_out {
    other.is_ruled_out
  } else if other.worst_case.is_at_most(@worst_case) and @worst_case.is_at_most(other.worst_case) {
    @needless_halt.is_at_most(other.needless_halt)
  } else {
    @worst_case.is_at_most(other.worst_case)
  }
}

proof fn standings_are_ordered(first: Standing, second: Standing, third: Standing) {
  about first.is_as_good_as(second), second.is_as_good_as(third)
  claim if first.is_as_good_as(second) and second.is_as_good_as(third) {
    first.is_as_good_as(third)
  }
}

fn Standing.beats(self, other: Standing) -> Bool {
  claim result == not other.is_as_good_as(self)
  claim if result { @is_as_good_as(other) }

  if @cars_updated != other.cars_updated { return @cars_updated > other.cars_updated }
  if @is_ruled_out != other.is_ruled_out { return other.is_ruled_out }
  order = @worst_case.compare(other.worst_case)
  order < 0 or (order == 0 and @needless_halt.compare(other.needless_halt) < 0)
}

fn first_best(standings: [Standing]) -> Size {
  require standings.size > 0
  claim result < standings.size
  claim every other in standings { standings[result].is_as_good_as(other) }
  claim every earlier in standings[..result] { not earlier.is_as_good_as(standings[result]) }

  var best = 0
  for at, candidate in standings {
    // The order is transitive, so a plan that beats the best so far beats all that came before.
    invariant every earlier in standings[..at] { standings[best].is_as_good_as(earlier) }

    if candidate.beats(standings[best]) { best = at }
  }

  best
}
