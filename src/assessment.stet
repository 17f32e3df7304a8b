// Works out each plan's figures, with no fault and with each of the study's faults.

import parallel
import ./estimate { estimate }
import ./fleet { BuildNames, Cars }
import ./fraction { Fraction }
import ./outcome { Outcome }
import ./plan { Plan }
import ./reporting { Reporting }
import ./rollout { follow }
import ./study { Study }

// How the figures are worked out. Those that come from bounds are compared as printed.
pub type Method = fractions | bounds

fn Method.outcome(self, plan: Plan, affected: BuildNames, reporting: Reporting) -> Outcome {
  match self {
    :fractions => follow(plan, affected, reporting)
    :bounds => estimate(plan, affected, reporting)
  }
}

pub proof fn each_method_is_followed(plan: Plan, affected: BuildNames, reporting: Reporting) {
  claim if Method.fractions.outcome(plan, affected, reporting) returns outcome {
    identical(outcome, follow(plan, affected, reporting))
  }

  claim if Method.bounds.outcome(plan, affected, reporting) returns outcome {
    identical(outcome, estimate(plan, affected, reporting))
  }
}

// `cars_updated` is for a rollout that never halts. `by_fault` is in the order of the study's
// faults.
pub data Assessment {
  method: Method,
  cars_updated: Cars,
  without_fault: Outcome,
  by_fault: List<Outcome>,
} where by_fault.size > 0

// Returns an assessment for each of the study's plans, in order.
pub fn assess(study: Study, method: Method) -> List<Assessment> {
  claim result.size == study.plans.size
  claim every at, plan in study.plans {
    if assess_plan(plan, study, method) returns assessment { identical(result[at], assessment) }
  }

  parallel.filled_by(study.plans.size, at => assess_plan(study.plans[at], study, method))
}

fn assess_plan(plan: Plan, study: Study, method: Method) -> Assessment {
  claim result.method == method
  claim result.cars_updated == plan.waves.sum(wave => wave.cars)
  claim if method.outcome(plan, BuildNames(), study.reporting) returns outcome {
    identical(result.without_fault, outcome)
  }

  // No fault is left out, and each has its own builds and odds.
  claim result.by_fault.size == study.faults.size
  claim every at, fault in study.faults {
    if method.outcome(plan, fault.builds, fault.reporting) returns outcome {
      identical(result.by_fault[at], outcome)
    }
  }

  (without_fault, by_fault) = parallel.both_complete(
    () => method.outcome(plan, BuildNames(), study.reporting),
    () => parallel.map(study.faults, fault => method.outcome(plan, fault.builds, fault.reporting)),
  )

  Assessment { method, cars_updated: plan.cars_updated(), without_fault, by_fault }
}

// A limit changes none of a plan's figures.
pub proof fn limit_changes_no_figure(plan: Plan, study: Study, method: Method) {
  claim identical(
    assess_plan(plan, study, method),
    assess_plan(plan, Study { ..study, needless_halt_limit: none }, method),
  )
}

pub fn Assessment.needless_halt(self) -> Fraction {
  // An update with no fault either halts needlessly or finishes.
  claim if @without_fault.endings.finish() returns finish { Fraction.of(1).is_sum(result, finish) }

  @without_fault.endings.any_halt()
}

// Returns the index of the first fault that reaches the most affected cars.
pub fn Assessment.worst_fault(self) -> Size {
  claim result < @by_fault.size
  claim every outcome in @by_fault {
    outcome.affected_reached.is_at_most(@by_fault[result].affected_reached)
  }

  claim every earlier in @by_fault[..result] {
    not @by_fault[result].affected_reached.is_at_most(earlier.affected_reached)
  }

  var worst = 0
  for at, outcome in @by_fault {
    if outcome.affected_reached.compare(@by_fault[worst].affected_reached) > 0 { worst = at }
  }

  worst
}

pub fn Assessment.worst_case(self) -> Fraction {
  claim @by_fault.any(outcome => outcome.affected_reached == result)
  claim every outcome in @by_fault { outcome.affected_reached.is_at_most(result) }

  @by_fault[@worst_fault()].affected_reached
}
